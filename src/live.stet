// The paths under /.rebuild/, where a page gets its script, and waits to be told to reload.
import net
import tasks
import ./gate { Gate }
import ./heads { Request }
import ./pages
import ./reloads { Mark }
import ./websocket

const own_folder = "/.rebuild/"
const script: Str = embed "reload.js"

// Tells one run of the command from another, since each counts from 0.
pub type Run = Size

pub fn new_run() -> Run { Random.below(1 << 48) }

// What a page's script says of it, in each of its requests.
pub data Stamp { run: Run, page: Mark }

fn Stamp.query(self) -> Text {
  match @page {
    :has_saves(count) => "{@run}-saves-{count}"
    :missed_outcomes(count) => "{@run}-missed-{count}"
  }
}

fn Stamp.parse(query: [u8]) -> Stamp? {
  [run_digits, kind, digits] = query.split('-').list() else return none
  run = try Size.of(try run_digits.parse_digits(10))
  count = try Size.of(try digits.parse_digits(10))
  if kind == "saves" { return Stamp { run, page: :has_saves(count) } }
  if kind == "missed" { Stamp { run, page: :missed_outcomes(count) } } else { none }
}

// A page from an earlier run has missed all of this one.
fn Stamp.mark_in(self, run: Run) -> Mark {
  if @run == run { @page } else { :missed_outcomes(0) }
}

fn Stamp.script(self) -> Text { script.replace("WAIT_PATH", "{own_folder}wait?{@query()}") }

// For the server's pages, whose security policy may forbid a script that's written in them.
pub fn Stamp.linked_script(self) -> Text {
  "<script src=\"{own_folder}reload.js?{@query()}\" async></script>"
}

// For the command's own pages, which may be the last thing that it sends before it exits.
pub fn Stamp.inline_script(self) -> Text { "<script>{@script()}</script>" }

pub type Route = script(Stamp) | wait(Mark) | not_found

// Returns none if the request is for the server. There's no `run` without --live.
pub fn route(request: Request, run: Run?) -> Route? {
  (path, query) = request.target().cut('?')
  decoded = path.percent_decode() else copy path
  name = try decoded.strip_prefix(own_folder)
  stamp = Stamp.parse(query else "")
  this_run = run else {
    // A page that an earlier run left open mustn't be parked, or start a server that has stopped.
    return if name == "wait" and stamp is not none { :not_found } else { none }
  }

  match stamp {
    some(known) if name == "reload.js" => :script(known)
    some(known) if name == "wait" => :wait(known.mark_in(this_run))
    else => :not_found
  }
}

// Nothing waits for this, so a shutdown just cancels it.
pub fn answer(client: net.Conn, request: Request, route: Route) {
  // A page that's waiting isn't a parked or active request, and changes nothing at the gate.
  claim never uses Gate except [Gate.should_reload]
  claim never uses Net.connect
  claim never uses programs

  has_body = not request.is_head
  match route {
    :script(stamp) =>
      client.add(pages.respond("200 OK", "text/javascript", stamp.script(), has_body))
    :wait(page) => if request.websocket_key() is some(key) {
      client.add(websocket.accept(key))
      tell_when_outdated(client, page)
    } else {
      word = if Gate.should_reload(page) { "reload" } else { "wait" }
      client.add(pages.respond("200 OK", "text/plain", word, has_body))
    }
    :not_found => client.add(pages.not_found().encode(has_body))
  }
}

fn tell_when_outdated(socket: net.Conn, page: Mark) {
  is_outdated = tasks.cancel_when(
    () => gate.tally_changed.wait_until(() => Gate.should_reload(page)),
    // The script sends nothing, so any input means that its page is closing.
    () => {
      _ = socket.next() catch _ { none }
    },
  )

  if is_outdated { socket.add(websocket.text_frame("reload")) }
  socket.add(websocket.close_frame)
}
