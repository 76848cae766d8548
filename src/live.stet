// The paths under /.rebuild/, where a page gets its script, and waits to be told to reload.
//
// A page may come with a script already, as a copy or a back end's page does. That one's stamp is
// for another loading, so it would reload this page for ever. It's told to stop instead.
import net
import tasks
import ./gate { Gate, Ticket }
import ./heads { Request }
import ./pages
import ./reloads { Mark }
import ./websocket

const own_folder = "/.rebuild/"
const script: Str = embed "reload.js"

// Tells one run of the command from another, since each counts from 0.
pub type Run = Size

pub fn new_run() -> Run { Random.below(1 << 48) }

// Tells one loading of a page from another. It's the ticket of the request, and those begin at 1.
pub type Loading = Ticket where it > 0

// What a page's script says of it, in each of its requests. With no loading, it's for them all.
pub data Stamp { run: Run, page: Mark, loading: Loading? }

fn Stamp.query(self) -> Text {
  loading = @loading.map(number => "-{number}") else ""
  match @page {
    :has_saves(count) => "{@run}-saves-{count}{loading}"
    :missed_outcomes(count) => "{@run}-missed-{count}{loading}"
  }
}

fn Stamp.parse(query: [u8]) -> Stamp? {
  parts = query.split('-').list()
  if parts.size is not 3 | 4 { return none }
  (run, count) = (try parse_size(parts[0]), try parse_size(parts[2]))
  loading = if parts.size == 4 { Loading.of(try parse_size(parts[3])) } else { none }
  if parts[1] == "saves" { return Stamp { run, page: :has_saves(count), loading } }
  if parts[1] == "missed" { Stamp { run, page: :missed_outcomes(count), loading } } else { none }
}

fn parse_size(digits: [u8]) -> Size? { Size.of(try digits.parse_digits(10)) }

// A back end has a new ticket for each loading, so another run's stamps are spent all together.
fn Stamp.key_in(self, run: Run) -> Stamp {
  Stamp { ..self, loading: if @run == run { @loading } else { none } }
}

// A page from an earlier run has missed all of this one.
fn Stamp.mark_in(self, run: Run) -> Mark {
  if @run == run { @page } else { :missed_outcomes(0) }
}

fn Stamp.script(self) -> Text { script.replace("WAIT_PATH", "{own_folder}wait?{@query()}") }

// For the server's pages, whose security policy may forbid a script that's written in them.
pub fn Stamp.linked_script(self) -> Text {
  "<script src=\"{own_folder}reload.js?{@query()}\" async></script>"
}

// For the command's own pages, which may be the last thing that it sends before it exits.
pub fn Stamp.inline_script(self) -> Text { "<script>{@script()}</script>" }

// The stamps that no script may begin with, since they've been seen in a page from the server, or
// have had their reload. One that's already waiting goes on.
pub type SpentStamps { keys: Set<Stamp> = Set() }

pub shared port Spent = SpentStamps { add, has }

pub fn SpentStamps.new() -> SpentStamps { SpentStamps {} }
fn SpentStamps.add(edit self, key: Stamp) { @keys.add(key) }
fn SpentStamps.has(self, key: Stamp) -> Bool uses nothing { @keys.has(key) }

// Looks for scripts in a page as it's passed on, and spends their stamps before they can run.
pub type Search { run: Run, tail: List<u8> = [] }

// No script's address is longer than this, so it's enough to keep of one that a piece cuts in two.
const max_address_bytes = 128
const stamp_bytes = ascii_set_where(byte => byte is '0'..='9' | 'a'..='z' | '-')

pub fn Search.new(run: Run) -> Search { Search { run } }

pub fn Search.read(edit self, piece: [u8]) {
  text = @tail + piece
  var rest = text[..]
  while rest.cut_bytes(own_folder) is (_, some(address)) {
    rest = address
    query = address.strip_prefix("reload.js?") else address.strip_prefix("wait?") else continue
    end = query.skip(0, stamp_bytes)
    if end < query.size and Stamp.parse(query[..end]) is some(stamp) {
      Spent.add(stamp.key_in(@run))
    }
  }

  @tail = text.last_items(max_address_bytes)
}

// A script's first question ends in &first.
pub data Question { page: Mark, key: Stamp, is_first: Bool = false }
pub type Route = script(Stamp) | wait(Question) | not_found

// Returns none if the request is for the server. There's no `run` without --live.
pub fn route(request: Request, run: Run?) -> Route? {
  (path, query) = request.target().cut('?')
  decoded = path.percent_decode() else copy path
  name = try decoded.strip_prefix(own_folder)
  (fields, flag) = (query else "").cut('&')
  stamp = Stamp.parse(fields)
  this_run = run else {
    // A page that an earlier run left open mustn't be parked, or start a server that has stopped.
    return if name == "wait" and stamp is not none { :not_found } else { none }
  }

  match stamp {
    some(known) if name == "reload.js" => :script(known)
    some(known) if name == "wait" => :wait(Question {
      page: known.mark_in(this_run),
      key: known.key_in(this_run),
      is_first: flag == "first",
    })
    else => :not_found
  }
}

// Nothing waits for this, so a shutdown just cancels it.
pub fn answer(client: net.Conn, request: Request, route: Route) {
  // A page that's waiting isn't a parked or active request, and changes nothing at the gate.
  claim never uses Gate except [Gate.should_reload]
  claim never uses Net.connect
  claim never uses programs

  has_body = not request.is_head
  match route {
    :script(stamp) =>
      client.add(pages.respond("200 OK", "text/javascript", stamp.script(), has_body))
    :wait(question) => if request.websocket_key() is some(key) {
      client.add(websocket.accept(key))
      tell_when_outdated(client, question)
    } else {
      client.add(pages.respond("200 OK", "text/plain", reply_to(question), has_body))
    }
    :not_found => client.add(pages.not_found().encode(has_body))
  }
}

fn reply_to(question: Question) -> Str {
  if question.is_first and Spent.has(question.key) { return "stop" }
  if not Gate.should_reload(question.page) { return "wait" }
  Spent.add(question.key)
  "reload"
}

fn tell_when_outdated(socket: net.Conn, question: Question) {
  is_outdated = tasks.cancel_when(
    () => gate.tally_changed.wait_until(() => Gate.should_reload(question.page)),
    // The script sends nothing, so any input means that its page is closing.
    () => {
      _ = socket.next() catch _ { none }
    },
  )

  if is_outdated {
    Spent.add(question.key)
    socket.add(websocket.text_frame("reload"))
  }

  socket.add(websocket.close_frame)
}
