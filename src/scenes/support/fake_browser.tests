// Stands in for a browser's tab in the scenes. It can't run reload.js, so it takes the same steps.
import server/scenarios { close, wait, write_bytes_until }

// One loading of the page. The times are from when the tab was opened.
pub data Load { asked: Duration, answered: Duration, reply: Text }

pub fn Load.status(self) -> Int { @reply.words().get(1)?.to_int() else 0 }

// Returns the body, without the script.
pub fn Load.shown(self) -> Text {
  (@reply.cut_text("\r\n\r\n").1 else "").cut_text("<script").0
}

type Tab { name: Text, closes: MonotonicTime, connections: Int = 0 }

// Keeps a page open for this long, and returns each loading of it. The first one's script may be
// slow to run.
pub fn keep_open(
  name: Str,
  time: Duration,
  path: Str = "/",
  script_delay: Duration = 0s,
  is_frame: Bool = false,
) -> List<Load> {
  opened = Clock.monotonic()
  var tab = Tab { name, closes: opened + time }, loads = List<Load>()
  destination = if is_frame { "Sec-Fetch-Dest: iframe\r\n" } else { "" }
  loop {
    asked = Clock.monotonic() - opened
    reply = tab.get(path, "Accept: text/html,*/*;q=0.8\r\n{destination}")
    loads.push(Load { asked, answered: Clock.monotonic() - opened, reply })
    if loads.size == 1 { wait(script_delay) }
    if not tab.run_scripts(without_chunks(reply)) { return loads }
  }
}

fn without_chunks(reply: Str) -> Text {
  (head, some(body)) = reply.cut_text("\r\n\r\n") else return reply
  if not head.contains("chunked") { return reply }
  var page = "", rest: Str = body
  while rest.cut_text("\r\n") is (digits, some(more)) and digits.parse_digits(16) is some(size) {
    page += more[..size]
    rest = more[size..].trim_prefix("\r\n")
  }

  page
}

// Runs every script in the page. Returns true if one reloads it, or false if the tab is closed
// first.
fn Tab.run_scripts(edit self, page: Str) -> Bool {
  elements = page.split_text("<script").list()[1..]
  if elements.is_empty() and Clock.monotonic() < @closes { panic("there's no script in {page}") }
  var waiting = List<Text>()
  for element in elements {
    script = if between(element, ` src="`, `"`) is some(source) {
      @get(source)
    } else {
      copy element
    }

    if Clock.monotonic() >= @closes { return false }
    query = between(script, "/.rebuild/wait?", `"`) else panic("there's no address in {script}")
    path = "/.rebuild/wait?{query}"
    answer = @get("{path}&first")
    if answer.ends_with("\r\n\r\nreload") { return true }
    if not answer.ends_with("\r\n\r\nstop") { waiting.push(path) }
  }

  // Two scripts could each reload the page for the same outcome.
  expect waiting.size <= 1
  waiting.first() is some(path) and @wait_for_reload(path)
}

fn between(text: Str, start: Str, end: Str) -> Text? {
  rest = try text.cut_text(start).1
  copy rest.cut_text(end).0
}

// Returns false if the tab is closed first.
fn Tab.wait_for_reload(edit self, path: Str) -> Bool {
  handshake =
    "Connection: Upgrade\r\nUpgrade: websocket\r\nSec-WebSocket-Key: AQIDBAUGBwgJCgsMDQ4PEA==\r\n"
  while Clock.monotonic() < @closes {
    answer = @get(path)
    if answer.ends_with("\r\n\r\nreload") { return true }
    if answer.ends_with("\r\n\r\nwait") and @get(path, handshake).contains("reload") { return true }
    wait(500ms)
  }

  false
}

// Returns all that arrives before the connection or the tab is closed.
fn Tab.get(edit self, path: Str, headers: Str = "") -> Text {
  @connections += 1
  connection = "{@name}, connection {@connections}"
  request = "GET {path} HTTP/1.1\r\n{headers}\r\n"
  reply =
    write_bytes_until(connection, request, @closes - Clock.monotonic(), sofar => sofar.is_closed())
  close(connection)
  reply.bytes().utf8_lossy()
}
