// A small project for the scenes to work on. Its build compiles main.c to app, and its server
// responds with what app and page.html held when it started. It also has a stand-in for make.
//
// A scene steers it by words in its files. In main.c, these change what the build does:
//   endless     It never ends, if that's all that the file holds.
//   mistake     It fails. So does make, if that's in a.c or b.c.
//   generate    It writes generated.c, from main.c.
//   stamp       It writes the time to stamp.c as it begins, and to stamp.html as it ends.
//   clean       It removes table.c as it begins, and writes it again as it ends.
//   styled      It writes the time to out.css.
// In main.c or page.html, these change what the server does:
//   crash       It exits as it starts, with "no such table".
//   slow crash  The same, but only after 2 s.
// These files steer it too:
//   stubborn    If it exists, the commands ignore SIGTERM.
//   early-reply That's all that a connection gets before the server is ready, in place of a 503.
//   canned      That's the response to /canned and /canned-start. `respond` has the other paths.
//
// It adds a line to builds.log for each build, to starts.log for each server, to compiled.log for
// each source that make compiles, and to pids.log for each command.
import io
import net
import sockets
import tasks
import unix
import /src/wire

pub const build_time = 2s
pub const start_time = 1s
pub const slow_request_time = 5s

// This is more than the connections between the server and a client can hold.
pub const large_size = 1 << 20

// Stands in for `sh -c COMMAND`. The command `container` only waits, while the scene runs a server.
pub fn shell() -> u8 {
  ignored: List<unix.SignalKind> = if (io.exists("stubborn") catch _ { false }) {
    [:term]
  } else {
    []
  }

  sockets.receive_signals(ignored, _ => run_command() catch e {
    io.report(100, "the fake project failed: {e}")
  })
}

fn run_command() -> u8 {
  io.append_lines("pids.log", "{Process.pid()}\n")
  [_, command] = Env.args() else return serve()
  if command == "container" { _ = tasks.sleep(forever) }
  match command {
    "compile" => compile()
    "make" => make()
    else => serve()
  }
}

fn compile() -> u8 {
  io.append_lines("builds.log", "build\n")
  source = io.read_text("main.c")
  if source.contains("generate") { io.save("generated.c", "from {source}") }
  if source.contains("stamp") { io.save("stamp.c", "{Clock.now()}") }
  if source.contains("clean") { io.remove("table.c") }
  _ = tasks.sleep(if source == "endless" { 24h } else { build_time })
  if source.contains("clean") { io.save("table.c", "always the same") }
  if source.contains("styled") { io.save("out.css", "{Clock.now()}") }
  if source.contains("stamp") { io.save("stamp.html", "{Clock.now()}") }
  if source.contains("mistake") {
    return io.report(1, "main.c:1: expected <expression> in {source}")
  }

  io.save("app", source)
  0
}

// Compiles a.c and then b.c, each only if it's newer than its object, which takes a second.
fn make() -> u8 {
  io.append_lines("builds.log", "build\n")
  for name in ["a", "b"] {
    source: Path = "./{name}.c"
    object: Path = "./{name}.o"
    if not is_newer(source, object) { continue }
    io.append_lines("compiled.log", "{name}.c\n")
    text = io.read_text(source)
    _ = tasks.sleep(1s)
    if text.contains("mistake") { return io.report(2, "{name}.c:1: expected <expression>") }
    io.save(object, text)
  }

  io.save("app", "{io.read_text("a.o")} {io.read_text("b.o")}")
  0
}

fn is_newer(source: Path, target: Path) -> Bool {
  made = io.stat(target) else return true
  io.stat(source) is some(saved) and saved.modified > made.modified
}

pub const not_ready = "HTTP/1.1 503 Starting\r\nContent-Length: 0\r\n\r\n"

// It keeps its connections open after a response, as real servers do.
fn serve() -> u8 {
  io.append_lines("starts.log", "start\n")
  content = "{io.read_text("app")} {io.read_text("page.html")}"
  if content.contains("slow crash") { _ = tasks.sleep(build_time) }
  if content.contains("crash") { return io.report(3, "no such table in {content}") }
  early_reply = io.read_text("early-reply") catch io.Error { reason: :missing, .. } { not_ready }
  listener = net.listen("127.0.0.1", 3000)
  ready_at = Clock.monotonic() + start_time
  tasks.workers(
    () => listener.next_client(),
    client => {
      if Clock.monotonic() < ready_at {
        client.add(early_reply) catch _ {}
        wire.discard_input(client.id())
      } else {
        tasks.idle_write_timeout(forever, () => respond(client, content)) catch _ {}
      }
    },
  )
  0
}

fn respond(client: net.Conn, content: Str) {
  while client.next() is some(bytes) {
    request = bytes.utf8_lossy()
    headers = if request.contains("text/html") { "Content-Type: text/html\r\n" } else { "" }
    match request.words().get(1) else "" {
      "/echo" => {
        client.add("HTTP/1.1 100 Continue\r\n\r\n")
        var received = copy request
        while (tasks.limit_waits(1s, () => client.next()) catch _ { none }) is some(more) {
          received += more.utf8_lossy()
        }

        client.add(ok(received))
      }
      "/slow" => {
        _ = tasks.sleep(slow_request_time)
        client.add(ok(content, headers))
      }
      "/slow-body" => {
        client.add(ok("whole").trim_suffix("le"))
        _ = tasks.sleep(slow_request_time)
        client.add("le")
      }
      "/events" =>
        client.add("HTTP/1.1 200 OK\r\nContent-Type: text/event-stream\r\n\r\ndata: 1\n\n")
      "/socket" => {
        client.add("HTTP/1.1 101 OK\r\nConnection: Upgrade\r\nUpgrade: websocket\r\n\r\nhello")
        while client.next() is some(frame) { client.add(frame) }
      }
      "/time" => client.add(ok("{Clock.now().ms()}"))
      "/half" => return client.add(ok("whole").trim_suffix("le"))
      "/hang-up" => return
      "/canned-start" => client.add(io.read("canned"))
      "/canned" => return client.add(io.read("canned"))
      "/large" => client.add(ok("x".repeat(large_size)))
      "/large-events" => {
        client.add("HTTP/1.1 200 OK\r\nContent-Type: text/event-stream\r\n\r\n")
        client.add("x".repeat(large_size))
      }
      "/unfinished" => client.add(ok("whole").trim_suffix("le"))
      else => client.add(ok(content, headers))
    }
  }
}

fn ok(body: Str, headers: Str = "") -> Text {
  "HTTP/1.1 200 OK\r\n{headers}Content-Length: {body.size}\r\n\r\n{body}"
}
