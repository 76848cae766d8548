// Makes requests to the proxy, and reads its replies, in the scenes.
import server/scenarios { anonymous, wait, write_bytes, write_bytes_until, write_file }

pub fn get(path: Str) -> scenarios.Reply { anonymous().with_timeout(1m).get(path) }
pub fn page() -> Text { get("/").body }

// Sends bytes on a named connection, and returns all that comes back until it's closed.
pub fn exchange(connection: Str, bytes: Str) -> Text {
  write_bytes_until(connection, bytes, 1m, reply => reply.is_closed()).bytes().utf8_lossy()
}

// Makes a request, and returns the status of each response that it gets.
pub fn statuses(connection: Str, path: Str = "/") -> List<Text> {
  received = exchange(connection, "GET {path} HTTP/1.1\r\n\r\n")
  received.split_text("HTTP/1.1 ").list()[1..].map(response => copy response.first_bytes(3))
}

// Sends bytes on a named connection, and returns what comes back soon after.
pub fn say(connection: Str, bytes: Str) -> Text {
  write_bytes(connection, bytes, 1s).bytes().utf8_lossy()
}

pub fn handshake(path: Str) -> Text {
  "GET {path} HTTP/1.1\r\nConnection: Upgrade\r\nUpgrade: websocket\r\n\r\n"
}

// Sends a request, and doesn't read its response.
pub fn begin_and_pause(connection: Str, request: Str) {
  expect write_bytes_until(connection, request, 1us, _ => true).bytes().is_empty()
  wait(1s)
}

pub const page_request = "GET /canned HTTP/1.1\r\nAccept: text/html,*/*;q=0.8\r\n\r\n"

// Returns what a request gets, if the server sends these bytes and then closes the connection.
pub fn relayed(canned: [u8], request: Str = page_request) -> Text {
  write_file("canned", canned)
  exchange("tab {Clock.now()}", request)
}

pub const html_headers = "Content-Type: text/html; charset=utf-8\r\nCache-Control: max-age=600\r\n"

pub type Framing = length | chunks | close

pub fn framed(framing: Framing, pieces: [Text]) -> Text {
  body = pieces.join("")
  match framing {
    :length => "Content-Length: {body.size}\r\n\r\n{body}"
    :chunks => {
      chunks = pieces.map(piece => "{piece.size.hex(1)}\r\n{piece}\r\n")
      "Transfer-Encoding: chunked\r\n\r\n{chunks.join("")}0\r\nSum: 1\r\n\r\n"
    }
    :close => "\r\n{body}"
  }
}

pub fn body_of(reply: Str) -> Text {
  reply.cut_text("\r\n\r\n").1 else panic("it has no blank line")
}

pub fn header_of(reply: Str, name: Str) -> List<Text> {
  reply.cut_text("\r\n\r\n").0.lines().filter_map(line => copy try line.strip_prefix("{name}: "))
}

// Returns the last script element in a reply.
pub fn script_in(reply: Str) -> Text {
  start = reply.split_text("<script").list().last() else panic("a split has a part")
  (inside, some(_)) = start.cut_text("</script>") else panic("there's no script in {reply}")
  "<script{inside}</script>"
}
