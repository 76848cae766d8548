// Reads the heads of HTTP/1.1 messages, and writes them out again for the next hop.
//
// Every head that's written asks for its connection to be closed. So each request comes on a
// connection of its own, and none can follow an earlier one to the old server. For the same reason,
// a connection may become a WebSocket, but not HTTP/2 or anything else.
import ./body { Body }

pub data Malformed {}

data Header { name: Text, value: List<u8> }
type Head { first_line: List<u8>, headers: List<Header> }

pub type Request { pub readonly is_head: Bool, pub readonly body: Body, head: Head }
pub type Response { pub readonly status: Int, pub readonly body: Body, head: Head }

// These describe one connection, so they aren't passed on.
const connection_headers: [Str] = ["connection", "keep-alive", "proxy-connection", "upgrade"]

// With these, a server may send part of a page, compress it, or refer to the browser's own copy.
const shortcut_headers: [Str] = [
  "te",
  "range",
  "if-range",
  "if-match",
  "if-none-match",
  "if-modified-since",
  "if-unmodified-since",
]

const close_line = "Connection: close\r\n"
const upgrade_lines = "Connection: Upgrade\r\nUpgrade: websocket\r\n"

// Returns the size of the head at the start of `bytes`, or none if it isn't all there.
pub fn size_of_head(bytes: [u8]) -> Size? {
  claim if result is some(size) { size <= bytes.size }

  for at, byte in bytes {
    if byte == '\n' and (bytes[..at].ends_with("\n") or bytes[..at].ends_with("\n\r")) {
      return at + 1
    }
  }

  none
}

pub fn Request.parse(bytes: [u8]) -> Request {
  head = Head.parse(bytes)
  [method, _, version] = head.first_line.split(' ').list() else fail Malformed {}
  if not is_http_1(version) { fail Malformed {} }
  body = head.declared_body() else :sized(0)
  if body is :until_close { fail Malformed {} }
  Request { is_head: method == "HEAD", body, head }
}

pub fn Request.wants_websocket(self) -> Bool { @body.is_complete() and @head.names_websocket() }

pub fn Request.websocket_key(self) -> [u8]? {
  if @wants_websocket() { @head.last_value("sec-websocket-key") } else { none }
}

// Returns the path and the query, even if the request gives a whole URL.
pub fn Request.target(self) -> [u8] {
  target = @head.first_line.split(' ').get(1) else panic("a request's first line has three parts")
  if target.starts_with("/") { return target }
  after_scheme = target.cut_bytes("://").1 else return target
  after_scheme[after_scheme.find_or_end('/')..]
}

// Whether a browser will show the answer as a tab's page, and can safely ask for it again.
pub fn Request.wants_page(self) -> Bool {
  @head.first_line.starts_with("GET ")
    and @head.items("accept").any(item => without_parameters(item) == "text/html")
    and @head.items("sec-fetch-dest").all(item => item == "document")
}

// Returns a request for the whole answer, uncompressed, whatever copy the browser has.
pub fn Request.without_shortcuts(self) -> Request {
  var head = copy @head
  for name in shortcut_headers { head.remove(name) }
  head.set("Accept-Encoding", "identity")
  Request { ..self, head }
}

pub fn Request.encode(self) -> List<u8> {
  @head.encode(if @wants_websocket() { upgrade_lines } else { close_line })
}

pub fn Response.parse(bytes: [u8], request: Request) -> Response {
  head = Head.parse(bytes)
  [version, code, ..] = head.first_line.split(' ').list() else fail Malformed {}
  status = code.to_int() else fail Malformed {}
  if not is_http_1(version) or not (100 <= status <= 999) { fail Malformed {} }
  if status == 101 and not request.wants_websocket() { fail Malformed {} }
  has_no_body = request.is_head or status is 100..=199 | 204 | 304
  body: Body = if has_no_body { :sized(0) } else { head.declared_body() else :until_close }
  Response { status, body, head }
}

// Whether the real response is still to come, as after "100 Continue".
pub fn Response.is_interim(self) -> Bool { @status < 200 and not @opens_websocket() }

pub fn Response.opens_websocket(self) -> Bool { @status == 101 }

// Whether it's meant to stay open, so that there's no use in waiting for it to finish.
pub fn Response.is_stream(self) -> Bool {
  @opens_websocket()
    or @head.items("content-type").any(item => item.starts_with("text/event-stream"))
}

// Whether a browser that asked for a page will show this as one, whatever its status.
pub fn Response.is_page(self) -> Bool {
  media_type = without_parameters(@head.last_value("content-type") else "")
  disposition = without_parameters(@head.last_value("content-disposition") else "")

  // A browser takes any other kind for an attachment. A bare filename="…" names no kind.
  is_inline =
    disposition.is_empty() or disposition.equals_no_case_ascii("inline") or disposition.has('=')
  media_type.equals_no_case_ascii("text/html")
    and is_inline
    and @status is not 101 | 204 | 205 | 304
}

pub fn Response.is_compressed(self) -> Bool {
  codings = @head.items("content-encoding") + @head.items("transfer-encoding")
  codings.any(coding => not (coding.is_empty() or coding == "identity" or coding == "chunked"))
}

// Has the head promise more bytes than the server will send. `body` still describes the server's.
pub fn Response.make_room(edit self, extra_bytes: Size) {
  if @body is :sized(size) { @head.set("Content-Length", "{size + extra_bytes}") }
}

pub fn Response.forbid_storing(edit self) {
  if @status >= 200 { @head.set("Cache-Control", "no-store") }
}

pub fn Response.encode(self) -> List<u8> {
  if @opens_websocket() { return @head.encode(upgrade_lines) }
  @head.encode(if @is_interim() { "" } else { close_line })
}

fn is_http_1(version: [u8]) -> Bool { version == "HTTP/1.1" or version == "HTTP/1.0" }

fn Head.parse(bytes: [u8]) -> Head {
  lines = bytes.trim().split('\n').map(line => copy (line.strip_suffix("\r") else line))
  first_line = lines.first() else fail Malformed {}
  if lines.any(line => line.has('\r')) { fail Malformed {} }
  Head { first_line, headers: lines[1..].map(parse_header) }
}

fn parse_header(line: [u8]) -> Header {
  (name, some(value)) = line.cut(':') else fail Malformed {}
  if name.is_empty() or not name.all(byte => byte is '!'..='~') { fail Malformed {} }
  Header { name: name.utf8_lossy(), value: value.trim() }
}

// Returns the comma-separated items of all the headers with this name, in lower case.
fn Head.items(self, name: Str) -> List<List<u8>> {
  @headers
    .filter(header => header.name.equals_no_case_ascii(name))
    .flat_map(header => header.value.split(',').map(item => item.trim().lower_ascii()))
}

fn Head.last_value(self, name: Str) -> [u8]? {
  header = try @headers.last_where(header => header.name.equals_no_case_ascii(name))
  header.value[..]
}

fn without_parameters(value: [u8]) -> [u8] { value.cut(';').0.trim() }

fn Head.remove(edit self, name: Str) {
  @headers.retain(header => not header.name.equals_no_case_ascii(name))
}

fn Head.set(edit self, name: Str, value: [u8]) {
  @remove(name)
  @headers.push(Header { name, value })
}

fn Head.names_websocket(self) -> Bool { @items("upgrade").any(item => item == "websocket") }

// Fails if the two ends of the connection could disagree about where the body ends.
fn Head.declared_body(self) -> Body? {
  lengths = @items("content-length")
  if @items("transfer-encoding").last() is some(coding) {
    if not lengths.is_empty() { fail Malformed {} }
    return if coding == "chunked" { :chunked(:first_digit) } else { :until_close }
  }

  length = try lengths.first()
  if lengths.any(other => other != length) { fail Malformed {} }
  number = length.parse_digits(10) else fail Malformed {}
  :sized(Size.of(number) else fail Malformed {})
}

fn Head.encode(self, connection_lines: Str) -> List<u8> {
  var bytes = concat([@first_line, "\r\n"])
  for header in @headers {
    if connection_headers.any(name => header.name.equals_no_case_ascii(name)) { continue }
    bytes += concat([header.name, ": ", header.value, "\r\n"])
  }

  bytes + concat([connection_lines, "\r\n"])
}
