test size_of_head {
  "GET / HTTP/1.1\r\n\r\nrest" => 18
  "GET / HTTP/1.1\n\nrest"     => 16
  "GET / HTTP/1.1\r\nA: b\r\n" => none
}

test "a head is passed on as it came, but asks for the connection to be closed" {
  request = Request.parse(
    "GET /a?b HTTP/1.1\r\nHost: x\r\nCONNECTION: keep-alive\r\nUpgrade: h2c\r\nCookie: a=1\r\n\r\n"
  )
  expect request.encode()
    == "GET /a?b HTTP/1.1\r\nHost: x\r\nCookie: a=1\r\nConnection: close\r\n\r\n"

  response = Response.parse("HTTP/1.1 200 OK\nKeep-Alive: timeout=5\nEtag: 1\n\n", request)
  expect response.encode() == "HTTP/1.1 200 OK\r\nEtag: 1\r\nConnection: close\r\n\r\n"
}

fn request_body(headers: Str) -> Body { Request.parse("POST / HTTP/1.1\r\n{headers}\r\n\r\n").body }

test request_body {
  "Host: x"                          => :sized(0)
  "content-length: 12"               => :sized(12)
  "Transfer-Encoding: gzip, Chunked" => :chunked(:first_digit)
}

test "a request whose end is in doubt is refused" {
  headers = each(
    "Content-Length: 1\r\nContent-Length: 2",
    "Content-Length: 1\r\nTransfer-Encoding: chunked",
    "Content-Length: -1",
    "Content-Length: 99999999999999999999",
    "Content-Length : 1",
    "Transfer-Encoding: gzip",
    "A: b\rContent-Length: 1",
  )
  expect request_body(headers) fails Malformed {}
}

expect Request.parse(each("\r\n\r\n", "GET /\r\n\r\n", "PRI * HTTP/2.0\r\n\r\n")) fails Malformed {}

fn response_body(method: Str, head: Str) -> Body {
  Response.parse("HTTP/1.1 {head}\r\n\r\n", Request.parse("{method} / HTTP/1.1\r\n\r\n")).body
}

test response_body {
  "GET", "200 OK\r\nContent-Length: 5"  => :sized(5)
  "HEAD", "200 OK\r\nContent-Length: 5" => :sized(0)
  "GET", "304\r\nContent-Length: 5"     => :sized(0)
  "GET", "200 OK"                       => :until_close
}

test "a response that isn't HTTP, or that upgrades unasked, is refused" {
  expect response_body(
    "GET",
    each("OK", "99", "200 OK\r\nno colon", "101 Switching"),
  ) fails Malformed {}
}

type Damage = List<(u8, u8)> where it.size <= 4

// Overwrites each of these places with a byte.
fn damaged(sample: Str, damage: Damage) -> List<u8> {
  var bytes = copy sample.bytes
  for (at, byte) in damage { bytes[Int(at) % bytes.size] = byte }
  bytes
}

// These came from curl and from Node.
const real_request = "POST /a?b=c HTTP/1.1\r\nHost: localhost:8080\r\nUser-Agent: curl/7.88.1\r\n"
  + "Accept: */*\r\nContent-Length: 3\r\nContent-Type: application/x-www-form-urlencoded\r\n\r\n"

const real_response = "HTTP/1.1 200 OK\r\nDate: Wed, 06 Jan 2027 15:10:00 GMT\r\n"
  + "Connection: keep-alive\r\nKeep-Alive: timeout=5\r\nTransfer-Encoding: chunked\r\n\r\n"

test "a real head that's damaged is refused, or passed on as one head with the same body" (
  damage: Damage,
) {
  request = Request.parse(real_request)
  expect request.body is :sized(3)
  expect Response.parse(real_response, request).body is :chunked(_)
  if (Request.parse(damaged(real_request, damage)) catch _ { none }) is some(read) {
    sent = read.encode()
    expect size_of_head(sent) == sent.size and Request.parse(sent).body == read.body
  }

  if (Response.parse(damaged(real_response, damage), request) catch _ { none }) is some(read) {
    sent = read.encode()
    expect size_of_head(sent) == sent.size and Response.parse(sent, request).body == read.body
  }
}

fn wants_page(method: Str, headers: Str) -> Bool {
  Request.parse("{method} / HTTP/1.1\r\n{headers}\r\n\r\n").wants_page()
}

test wants_page {
  "GET", "Accept: text/html,*/*;q=0.8"                   => true
  "GET", "accept: image/png\r\nACCEPT: Text/HTML ;q=0.9" => true
  "GET", "Accept: text/html\r\nSec-Fetch-Dest: document" => true
  "GET", "Accept: text/html\r\nSec-Fetch-Dest: empty"    => false
  "GET", "Accept: text/html\r\nSec-Fetch-Dest: iframe"   => false
  "GET", "Accept: */*, text/*, text/html-fragment"       => false
  "GET", "Sec-Fetch-Dest: document"                      => false
  "POST", "Accept: text/html"                            => false
  "HEAD", "Accept: text/html"                            => false
}

fn response_to_get(head: Str) -> Response {
  Response.parse("HTTP/1.1 {head}\r\n\r\n", Request.parse("GET / HTTP/1.1\r\n\r\n"))
}

fn is_page(status: Int, content_type: Str, disposition: Str?) -> Bool {
  more = if disposition is some(value) { "\r\nContent-Disposition: {value}" } else { "" }
  response_to_get("{status}\r\nContent-Type: {content_type}{more}").is_page()
}

test is_page {
  200, "text/html", none                               => true
  500, "Text/HTML ; charset=utf-8", none               => true
  205, "text/html", none                               => false
  200, "application/xhtml+xml", none                   => false
  200, `text/plain; note="a,text/html;"`, none         => false
  200, "text/html", `Inline; filename="a, attachment"` => true
  200, "text/html", "filename=a.html"                  => true
  200, "text/html", "ATTACHMENT; filename=a.html"      => false
  200, "text/html", "form-data"                        => false
}

fn is_compressed(header: Str) -> Bool { response_to_get("200 OK\r\n{header}").is_compressed() }

test is_compressed {
  "Content-Encoding: br"             => true
  "Content-Encoding: Identity"       => false
  "Transfer-Encoding: gzip, chunked" => true
  "Transfer-Encoding: chunked"       => false
}
