test size_of_head {
  "GET / HTTP/1.1\r\n\r\nrest" => 18
  "GET / HTTP/1.1\n\nrest"     => 16
  "GET / HTTP/1.1\r\nA: b\r\n" => none
}

test "a head is passed on as it came, but asks for the connection to be closed" {
  request = Request.parse(
    "GET /a?b HTTP/1.1\r\nHost: x\r\nCONNECTION: keep-alive\r\nUpgrade: h2c\r\nCookie: a=1\r\n\r\n"
  )
  expect request.encode()
    == "GET /a?b HTTP/1.1\r\nHost: x\r\nCookie: a=1\r\nConnection: close\r\n\r\n"

  response = Response.parse("HTTP/1.1 200 OK\nKeep-Alive: timeout=5\nEtag: 1\n\n", request)
  expect response.encode() == "HTTP/1.1 200 OK\r\nEtag: 1\r\nConnection: close\r\n\r\n"
}

fn request_body(headers: Str) -> Body { Request.parse("POST / HTTP/1.1\r\n{headers}\r\n\r\n").body }

test request_body {
  "Host: x"                          => :sized(0)
  "content-length: 12"               => :sized(12)
  "Transfer-Encoding: gzip, Chunked" => :chunked(:first_digit)
}

test "a request whose end is in doubt is refused" {
  headers = each(
    "Content-Length: 1\r\nContent-Length: 2",
    "Content-Length: 1\r\nTransfer-Encoding: chunked",
    "Content-Length: -1",
    "Content-Length: 99999999999999999999",
    "Content-Length : 1",
    "Transfer-Encoding: gzip",
    "A: b\rContent-Length: 1",
  )
  expect request_body(headers) fails Malformed {}
}

expect Request.parse(each("\r\n\r\n", "GET /\r\n\r\n", "PRI * HTTP/2.0\r\n\r\n")) fails Malformed {}

fn response_body(method: Str, head: Str) -> Body {
  Response.parse("HTTP/1.1 {head}\r\n\r\n", Request.parse("{method} / HTTP/1.1\r\n\r\n")).body
}

test response_body {
  "GET", "200 OK\r\nContent-Length: 5"  => :sized(5)
  "HEAD", "200 OK\r\nContent-Length: 5" => :sized(0)
  "GET", "304\r\nContent-Length: 5"     => :sized(0)
  "GET", "200 OK"                       => :until_close
}

test "a response that isn't HTTP, or that upgrades unasked, is refused" {
  expect response_body(
    "GET",
    each("OK", "99", "200 OK\r\nno colon", "101 Switching"),
  ) fails Malformed {}
}
