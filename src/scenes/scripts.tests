// What --live adds to requests and responses, and what it leaves alone.
import tasks
import server/scenarios { anonymous, write_file }
import ../main { in_project }
import ./support/client {
  Framing, body_of, exchange, framed, get, header_of, html_headers, page_request, relayed, say,
  script_in, statuses,
}
import ./support/command { after, count_lines, launch, launch_until_ready }
import ./support/disk { save }

with scenarios

test "only with --live, a final response says no-store in place of what the server said" {
  in_project(() => {
    (options, rules) = each(
      ("", "Cache-Control: max-age=600\r\ncache-control: public\r\n"),
      ("--live", "Cache-Control: no-store\r\n"),
    )
    _ = launch(options)
    start = "HTTP/1.1 103 Early Hints\r\n\r\nHTTP/1.1 200 OK\r\n"
    canned = "{start}Cache-Control: max-age=600\r\ncache-control: public\r\n\r\na \{}"
    expect relayed(canned, "GET /canned HTTP/1.1\r\n\r\n")
      == "{start}{rules}Connection: close\r\n\r\na \{}"
  })
}

test "only with --live, and only for a page, the server is asked for a whole, uncompressed answer" {
  in_project(() => {
    (options, accept) = (each("", "--live"), each("text/html", "*/*"))
    _ = launch(options)
    start = "GET /echo HTTP/1.1\r\nAccept: {accept}\r\nCookie: a=1\r\n"
    shortcuts = "accept-encoding: gzip\r\nRange: bytes=2-\r\nIf-Range: 1\r\nIf-None-Match: 1\r\n"
      + "If-Modified-Since: Wed, 06 Jan 2027 15:10:00 GMT\r\n"
    is_page = options == "--live" and accept == "text/html"
    sent = if is_page { "Accept-Encoding: identity\r\n" } else { copy shortcuts }
    expect exchange("tab", "{start}{shortcuts}\r\n")
      .ends_with("{start}{sent}Connection: close\r\n\r\n")
  })
}

test "only with --live, a path under /.rebuild/ is neither parked nor passed on" {
  in_project(() => {
    (options, status) = each(("", "200"), ("--live", "404"))
    _ = launch(options)
    expect statuses("tab", "/.rebuild/x") == [status]
    expect count_lines("starts.log") == if status == "200" { 1 } else { 0 }
  })
}

test "a page from an earlier run is told to reload at the first outcome" {
  in_project(() => {
    write_file("main.c", each("v1", "a mistake", "crash"))
    _ = launch("--live")
    path = "/.rebuild/wait?0-saves-5"
    expect get("/.rebuild/reload.js?0-saves-5").contains("\"{path}\"")
    expect get(path).body == "wait"
    socket = anonymous().socket(path)
    expect socket.read_for(1500ms).is_empty()
    expect socket.next(2s).body == "reload" and get(path).body == "reload"
    _ = socket.wait_for_close(1s)
  })
}

fn expect_whole_page(status: Int, framing: Framing, pieces: [Text]) {
  reply = relayed("HTTP/1.1 {status} Any\r\n{html_headers}{framed(framing, pieces)}")
  expected = framed(framing, pieces + [script_in(reply)])
  expect reply.starts_with("HTTP/1.1 {status} Any\r\n")
  expect body_of(reply) == body_of("\r\n{expected}")
  for name in ["Content-Length", "Transfer-Encoding"] {
    expect header_of(reply, name) == header_of("\r\n{expected}", name)
  }

  expect header_of(reply, "Cache-Control") == ["no-store"]
}

test "a page gets one script after its last byte, whatever its status and however it's framed" {
  in_project(() => {
    _ = launch("--live")
    for status in [200, 404] {
      for framing in Framing.all { expect_whole_page(status, framing, ["<p>é</p>"]) }
    }
  })
}

test "a page keeps its bytes, whatever they are" (pieces: List<Text>, framing: Framing) {
  set_time_limit(120s)
  in_project(() => {
    _ = launch("--live")
    expect_whole_page(200, framing, pieces.filter(piece => not piece.is_empty()))
  })
}

test "no other body is changed" {
  in_project(() => {
    _ = launch("--live")
    accept = "Accept: text/html,*/*;q=0.8"
    (method, asking, answering) = each(
      ("GET", "Accept: */*", html_headers),
      ("GET", "{accept}\r\nSec-Fetch-Dest: empty", html_headers),
      ("POST", accept, html_headers),
      ("GET", accept, "{html_headers}Content-Disposition: attachment\r\n"),
      ("GET", accept, "Content-Type: application/json\r\n"),
      ("GET", accept, ""),
    )
    for framing in Framing.all {
      canned = "HTTP/1.1 200 OK\r\n{answering}{framed(framing, ["<p>é</p>"])}"
      reply = relayed(canned, "{method} /canned HTTP/1.1\r\n{asking}\r\n\r\n")
      expect body_of(reply) == body_of(canned)
      expect header_of(reply, "Content-Length") == header_of(canned, "Content-Length")
      expect header_of(reply, "Cache-Control") == ["no-store"]
    }
  })
}

test "without --live, a page stays as it is" {
  in_project(() => {
    _ = launch()
    reply = relayed("HTTP/1.1 200 OK\r\n{html_headers}{framed(:length, ["<p>é</p>"])}")
    expect body_of(reply) == "<p>é</p>" and header_of(reply, "Cache-Control") == ["max-age=600"]
  })
}

test "a HEAD, a 204 and a 304 get no body" {
  in_project(() => {
    _ = launch("--live")
    (method, status) = each(("HEAD", 200), ("GET", 204), ("GET", 304))
    canned = "HTTP/1.1 {status} Any\r\n{html_headers}Content-Length: 9\r\n\r\n"
    reply = relayed(canned, page_request.replace("GET", method))
    expect body_of(reply) == "" and header_of(reply, "Content-Length") == ["9"]
  })
}

test "a page that the server breaks off gets no script, and can't pass for whole" {
  in_project(() => {
    _ = launch("--live")
    start = "HTTP/1.1 200 OK\r\n{html_headers}"
    reply = relayed("{start}Content-Length: 100\r\n\r\n{"x".repeat(50)}")
    expect body_of(reply) == "x".repeat(50)
    expect header_of(reply, "Content-Length")[0].to_int() is some(length) and length > 100
    for ending in ["", "0", "0\r\n", "0\r\nSum: 1\r\n"] {
      chunk = "2\r\nhi\r\n"
      expect body_of(relayed("{start}Transfer-Encoding: chunked\r\n\r\n{chunk}{ending}")) == chunk
    }
  })
}

test "a page arrives piece by piece, and gets no script if its server is stopped" {
  in_project(() => {
    _ = launch_until_ready("--live --drain 1s")
    framing = each("Content-Length: 7\r\n\r\n", "Transfer-Encoding: chunked\r\n\r\n7\r\n", "\r\n")
    write_file("canned", "HTTP/1.1 200 OK\r\n{html_headers}{framing}one ")
    expect say("tab", page_request.replace("canned", "canned-start")).ends_with("one ")
    save("main.c", "v2")
    expect exchange("tab", "") == ""
  })
}

test "a page that's compressed anyway gets no script, and the terminal says so once" {
  in_project(() => {
    process = launch("--live")
    canned = "HTTP/1.1 200 OK\r\n{html_headers}Content-Encoding: gzip\r\n{framed(:length, ["zip"])}"
    expect body_of(relayed(canned, "GET /canned HTTP/1.1\r\n\r\n")) == "zip"
    expect process.stderr().count("compressed") == 0
    for _ in 0..2 { expect body_of(relayed(canned)) == "zip" }
    expect process.stderr().count("compressed") == 1
  })
}

test "the command's own errors are pages too, with a script that needs no further request" {
  in_project(() => {
    (status, source, path, options) = each(
      (500, "a mistake", "/", ""),
      (502, "crash", "/", ""),
      (502, "v1", "/hang-up", ""),
      (503, "endless", "/", ""),
      (504, "endless", "/", "--hold 1s"),
    )
    (live, accept) = each(("--live", "text/html"), ("--live", "*/*"), ("", "text/html"))
    write_file("main.c", source)
    process = launch("{live} {options}")
    (reply, _) = tasks.all(
      () => exchange("tab", "GET {path} HTTP/1.1\r\nAccept: {accept}\r\n\r\n"),
      () => after(10s, () => process.signal(:int)),
    )
    body = body_of(reply)
    expect reply.starts_with("HTTP/1.1 {status} ")
    expect header_of(reply, "Content-Length") == ["{body.size}"]
    if live == "--live" and accept == "text/html" {
      expect body.count("<script") == 1 and body.ends_with("</pre>\n{script_in(body)}")
      expect script_in(body).starts_with("<script>") and body.contains("/.rebuild/wait?")
    } else {
      expect body.ends_with("</pre>\n") and not body.contains("<link")
    }
  })
}
