// Passing on requests and responses, and refusing those that can't be.
import server/scenarios
import ../main { in_project }
import ./support/client { begin_and_pause, exchange, handshake, page, relayed, statuses }
import ./support/command { after, count_lines, launch, launch_until_ready }
import ./support/fake_project

with scenarios

test "a body is passed on, but a request that follows it isn't" {
  in_project(() => {
    _ = launch()
    (header, body) =
      each(("Content-Length: 2", "hi"), ("Transfer-Encoding: chunked", "2\r\nhi\r\n0\r\n\r\n"))
    reply =
      exchange("browser", "POST /echo HTTP/1.1\r\n{header}\r\n\r\n{body}GET / HTTP/1.1\r\n\r\n")
    expect reply.starts_with("HTTP/1.1 100 Continue\r\n\r\nHTTP/1.1 200 OK\r\n")
    expect reply.ends_with("POST /echo HTTP/1.1\r\n{header}\r\nConnection: close\r\n\r\n{body}")
  })
}

test "a request that isn't HTTP gets 400, and one that the server drops gets 502" {
  in_project(() => {
    _ = launch()
    expect exchange("browser", "hello\r\n\r\n").starts_with("HTTP/1.1 400 ")
    expect statuses("dropped", "/hang-up") == ["502"]
  })
}

test "a request can't follow a handshake that the server declines" {
  in_project(() => {
    _ = launch()
    reply = exchange("browser", "{handshake("/echo")}GET /next HTTP/1.1\r\n\r\n")
    expect reply.ends_with(handshake("/echo"))
  })
}

test "a client that pauses for an hour still gets all of its response" {
  in_project(() => {
    _ = launch_until_ready()
    begin_and_pause("tab", "GET {each("/large", "/large-events")} HTTP/1.1\r\n\r\n")
    reply = after(1h, () => exchange("tab", ""))
    expect reply.cut_text("\r\n\r\n").1?.size == fake_project.large_size
  })
}

test "a head that never ends is refused" {
  in_project(() => {
    _ = launch()
    expect exchange("browser", "GET /{"a".repeat(300_000)}").starts_with("HTTP/1.1 400 ")
  })
}

test "a response that the server breaks off isn't followed by a page" {
  in_project(() => {
    _ = launch()
    expect statuses("browser", "/half") == ["200"]
  })
}

test "a response whose head could be read in two ways gets 502, and its server goes on" {
  in_project(() => {
    _ = launch_until_ready(each("", "--skip-unchanged --live"))
    for rest in [
      "X: a\r\n b: c\r\nContent-Length: 2\r\n\r\nhi",
      "X : a\r\nContent-Length: 2\r\n\r\nhi",
      "Content-Length: 2\r\nTransfer-Encoding: chunked\r\n\r\n2\r\nhi\r\n0\r\n\r\n",
    ] {
      expect relayed("HTTP/1.1 200 OK\r\n{rest}").starts_with("HTTP/1.1 502 ")
      expect page() == "v1 p1" and count_lines("starts.log") == 1
    }
  })
}
