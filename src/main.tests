// These run the real main on a simulated machine.
import server/scenarios {
  anonymous, run_command, start_command, wait, write_bytes, write_bytes_until,
}
import ./fake_project

with scenarios

fn with_proxy(scene: fn()) {
  scenarios.run(main, autostart: false, other_programs: _ => fake_project.serve("v1"), () => {
    _ = start_command("", program: "sh")
    _ = start_command("--port 8090")
    wait(1s)
    scene()
  })
}

// Sends bytes on a named connection, and returns all that comes back until it's closed.
fn exchange(connection: Str, bytes: Str) -> Text {
  write_bytes_until(connection, bytes, 30s, reply => reply.is_closed()).bytes().utf8_lossy()
}

test "a request reaches the server, and its connection is then closed" {
  with_proxy(() => {
    expect exchange("browser", "GET / HTTP/1.1\r\n\r\n")
      == "HTTP/1.1 200 OK\r\nContent-Length: 2\r\nConnection: close\r\n\r\nv1"
  })
}

test "a body is passed on, but a request that follows it isn't" {
  with_proxy(() => {
    (header, body) =
      each(("Content-Length: 2", "hi"), ("Transfer-Encoding: chunked", "2\r\nhi\r\n0\r\n\r\n"))
    reply =
      exchange("browser", "POST /echo HTTP/1.1\r\n{header}\r\n\r\n{body}GET / HTTP/1.1\r\n\r\n")
    expect reply.starts_with("HTTP/1.1 100 Continue\r\n\r\nHTTP/1.1 200 OK\r\n")
    expect reply.ends_with("POST /echo HTTP/1.1\r\n{header}\r\nConnection: close\r\n\r\n{body}")
  })
}

test "a request that isn't HTTP gets 400, and one that the server drops gets 502" {
  with_proxy(() => {
    expect exchange("browser", "hello\r\n\r\n").starts_with("HTTP/1.1 400 ")
    expect anonymous().get("/hang-up").status() == 502
  })
}

test "a port that's taken is reported" {
  with_proxy(() => {
    second = run_command("--port 8090")
    expect second.exit_code == 1 and second.stderr.contains("8090")
  })
}
