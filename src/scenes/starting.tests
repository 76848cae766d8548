// Starting a server, and telling when it's ready or why it isn't.
import tasks
import server/scenarios { run_command, start_command, write_file }
import ../main { in_project }
import ./support/client { exchange, get, page, statuses }
import ./support/command { Setup, after, count_lines, launch }
import ./support/fake_project

with scenarios

test "a request waits for the first server, and its connection is then closed" {
  in_project(() => {
    _ = launch()
    expect exchange("browser", "GET / HTTP/1.1\r\n\r\n")
      == "HTTP/1.1 200 OK\r\nContent-Length: 5\r\nConnection: close\r\n\r\nv1 p1"
  })
}

fn expect_page_despite(early_reply: Str) {
  in_project(() => {
    write_file("early-reply", early_reply)
    _ = launch("--hold 6s")
    expect page() == "v1 p1"
  })
}

test "a server that sends hints and then 503 isn't ready" {
  expect_page_despite("HTTP/1.1 103 Early Hints\r\n\r\n{fake_project.not_ready}")
}

test "a server that never answers its first connection is still found to be ready" {
  expect_page_despite("")
}

table Interim | head: Str {
  go_on       | "HTTP/1.1 100 Continue\r\n\r\n"
  working     | "HTTP/1.1 102 Processing\r\n\r\n"
  hints       | "HTTP/1.1 103 Early Hints\r\nLink: </a.css>\r\n\r\n"
}

type Interims = List<Interim> where it.size <= 2
type Cut = Int where 0 <= it <= 150

test "whatever a starting server says, and wherever it falls silent, it's served once it's ready" (
  interims: Interims,
  bytes_left_out: Cut,
) {
  set_time_limit(120s)
  reply = interims.map(interim => copy interim.head).join("") + fake_project.not_ready
  expect_page_despite(reply.first_bytes(max(reply.size - bytes_left_out, 0)))
}

test "a slow probe is waited for, and its first answer counts" {
  in_project(() => {
    _ = launch("--probe /slow --hold 8500ms")
    expect page() == "v1 p1"
  })
}

test "a port that's taken is reported" {
  in_project(() => {
    _ = launch()
    second = run_command(Setup.usual.options)
    expect second.exit_code == 1 and second.stderr.contains("8090")
  })
}

test "a server that was left on the port isn't taken for the new one" {
  in_project(() => {
    write_file("app", "v0")
    leftover = start_command("serve", program: "sh")
    _ = launch()
    expect page().contains("Another program is listening on port 3000")
    leftover.signal(:kill)
    expect page() == "v1 p1"
  })
}

test "a server that crashes has its output shown, and is started again for each reload" {
  in_project(() => {
    write_file("page.html", "crash")
    _ = launch()
    reply = get("/")
    expect reply.status() == 502
      and reply.contains("exit code 3")
      and reply.contains("no such table")
    expect after(1m, () => count_lines("starts.log")) == 1
    expect statuses("reload") == ["502"] and count_lines("starts.log") == 2
  })
}

test "each parked request gets one response when its time runs out" {
  in_project(() => {
    write_file("main.c", "endless")
    _ = launch("--hold 5s")
    expect tasks.map_index(3, n => statuses("tab {n}")).all(each => each == ["504"])
  })
}

test "a crowd of parked requests doesn't reach the new server all at once" {
  in_project(() => {
    _ = launch()
    arrivals =
      tasks.map_index(100, _ => get("/time").body.to_int() else panic("it's a time")).sorted()
    expect arrivals[99] - arrivals[0] >= 180
  })
}
