// What becomes of requests when their server is stopped, at a save or a signal.
import tasks
import server/scenarios { start_command, wait, write_bytes, write_file }
import ../main { in_project }
import ./support/client { begin_and_pause, get, handshake, page, say, statuses }
import ./support/command { after, launch, launch_until_ready, running_commands }
import ./support/disk { save }

with scenarios

test "each parked request gets one response at shutdown" {
  in_project(() => {
    write_file("main.c", "endless")
    process = launch()
    (parked, _) = tasks.all(
      () => tasks.map_index(3, n => statuses("tab {n}")),
      () => after(1s, () => process.signal(:int)),
    )
    expect parked.all(each => each == ["503"]) and process.wait_for_exit(5s) == 130
  })
}

test "an active request finishes at shutdown" {
  in_project(() => {
    process = launch_until_ready()
    (active, _) = tasks.all(() => get("/slow").body, () => after(1s, () => process.signal(:term)))
    expect active == "v1 p1" and process.wait_for_exit(5s) == 143
  })
}

test "an active request finishes on the old server, while new ones wait for the new one" {
  in_project(() => {
    _ = launch_until_ready()
    (active, parked) = tasks.all(
      () => get("/slow").body,
      () => {
        wait(1s)
        save("main.c", "v2")
        tasks.map_index(5, _ => page())
      },
    )
    expect active == "v1 p1" and parked.all(body => body == "v2 p1")
  })
}

test "the old server is stopped once the last of its requests is over, and not before" {
  in_project(() => {
    _ = launch_until_ready("--drain 1h")
    (active, parked) = tasks.all(
      () => tasks.map([0s, 2s, 1s], delay => after(delay, () => get("/slow").body)),
      () => {
        after(3s, () => save("page.html", "p2"))
        page()
      },
    )
    expect active == ["v1 p1", "v1 p1", "v1 p1"] and parked == "v1 p2"
  })
}

test "an active request gets all of --drain, and no more, at a save or a signal" {
  in_project(() => {
    (drain, status) = each(("4200ms", "200"), ("3800ms", "502"), ("1500us", "502"))
    process = launch_until_ready("--drain {drain}")
    is_signal = each(false, true)

    // The request has 4 s to go.
    (active, _) = tasks.all(
      () => statuses("tab", "/slow"),
      () => after(1s, () => if is_signal { process.signal(:int) } else { save("main.c", "v2") }),
    )
    expect active == [status]
  })
}

test "an idle server doesn't wait for --drain at shutdown" {
  in_project(() => {
    process = launch_until_ready("--drain 1h")
    process.signal(:hup)
    expect process.wait_for_exit(5s) == 129
  })
}

test "an active request that outlasts --drain is cut off, with one response" {
  in_project(() => {
    _ = launch_until_ready("--drain 1s")
    (active, _) =
      tasks.all(() => statuses("tab", "/slow"), () => after(1s, () => save("main.c", "v2")))
    expect active == ["502"] and page() == "v2 p1"
  })
}

test "WebSockets and event streams are passed on, and end with the old server without delaying it" {
  in_project(() => {
    _ = launch_until_ready("--drain 1h")
    expect say("socket", handshake("/socket")).ends_with("Upgrade: websocket\r\n\r\nhello")
    expect say("socket", "ping") == "ping"
    expect say("events", "GET /events HTTP/1.1\r\n\r\n").ends_with("data: 1\n\n")
    save("page.html", "p2")
    expect page() == "v1 p2"
    for connection in ["socket", "events"] { expect write_bytes(connection, "", 1s).is_closed() }
  })
}

test "whenever a signal comes during a rebuild, each parked request gets one response" {
  set_time_limit(120s)
  in_project(() => {
    process = launch_until_ready()
    save("main.c", "v2")
    delay = each(100ms, 2s, 2100ms, 3s, 3100ms, 3200ms)
    (parked, _) = simulate(
      only: [],
      () => tasks.all(
        () => tasks.map_index(2, n => statuses("tab {n}")),
        () => after(delay, () => process.signal(:term)),
      ),
    )
    expect parked.all(each => each == ["200"] or each == ["503"])
    expect process.wait_for_exit(10s) == 143 and running_commands().is_empty()
  })
}

test "a request gets its response at shutdown, even if its connection outlives the server" {
  in_project(() => {
    write_file("app", "v1")
    process = start_command("--port 8090 --run container --restart-on *.html --drain 100ms")
    _ = after(1s, () => start_command("serve", program: "sh"))
    expect page() == "v1 p1"
    (active, _) =
      tasks.all(() => statuses("tab", "/slow"), () => after(1s, () => process.signal(:term)))
    expect active == ["502"] and process.wait_for_exit(1s) == 143
  })
}

test "whatever a connection is stuck on, it holds nothing up for long once its server has gone" {
  set_time_limit(120s)
  in_project(() => {
    // A server that the scene runs keeps its connections when the command is stopped.
    outlives_command = each(false, true)
    write_file("app", "v1")
    run = if outlives_command { "container" } else { "serve" }
    process = start_command("--port 8090 --run {run} --restart-on *.html --drain 5s")
    wait(1s)
    if outlives_command { _ = start_command("serve", program: "sh") }
    expect page() == "v1 p1"
    path = each("/slow", "/large", "/unfinished", "/events", "/large-events", "/socket")
    request = if path == "/socket" { handshake(path) } else { "GET {path} HTTP/1.1\r\n\r\n" }
    begin_and_pause("tab", request)
    if each(false, true) { save("page.html", "p2") } else { running_commands()[0].signal(:kill) }
    after(10s, () => process.signal(:int))
    expect process.wait_for_exit(100ms) == 130
  })
}
