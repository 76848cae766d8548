// These run the real main on a simulated machine, with the project in scenes/support.
import file_details
import io
import tasks
import server/scenarios {
  HostProcess, anonymous, read_file, run_command, start_command, wait, write_bytes,
  write_bytes_until, write_file,
}
import ./scenes/support/client {
  Framing, body_of, exchange, framed, get, header_of, html_headers, page, page_request, relayed,
  say, script_in, statuses,
}
import ./scenes/support/command {
  after, count_lines, launch, launch_until_ready, running_commands, style_options,
  wait_after_saving, work_after_saving,
}
import ./scenes/support/disk {
  Manner, configure, make_link, on_disk, save, touch, write_by_rename, write_in_manner,
  write_in_place,
}
import ./scenes/support/fake_browser { keep_open }
import ./scenes/support/fake_project
import ./scenes/support/stories { Story, Visit }
import ./scenes/support/tabs {
  Cost, Watched, a_build, a_reload, a_restart, a_skip, cost_of, shown, statuses_of, while_skipping,
  with_tabs,
}

with scenarios

pub fn in_project(scene: fn()) {
  scenarios.run(
    main,
    autostart: false,
    files: [("main.c", "v1"), ("page.html", "p1")],
    other_programs: _ => fake_project.shell(),
    scene,
  )
}

test "a command line that makes no sense is refused" {
  in_project(() => {
    (arguments, message) = each(
      ("--run serve", "say what to watch"),
      ("--run ./app --live --ignore *.log", "--reload-on"),
      ("--run ./app --restart-on *.py --reload-on *.css", "--reload-on needs --live"),
      ("--run serve --build-on *.c", "--build-on needs --build"),
      ("--run ./app --skip-unchanged", "--restart-on"),
      ("--run ./app --skip-unchanged --reload-on *.css", "--reload-on needs --live"),
      ("--run ./app --skip-unchanged --build-on *.c", "--build-on needs --build"),
      ("--run serve --restart-on !x", "!x"),
      ("--restart-on *.py", "--run"),
      ("--run ./app --restart-on *.py --port 3000", "--server-port"),
      ("--run ./app --restart-on *.py --drain 0s", "--drain"),
      ("--run ./app --restart-on *.py --probe health", "--probe"),
      ("--run serve --restart-on *.py --port 3000", "have to differ"),
      ("--run serve --restart-on *.py --port 0", "can't be 0"),
      ("--run serve --restart-on *.py --probe health", "has to be a path"),
    )
    result = run_command(arguments)
    expect result.exit_code == 2 and result.stderr.contains(message)
  })
}

test "a pattern that isn't a plain path in the working folder is refused before anything starts" {
  in_project(() => {
    (options, message) = each(
      ("--build make --build-on /project/src", `"/project/src": it begins with /`),
      ("--build make --build-on *.c --build-on ../shared", `"../shared": it has .. as a part`),
      ("--restart-on ''", "it's empty"),
      ("--restart-on templates//*.html", `"templates//*.html": it has a doubled slash`),
      ("--build make --build-on . --ignore src/./gen", `"src/./gen": it has . as a part`),
      ("--restart-on ~/project/src", `"~/project/src": it begins with ~`),
      ("--build make --build-on *.c --build-on ~", `"~": it begins with ~`),
      (`--build make --build-on {src,~/lib}`, `"{src,~/lib}" expands to "~/lib": it begins with ~`),
      ("--restart-on ./~ --ignore *~ --ignore ~/.cache/", `"~/.cache/": it begins with ~`),
      (
        "--skip-unchanged --restart-on *.ini --restart-on ../conf",
        `"../conf": it has .. as a part`,
      ),
      ("--live --reload-on ../static", `"../static": it has .. as a part`),
      (
        `--live --reload-on *.css --reload-on {img,~/theme}`,
        `"{img,~/theme}" expands to "~/theme"`,
      ),
      (
        `--live --reload-on ../css --restart-on *.py --ignore src/{,gen}/*.c`,
        `"../css": it has .. as a part`,
      ),
      ("--restart-on app/[id]/../page.tsx", `"app/[id]/../page.tsx": it has .. as a part`),
      ("--build make --build-on *.[ch] --build-on /app/[id]", `"/app/[id]": it begins with /`),
      (
        "--restart-on app/[[...slug]] --ignore app/[id]//cache",
        `"app/[id]//cache": it has a doubled slash`,
      ),
      (`--live --reload-on {app/[id],~/[id]}`, `"{app/[id],~/[id]}" expands to "~/[id]"`),
    )
    process = start_command("--run ./app {options}")
    expect process.wait_for_exit(1s) == 2 and process.stdout() == ""
    expect process.stderr().contains(message) and process.stderr().lines().size == 1
    expect count_lines("builds.log") == 0 and count_lines("starts.log") == 0
  })
}

test "however saves and requests overlap, a request gets one response, with every earlier save" (
  steps: stories.Steps,
) {
  set_time_limit(120s)
  play(Story { steps: steps.map(((gap, event)) => (gap, event.without_mishap())) })
}

test "a person who saves once in each of four builds isn't taken for a build that triggers itself" {
  steps: stories.Steps = [
    (20, :save_source),
    (20, :save_source),
    (2052, :request),
    (20, :save_source),
    (1891, :save_source),
    (3999, :save_source),
  ]
  play(Story { steps })
}

test "through any mishaps, each request gets one fair response, and nothing is left running" (
  story: Story,
) {
  set_time_limit(120s)
  play(story)
}

// Plays a scene as soon as the command is listening, with the story's files and options.
fn in_story(story: Story, more_options: Str = "", scene: fn(HostProcess, MonotonicTime)) {
  in_project(() => {
    write_file("main.c", "source#0")
    write_file("page.html", "page#0")
    if story.ignores_sigterm { write_file("stubborn", "") }
    process = launch("{more_options} {story.options()}")
    scene(process, Clock.monotonic())
  })
}

fn play(story: Story) {
  in_story(story, scene: (process, began) => {
    _ = tasks.all(
      () => play_steps(story, began),
      () => if story.stop_time() is some(time) {
        after(time, () => process.signal(story.stop.signal))
      },
    )

    if story.stop_gap is none {
      visit_when_quiet(began)
      process.signal(story.stop.signal)
    }

    expect process.wait_for_exit(story.drain.drain + 4s) == story.stop.exit_code
    expect running_commands().is_empty()
  })
}

fn play_steps(story: Story, began: MonotonicTime) {
  tasks.each_index(story.steps.size, step => {
    wait(story.time_of(step))
    play_step(story, step, began)
  })
}

fn play_step(story: Story, step: Int, began: MonotonicTime) {
  number = step + 1
  match story.steps[step].1 {
    :save_source => write_file("main.c", "source#{number}")
    :save_mistake => write_file("main.c", "mistake source#{number}")
    :save_page => write_file("page.html", "page#{number}")
    :save_crashing_page => write_file("page.html", "crash page#{number}")
    :kill_server => for command in running_commands() {
      if command.words().has("serve") { command.signal(:kill) }
    }
    :request => story.check(step, visit("tab {step}", "/", began))
    :slow_request => story.check(step, visit("tab {step}", "/slow", began))
  }
}

fn saved_now() -> Text {
  "{read_file("main.c") else ""} {read_file("page.html") else ""}"
}

fn visit_when_quiet(began: MonotonicTime) {
  after(1m, () => visit("last tab", "/", began)).check_when_quiet()
}

fn visit(connection: Str, path: Str, began: MonotonicTime) -> Visit {
  saved = saved_now()
  sent = Clock.monotonic() - began
  reply =
    write_bytes_until(connection, "GET {path} HTTP/1.1\r\n\r\n", 5m, sofar => sofar.is_closed())
  Visit { saved, sent, answered: Clock.monotonic() - began, reply: reply.bytes().utf8_lossy() }
}

test "only with --live, a final response says no-store in place of what the server said" {
  in_project(() => {
    (options, rules) = each(
      ("", "Cache-Control: max-age=600\r\ncache-control: public\r\n"),
      ("--live", "Cache-Control: no-store\r\n"),
    )
    _ = launch(options)
    start = "HTTP/1.1 103 Early Hints\r\n\r\nHTTP/1.1 200 OK\r\n"
    canned = "{start}Cache-Control: max-age=600\r\ncache-control: public\r\n\r\na \{}"
    expect relayed(canned, "GET /canned HTTP/1.1\r\n\r\n")
      == "{start}{rules}Connection: close\r\n\r\na \{}"
  })
}

test "only with --live, and only for a page, the server is asked for a whole, uncompressed answer" {
  in_project(() => {
    (options, accept) = (each("", "--live"), each("text/html", "*/*"))
    _ = launch(options)
    start = "GET /echo HTTP/1.1\r\nAccept: {accept}\r\nCookie: a=1\r\n"
    shortcuts = "accept-encoding: gzip\r\nRange: bytes=2-\r\nIf-Range: 1\r\nIf-None-Match: 1\r\n"
      + "If-Modified-Since: Wed, 06 Jan 2027 15:10:00 GMT\r\n"
    is_page = options == "--live" and accept == "text/html"
    sent = if is_page { "Accept-Encoding: identity\r\n" } else { copy shortcuts }
    expect exchange("tab", "{start}{shortcuts}\r\n")
      .ends_with("{start}{sent}Connection: close\r\n\r\n")
  })
}

test "only with --live, a path under /.rebuild/ is neither parked nor passed on" {
  in_project(() => {
    (options, status) = each(("", "200"), ("--live", "404"))
    _ = launch(options)
    expect statuses("tab", "/.rebuild/x") == [status]
    expect count_lines("starts.log") == if status == "200" { 1 } else { 0 }
  })
}

test "a page from an earlier run is told to reload at the first outcome" {
  in_project(() => {
    write_file("main.c", each("v1", "a mistake", "crash"))
    _ = launch("--live")
    path = "/.rebuild/wait?0-saves-5"
    expect get("/.rebuild/reload.js?0-saves-5").contains("\"{path}\"")
    expect get(path).body == "wait"
    socket = anonymous().socket(path)
    expect socket.read_for(1500ms).is_empty()
    expect socket.next(2s).body == "reload" and get(path).body == "reload"
    _ = socket.wait_for_close(1s)
  })
}

fn expect_whole_page(status: Int, framing: Framing, pieces: [Text]) {
  reply = relayed("HTTP/1.1 {status} Any\r\n{html_headers}{framed(framing, pieces)}")
  expected = framed(framing, pieces + [script_in(reply)])
  expect reply.starts_with("HTTP/1.1 {status} Any\r\n")
  expect body_of(reply) == body_of("\r\n{expected}")
  for name in ["Content-Length", "Transfer-Encoding"] {
    expect header_of(reply, name) == header_of("\r\n{expected}", name)
  }

  expect header_of(reply, "Cache-Control") == ["no-store"]
}

test "a page gets one script after its last byte, whatever its status and however it's framed" {
  in_project(() => {
    _ = launch("--live")
    for status in [200, 404] {
      for framing in Framing.all { expect_whole_page(status, framing, ["<p>é</p>"]) }
    }
  })
}

test "a page keeps its bytes, whatever they are" (pieces: List<Text>, framing: Framing) {
  set_time_limit(120s)
  in_project(() => {
    _ = launch("--live")
    expect_whole_page(200, framing, pieces.filter(piece => not piece.is_empty()))
  })
}

test "no other body is changed" {
  in_project(() => {
    _ = launch("--live")
    accept = "Accept: text/html,*/*;q=0.8"
    (method, asking, answering) = each(
      ("GET", "Accept: */*", html_headers),
      ("GET", "{accept}\r\nSec-Fetch-Dest: empty", html_headers),
      ("POST", accept, html_headers),
      ("GET", accept, "{html_headers}Content-Disposition: attachment\r\n"),
      ("GET", accept, "Content-Type: application/json\r\n"),
      ("GET", accept, ""),
    )
    for framing in Framing.all {
      canned = "HTTP/1.1 200 OK\r\n{answering}{framed(framing, ["<p>é</p>"])}"
      reply = relayed(canned, "{method} /canned HTTP/1.1\r\n{asking}\r\n\r\n")
      expect body_of(reply) == body_of(canned)
      expect header_of(reply, "Content-Length") == header_of(canned, "Content-Length")
      expect header_of(reply, "Cache-Control") == ["no-store"]
    }
  })
}

test "without --live, a page stays as it is" {
  in_project(() => {
    _ = launch()
    reply = relayed("HTTP/1.1 200 OK\r\n{html_headers}{framed(:length, ["<p>é</p>"])}")
    expect body_of(reply) == "<p>é</p>" and header_of(reply, "Cache-Control") == ["max-age=600"]
  })
}

test "a HEAD, a 204 and a 304 get no body" {
  in_project(() => {
    _ = launch("--live")
    (method, status) = each(("HEAD", 200), ("GET", 204), ("GET", 304))
    canned = "HTTP/1.1 {status} Any\r\n{html_headers}Content-Length: 9\r\n\r\n"
    reply = relayed(canned, page_request.replace("GET", method))
    expect body_of(reply) == "" and header_of(reply, "Content-Length") == ["9"]
  })
}

test "a page that the server breaks off gets no script, and can't pass for whole" {
  in_project(() => {
    _ = launch("--live")
    start = "HTTP/1.1 200 OK\r\n{html_headers}"
    reply = relayed("{start}Content-Length: 100\r\n\r\n{"x".repeat(50)}")
    expect body_of(reply) == "x".repeat(50)
    expect header_of(reply, "Content-Length")[0].to_int() is some(length) and length > 100
    for ending in ["", "0", "0\r\n", "0\r\nSum: 1\r\n"] {
      chunk = "2\r\nhi\r\n"
      expect body_of(relayed("{start}Transfer-Encoding: chunked\r\n\r\n{chunk}{ending}")) == chunk
    }
  })
}

test "a page arrives piece by piece, and gets no script if its server is stopped" {
  in_project(() => {
    _ = launch_until_ready("--live --drain 1s")
    framing = each("Content-Length: 7\r\n\r\n", "Transfer-Encoding: chunked\r\n\r\n7\r\n", "\r\n")
    write_file("canned", "HTTP/1.1 200 OK\r\n{html_headers}{framing}one ")
    expect say("tab", page_request.replace("canned", "canned-start")).ends_with("one ")
    save("main.c", "v2")
    expect exchange("tab", "") == ""
  })
}

test "a page that's compressed anyway gets no script, and the terminal says so once" {
  in_project(() => {
    process = launch("--live")
    canned = "HTTP/1.1 200 OK\r\n{html_headers}Content-Encoding: gzip\r\n{framed(:length, ["zip"])}"
    expect body_of(relayed(canned, "GET /canned HTTP/1.1\r\n\r\n")) == "zip"
    expect process.stderr().count("compressed") == 0
    for _ in 0..2 { expect body_of(relayed(canned)) == "zip" }
    expect process.stderr().count("compressed") == 1
  })
}

test "the command's own errors are pages too, with a script that needs no further request" {
  in_project(() => {
    (status, source, path, options) = each(
      (500, "a mistake", "/", ""),
      (502, "crash", "/", ""),
      (502, "v1", "/hang-up", ""),
      (503, "endless", "/", ""),
      (504, "endless", "/", "--hold 1s"),
    )
    (live, accept) = each(("--live", "text/html"), ("--live", "*/*"), ("", "text/html"))
    write_file("main.c", source)
    process = launch("{live} {options}")
    (reply, _) = tasks.all(
      () => exchange("tab", "GET {path} HTTP/1.1\r\nAccept: {accept}\r\n\r\n"),
      () => after(10s, () => process.signal(:int)),
    )
    body = body_of(reply)
    expect reply.starts_with("HTTP/1.1 {status} ")
    expect header_of(reply, "Content-Length") == ["{body.size}"]
    if live == "--live" and accept == "text/html" {
      expect body.count("<script") == 1 and body.ends_with("</pre>\n{script_in(body)}")
      expect script_in(body).starts_with("<script>") and body.contains("/.rebuild/wait?")
    } else {
      expect body.ends_with("</pre>\n") and not body.contains("<link")
    }
  })
}

test "ten pages each reload once for each outcome, and only when it comes" {
  in_project(() => {
    _ = launch_until_ready("--live")
    tabs = with_tabs(10, scene: () => {
      write_file("main.c", "v2")
      after(500ms, () => write_file("main.c", "v3"))
      after(19500ms, () => write_file("main.c", "a mistake"))
      after(20s, () => write_file("main.c", "v4"))
    })

    for loads in tabs {
      expect statuses_of(loads) == [200, 200, 500, 200]
      expect loads[1].shown() == "v3 p1" and loads[3].shown() == "v4 p1"

      // A build takes 2 s, and a start takes 1 s.
      for at, outcome in [6s, 23s, 44s] { expect outcome < loads[at + 1].asked < outcome + 1s }
    }
  })
}

test "a save counts if it comes while the page is being made, or before its script runs" {
  in_project(() => {
    _ = launch_until_ready("--live")
    (path, script_delay) = each(("/slow", 0s), ("/", 20s))
    (loads, _) = tasks.all(
      () => keep_open("tab", 1m, path, script_delay),
      () => after(1s, () => save("main.c", "v2")),
    )
    expect shown(loads) == ["v1 p1", "v2 p1"]
  })
}

test "a page that was asked for during the build has the save, and doesn't reload" {
  in_project(() => {
    _ = launch_until_ready("--live")
    save("main.c", "v2")
    expect shown(after(1s, () => keep_open("tab", 1m))) == ["v2 p1"]
  })
}

test "a page reloads once to a server's crash, and then starts nothing" {
  in_project(() => {
    _ = launch_until_ready("--live")
    tabs = with_tabs(1, scene: () => save("page.html", "crash"))
    expect statuses_of(tabs[0]) == [200, 502] and count_lines("starts.log") == 3
  })
}

test "a server that ends with no save is neither started by a page, nor reloads one" {
  in_project(() => {
    _ = launch_until_ready("--live")
    tabs = with_tabs(2, scene: () => {
      running_commands()[0].signal(:kill)
      expect after(20s, () => count_lines("starts.log")) == 1
      expect page() == "v1 p1"
    })

    expect tabs.all(loads => loads.size == 1)
  })
}

test "a 504 page reloads at the next outcome, and a page that's waiting gets no 504" {
  in_project(() => {
    _ = launch("--live --hold 1s")
    wait(5s)
    (source, status) = each(("v2", 200), ("a mistake", 500))
    tabs = with_tabs(1, scene: () => {
      save("main.c", source)
      expect statuses_of(keep_open("late tab", 30s)) == [504, status]
    })

    expect statuses_of(tabs[0]) == [200, status]
  })
}

test "a crash that takes longer than --hold doesn't have a page start the server for ever" {
  in_project(() => {
    _ = launch("--live --hold 1s")
    wait(5s)
    tabs = with_tabs(1, scene: () => {
      save("page.html", "slow crash")
      expect after(30s, () => count_lines("starts.log")) == 3
      save("page.html", "p2")
    })

    expect statuses_of(tabs[0]) == [200, 504, 200]
  })
}

test "a build that keeps triggering itself reloads a page once, however often it's tried again" {
  in_project(() => {
    _ = launch_until_ready("--live")
    tabs = with_tabs(1, 2m, () => {
      save("main.c", "stamp")
      expect after(1m, () => get("/favicon.ico")).status() == 500
    })

    expect statuses_of(tabs[0]) == [200, 500] and count_lines("builds.log") == 8
  })
}

test "open pages delay neither a restart nor a shutdown, and reload once in the next run" {
  set_time_limit(120s)
  in_project(() => {
    process = launch_until_ready("--live --drain 1h")
    tabs = with_tabs(10, 30s, () => {
      save("page.html", "p2")
      after(2s, () => process.signal(:int))
      expect process.wait_for_exit(100ms) == 130
      _ = after(10s, () => launch("--live"))
    })

    for loads in tabs {
      expect shown(loads) == ["v1 p1", "v1 p2", "v1 p2"]
      expect loads[1].answered < 2500ms and 16s < loads[2].asked < 17s
    }
  })
}

test "a 503 page reloads in the next run" {
  in_project(() => {
    process = launch("--live")
    tabs = with_tabs(1, 20s, () => {
      process.signal(:int)
      _ = after(5s, () => launch("--live"))
    })

    expect statuses_of(tabs[0]) == [503, 200]
  })
}

test "an open page doesn't start the server of a later run that has no --live" {
  in_project(() => {
    process = launch_until_ready("--live")
    tabs = with_tabs(1, 20s, () => {
      process.signal(:int)
      after(1s, () => write_file("page.html", "crash"))
      _ = launch()
    })

    expect tabs[0].size == 1 and count_lines("starts.log") == 2
  })
}

fn serve_copy(framing: Framing, pieces: [Text], headers: Str = "") {
  write_file("canned", "HTTP/1.1 200 OK\r\n{html_headers}{headers}{framed(framing, pieces)}")
}

test "a copy of a served page loads once, keeps its bytes, and reloads once for each outcome" {
  in_project(() => {
    process = launch_until_ready("--live --reload-on canned --reload-on index.txt")
    kept = body_of(exchange("curl", page_request.replace("canned", "")))
    serve_copy(:length, [kept])
    expect after(1s, () => keep_open("first tab", 3s, "/canned")).size == 1
    (loads, _) = tasks.all(
      () => keep_open("tab", 15s, "/canned"),
      () => {
        after(3s, () => write_file("index.txt", "new"))
        after(2s, () => process.signal(:int))
        _ = after(2s, () => launch("--live"))
      },
    )
    expect loads.size == 3 and 3s < loads[1].asked < 4s and 10s < loads[2].asked < 11s
    expect loads.all(load => body_of(load.reply) == kept + script_in(load.reply))
  })
}

// Where a script that's already in a page came from. An error page has it written out.
table Origin  | path: Str  | is_this_run: Bool {
  page        | "/"        | true
  error       | "/hang-up" | true
  other_page  | "/"        | false
  other_error | "/hang-up" | false
}

type Origins = List<Origin> where 1 <= it.size <= 3
type ChunkSize = Int where 1 <= it <= 200

// Returns the scripts that such pages got, and leaves the command running.
fn collect_scripts(origins: [Origin]) -> Text {
  var scripts = ""
  for is_this_run in [false, true] {
    process = launch_until_ready(style_options)
    for at, origin in origins {
      if origin.is_this_run != is_this_run { continue }
      scripts += script_in(exchange("curl {at}", page_request.replace("/canned", origin.path)))
    }

    if not is_this_run { process.signal(:int) }
    wait(1s)
  }

  scripts
}

test "whatever scripts a page comes with, it reloads once for each outcome, and so do others" (
  origins: Origins,
  framing: Framing,
  chunk_size: ChunkSize,
  is_outdated: Bool,
) {
  set_time_limit(120s)
  in_project(() => {
    scripts = collect_scripts(origins)
    serve_copy(framing, scripts.bytes.chunks(chunk_size).map(chunk => chunk.utf8_lossy()))
    if is_outdated { after(1s, () => save("a.css", "old")) }
    (tabs, _) = tasks.all(
      () => tasks.map_index(3, n => {
        after(500ms * n, () => keep_open("tab {n}", 20s, if n == 0 { "/" } else { "/canned" }))
      }),
      () => for path in ["a.css", "page.html"] { after(5s, () => save(path, "new")) },
    )
    expect tabs.map(loads => loads.size) == [3, 3, 3]
  })
}

test "a script in a frame or a compressed page, where none is added, reloads it once at most" {
  set_time_limit(120s)
  in_project(() => {
    is_frame = each(false, true)
    scripts = collect_scripts([each(Origin.all)])
    serve_copy(:length, [scripts], if is_frame { "" } else { "Content-Encoding: other\r\n" })
    save("a.css", "new")
    expect keep_open("tab", 3s, "/canned", is_frame: is_frame).size <= 2
  })
}

test "a save gets one reload, and only the work that its path says" {
  in_project(() => {
    (path, more_options, reloads, builds, starts) = each(
      ("a.css", "", 1, 0, 0),
      ("vendor/b.css", "", 0, 0, 0),
      ("notes.txt", "", 0, 0, 0),
      ("a.c", "", 1, 1, 1),
      ("a.css", "--restart-on . --ignore \{app,*.log}", 1, 0, 1),
    )
    write_file("main.c", "styled")
    _ = launch("{style_options} {more_options}")
    expect page() == "styled p1"
    tabs = with_tabs(2, scene: () => { expect work_after_saving(path) == (builds, starts) })
    expect tabs.all(loads => loads.size == 1 + reloads)
  })
}

test "a burst of stylesheets gets one reload once it's over, whatever request is active" {
  in_project(() => {
    _ = launch_until_ready(style_options)
    (tabs, active) = tasks.all(
      () => with_tabs(1, scene: () => for n in 0..10 { save("{n}.css", "new") }),
      () => get("/slow").body,
    )
    expect tabs[0] is [_, reload] and 1200ms < reload.asked < reload.answered < 1400ms
    expect active == "v1 p1"
  })
}

test "a stylesheet that's never still gets reloads, and slows no build or restart" {
  set_time_limit(120s)
  in_project(() => {
    _ = launch_until_ready(style_options)
    path = each("main.c", "page.html")
    usual = wait_after_saving(path, none)
    expect wait_after_saving(path, "a.css") <= usual + 100ms
    tabs = with_tabs(1, 4s, () => for _ in 0..150 { save("a.css", "more") })
    expect tabs[0] is [_, reload] and 3s < reload.asked < 3200ms
  })
}

test "a page that already has a stylesheet's save doesn't reload for it" {
  in_project(() => {
    _ = launch_until_ready(style_options)
    write_file("a.css", "new")
    expect keep_open("tab", 1m).size == 1
  })
}

test "a stylesheet that's saved during a build or a restart shares its outcome" {
  in_project(() => {
    _ = launch_until_ready(style_options)
    tabs = with_tabs(1, scene: () => {
      save("main.c", "v2")
      after(each(0s, 1s, 2500ms), () => save("a.css", "new"))
    })

    expect shown(tabs[0]) == ["v1 p1", "v2 p1"] and tabs[0][1].asked > 4s
  })
}

test "a stylesheet does nothing while there's an error to show" {
  in_project(() => {
    (source, status) = each(("a mistake", 500), ("crash", 502))
    write_file("main.c", source)
    _ = launch(style_options)
    tabs = with_tabs(1, 2m, () => {
      expect after(10s, () => work_after_saving("a.css")) == (0, 0)
      expect get("/").status() == status
    })

    expect statuses_of(tabs[0]) == [status]
  })
}

test "moving a folder away reloads, if it held a stylesheet that's newer than the server" {
  in_project(() => {
    _ = launch_until_ready(style_options)
    tabs = with_tabs(1, scene: () => {
      save("theme/a.css", "new")
      on_disk(() => io.make_folders("vendor"))
      after(5s, () => on_disk(() => io.rename("theme", "vendor/theme")))
    })

    expect tabs[0].size == 3
  })
}

type StyleTime = Int where 0 <= it <= 20_000
type StyleTimes = List<StyleTime> where it.size <= 4

test "through any mishaps, an open page ends up with the last save, and has no needless reload" (
  story: Story,
  style_times: StyleTimes,
) {
  set_time_limit(120s)
  play_with_tabs(Story { ..story, stop_gap: none }, style_times.map(ms => Duration.from_ms(ms)))
}

fn play_with_tabs(story: Story, style_saves: [Duration]) {
  in_story(story, style_options, (_, began) => {
    (tabs, _, _) = tasks.all(
      () => tasks.map(["/", "/slow"], path => keep_open("open {path}", 3m, path)),
      () => tasks.map(style_saves, time => after(time, () => write_file("a.css", "{time}"))),
      () => {
        play_steps(story, began)
        visit_when_quiet(began)
      },
    )
    for loads in tabs { story.check_page(loads, saved_now(), style_saves) }
  })
}

test "a file that's written as it was, replaced by a copy or touched only costs a line" {
  while_skipping(scene: process => {
    earlier = process.stderr()
    var lines = ""
    cost = cost_of(
      process,
      () => for path in ["main.c", "conf.ini", "a.css"] {
        for step in 0..3 {
          match step {
            0 => write_in_place(path, "v1")
            1 => write_by_rename(path, "v1")
            else => touch(path)
          }

          lines += "rebuild: {path} is unchanged\n"
          expect page() == "v1 p1" and process.stderr() == earlier + lines
        }
      },
    )

    expect cost == Cost { skips: 9 }
  })
}

test "without --skip-unchanged, touching a file counts" {
  while_skipping("", process => {
    for (path, cost) in [("main.c", a_build), ("conf.ini", a_restart), ("a.css", a_reload)] {
      expect cost_of(process, () => touch(path)) == cost
    }
  })
}

test "new bytes, new permissions, and creating, renaming or removing a file aren't skipped" {
  while_skipping(scene: process => {
    for (path, cost) in [("main.c", a_build), ("conf.ini", a_restart), ("a.css", a_reload)] {
      expect cost_of(process, () => write_in_place(path, "v2")) == cost
      expect cost_of(process, () => write_in_place(path, "v2")) == a_skip
      expect cost_of(process, () => write_in_place(path, "v1")) == cost
      expect cost_of(process, () => on_disk(() => file_details.chmod("./{path}", 0o755))) == cost
      expect cost_of(process, () => touch(path)) == a_skip
    }

    expect cost_of(process, () => write_in_place("b.css", "")) == a_reload
    expect cost_of(process, () => on_disk(() => io.rename("b.css", "c.css"))) == a_reload
    expect cost_of(process, () => on_disk(() => io.remove("c.css"))) == a_reload
  })
}

test "of files that are saved together, only those that changed decide what's needed" {
  while_skipping(scene: process => {
    (same, changed, cost) = each(("main.c", "conf.ini", a_restart), ("conf.ini", "a.css", a_reload))
    var saves = [(same, "v1"), (changed, "v2")]
    if each(false, true) { saves.reverse() }
    gap = each(0s, 40ms)
    expect cost_of(
      process,
      () => for (path, text) in saves { after(gap, () => write_in_place(path, text)) },
    ) == cost
  })
}

test "touching 200 sources together gives one line" {
  set_time_limit(120s)
  while_skipping(scene: process => {
    expect cost_of(process, () => for n in 0..200 { write_file("{n}.c", "") }) == a_build
    gap = each(0s, 20ms)
    expect cost_of(process, () => for n in 0..200 { after(gap, () => touch("{n}.c")) }) == a_skip
  })
}

test "while there's an error to show, touching a file tries again" {
  while_skipping(scene: process => {
    (path, text, status, cost) = each(
      ("main.c", "a mistake", 500, Cost { builds: 1, reloads: 1 }),
      // The page's own request and its reload each ask for a try too.
      ("page.html", "crash", 502, Cost { starts: 3, reloads: 1 }),
    )
    good = read_file(path) else ""
    expect statuses_of(with_tabs(1, 20s, () => write_file(path, text))[0]) == [200, status]
    expect cost_of(process, () => touch(path)) == cost
    expect cost_of(process, () => write_file(path, good)).reloads == 1 and page() == "v1 p1"
    expect cost_of(process, () => touch(path)) == a_skip
  })
}

test "during a build or a restart, touching a file counts as it does without the option" {
  set_time_limit(120s)
  while_skipping(each("", "--skip-unchanged"), process => {
    // The build takes 2 s, and then the server takes 1 s to start.
    (delay, path, expected) = each(
      (1s, "main.c", a_build),
      (1s, "conf.ini", a_build),
      (2500ms, "main.c", Cost { builds: 2, starts: 2, reloads: 1 }),
      (2500ms, "conf.ini", Cost { builds: 1, starts: 2, reloads: 1 }),
      (2500ms, "a.css", a_build),
    )
    cost = cost_of(process, () => {
      write_file("main.c", "v2")
      after(delay, () => touch(path))
    })

    expect cost == expected
  })
}

test "a save is compared with the latest one, even if that came during a build or an error" {
  set_time_limit(120s)
  while_skipping(scene: process => {
    (path, cost) = each(("conf.ini", a_restart), ("a.css", a_reload))
    delay = each(1s, 5s)
    _ = cost_of(process, () => {
      write_file("main.c", "a mistake")
      after(delay, () => write_file(path, "v2"))
      after(5s, () => write_file("main.c", "v1"))
    })

    expect cost_of(process, () => touch(path)) == a_skip
    expect cost_of(process, () => write_file(path, "v1")) == cost
  })
}

test "a link is as it was if it has the same target" {
  while_skipping(scene: process => {
    expect cost_of(process, () => make_link("config.c", "conf.ini")) == a_build
    expect cost_of(process, () => configure(:symlink, "conf.ini")) == a_skip

    // This file has the same bytes.
    expect cost_of(process, () => configure(:symlink, "a.css")) == a_build
  })
}

test "a file that's never closed counts after 2 s, or once a request has waited 400 ms" {
  while_skipping(scene: _ => {
    (has_request, noticed) = each((false, 2s), (true, 500ms))
    _ = tasks.all(
      () => write_in_place("main.c", "v2", pause: 10s),
      () => if has_request { expect after(100ms, page) == " p1" },
      () => {
        expect after(noticed - 20ms, () => count_lines("builds.log")) == 1
        expect after(200ms, () => count_lines("builds.log")) == 2
      },
    )
    expect page() == "v2 p1"
  })
}

test "a save that's still in doubt isn't lost when the server ends" {
  while_skipping(scene: _ => {
    write_file("main.c", "v2")
    after(10ms, () => running_commands()[0].signal(:kill))
    expect after(10s, () => count_lines("builds.log")) == 2 and page() == "v2 p1"
  })
}

data Save { file: Watched, manner: Manner, is_change: Bool }
type Together = List<Save> where 1 <= it.size <= 4
type Rounds = List<Together> where it.size <= 3

test "however files are saved together, they cost just what the greatest change needs" (
  rounds: Rounds,
) {
  set_time_limit(120s)
  while_skipping(scene: process => {
    first = Watched.all.map(file => read_file(file.path) else "")
    var texts = copy first
    for saves in rounds {
      before = copy texts
      cost = cost_of(process, () => {
        for save in saves {
          // A second change puts the file back.
          edit text = texts[Int(save.file)]
          if save.is_change {
            text = if text == "v2" { first[Int(save.file)] } else { "v2" }
          }

          write_in_manner(save.manner, save.file.path, text)
        }

        expect page() == "{texts[2]} {texts[1]}"
      })

      changed = Watched.all.last_where(file => texts[Int(file)] != before[Int(file)])
      expect cost == (changed?.cost else a_skip)
    }
  })
}

test "a change that's followed at once by a slow save of the same file gets one build" {
  while_skipping(scene: process => {
    cost =
      cost_of(process, () => for pause in [0s, 300ms] { write_in_place("main.c", "v2", pause) })
    expect cost == a_build
  })
}

fn save_as_it_was(file: Watched, manner: Manner) {
  write_in_manner(manner, file.path, read_file(file.path) else "")
}

table Company | request: Str                      | is_work: Bool {
  slow        | "GET /slow HTTP/1.1\r\n\r\n"      | true
  slow_body   | "GET /slow-body HTTP/1.1\r\n\r\n" | true
  events      | "GET /events HTTP/1.1\r\n\r\n"    | false
  socket      | "GET /socket HTTP/1.1\r\nConnection: Upgrade\r\nUpgrade: websocket\r\n\r\n" | false
}

// The milliseconds from the end of a slow request to a save, which may take 300 ms.
type Offset = Int where -500 <= it <= 200

test "a save as it was counts exactly if it leaves a gap while the server works on a request" (
  file: Watched,
  manner: Manner,
  company: Company,
  offset: Offset,
) {
  set_time_limit(120s)
  while_skipping(scene: process => {
    cost = cost_of(process, () => {
      _ = tasks.all(
        () => write_bytes("company", company.request, 10s),
        () => {
          // The simulated machine takes a little time for each call, so this keeps clear of a tie.
          margin = if offset < 0 { -20 } else { 20 }
          wait(fake_project.slow_request_time + Duration.from_ms(offset + margin))
          save_as_it_was(file, manner)
        },
      )
    })

    is_exposed = company.is_work and manner.leaves_gap() and offset < 0
    expect cost == if is_exposed { file.cost } else { a_skip }
  })
}

test "a save that follows a response at once is skipped, however that response ends" {
  set_time_limit(120s)
  while_skipping(scene: process => {
    (framing, accept) = (each(Framing.all), each("text/html", "*/*"))
    write_file("canned", "HTTP/1.1 200 OK\r\n{html_headers}{framed(framing, ["whole"])}")
    cost = cost_of(process, () => {
      request = "GET /canned HTTP/1.1\r\nAccept: {accept}\r\n\r\n"
      _ = write_bytes_until("tab", request, 1m, sofar => match framing {
        :length => sofar.bytes().ends_with(if accept == "*/*" { "whole" } else { "</script>" })
        :chunks => sofar.bytes().ends_with("Sum: 1\r\n\r\n")
        :close => sofar.is_closed()
      })

      write_in_place("conf.ini", "v1")
    })

    expect cost == a_skip
  })
}

test "a file that's replaced and put back while the server works on a request counts" {
  while_skipping(scene: process => {
    cost = cost_of(process, () => {
      _ = tasks.all(
        () => get("/slow"),
        () => after(1s, () => for text in ["", "v1"] { write_by_rename("conf.ini", text) }),
      )
    })

    expect cost == a_restart
  })
}

type BuildTime = Int where 200 <= it <= 1600

test "if a source was written during the build that's served, its next save counts, and no other" (
  during: Manner,
  time: BuildTime,
  next: Manner,
  restarts_first: Bool,
) {
  set_time_limit(120s)
  while_skipping(scene: process => {
    expect a_build == cost_of(process, () => {
      write_in_place("other.c", "new")
      after(Duration.from_ms(time), () => save_as_it_was(:source, during))
    })

    if restarts_first {
      expect cost_of(process, () => write_in_place("conf.ini", "v2")) == a_restart
    }

    expect cost_of(process, () => touch("other.c")) == a_skip
    expect cost_of(process, () => save_as_it_was(:source, next))
      == if during is :touch { a_skip } else { a_build }
    expect cost_of(process, () => save_as_it_was(:source, next)) == a_skip
  })
}

test "after another build, a source that was written during the earlier one is skipped again" {
  while_skipping(scene: process => {
    expect a_build == cost_of(process, () => {
      write_in_place("other.c", "one")
      after(500ms, () => write_in_place("main.c", "v1"))
    })

    expect cost_of(process, () => write_in_place("other.c", "two")) == a_build
    expect cost_of(process, () => touch("main.c")) == a_skip
    expect process.stderr().ends_with("rebuild: main.c is unchanged\n")
  })
}

type RequestTime = Int where 0 <= it <= 3000
type RequestTimes = List<RequestTime> where it.size <= 6
type Rewrites = List<(Watched, Manner)> where 1 <= it.size <= 4

test "while files are saved as they were without a break, no request waits for half a second" (
  rewrites: Rewrites,
  request_times: RequestTimes,
) {
  set_time_limit(120s)
  while_skipping(scene: process => {
    var gaps = List<(Int, Int)>(), visits = List<(Int?, Duration)>()
    cost = cost_of(process, () => {
      end = Clock.monotonic() + 3s
      (gaps, visits) = tasks.all(
        () => {
          var spans = List<(Int, Int)>()
          while Clock.monotonic() < end {
            for (file, manner) in rewrites {
              wait(10ms)
              from = Clock.now().ms()
              save_as_it_was(file, manner)
              if manner.leaves_gap() { spans.push((from, Clock.now().ms())) }
            }
          }

          spans
        },
        () => tasks.map(request_times, time => {
          sent = after(Duration.from_ms(time), () => Clock.monotonic())
          (get("/time").body.to_int(), Clock.monotonic() - sent)
        }),
      )
    })

    // The server takes up to 2 ms over a request, and a gap at that time is a change.
    served = visits.filter_map(((time, _)) => time)
    if served.any(time => gaps.any(((from, to)) => from - 3 <= time <= to + 3)) { return }
    expect served.size == visits.size and visits.all(((_, waited)) => waited < 500ms)
    expect cost == a_skip
  })
}
