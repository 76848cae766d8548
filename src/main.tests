// These run the real main on a simulated machine, with the project in scenes/support.
import file_details
import io
import tasks
import server/scenarios {
  read_file, run_command, start_command, wait, write_bytes, write_bytes_until, write_file,
}
import ./scenes/support/client { Framing, framed, get, html_headers, page }
import ./scenes/support/command { after, count_lines, running_commands }
import ./scenes/support/disk {
  Manner, configure, make_link, on_disk, touch, write_by_rename, write_in_manner, write_in_place,
}
import ./scenes/support/fake_project
import ./scenes/support/tabs {
  Cost, Watched, a_build, a_reload, a_restart, a_skip, cost_of, statuses_of, while_skipping,
  with_tabs,
}

with scenarios

pub fn in_project(scene: fn()) {
  scenarios.run(
    main,
    autostart: false,
    files: [("main.c", "v1"), ("page.html", "p1")],
    other_programs: _ => fake_project.shell(),
    scene,
  )
}

test "a command line that makes no sense is refused" {
  in_project(() => {
    (arguments, message) = each(
      ("--run serve", "say what to watch"),
      ("--run ./app --live --ignore *.log", "--reload-on"),
      ("--run ./app --restart-on *.py --reload-on *.css", "--reload-on needs --live"),
      ("--run serve --build-on *.c", "--build-on needs --build"),
      ("--run ./app --skip-unchanged", "--restart-on"),
      ("--run ./app --skip-unchanged --reload-on *.css", "--reload-on needs --live"),
      ("--run ./app --skip-unchanged --build-on *.c", "--build-on needs --build"),
      ("--run serve --restart-on !x", "!x"),
      ("--restart-on *.py", "--run"),
      ("--run ./app --restart-on *.py --port 3000", "--server-port"),
      ("--run ./app --restart-on *.py --drain 0s", "--drain"),
      ("--run ./app --restart-on *.py --probe health", "--probe"),
      ("--run serve --restart-on *.py --port 3000", "have to differ"),
      ("--run serve --restart-on *.py --port 0", "can't be 0"),
      ("--run serve --restart-on *.py --probe health", "has to be a path"),
    )
    result = run_command(arguments)
    expect result.exit_code == 2 and result.stderr.contains(message)
  })
}

test "a pattern that isn't a plain path in the working folder is refused before anything starts" {
  in_project(() => {
    (options, message) = each(
      ("--build make --build-on /project/src", `"/project/src": it begins with /`),
      ("--build make --build-on *.c --build-on ../shared", `"../shared": it has .. as a part`),
      ("--restart-on ''", "it's empty"),
      ("--restart-on templates//*.html", `"templates//*.html": it has a doubled slash`),
      ("--build make --build-on . --ignore src/./gen", `"src/./gen": it has . as a part`),
      ("--restart-on ~/project/src", `"~/project/src": it begins with ~`),
      ("--build make --build-on *.c --build-on ~", `"~": it begins with ~`),
      (`--build make --build-on {src,~/lib}`, `"{src,~/lib}" expands to "~/lib": it begins with ~`),
      ("--restart-on ./~ --ignore *~ --ignore ~/.cache/", `"~/.cache/": it begins with ~`),
      (
        "--skip-unchanged --restart-on *.ini --restart-on ../conf",
        `"../conf": it has .. as a part`,
      ),
      ("--live --reload-on ../static", `"../static": it has .. as a part`),
      (
        `--live --reload-on *.css --reload-on {img,~/theme}`,
        `"{img,~/theme}" expands to "~/theme"`,
      ),
      (
        `--live --reload-on ../css --restart-on *.py --ignore src/{,gen}/*.c`,
        `"../css": it has .. as a part`,
      ),
      ("--restart-on app/[id]/../page.tsx", `"app/[id]/../page.tsx": it has .. as a part`),
      ("--build make --build-on *.[ch] --build-on /app/[id]", `"/app/[id]": it begins with /`),
      (
        "--restart-on app/[[...slug]] --ignore app/[id]//cache",
        `"app/[id]//cache": it has a doubled slash`,
      ),
      (`--live --reload-on {app/[id],~/[id]}`, `"{app/[id],~/[id]}" expands to "~/[id]"`),
    )
    process = start_command("--run ./app {options}")
    expect process.wait_for_exit(1s) == 2 and process.stdout() == ""
    expect process.stderr().contains(message) and process.stderr().lines().size == 1
    expect count_lines("builds.log") == 0 and count_lines("starts.log") == 0
  })
}

test "a file that's written as it was, replaced by a copy or touched only costs a line" {
  while_skipping(scene: process => {
    earlier = process.stderr()
    var lines = ""
    cost = cost_of(
      process,
      () => for path in ["main.c", "conf.ini", "a.css"] {
        for step in 0..3 {
          match step {
            0 => write_in_place(path, "v1")
            1 => write_by_rename(path, "v1")
            else => touch(path)
          }

          lines += "rebuild: {path} is unchanged\n"
          expect page() == "v1 p1" and process.stderr() == earlier + lines
        }
      },
    )

    expect cost == Cost { skips: 9 }
  })
}

test "without --skip-unchanged, touching a file counts" {
  while_skipping("", process => {
    for (path, cost) in [("main.c", a_build), ("conf.ini", a_restart), ("a.css", a_reload)] {
      expect cost_of(process, () => touch(path)) == cost
    }
  })
}

test "new bytes, new permissions, and creating, renaming or removing a file aren't skipped" {
  while_skipping(scene: process => {
    for (path, cost) in [("main.c", a_build), ("conf.ini", a_restart), ("a.css", a_reload)] {
      expect cost_of(process, () => write_in_place(path, "v2")) == cost
      expect cost_of(process, () => write_in_place(path, "v2")) == a_skip
      expect cost_of(process, () => write_in_place(path, "v1")) == cost
      expect cost_of(process, () => on_disk(() => file_details.chmod("./{path}", 0o755))) == cost
      expect cost_of(process, () => touch(path)) == a_skip
    }

    expect cost_of(process, () => write_in_place("b.css", "")) == a_reload
    expect cost_of(process, () => on_disk(() => io.rename("b.css", "c.css"))) == a_reload
    expect cost_of(process, () => on_disk(() => io.remove("c.css"))) == a_reload
  })
}

test "of files that are saved together, only those that changed decide what's needed" {
  while_skipping(scene: process => {
    (same, changed, cost) = each(("main.c", "conf.ini", a_restart), ("conf.ini", "a.css", a_reload))
    var saves = [(same, "v1"), (changed, "v2")]
    if each(false, true) { saves.reverse() }
    gap = each(0s, 40ms)
    expect cost_of(
      process,
      () => for (path, text) in saves { after(gap, () => write_in_place(path, text)) },
    ) == cost
  })
}

test "touching 200 sources together gives one line" {
  set_time_limit(120s)
  while_skipping(scene: process => {
    expect cost_of(process, () => for n in 0..200 { write_file("{n}.c", "") }) == a_build
    gap = each(0s, 20ms)
    expect cost_of(process, () => for n in 0..200 { after(gap, () => touch("{n}.c")) }) == a_skip
  })
}

test "while there's an error to show, touching a file tries again" {
  while_skipping(scene: process => {
    (path, text, status, cost) = each(
      ("main.c", "a mistake", 500, Cost { builds: 1, reloads: 1 }),
      // The page's own request and its reload each ask for a try too.
      ("page.html", "crash", 502, Cost { starts: 3, reloads: 1 }),
    )
    good = read_file(path) else ""
    expect statuses_of(with_tabs(1, 20s, () => write_file(path, text))[0]) == [200, status]
    expect cost_of(process, () => touch(path)) == cost
    expect cost_of(process, () => write_file(path, good)).reloads == 1 and page() == "v1 p1"
    expect cost_of(process, () => touch(path)) == a_skip
  })
}

test "during a build or a restart, touching a file counts as it does without the option" {
  set_time_limit(120s)
  while_skipping(each("", "--skip-unchanged"), process => {
    // The build takes 2 s, and then the server takes 1 s to start.
    (delay, path, expected) = each(
      (1s, "main.c", a_build),
      (1s, "conf.ini", a_build),
      (2500ms, "main.c", Cost { builds: 2, starts: 2, reloads: 1 }),
      (2500ms, "conf.ini", Cost { builds: 1, starts: 2, reloads: 1 }),
      (2500ms, "a.css", a_build),
    )
    cost = cost_of(process, () => {
      write_file("main.c", "v2")
      after(delay, () => touch(path))
    })

    expect cost == expected
  })
}

test "a save is compared with the latest one, even if that came during a build or an error" {
  set_time_limit(120s)
  while_skipping(scene: process => {
    (path, cost) = each(("conf.ini", a_restart), ("a.css", a_reload))
    delay = each(1s, 5s)
    _ = cost_of(process, () => {
      write_file("main.c", "a mistake")
      after(delay, () => write_file(path, "v2"))
      after(5s, () => write_file("main.c", "v1"))
    })

    expect cost_of(process, () => touch(path)) == a_skip
    expect cost_of(process, () => write_file(path, "v1")) == cost
  })
}

test "a link is as it was if it has the same target" {
  while_skipping(scene: process => {
    expect cost_of(process, () => make_link("config.c", "conf.ini")) == a_build
    expect cost_of(process, () => configure(:symlink, "conf.ini")) == a_skip

    // This file has the same bytes.
    expect cost_of(process, () => configure(:symlink, "a.css")) == a_build
  })
}

test "a file that's never closed counts after 2 s, or once a request has waited 400 ms" {
  while_skipping(scene: _ => {
    (has_request, noticed) = each((false, 2s), (true, 500ms))
    _ = tasks.all(
      () => write_in_place("main.c", "v2", pause: 10s),
      () => if has_request { expect after(100ms, page) == " p1" },
      () => {
        expect after(noticed - 20ms, () => count_lines("builds.log")) == 1
        expect after(200ms, () => count_lines("builds.log")) == 2
      },
    )
    expect page() == "v2 p1"
  })
}

test "a save that's still in doubt isn't lost when the server ends" {
  while_skipping(scene: _ => {
    write_file("main.c", "v2")
    after(10ms, () => running_commands()[0].signal(:kill))
    expect after(10s, () => count_lines("builds.log")) == 2 and page() == "v2 p1"
  })
}

data Save { file: Watched, manner: Manner, is_change: Bool }
type Together = List<Save> where 1 <= it.size <= 4
type Rounds = List<Together> where it.size <= 3

test "however files are saved together, they cost just what the greatest change needs" (
  rounds: Rounds,
) {
  set_time_limit(120s)
  while_skipping(scene: process => {
    first = Watched.all.map(file => read_file(file.path) else "")
    var texts = copy first
    for saves in rounds {
      before = copy texts
      cost = cost_of(process, () => {
        for save in saves {
          // A second change puts the file back.
          edit text = texts[Int(save.file)]
          if save.is_change {
            text = if text == "v2" { first[Int(save.file)] } else { "v2" }
          }

          write_in_manner(save.manner, save.file.path, text)
        }

        expect page() == "{texts[2]} {texts[1]}"
      })

      changed = Watched.all.last_where(file => texts[Int(file)] != before[Int(file)])
      expect cost == (changed?.cost else a_skip)
    }
  })
}

test "a change that's followed at once by a slow save of the same file gets one build" {
  while_skipping(scene: process => {
    cost =
      cost_of(process, () => for pause in [0s, 300ms] { write_in_place("main.c", "v2", pause) })
    expect cost == a_build
  })
}

fn save_as_it_was(file: Watched, manner: Manner) {
  write_in_manner(manner, file.path, read_file(file.path) else "")
}

table Company | request: Str                      | is_work: Bool {
  slow        | "GET /slow HTTP/1.1\r\n\r\n"      | true
  slow_body   | "GET /slow-body HTTP/1.1\r\n\r\n" | true
  events      | "GET /events HTTP/1.1\r\n\r\n"    | false
  socket      | "GET /socket HTTP/1.1\r\nConnection: Upgrade\r\nUpgrade: websocket\r\n\r\n" | false
}

// The milliseconds from the end of a slow request to a save, which may take 300 ms.
type Offset = Int where -500 <= it <= 200

test "a save as it was counts exactly if it leaves a gap while the server works on a request" (
  file: Watched,
  manner: Manner,
  company: Company,
  offset: Offset,
) {
  set_time_limit(120s)
  while_skipping(scene: process => {
    cost = cost_of(process, () => {
      _ = tasks.all(
        () => write_bytes("company", company.request, 10s),
        () => {
          // The simulated machine takes a little time for each call, so this keeps clear of a tie.
          margin = if offset < 0 { -20 } else { 20 }
          wait(fake_project.slow_request_time + Duration.from_ms(offset + margin))
          save_as_it_was(file, manner)
        },
      )
    })

    is_exposed = company.is_work and manner.leaves_gap() and offset < 0
    expect cost == if is_exposed { file.cost } else { a_skip }
  })
}

test "a save that follows a response at once is skipped, however that response ends" {
  set_time_limit(120s)
  while_skipping(scene: process => {
    (framing, accept) = (each(Framing.all), each("text/html", "*/*"))
    write_file("canned", "HTTP/1.1 200 OK\r\n{html_headers}{framed(framing, ["whole"])}")
    cost = cost_of(process, () => {
      request = "GET /canned HTTP/1.1\r\nAccept: {accept}\r\n\r\n"
      _ = write_bytes_until("tab", request, 1m, sofar => match framing {
        :length => sofar.bytes().ends_with(if accept == "*/*" { "whole" } else { "</script>" })
        :chunks => sofar.bytes().ends_with("Sum: 1\r\n\r\n")
        :close => sofar.is_closed()
      })

      write_in_place("conf.ini", "v1")
    })

    expect cost == a_skip
  })
}

test "a file that's replaced and put back while the server works on a request counts" {
  while_skipping(scene: process => {
    cost = cost_of(process, () => {
      _ = tasks.all(
        () => get("/slow"),
        () => after(1s, () => for text in ["", "v1"] { write_by_rename("conf.ini", text) }),
      )
    })

    expect cost == a_restart
  })
}

type BuildTime = Int where 200 <= it <= 1600

test "if a source was written during the build that's served, its next save counts, and no other" (
  during: Manner,
  time: BuildTime,
  next: Manner,
  restarts_first: Bool,
) {
  set_time_limit(120s)
  while_skipping(scene: process => {
    expect a_build == cost_of(process, () => {
      write_in_place("other.c", "new")
      after(Duration.from_ms(time), () => save_as_it_was(:source, during))
    })

    if restarts_first {
      expect cost_of(process, () => write_in_place("conf.ini", "v2")) == a_restart
    }

    expect cost_of(process, () => touch("other.c")) == a_skip
    expect cost_of(process, () => save_as_it_was(:source, next))
      == if during is :touch { a_skip } else { a_build }
    expect cost_of(process, () => save_as_it_was(:source, next)) == a_skip
  })
}

test "after another build, a source that was written during the earlier one is skipped again" {
  while_skipping(scene: process => {
    expect a_build == cost_of(process, () => {
      write_in_place("other.c", "one")
      after(500ms, () => write_in_place("main.c", "v1"))
    })

    expect cost_of(process, () => write_in_place("other.c", "two")) == a_build
    expect cost_of(process, () => touch("main.c")) == a_skip
    expect process.stderr().ends_with("rebuild: main.c is unchanged\n")
  })
}

type RequestTime = Int where 0 <= it <= 3000
type RequestTimes = List<RequestTime> where it.size <= 6
type Rewrites = List<(Watched, Manner)> where 1 <= it.size <= 4

test "while files are saved as they were without a break, no request waits for half a second" (
  rewrites: Rewrites,
  request_times: RequestTimes,
) {
  set_time_limit(120s)
  while_skipping(scene: process => {
    var gaps = List<(Int, Int)>(), visits = List<(Int?, Duration)>()
    cost = cost_of(process, () => {
      end = Clock.monotonic() + 3s
      (gaps, visits) = tasks.all(
        () => {
          var spans = List<(Int, Int)>()
          while Clock.monotonic() < end {
            for (file, manner) in rewrites {
              wait(10ms)
              from = Clock.now().ms()
              save_as_it_was(file, manner)
              if manner.leaves_gap() { spans.push((from, Clock.now().ms())) }
            }
          }

          spans
        },
        () => tasks.map(request_times, time => {
          sent = after(Duration.from_ms(time), () => Clock.monotonic())
          (get("/time").body.to_int(), Clock.monotonic() - sent)
        }),
      )
    })

    // The server takes up to 2 ms over a request, and a gap at that time is a change.
    served = visits.filter_map(((time, _)) => time)
    if served.any(time => gaps.any(((from, to)) => from - 3 <= time <= to + 3)) { return }
    expect served.size == visits.size and visits.all(((_, waited)) => waited < 500ms)
    expect cost == a_skip
  })
}
