// Which saves --skip-unchanged skips, when nothing else is going on.
import file_details
import io
import tasks
import server/scenarios { read_file, write_file }
import ./support/client { page }
import ./support/command { after, count_lines, running_commands }
import ./support/disk {
  Manner, configure, make_link, on_disk, touch, write_by_rename, write_in_manner, write_in_place,
}
import ./support/tabs {
  Cost, Watched, a_build, a_reload, a_restart, a_skip, cost_of, statuses_of, while_skipping,
  with_tabs,
}

with scenarios

test "a file that's written as it was, replaced by a copy or touched only costs a line" {
  while_skipping(scene: process => {
    earlier = process.stderr()
    var lines = ""
    cost = cost_of(
      process,
      () => for path in ["main.c", "conf.ini", "a.css"] {
        for step in 0..3 {
          match step {
            0 => write_in_place(path, "v1")
            1 => write_by_rename(path, "v1")
            else => touch(path)
          }

          lines += "rebuild: {path} is unchanged\n"
          expect page() == "v1 p1" and process.stderr() == earlier + lines
        }
      },
    )

    expect cost == Cost { skips: 9 }
  })
}

test "without --skip-unchanged, touching a file counts" {
  while_skipping("", process => {
    for (path, cost) in [("main.c", a_build), ("conf.ini", a_restart), ("a.css", a_reload)] {
      expect cost_of(process, () => touch(path)) == cost
    }
  })
}

test "new bytes, new permissions, and creating, renaming or removing a file aren't skipped" {
  while_skipping(scene: process => {
    for (path, cost) in [("main.c", a_build), ("conf.ini", a_restart), ("a.css", a_reload)] {
      expect cost_of(process, () => write_in_place(path, "v2")) == cost
      expect cost_of(process, () => write_in_place(path, "v2")) == a_skip
      expect cost_of(process, () => write_in_place(path, "v1")) == cost
      expect cost_of(process, () => on_disk(() => file_details.chmod("./{path}", 0o755))) == cost
      expect cost_of(process, () => touch(path)) == a_skip
    }

    expect cost_of(process, () => write_in_place("b.css", "")) == a_reload
    expect cost_of(process, () => on_disk(() => io.rename("b.css", "c.css"))) == a_reload
    expect cost_of(process, () => on_disk(() => io.remove("c.css"))) == a_reload
  })
}

test "of files that are saved together, only those that changed decide what's needed" {
  while_skipping(scene: process => {
    (same, changed, cost) = each(("main.c", "conf.ini", a_restart), ("conf.ini", "a.css", a_reload))
    var saves = [(same, "v1"), (changed, "v2")]
    if each(false, true) { saves.reverse() }
    gap = each(0s, 40ms)
    expect cost_of(
      process,
      () => for (path, text) in saves { after(gap, () => write_in_place(path, text)) },
    ) == cost
  })
}

test "touching 200 sources together gives one line" {
  set_time_limit(120s)
  while_skipping(scene: process => {
    expect cost_of(process, () => for n in 0..200 { write_file("{n}.c", "") }) == a_build
    gap = each(0s, 20ms)
    expect cost_of(process, () => for n in 0..200 { after(gap, () => touch("{n}.c")) }) == a_skip
  })
}

test "while there's an error to show, touching a file tries again" {
  while_skipping(scene: process => {
    (path, text, status, cost) = each(
      ("main.c", "a mistake", 500, Cost { builds: 1, reloads: 1 }),
      // The page's own request and its reload each ask for a try too.
      ("page.html", "crash", 502, Cost { starts: 3, reloads: 1 }),
    )
    good = read_file(path) else ""
    expect statuses_of(with_tabs(1, 20s, () => write_file(path, text))[0]) == [200, status]
    expect cost_of(process, () => touch(path)) == cost
    expect cost_of(process, () => write_file(path, good)).reloads == 1 and page() == "v1 p1"
    expect cost_of(process, () => touch(path)) == a_skip
  })
}

test "during a build or a restart, touching a file counts as it does without the option" {
  set_time_limit(120s)
  while_skipping(each("", "--skip-unchanged"), process => {
    // The build takes 2 s, and then the server takes 1 s to start.
    (delay, path, expected) = each(
      (1s, "main.c", a_build),
      (1s, "conf.ini", a_build),
      (2500ms, "main.c", Cost { builds: 2, starts: 2, reloads: 1 }),
      (2500ms, "conf.ini", Cost { builds: 1, starts: 2, reloads: 1 }),
      (2500ms, "a.css", a_build),
    )
    cost = cost_of(process, () => {
      write_file("main.c", "v2")
      after(delay, () => touch(path))
    })

    expect cost == expected
  })
}

test "a save is compared with the latest one, even if that came during a build or an error" {
  set_time_limit(120s)
  while_skipping(scene: process => {
    (path, cost) = each(("conf.ini", a_restart), ("a.css", a_reload))
    delay = each(1s, 5s)
    _ = cost_of(process, () => {
      write_file("main.c", "a mistake")
      after(delay, () => write_file(path, "v2"))
      after(5s, () => write_file("main.c", "v1"))
    })

    expect cost_of(process, () => touch(path)) == a_skip
    expect cost_of(process, () => write_file(path, "v1")) == cost
  })
}

test "a link is as it was if it has the same target" {
  while_skipping(scene: process => {
    expect cost_of(process, () => make_link("config.c", "conf.ini")) == a_build
    expect cost_of(process, () => configure(:symlink, "conf.ini")) == a_skip

    // This file has the same bytes.
    expect cost_of(process, () => configure(:symlink, "a.css")) == a_build
  })
}

test "a file that's never closed counts after 2 s, or once a request has waited 400 ms" {
  while_skipping(scene: _ => {
    (has_request, noticed) = each((false, 2s), (true, 500ms))
    _ = tasks.all(
      () => write_in_place("main.c", "v2", pause: 10s),
      () => if has_request { expect after(100ms, page) == " p1" },
      () => {
        expect after(noticed - 20ms, () => count_lines("builds.log")) == 1
        expect after(200ms, () => count_lines("builds.log")) == 2
      },
    )
    expect page() == "v2 p1"
  })
}

test "a save that's still in doubt isn't lost when the server ends" {
  while_skipping(scene: _ => {
    write_file("main.c", "v2")
    after(10ms, () => running_commands()[0].signal(:kill))
    expect after(10s, () => count_lines("builds.log")) == 2 and page() == "v2 p1"
  })
}

data Save { file: Watched, manner: Manner, is_change: Bool }
type Together = List<Save> where 1 <= it.size <= 4
type Rounds = List<Together> where it.size <= 3

test "however files are saved together, they cost just what the greatest change needs" (
  rounds: Rounds,
) {
  set_time_limit(120s)
  while_skipping(scene: process => {
    first = Watched.all.map(file => read_file(file.path) else "")
    var texts = copy first
    for saves in rounds {
      before = copy texts
      cost = cost_of(process, () => {
        for save in saves {
          // A second change puts the file back.
          edit text = texts[Int(save.file)]
          if save.is_change {
            text = if text == "v2" { first[Int(save.file)] } else { "v2" }
          }

          write_in_manner(save.manner, save.file.path, text)
        }

        expect page() == "{texts[2]} {texts[1]}"
      })

      changed = Watched.all.last_where(file => texts[Int(file)] != before[Int(file)])
      expect cost == (changed?.cost else a_skip)
    }
  })
}

test "a change that's followed at once by a slow save of the same file gets one build" {
  while_skipping(scene: process => {
    cost =
      cost_of(process, () => for pause in [0s, 300ms] { write_in_place("main.c", "v2", pause) })
    expect cost == a_build
  })
}
