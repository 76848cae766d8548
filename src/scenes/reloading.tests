// When an open page reloads, with --live.
import tasks
import server/scenarios { wait, write_file }
import ../main { in_project }
import ./support/client { get, page }
import ./support/command { after, count_lines, launch, launch_until_ready, running_commands }
import ./support/disk { save }
import ./support/fake_browser { keep_open }
import ./support/tabs { shown, statuses_of, with_tabs }

with scenarios

test "ten pages each reload once for each outcome, and only when it comes" {
  in_project(() => {
    _ = launch_until_ready("--live")
    tabs = with_tabs(10, scene: () => {
      write_file("main.c", "v2")
      after(500ms, () => write_file("main.c", "v3"))
      after(19500ms, () => write_file("main.c", "a mistake"))
      after(20s, () => write_file("main.c", "v4"))
    })

    for loads in tabs {
      expect statuses_of(loads) == [200, 200, 500, 200]
      expect loads[1].shown() == "v3 p1" and loads[3].shown() == "v4 p1"

      // A build takes 2 s, and a start takes 1 s.
      for at, outcome in [6s, 23s, 44s] { expect outcome < loads[at + 1].asked < outcome + 1s }
    }
  })
}

test "a save counts if it comes while the page is being made, or before its script runs" {
  in_project(() => {
    _ = launch_until_ready("--live")
    (path, script_delay) = each(("/slow", 0s), ("/", 20s))
    (loads, _) = tasks.all(
      () => keep_open("tab", 1m, path, script_delay),
      () => after(1s, () => save("main.c", "v2")),
    )
    expect shown(loads) == ["v1 p1", "v2 p1"]
  })
}

test "a page that was asked for during the build has the save, and doesn't reload" {
  in_project(() => {
    _ = launch_until_ready("--live")
    save("main.c", "v2")
    expect shown(after(1s, () => keep_open("tab", 1m))) == ["v2 p1"]
  })
}

test "a page reloads once to a server's crash, and then starts nothing" {
  in_project(() => {
    _ = launch_until_ready("--live")
    tabs = with_tabs(1, scene: () => save("page.html", "crash"))
    expect statuses_of(tabs[0]) == [200, 502] and count_lines("starts.log") == 3
  })
}

test "a server that ends with no save is neither started by a page, nor reloads one" {
  in_project(() => {
    _ = launch_until_ready("--live")
    tabs = with_tabs(2, scene: () => {
      running_commands()[0].signal(:kill)
      expect after(20s, () => count_lines("starts.log")) == 1
      expect page() == "v1 p1"
    })

    expect tabs.all(loads => loads.size == 1)
  })
}

test "a 504 page reloads at the next outcome, and a page that's waiting gets no 504" {
  in_project(() => {
    _ = launch("--live --hold 1s")
    wait(5s)
    (source, status) = each(("v2", 200), ("a mistake", 500))
    tabs = with_tabs(1, scene: () => {
      save("main.c", source)
      expect statuses_of(keep_open("late tab", 30s)) == [504, status]
    })

    expect statuses_of(tabs[0]) == [200, status]
  })
}

test "a crash that takes longer than --hold doesn't have a page start the server for ever" {
  in_project(() => {
    _ = launch("--live --hold 1s")
    wait(5s)
    tabs = with_tabs(1, scene: () => {
      save("page.html", "slow crash")
      expect after(30s, () => count_lines("starts.log")) == 3
      save("page.html", "p2")
    })

    expect statuses_of(tabs[0]) == [200, 504, 200]
  })
}

test "a build that keeps triggering itself reloads a page once, however often it's tried again" {
  in_project(() => {
    _ = launch_until_ready("--live")
    tabs = with_tabs(1, 2m, () => {
      save("main.c", "stamp")
      expect after(1m, () => get("/favicon.ico")).status() == 500
    })

    expect statuses_of(tabs[0]) == [200, 500] and count_lines("builds.log") == 8
  })
}

test "open pages delay neither a restart nor a shutdown, and reload once in the next run" {
  set_time_limit(120s)
  in_project(() => {
    process = launch_until_ready("--live --drain 1h")
    tabs = with_tabs(10, 30s, () => {
      save("page.html", "p2")
      after(2s, () => process.signal(:int))
      expect process.wait_for_exit(100ms) == 130
      _ = after(10s, () => launch("--live"))
    })

    for loads in tabs {
      expect shown(loads) == ["v1 p1", "v1 p2", "v1 p2"]
      expect loads[1].answered < 2500ms and 16s < loads[2].asked < 17s
    }
  })
}

test "a 503 page reloads in the next run" {
  in_project(() => {
    process = launch("--live")
    tabs = with_tabs(1, 20s, () => {
      process.signal(:int)
      _ = after(5s, () => launch("--live"))
    })

    expect statuses_of(tabs[0]) == [503, 200]
  })
}

test "an open page doesn't start the server of a later run that has no --live" {
  in_project(() => {
    process = launch_until_ready("--live")
    tabs = with_tabs(1, 20s, () => {
      process.signal(:int)
      after(1s, () => write_file("page.html", "crash"))
      _ = launch()
    })

    expect tabs[0].size == 1 and count_lines("starts.log") == 2
  })
}
