// Files that only need a reload, with --reload-on.
import io
import tasks
import server/scenarios { write_file }
import ../main { in_project }
import ./support/client { get, page }
import ./support/command {
  after, launch, launch_until_ready, style_options, wait_after_saving, work_after_saving,
}
import ./support/disk { on_disk, save }
import ./support/fake_browser { keep_open }
import ./support/tabs { shown, statuses_of, with_tabs }

with scenarios

test "a save gets one reload, and only the work that its path says" {
  in_project(() => {
    (path, more_options, reloads, builds, starts) = each(
      ("a.css", "", 1, 0, 0),
      ("vendor/b.css", "", 0, 0, 0),
      ("notes.txt", "", 0, 0, 0),
      ("a.c", "", 1, 1, 1),
      ("a.css", "--restart-on . --ignore \{app,*.log}", 1, 0, 1),
    )
    write_file("main.c", "styled")
    _ = launch("{style_options} {more_options}")
    expect page() == "styled p1"
    tabs = with_tabs(2, scene: () => { expect work_after_saving(path) == (builds, starts) })
    expect tabs.all(loads => loads.size == 1 + reloads)
  })
}

test "a burst of stylesheets gets one reload once it's over, whatever request is active" {
  in_project(() => {
    _ = launch_until_ready(style_options)
    (tabs, active) = tasks.all(
      () => with_tabs(1, scene: () => for n in 0..10 { save("{n}.css", "new") }),
      () => get("/slow").body,
    )
    expect tabs[0] is [_, reload] and 1200ms < reload.asked < reload.answered < 1400ms
    expect active == "v1 p1"
  })
}

test "a stylesheet that's never still gets reloads, and slows no build or restart" {
  set_time_limit(120s)
  in_project(() => {
    _ = launch_until_ready(style_options)
    path = each("main.c", "page.html")
    usual = wait_after_saving(path, none)
    expect wait_after_saving(path, "a.css") <= usual + 100ms
    tabs = with_tabs(1, 4s, () => for _ in 0..150 { save("a.css", "more") })
    expect tabs[0] is [_, reload] and 3s < reload.asked < 3200ms
  })
}

test "a page that already has a stylesheet's save doesn't reload for it" {
  in_project(() => {
    _ = launch_until_ready(style_options)
    write_file("a.css", "new")
    expect keep_open("tab", 1m).size == 1
  })
}

test "a stylesheet that's saved during a build or a restart shares its outcome" {
  in_project(() => {
    _ = launch_until_ready(style_options)
    tabs = with_tabs(1, scene: () => {
      save("main.c", "v2")
      after(each(0s, 1s, 2500ms), () => save("a.css", "new"))
    })

    expect shown(tabs[0]) == ["v1 p1", "v2 p1"] and tabs[0][1].asked > 4s
  })
}

test "a stylesheet does nothing while there's an error to show" {
  in_project(() => {
    (source, status) = each(("a mistake", 500), ("crash", 502))
    write_file("main.c", source)
    _ = launch(style_options)
    tabs = with_tabs(1, 2m, () => {
      expect after(10s, () => work_after_saving("a.css")) == (0, 0)
      expect get("/").status() == status
    })

    expect statuses_of(tabs[0]) == [status]
  })
}

test "moving a folder away reloads, if it held a stylesheet that's newer than the server" {
  in_project(() => {
    _ = launch_until_ready(style_options)
    tabs = with_tabs(1, scene: () => {
      save("theme/a.css", "new")
      on_disk(() => io.make_folders("vendor"))
      after(5s, () => on_disk(() => io.rename("theme", "vendor/theme")))
    })

    expect tabs[0].size == 3
  })
}
