// What a save leads to, and that the next request has it.
import file_details
import io
import system
import tasks
import server/scenarios { wait, write_bytes, write_file }
import ../main { in_project }
import ./support/client { exchange, get, page, say }
import ./support/command { after, count_lines, launch, launch_until_ready, wait_after_saving }
import ./support/disk { on_disk, save }

with scenarios

test "a request that overtakes the news of a save still includes it" {
  set_time_limit(120s)
  in_project(() => {
    write_file("main.c", each("v1", "a mistake"))
    _ = launch(each("", "--skip-unchanged"))
    _ = page()
    _ = say("open tab", "GET / HTTP/1.1\r\n")
    reply = simulate(only: [], () => {
      // When the machine runs again, the save and the request are both waiting for it.
      scenarios.main_host().pause(1s)
      _ = write_bytes("open tab", "\r\n", 100ms)
      write_file("main.c", "v2")
      exchange("open tab", "")
    })

    expect reply.ends_with("v2 p1")
  })
}

test "a change gets a build, a restart or nothing, as its path says" {
  in_project(() => {
    _ = launch_until_ready("--ignore vendor.c")
    (path, expected, builds, starts) = each(
      ("main.c", "new p1", 2, 2),
      ("page.html", "v1 new", 1, 2),
      ("notes.txt", "v1 p1", 1, 1),
      ("vendor.c", "v1 p1", 1, 1),
    )
    save(path, "new")
    expect page() == expected
    wait(1m)
    expect count_lines("builds.log") == builds and count_lines("starts.log") == starts
  })
}

test "a save during the build, or while the server starts, is included" {
  in_project(() => {
    _ = launch_until_ready()
    save("main.c", "v2")
    (path, expected) = each(("main.c", "new p1"), ("page.html", "v2 new"))
    (body, _) = tasks.all(page, () => after(each(1s, 2500ms), () => save(path, "new")))
    expect body == expected
  })
}

test "a failed build is shown until it's mended, and a restart doesn't bring back the old code" {
  in_project(() => {
    _ = launch_until_ready()
    save("main.c", "a mistake")
    for reply in tasks.map_index(3, _ => get("/")) + [get("/")] {
      expect reply.status() == 500 and reply.body.contains("main.c:1: expected &lt;expression&gt;")
    }

    expect count_lines("builds.log") == 2
    save("page.html", "p2")
    expect get("/").status() == 500
    save("main.c", "v2")
    expect page() == "v2 p2"
  })
}

test "a burst of saves gets one build" {
  in_project(() => {
    _ = launch_until_ready()
    for n in 2..=9 { save("main.c", "v{n}") }
    expect page() == "v9 p1" and count_lines("builds.log") == 2
  })
}

test "moving a folder away is a change only if it held a file that matters" {
  in_project(() => {
    (file, builds, starts) = each(("list.c", 2, 2), ("list.html", 1, 2), ("notes.txt", 1, 1))
    write_file("lib/deep/{file}", "")
    _ = launch_until_ready("--ignore attic")
    on_disk(() => io.rename("lib", "attic"))
    wait(10s)
    expect count_lines("builds.log") == builds and count_lines("starts.log") == starts
  })
}

type Entry = nothing | file | folder_of_sources | link(target: Text)

const entries: List<Entry> = [
  :nothing,
  :file,
  :folder_of_sources,
  :link("page.html"),
  :link("docs"),
  :link("nowhere"),
  :link("lib"),
]

fn replace_lib(entry: Entry) {
  on_disk(() => {
    io.remove_tree("lib")
    match entry {
      :nothing => {}
      :file => io.save("lib", "")
      :folder_of_sources => {
        io.make_folders("lib/deep")
        io.save("lib/deep/list.c", "{Clock.now()}")
      }
      :link(target) => file_details.make_symlink(system.any_path(target), "lib")
    }
  })
}

test "anything can take anything's place, and that gets a build exactly if sources come or go" {
  set_time_limit(120s)
  in_project(() => {
    (first, second) = (each(entries), each(entries))
    write_file("docs/a.txt", "")
    replace_lib(first)
    _ = launch()

    // That's during the first build, or long after it.
    after(each(1s, 1m), () => replace_lib(second))
    builds = if [first, second].has(:folder_of_sources) { 2 } else { 1 }
    expect page() == "v1 p1" and count_lines("builds.log") == builds
  })
}

test "a busy file that needs nothing slows neither a build nor a restart" {
  set_time_limit(120s)
  in_project(() => {
    _ = launch_until_ready("--ignore vendor")
    path = each("main.c", "page.html")
    usual = wait_after_saving(path, none)
    busy_file = each("debug.log", "vendor/a.c", ".main.c.swp")
    expect wait_after_saving(path, busy_file) <= usual + 100ms
  })
}
