// Files that change during a build, whether a person or the build itself writes them.
import file_details
import tasks
import server/scenarios { wait, write_file }
import ../main { in_project }
import ./support/client { get, page }
import ./support/command { after, count_lines, launch, launch_until_ready }
import ./support/disk { Way, configure, on_disk, save }

with scenarios

test "ignored files that the build writes, and ones that need a restart, start no more work" {
  in_project(() => {
    _ = launch_until_ready("--ignore generated.c --ignore stamp.c")
    (source, status, starts) = each(("generate, stamp", 200, 2), ("stamp, mistake", 500, 1))
    save("main.c", source)
    expect get("/").status() == status
    wait(1m)
    expect count_lines("builds.log") == 2 and count_lines("starts.log") == starts
  })
}

test "a generated file that isn't ignored only costs a build when its contents change" {
  in_project(() => {
    write_file("main.c", "generate v1")
    write_file("generated.c", "from generate v1")
    _ = launch()
    expect page() == "generate v1 p1" and after(1m, () => count_lines("builds.log")) == 1
    save("main.c", "generate v2")
    expect page() == "generate v2 p1" and after(1m, () => count_lines("builds.log")) == 3
  })
}

test "a save that's undone during a build gets another, since the build may have read it" {
  in_project(() => {
    _ = launch()
    for source in ["v2", "v1"] { after(500ms, () => save("main.c", source)) }
    expect page() == "v1 p1" and count_lines("builds.log") == 2
  })
}

test "a save that's undone after 160 ms counts, even if the build writes a file in between" {
  in_project(() => {
    _ = launch()
    after(500ms, () => write_file("main.c", "v2"))
    after(80ms, () => write_file("main.o", ""))
    after(80ms, () => write_file("main.c", "v1"))
    expect page() == "v1 p1" and count_lines("builds.log") == 2
  })
}

test "new permissions during a build aren't a save" {
  in_project(() => {
    _ = launch()
    after(500ms, () => on_disk(() => file_details.chmod("main.c", 0o755)))
    expect page() == "v1 p1" and after(1m, () => count_lines("builds.log")) == 1
  })
}

type Stay = Int where 120 <= it <= 1000
type ShortGap = Int where 0 <= it <= 150
type OtherWrites = List<(ShortGap, Bool)> where it.size <= 6

fn expect_undone_save_to_count(way: Way, stay: Stay, other_writes: OtherWrites) {
  in_project(() => {
    for name in ["one", "two", "same.c"] { write_file(name, name) }
    configure(way, "one")
    _ = launch()
    after(500ms, () => configure(way, "two"))
    _ = tasks.all(
      () => after(Duration.from_ms(stay), () => configure(way, "one")),
      () => for (gap, is_source) in other_writes {
        name = if is_source { "same.c" } else { "main.o" }
        after(Duration.from_ms(gap), () => write_file(name, name))
      },
    )
    expect page() == "v1 p1" and count_lines("builds.log") == 2
  })
}

test "a link that's changed for a second of a build counts" {
  expect_undone_save_to_count(:symlink, 1000, [])
}

test "however a save is made, it counts if it stays for over 100 ms of a build" (
  way: Way,
  stay: Stay,
  other_writes: OtherWrites,
) {
  set_time_limit(120s)
  expect_undone_save_to_count(way, stay, other_writes)
}

test "the failure of a build isn't shown if its mistake has been mended meanwhile" {
  in_project(() => {
    write_file("main.c", "a mistake")
    _ = launch()
    (body, _) = tasks.all(page, () => after(1s, () => save("main.c", "v2")))
    expect body == "v2 p1"
  })
}

test "a build that keeps triggering itself stops, and the page names the file" {
  in_project(() => {
    write_file("main.c", "stamp")
    _ = launch()
    reply = get("/")
    expect reply.status() == 500 and reply.body.contains("<pre>stamp.c</pre>")
    expect after(1m, () => count_lines("builds.log")) == 5
    expect get("/").status() == 500 and after(1m, () => count_lines("builds.log")) == 6
    save("main.c", "v2")
    expect page() == "v2 p1"
  })
}

test "a build that deletes a file and writes it again later stops too, with no server" {
  in_project(() => {
    write_file("main.c", "clean")
    write_file("table.c", "always the same")
    _ = launch()
    reply = get("/")
    expect reply.status() == 500 and reply.body.contains("<pre>table.c</pre>")
    expect after(1m, () => count_lines("builds.log")) == 5 and count_lines("starts.log") == 0
  })
}

test "a person who saves during many builds in a row gets the last save" {
  in_project(() => {
    _ = launch()
    (body, _) = tasks.all(page, () => {
      for n in 2..=20 { after(900ms, () => save("main.c", "v{n}")) }
    })

    expect body == "v20 p1"
  })
}
