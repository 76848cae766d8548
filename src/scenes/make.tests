// The new times that let make see a save from during its build.
import file_details
import io
import server/scenarios { HostProcess, read_file, wait, write_file }
import ../main { in_project }
import ./support/client { get, page }
import ./support/command { after, count_lines, launch }
import ./support/disk { on_disk, stat_of }
import ./support/stories

with scenarios

// Plays a scene once make's first build is over.
fn with_make(more_options: Str = "", scene: fn(HostProcess)) {
  in_project(() => {
    write_file("a.c", "a0")
    write_file("b.c", "b0")
    process = launch(more_options, :make)
    expect page() == "a0 b0 p1"
    scene(process)
  })
}

test "make gets a save that came during its build, and no other file gets a new time" {
  with_make(scene: _ => {
    other = stat_of("b.c")
    write_file("a.c", "a1")
    after(500ms, () => write_file("a.c", "a2"))
    expect page() == "a2 b0 p1"
    expect after(1m, () => count_lines("builds.log")) == 3 and count_lines("starts.log") == 2
    expect stat_of("b.c") == other and read_file("compiled.log") == "a.c\nb.c\na.c\na.c\n"

    write_file("a.c", "a3")
    saved = stat_of("a.c")
    expect page() == "a3 b0 p1" and stat_of("a.c") == saved
  })
}

test "make gets a save that came during a build that failed" {
  with_make(scene: _ => {
    write_file("a.c", "a1")
    write_file("b.c", "a mistake")
    after(500ms, () => write_file("a.c", "a2"))
    expect get("/").status() == 500
    write_file("b.c", "b1")
    expect page() == "a2 b1 p1"
  })
}

test "make gets a save that came during a build that Ctrl-C stopped" {
  with_make(scene: process => {
    write_file("a.c", "a1")
    write_file("b.c", "b1")
    after(500ms, () => write_file("a.c", "a2"))
    after(1100ms, () => process.signal(:int))
    expect process.wait_for_exit(5s) == 130
    _ = launch(setup: :make)
    expect page() == "a2 b1 p1"
  })
}

test "make gets a save that came while a build was being stopped" {
  with_make(scene: process => {
    write_file("stubborn", "")
    write_file("a.c", "a1")
    after(300ms, () => process.signal(:int))
    after(300ms, () => write_file("a.c", "a2"))
    expect process.wait_for_exit(5s) == 130
    _ = launch(setup: :make)
    expect page() == "a2 b0 p1"
  })
}

test "a real save counts, even just as the file gets its new time" {
  set_time_limit(120s)
  with_make(scene: _ => {
    write_file("a.c", "a1")
    after(500ms, () => write_file("a.c", "a2"))
    saved = stat_of("a.c")
    while stat_of("a.c") == saved { wait(1ms) }
    after(Duration.from_ms(each(0..6)), () => write_file("a.c", "a3"))
    expect page() == "a3 b0 p1" and after(1m, () => count_lines("builds.log")) == 3
  })
}

test "what's deleted during a build stays deleted, and nothing behind a link gets a new time" {
  in_project(() => {
    for path in ["x.c", "y.c", "z.c", "lib/list.c"] { write_file(path, "old") }
    for path in ["notes.txt", "attic/list.c"] { write_file(path, "other") }
    process = launch("--ignore attic")
    wait(500ms)
    on_disk(() => {
      for path in ["x.c", "y.c", "z.c", "lib"] { io.remove_tree("./{path}") }
      file_details.make_symlink("notes.txt", "y.c")
      file_details.make_symlink("attic", "lib")
      io.make_folders("z.c")
    })

    others: List<Path> = ["notes.txt", "attic", "attic/list.c", "lib", "z.c", "main.c"]
    before = others.map(path => stat_of(path))
    expect page() == "v1 p1" and after(1m, () => count_lines("builds.log")) == 2
    expect stat_of("x.c") is none and others.map(path => stat_of(path)) == before
    expect not process.stderr().contains("can't")
  })
}

// Here the objects count as sources too, so they get new times along with the save.
test "make gets a second save of a file, even if what it makes from that file isn't ignored" {
  with_make("--build-on *.o", _ => {
    write_file("a.c", "a1")
    write_file("b.c", "b1")

    // That's before a.o is written, or after it.
    after(each(500ms, 1500ms), () => write_file("a.c", "a2"))
    expect page() == "a2 b1 p1"
  })
}

test "a save that's newer than a file which is made from it stays newer" {
  with_make("--build-on *.o", _ => {
    on_disk(() => io.remove("a.o"))
    write_file("b.c", "b1")
    after(1500ms, () => write_file("a.c", "a2"))
    expect page() == "a2 b1 p1"
  })
}

type Move = save_a | save_b | save_mistake | start_again(stories.Stop)
type MakeGap = Int where 0 <= it <= 2500
type Moves = List<(MakeGap, Move)> where it.size <= 6

test "however saves fall among make's builds, failures and stops, the last ones are served" (
  moves: Moves,
) {
  set_time_limit(120s)
  with_make(scene: first => {
    var process = first
    for step, (gap, move) in moves {
      wait(Duration.from_ms(gap))
      match move {
        :save_a => write_file("a.c", "a{step + 1}")
        :save_b => write_file("b.c", "b{step + 1}")
        :save_mistake => write_file("b.c", "mistake {step}")
        :start_again(stop) => {
          process.signal(stop.signal)
          expect process.wait_for_exit(5s) == stop.exit_code
          process = launch(setup: :make)
        }
      }
    }

    if read_file("b.c") is some(text) and text.contains("mistake") {
      expect get("/").status() == 500
      write_file("b.c", "mended")
    }

    expect page() == "{read_file("a.c") else ""} {read_file("b.c") else ""} p1"
    builds = count_lines("builds.log")
    expect after(1m, () => count_lines("builds.log")) == builds
  })
}
