// Changes the project's files in the scenes, in each way that a person or a tool might.
import file_details
import io
import system
import tasks
import server/scenarios { read_file, wait, write_file }
import ./command { after }

pub fn on_disk<T: Owned>(action: fn() -> T fails io.Error) -> T {
  scenarios.main_host().run_function(() => action() catch e { panic("{e}") })
}

pub fn stat_of(path: Path) -> io.Stat? { on_disk(() => io.stat_no_follow(path)) }

// Saves a file, and leaves just enough time for that to be noticed.
pub fn save(path: Str, contents: Str) {
  write_file(path, contents)
  wait(20ms)
}

pub fn make_link(path: Str, target: Str) {
  on_disk(() => file_details.make_symlink(system.any_path(target), system.any_path(path)))
}

pub type Way = write | symlink | hard_link

// Makes config.c stand for another file. A link is replaced as git does it, by removing it first.
pub fn configure(way: Way, source: Path) {
  on_disk(() => {
    if way is not :write { io.remove("config.c") }
    match way {
      :write => io.copy_file(source, "config.c")
      :symlink => file_details.make_symlink(source, "config.c")
      :hard_link => file_details.make_hard_link(source, "config.c")
    }
  })
}

pub fn touch(path: Str) {
  now = system.FileTime.of(Clock.now())
  on_disk(() => file_details.set_times("./{path}", now, now))
}

// Empties the file, and writes it after the pause.
pub fn write_in_place(path: Str, text: Str, pause: Duration = 0s) {
  on_disk(() => {
    file = io.open_to_write("./{path}", durable: false)
    file.resize(0)
    _ = tasks.sleep(pause)
    file.write_at(0, text)

    // The simulated disk is late to report the close of a file that's only dropped.
    file.close()
  })
}

pub fn write_by_rename(path: Str, text: Str) {
  write_in_place("copy of {path}", text)
  after(10ms, () => on_disk(() => io.rename("./copy of {path}", "./{path}")))
}

pub type Manner = touch | in_place | slowly | by_rename | after_moving_aside | after_removing

pub fn Manner.leaves_gap(self) -> Bool { self is not :touch | :by_rename }

pub fn write_in_manner(manner: Manner, path: Str, text: Str) {
  match manner {
    :touch => if read_file(path) == text { touch(path) } else { write_in_place(path, text) }
    :in_place => write_in_place(path, text)
    :slowly => write_in_place(path, text, pause: 300ms)
    :by_rename => write_by_rename(path, text)
    :after_moving_aside => {
      on_disk(() => io.rename("./{path}", "./{path}~"))
      after(20ms, () => write_in_place(path, text))
    }
    :after_removing => {
      on_disk(() => io.remove("./{path}"))
      after(20ms, () => write_in_place(path, text))
    }
  }
}
