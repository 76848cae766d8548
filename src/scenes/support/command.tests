// Starts the command in the scenes, and finds out what it has done.
import tasks
import server/scenarios { HostProcess, read_file, start_command, wait, write_file }
import ./client { page }
import ./disk { save }

// The options that a scene begins with. With no patterns, it gives its own, and the files in which
// the fake project counts its builds and starts mustn't count as saves.
pub table Setup | options: Str {
  usual         | "--port 8090 --build compile --run serve --build-on *.c --restart-on *.html"
  make          | "--port 8090 --build make --run serve --build-on *.c"
  no_patterns   | "--port 8090 --build compile --run serve --ignore *.log"
}

// These are for scenes with stylesheets.
pub const style_options = "--live --reload-on *.css --ignore vendor/"

// Returns once the proxy is listening, which is long before the first build ends.
pub fn launch(more_options: Str = "", setup: Setup = :usual) -> HostProcess {
  process = start_command("{setup.options} {more_options}")
  wait(200ms)
  process
}

pub fn launch_until_ready(more_options: Str = "", setup: Setup = :usual) -> HostProcess {
  process = launch(more_options, setup)
  expect page() == "v1 p1"
  process
}

pub fn after<T: Owned>(time: Duration, action: fn() -> T) -> T {
  wait(time)
  action()
}

// Returns the number of lines in a file, such as the fake project's logs.
pub fn count_lines(path: Str) -> Int { (read_file(path) else "").lines().size }

// Returns the builds and servers that have been started, and haven't ended. The simulated machine
// doesn't end a process's descendants with it, so test/run.py looks for those.
pub fn running_commands() -> List<HostProcess> {
  pids = (read_file("pids.log") else "").lines().filter_map(line => line.to_int())
  pids.map(pid => scenarios.process_with_pid(pid)).filter(command => command.exit_code() is none)
}

// Returns how many builds and starts there were during the action.
pub fn work_during(action: fn()) -> (Int, Int) {
  (builds, starts) = (count_lines("builds.log"), count_lines("starts.log"))
  action()
  (count_lines("builds.log") - builds, count_lines("starts.log") - starts)
}

pub fn work_after_saving(path: Str) -> (Int, Int) {
  work_during(() => {
    save(path, "new")
    wait(1m)
  })
}

// Returns how long a request waits after a save, while another file is written every 2 ms.
pub fn wait_after_saving(path: Str, busy_file: Str?) -> Duration {
  tasks.cancel_when(
    () => {
      began = Clock.monotonic()
      save(path, "new")
      expect page().contains("new")
      Clock.monotonic() - began
    },
    () => while tasks.sleep(2ms) is :woke {
      if busy_file is some(file) { write_file(file, "more") }
    },
  )
}
