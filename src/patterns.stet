// Decides from a file's path what a change to it needs.
import glob

pub type Need = nothing | restart | build

pub data BadPattern { pattern: Text, reason: glob.Error }

pub type Patterns {
  pub readonly build: List<glob.Pattern>,
  pub readonly restart: List<glob.Pattern>,
  pub readonly ignore: List<glob.Pattern>,
}

// Version control's folders, and the backup, lock and swap files of editors.
const always_ignored: List<Text> = [".git", ".hg", "*~", ".#*", "#*#", ".*.sw?", "4913"]

pub fn Patterns.read(build: [Text], restart: [Text], ignore: [Text]) -> Patterns {
  Patterns {
    build: read_all(build),
    restart: read_all(restart),
    ignore: read_all(always_ignored) + read_all(ignore),
  }
}

fn read_all(patterns: [Text]) -> List<glob.Pattern> {
  patterns.map(
    pattern => glob.Pattern.read(pattern.trim_suffix("/"), glob.Options {}) catch reason {
      fail BadPattern { pattern, reason }
    }
  )
}

pub fn Patterns.need(self, path: Str) -> Need {
  claim if covers(@ignore, path) or not covers(@build, path) { result is not :build }
  claim if not covers(@ignore, path) and covers(@build, path) { result is :build }
  claim (result is :restart)
    == (covers(@restart, path) and not covers(@build, path) and not covers(@ignore, path))

  if @ignores(path) { return :nothing }
  if covers(@build, path) { return :build }
  if covers(@restart, path) { :restart } else { :nothing }
}

pub fn Patterns.ignores(self, path: Str) -> Bool { covers(@ignore, path) }

// A pattern that matches a folder covers everything below it.
fn covers(patterns: [glob.Pattern], path: Str) -> Bool {
  is_or_is_below(path, place => patterns.any(pattern => pattern.matches(place)))
}

// Returns whether `test` holds for the path, or for a folder above it.
pub fn is_or_is_below(path: Str, test: fn(Str) -> Bool) -> Bool {
  var place: Str = path
  while not test(place) {
    (folder, some(_)) = place.cut_last('/') else return false
    place = folder
  }

  true
}
