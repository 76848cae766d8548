// Watches the working folder, and tells the gate about each change that matters.
import error
import file_watch
import io
import system
import tasks
import ./gate { Gate }
import ./patterns { Patterns }

// A save is often several writes, so work begins when the files have been still for this long.
const quiet_time = 50ms

// Files that are never still don't hold up the work for longer than this.
const max_settling_time = 2s

pub type Tree {
  patterns: Patterns,
  watch: file_watch.TreeWatch,
  // The files that matter, as they were last seen.
  known: Set<Text> = Set(),
  // The files that matter and have had an event since they were last seen.
  touched: Set<Text> = Set(),
}

pub fn Tree.open(patterns: Patterns) -> Tree {
  // The watch begins before the listing, so that no change can fall between the two.
  watch = file_watch.watch_tree_filtered(".", [], (name, _) => is_ignored(patterns, name))
  var tree = Tree { patterns, watch }
  for path in tree.list_files() { tree.look_at(path) }
  tree
}

fn is_ignored(patterns: Patterns, name: [u8]) -> Bool {
  patterns.ignores(system.decode_file_name(name))
}

// Waits for a change that matters, and returns its path, or none if the task is canceled. The gate
// has been told by then, with no wait in between.
pub fn Tree.wait_for_change(edit self) -> Text? {
  loop {
    paths = try @read_events()
    for path in paths { Gate.notice(@patterns.need(path)) }
    if paths.first() is some(path) { return path }
  }
}

// Waits for a burst of changes to end.
pub fn Tree.settle(edit self) {
  if @touched.is_empty() { return }
  tasks.limit_waits(max_settling_time, () => {
    while tasks.limit_waits(quiet_time, () => @wait_for_change()) is not none {}
  })

  for path in @touched.keys() { @look_at(path) }
}

// Waits for events, and returns the files that matter among those that they touch.
fn Tree.read_events(edit self) -> List<Text>? {
  events = try @watch.next_skipping((name, _) => is_ignored(@patterns, name))
  var paths = List<Text>(), gone_folders = Set<Text>()
  for event in events {
    path = system.decode_file_name(event.name)
    match event.kind {
      :watch_ended => fail error.other("the working folder was moved or removed")
      :events_lost => paths += @known.keys() + @list_files()
      :unreadable => Log.line("rebuild: can't watch {path}")
      :removed | :moved_away if event.is_folder => gone_folders.add(path)
      :created | :removed | :written | :closed_after_write | :metadata_changed | :moved_away
          | :moved_here => {
        if not event.is_folder and @matters(path) { paths.push(path) }
      }
    }
  }

  // One event stands for all the files that were in a folder.
  if not gone_folders.is_empty() {
    paths += @known.keys()
      .filter(path => patterns.is_or_is_below(path, place => gone_folders.has(place)))
  }

  @touched.extend(paths)
  paths
}

fn Tree.matters(self, path: Str) -> Bool { @patterns.need(path) is not :nothing }

// This can't be canceled, since the event that called for it wouldn't come again.
fn Tree.list_files(self) -> List<Text> {
  entries = tasks.uncanceled(
    forever,
    () => io.walk(
      ".",
      folder => not @patterns.ignores(folder),
      (folder, _) => Log.line("rebuild: can't watch {folder}"),
    ),
  )
  entries
    .filter(entry => entry.stat.kind is not :folder and @matters(entry.name))
    .map(entry => copy entry.name)
}

fn Tree.look_at(edit self, path: Str) {
  @touched.swap_remove(path)
  top: Path = "."
  file = top.inside(path) else panic("a watch and a listing only name what's below the top")
  stat = io.stat_no_follow(file) catch io.Error { reason: :not_folder | :denied, .. } { none }
  if stat is none { @known.swap_remove(path) } else { @known.add(path) }
}
