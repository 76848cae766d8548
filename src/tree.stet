// Watches the working folder. It keeps what each file that matters held when it was last seen, and
// the events that it has had since. What those count for is up to saves, skips and builds.
import file_watch
import io
import system
import tasks
import unix { Watch }
import ./contents { Contents }
import ./events { Activity, Batch }
import ./patterns { Patterns }
import ./work { Work }

// This many reads get through the longest queue of events that Linux keeps by default. So reading
// can end there, if some program writes so busily that the queue is never found empty.
const max_queued_reads = 100

pub type Tree {
  pub readonly patterns: Patterns,
  pub readonly skips_unchanged: Bool,
  watch: file_watch.TreeWatch,
  // The files that matter, as they were last seen.
  pub readonly known: Map<Text, Contents> = Map(),
  // The files that matter and have had an event since they were last seen.
  pub readonly pending: Map<Text, Activity> = Map(),
}

pub fn Tree.open(patterns: Patterns, skips_unchanged: Bool) -> Tree {
  // The watch begins before the listing, so that no change can fall between the two.
  watch = file_watch.watch_tree_filtered(
    ".",
    [],
    (name, is_folder) => is_ignored(patterns, name, is_folder),
  )
  var tree = Tree { patterns, skips_unchanged, watch }
  for path in tree.list_files() { _ = tree.look_at(path) }
  tree
}

fn is_ignored(patterns: Patterns, name: [u8], is_folder: Bool) -> Bool {
  patterns.ignores(system.decode_file_name(name), is_folder)
}

// Waits for events, and returns the files that matter among those that they're about.
pub fn Tree.read_events(edit self) -> List<Text>? {
  changes = try @watch.next_skipping((name, is_folder) => is_ignored(@patterns, name, is_folder))
  batch = Batch.of(changes)
  paths = @files_in(batch)
  (since, at) = (Work.last_seen(), Clock.monotonic())
  for path in paths {
    activity = batch.activity_of(path, since, at)
    @pending[path] = @pending.get(path)?.followed_by(activity) else activity
  }

  paths
}

pub fn Tree.read_events_before(edit self, deadline: MonotonicTime?) -> List<Text>? {
  time_left = deadline.map(due => due - Clock.monotonic()) else forever
  tasks.limit_waits(time_left, () => @read_events())
}

fn Tree.files_in(self, batch: Batch) -> List<Text> {
  var paths = List<Text>()
  for subject in batch.subjects {
    match subject {
      :file(path) => if @matters(path) { paths.push(path) }
      :every_file => paths += @known.keys() + @list_files()
    }
  }

  if batch.has_gone_folder() {
    paths += @known.keys().filter(path => batch.was_in_gone_folder(path))
  }

  paths
}

// Reads the events that are already queued, and gives the files of each read to `find`, until that
// returns something. This doesn't wait for quiet, which a busy log would never give.
pub fn Tree.search_queue<E>(edit self, find: fn(edit Tree, [Text]) -> Text? fails E) -> Text? {
  with Watch = OnlyQueued {} {
    for _ in 0..max_queued_reads {
      paths = try @read_events()
      if find(edit self, paths) is some(found) { return copy found }
    }
  }

  none
}

// Returns the files of all the events that are already queued.
pub fn Tree.read_queued_events(edit self) -> List<Text> {
  claim Tree.read_events called
  claim if succeeds { has_all_that_were_read(result) }

  var all = List<Text>()
  _ = @search_queue((edit _, paths) => {
    all += paths
    none
  })

  all
}

pub spec fn has_all_that_were_read(found: [Text]) -> Bool {
  every Tree.read_events returned read {
    if read is some(paths) {
      every path in paths { found.has(path) }
    } else {
      true
    }
  }
}

// Makes the watch give none when the system has no events left, instead of waiting for one. That
// has to be decided for each read of the system's queue, since the watch may discard all that one
// gives, and read again.
type OnlyQueued {}

OnlyQueued is Watch {
  forward open, add, add_tree, remove, close

  // A read has had its chance after two turns, since it may give up its first for fairness. A time
  // limit wouldn't do, because on a busy machine any limit can pass before the read begins.
  fn read(self, watcher: unix.Watcher) -> Watch.read {
    tasks.cancel_when(() => Watch.read(watcher), () => for _ in 0..2 { _ = tasks.sleep(0s) })
  }
}

fn Tree.matters(self, path: Str) -> Bool { @patterns.need(path) is not :nothing }

// This can't be canceled, since the event that called for it wouldn't come again.
fn Tree.list_files(self) -> List<Text> {
  entries = tasks.uncanceled(
    forever,
    () => io.walk(
      ".",
      folder => not @patterns.ignores(folder, is_folder: true),
      (folder, _) => Log.line("rebuild: can't watch {folder}"),
    ),
  )
  entries
    .filter(entry => entry.stat.kind is not :folder and @matters(entry.name))
    .map(entry => copy entry.name)
}

// Records what the file holds now, and returns whether that has changed.
pub fn Tree.look_at(edit self, path: Str) -> Bool {
  // Reading takes time, and without --skip-unchanged only a build's sources are judged by contents.
  claim before contents.read { old @skips_unchanged or (old @patterns).need(path) is :build }

  is_judged = @skips_unchanged or @patterns.need(path) is :build
  now = tasks.uncanceled(forever, () => {
    if is_judged { contents.read(path) } else { contents.glance_at(path) }
  })

  before = @known.swap_remove(path) else :missing
  if now is not :missing { @known[path] = now }
  @pending.swap_remove(path)
  not now.holds_same_as(before)
}

// Looks at a file that has been written with no event.
pub fn Tree.record_unseen_write(edit self, path: Str) {
  _ = @look_at(path)
  if edit @known.get(path) is some(held) { held.record_unseen_write() }
}

// Forgets the events of a file that has been found as it was, and takes on its new time.
pub fn Tree.record_unchanged(edit self, path: Str) {
  if edit @known.get(path) is some(same) { tasks.uncanceled(forever, () => same.follow_time(path)) }
  @pending.swap_remove(path)
}

// Takes a pending file for written, whatever its events have been.
pub fn Tree.record_write(edit self, path: Str) {
  if edit @pending.get(path) is some(activity) {
    activity.effect = activity.effect.and_also(:written)
  }
}
