// Watches the sources during a build, and sees to it that the next build gets any that change.
//
// An event doesn't say who caused it, so here a file only counts as changed if its contents have.
import tasks
import ./events { Activity }
import ./gate { Gate }
import ./hard_links
import ./patterns { Patterns }
import ./times
import ./tree { Tree }

// How long a file has to stay as it is during a build for those contents to count. Steps that
// follow each other more quickly, such as generating a file and then formatting it, count as one.
const still_time = 100ms

// How long a system that reports changes late is given, at the end of a build.
const reporting_time = 5ms

// How long it's given to report a new time, which is known to be coming.
const max_echo_time = 1s

// A source is a file that needs a build.
pub type BuildWatch {
  patterns: Patterns,
  // The sources whose contents have changed since this build began.
  changed: Set<Text> = Set(),
  // The sources that were written during the latest build, even with the same bytes.
  pub readonly written: Set<Text> = Set(),
  // The sources that were saved between builds, since the last one that wasn't outdated. Unlike any
  // that change during a build, these are known to be the user's.
  saved: Set<Text> = Set(),
}
  // So a file that's ignored, or that no --build-on pattern covers, can't outdate a build.
  claim every path in @changed { @patterns.need(path) is :build }

pub fn BuildWatch.new(patterns: Patterns) -> BuildWatch { BuildWatch { patterns } }

// Takes note of files that were saved between builds.
pub fn BuildWatch.record_saves(edit self, paths: [Text]) {
  for path in paths {
    if @patterns.need(path) is :build { @saved.add(path) }
  }
}

pub fn BuildWatch.begin(edit self) { @written = Set() }

// Watches until the task is canceled. Files are compared as the build goes on, since it may have
// read a save that's undone before it ends.
pub fn BuildWatch.follow(edit self, edit tree: Tree) {
  while not tasks.is_canceled() {
    now = Clock.monotonic()
    still = tree.pending.filter_map((path, activity) => {
      if due_time(activity) is some(due) and due <= now { copy path } else { none }
    })

    @compare(edit tree, still)
    next_due = tree.pending.filter_map((_, activity) => due_time(activity)).min()
    _ = tree.read_events_before(next_due)
  }
}

// Returns when a file's contents count, if it has no other event first.
fn due_time(activity: Activity) -> MonotonicTime? {
  if activity.is_mid_write { none } else { activity.at + still_time }
}

// Tells the gate about the files that changed during a build which has now ended, and returns them.
pub fn BuildWatch.finish(edit self, edit tree: Tree) -> List<Text> {
  claim if succeeds {
    every path in result { @patterns.need(path) is :build }
  }

  claim if succeeds { (Gate.notice(:build) called) == not result.is_empty() }

  // Even if the watch has failed, the changes that it gave aren't lost to a later run.
  claim BuildWatch.renew_times called

  // The build's last events mustn't be taken for saves that came after it.
  {
    tasks.limit_waits(reporting_time, () => @follow(edit tree))
    _ = tree.read_queued_events()
  } catch e {
    _ = @renew_times(edit tree)
    fail e
  }

  renewed = @renew_times(edit tree)
  if not renewed.is_empty() { @absorb_events(edit tree, renewed) }
  changed = replace(edit @changed, Set()).keys()
  if changed.is_empty() {
    @saved = Set()
  } else {
    Gate.notice(:build)
    hard_links.catch_up(edit tree)
  }

  changed
}

// The build may have read a file before it was saved, and written its output after. One that
// compares times, as make does, would then find nothing to do. Returns the files with new times.
fn BuildWatch.renew_times(edit self, edit tree: Tree) -> List<Text> {
  claim if succeeds { times.renew called }
  claim before times.renew(paths, _) {
    every path in paths { (old @patterns).need(path) is :build }
  }

  @compare(edit tree, tree.pending.keys())
  times.renew(@changed.keys(), @saved)
}

// A new time makes an event, which mustn't be taken for a save. So these events are judged as a
// build's are, by the contents, and a real save among them still counts.
fn BuildWatch.absorb_events(edit self, edit tree: Tree, renewed: [Text]) {
  tasks.limit_waits(max_echo_time, () => {
    while not renewed.all(path => tree.pending.has(path)) and tree.read_events() is not none {}
  })

  _ = tree.read_queued_events()
  @compare(edit tree, tree.pending.keys())
}

// A change that needs no build is left out, since a restart and a reload follow the build anyway.
fn BuildWatch.compare(edit self, edit tree: Tree, paths: [Text]) {
  for path in paths {
    is_written = tree.pending.get(path)?.effect != :touched
    has_changed = tree.look_at(path)
    if @patterns.need(path) is not :build { continue }
    if is_written { @written.add(path) }
    if has_changed { @changed.add(path) }
  }
}
