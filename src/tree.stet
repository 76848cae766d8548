// Watches the working folder, and tells the gate about each change that matters.
import file_watch
import io
import system
import tasks
import unix { Watch }
import ./builds { BuildWatch }
import ./bursts { Burst }
import ./contents { Contents }
import ./events { Activity, Batch }
import ./gate { Gate, Ticket }
import ./hard_links
import ./patterns { Patterns }
import ./work { Work }

// This many reads get through the longest queue of events that Linux keeps by default. So reading
// can end there, if some program writes so busily that the queue is never found empty.
const max_queued_reads = 100

pub type Tree {
  pub readonly patterns: Patterns,
  pub readonly skips_unchanged: Bool,
  watch: file_watch.TreeWatch,
  // The files that matter, as they were last seen.
  pub readonly known: Map<Text, Contents> = Map(),
  // The files that matter and have had an event since they were last seen.
  pub readonly pending: Map<Text, Activity> = Map(),
}

pub fn Tree.open(patterns: Patterns, skips_unchanged: Bool) -> Tree {
  // The watch begins before the listing, so that no change can fall between the two.
  watch = file_watch.watch_tree_filtered(
    ".",
    [],
    (name, is_folder) => is_ignored(patterns, name, is_folder),
  )
  var tree = Tree { patterns, skips_unchanged, watch }
  for path in tree.list_files() { _ = tree.look_at(path) }
  tree
}

fn is_ignored(patterns: Patterns, name: [u8], is_folder: Bool) -> Bool {
  patterns.ignores(system.decode_file_name(name), is_folder)
}

// Waits for a change that needs a build or a restart, and returns its path, or none if the task is
// canceled. The gate has been told by then. Meanwhile, this checks each request that arrives.
pub fn Tree.wait_for_save(edit self, build: BuildWatch) -> Text? {
  claim before Tree.wait_for_real_change {
    old @skips_unchanged and Gate.current_stance returned :serving(_)
  }

  if not @skips_unchanged { return @wait_for_change() }
  early = tasks.cancel_when(
    () => @wait_for_change(),
    () => {
      _ = gate.stance_changed.wait_until(() => Gate.current_stance() is :serving(_))
    },
  )
  if early is not none or Gate.current_stance() is not :serving(_) { return early }

  // These saves may be from while the server was starting, so it may have read any of them.
  @count_queued() else @wait_for_real_change(build)
}

// Here any event on a file counts as a change.
fn Tree.wait_for_change(edit self) -> Text? {
  // A check only counts for the requests that had arrived before it began to read.
  claim before Gate.record_check(ticket) {
    last Gate.newest_unchecked returned some(ticket)
      and after Gate.newest_unchecked returned some(ticket) { Tree.read_events called }
  }

  while not tasks.is_canceled() {
    found = match Gate.newest_unchecked() {
      some(ticket) => @check(ticket)
      none => tasks.cancel_on_wake(gate.check_wanted, () => @count_next())
    }

    if found is not none { return found }
  }

  none
}

// Returns a file that needs a build or a restart, if the queued events have one. Otherwise it tells
// the gate that each save before this request has been noticed.
fn Tree.check(edit self, ticket: Ticket) -> Text? {
  found = @count_queued()
  if found is none and not tasks.is_canceled() { Gate.record_check(ticket) }
  found
}

// Counts the saves that are already queued, as far as one that needs a build or a restart.
fn Tree.count_queued(edit self) -> Text? {
  claim after Tree.read_events returned some(paths) { were_noticed(paths, @patterns) }

  @search_queue((edit tree, paths) => tree.count(paths))
}

// Reads the events that are already queued, and gives the files of each read to `find`, until that
// returns something. This doesn't wait for quiet, which a busy log would never give.
fn Tree.search_queue<E>(edit self, find: fn(edit Tree, [Text]) -> Text? fails E) -> Text? {
  with Watch = OnlyQueued {} {
    for _ in 0..max_queued_reads {
      paths = try @read_events()
      if find(edit self, paths) is some(found) { return copy found }
    }
  }

  none
}

// Returns the files of all the events that are already queued.
pub fn Tree.read_queued_events(edit self) -> List<Text> {
  claim Tree.read_events called
  claim if succeeds { has_all_that_were_read(result) }

  var all = List<Text>()
  _ = @search_queue((edit _, paths) => {
    all += paths
    none
  })

  all
}

// Makes the watch give none when the system has no events left, instead of waiting for one. That
// has to be decided for each read of the system's queue, since the watch may discard all that one
// gives, and read again.
type OnlyQueued {}

OnlyQueued is Watch {
  forward open, add, add_tree, remove, close

  // A read has had its chance after two turns, since it may give up its first for fairness. A time
  // limit wouldn't do, because on a busy machine any limit can pass before the read begins.
  fn read(self, watcher: unix.Watcher) -> Watch.read {
    tasks.cancel_when(() => Watch.read(watcher), () => for _ in 0..2 { _ = tasks.sleep(0s) })
  }
}

// Waits for events, and counts them as saves.
fn Tree.count_next(edit self) -> Text? {
  claim after Tree.read_events returned some(paths) { were_noticed(paths, @patterns) }

  paths = try @read_events()
  @count(paths)
}

// Takes these files for changed, and returns the first that needs a build or a restart.
fn Tree.count(edit self, paths: [Text]) -> Text? {
  claim were_noticed(paths, @patterns)

  notice(paths, @patterns)
  @settle_reloaded(paths.filter(path => @patterns.need(path) is :reload))
  copy try paths.first_where(path => @patterns.need(path) is not :reload)
}

// Tells the gate what each of these files needs.
fn notice(paths: [Text], patterns: Patterns) {
  for path in paths { Gate.notice(patterns.need(path)) }
}

// No `settle` follows a save that only needs a reload, so this looks at such files at once. They
// have to be known, in case their folder is moved.
fn Tree.settle_reloaded(edit self, paths: [Text]) {
  for path in paths { _ = @look_at(path) }
  hard_links.catch_up_after(edit self, paths)
}

spec fn were_noticed(paths: [Text], patterns: Patterns) -> Bool {
  (paths.all(path => patterns.need(path) is not :build) or Gate.notice(:build) called)
    and (paths.all(path => patterns.need(path) is not :restart) or Gate.notice(:restart) called)
    and (paths.all(path => patterns.need(path) is not :reload) or Gate.notice(:reload) called)
}

// While the server is ready, this waits as `wait_for_change` does, but skips each save that leaves
// its file as it was. No request is checked until that's known of every file that has had an event.
fn Tree.wait_for_real_change(edit self, build: BuildWatch) -> Text? {
  claim before Gate.record_check(ticket) {
    last Gate.newest_unchecked returned some(ticket)
      and after Gate.newest_unchecked returned some(ticket) { Tree.read_events called }
  }

  // No request goes on, and this doesn't return, until each save has been skipped or noticed.
  claim before Gate.record_check(_) { were_all_judged() }
  claim if succeeds { were_all_judged() }

  // That function claims that it only notices files which can't be skipped.
  claim never uses Gate.notice except [Tree.judge]

  var burst = Burst.new()
  loop {
    invariant none_is_lost(burst.doubts)

    first_paths = @wait_during(burst)
    ticket = Gate.newest_unchecked()
    point = Work.now()
    paths = first_paths + @read_queued_events()
    Work.record_seen(point)

    now = Clock.monotonic()
    if ticket is not none { burst.record_request(now) }
    @sift(build, edit burst, Set.of(paths).keys(), now)
    prove none_is_lost(burst.doubts)

    changed = @judge(build, edit burst, burst.overdue(now))
    prove none_is_lost(burst.doubts)
    if changed is not none or tasks.is_canceled() {
      // This server's time is over, so no file can be left in doubt.
      other = @judge(build, edit burst, burst.doubts.keys())
      return changed else other
    }

    if burst.finish(now) is some(path) {
      Log.line("rebuild: {system.unquoted_line(path)} is unchanged")
    }

    if ticket is some(newest) and burst.release_requests(now) { Gate.record_check(newest) }
  }
}

spec fn none_is_lost(doubts: Map<Text, bursts.Doubt>) -> Bool {
  after Tree.read_events returned some(paths) {
    every path in paths { doubts.has(path) or was_judged(path) }
  }
}

spec fn were_all_judged() -> Bool {
  after Tree.read_events returned some(paths) {
    every path in paths { was_judged(path) }
  }
}

// `Tree.count` claims that it tells the gate what each of its files needs.
spec fn was_judged(path: Text) -> Bool {
  was_cleared(path) or any Tree.count(_, noticed) returned _ { noticed.has(path) }
}

// Waits for events, a request's arrival or end, or the burst's next deadline, and returns the files
// with events.
fn Tree.wait_during(edit self, burst: Burst) -> List<Text> {
  claim if succeeds { has_all_that_were_read(result) }
  claim identical(@patterns, old @patterns)

  if Gate.newest_unchecked() is not none and not burst.has_request() { return [] }
  if Work.last_seen() < Work.now() { return [] }
  tasks.cancel_on_wake(gate.check_wanted, () => @read_events_before(burst.next_deadline())) else []
}

spec fn has_all_that_were_read(found: [Text]) -> Bool {
  every Tree.read_events returned read {
    if read is some(paths) {
      every path in paths { found.has(path) }
    } else {
      true
    }
  }
}

// Puts these files in doubt after their events, unless they're already back to what they were.
fn Tree.sift(edit self, build: BuildWatch, edit burst: Burst, paths: [Text], now: MonotonicTime) {
  claim if succeeds {
    every path: Text {
      not (paths.has(path) or (old burst).doubts.has(path))
        or burst.doubts.has(path)
        or was_cleared(path)
    }
  }

  for path in paths {
    activity = @pending.get(path) else panic("an event is kept until its file has been looked at")
    burst.record_event(path, activity.is_mid_write, now)
    if not activity.is_mid_write { _ = @skip_if_unchanged(build, edit burst, path) }
  }
}

// Skips or notices each of these files, and returns the first that needs a build or a restart.
fn Tree.judge(edit self, build: BuildWatch, edit burst: Burst, paths: [Text]) -> Text? {
  claim if succeeds {
    every path in paths { was_judged(path) }
  }

  claim every path, _ in (old burst).doubts { burst.doubts.has(path) or paths.has(path) }
  claim before Tree.count(_, changed) {
    every path in changed { was_refused(path) }
  }

  var changed = List<Text>()
  for at, path in paths {
    invariant every done in paths[..at] { changed.has(done) or was_cleared(done) }

    if @skip_if_unchanged(build, edit burst, path) { continue }
    burst.record_changed(path)
    changed.push(path)
  }

  @count(changed)
}

// No save is skipped if a build or a request may have read its file half written.
spec fn was_cleared(path: Text) -> Bool {
  contents.is_as_it_was(path) returned true
    and Tree.may_have_been_read_half_written(path: path) returned false
}

spec fn was_refused(path: Text) -> Bool {
  contents.is_as_it_was(path) returned false
    or Tree.may_have_been_read_half_written(path: path) returned true
}

fn Tree.skip_if_unchanged(edit self, build: BuildWatch, edit burst: Burst, path: Str) -> Bool {
  claim if succeeds {
    if result { was_cleared(path) } else { was_refused(path) }
  }

  before = @known.get(path) else :missing
  if not tasks.uncanceled(forever, () => contents.is_as_it_was(path, before)) {
    // If it's put back, even by a rename, the server could still have read it as it is now.
    if edit @pending.get(path) is some(activity) {
      activity.effect = activity.effect.and_also(:written)
    }

    return false
  }

  if tasks.uncanceled(forever, () => @may_have_been_read_half_written(build, path)) { return false }
  burst.record_unchanged(path, exists: before is not :missing)
  if edit @known.get(path) is some(same) { tasks.uncanceled(forever, () => same.follow_time(path)) }
  @pending.swap_remove(path)
  true
}

// This asks about any request, and the build that's being served, for a file that's now as it was.
fn Tree.may_have_been_read_half_written(self, build: BuildWatch, path: Str) -> Bool {
  activity = @pending.get(path) else panic("an event is kept until its file has been looked at")

  // Otherwise it's a temporary file that has come and gone.
  held = @known.get(path) else return false
  if activity.effect.may_leave_gap and Work.has_gone_on_since(activity.since) { return true }

  // When events are dropped, only a file's time tells whether it has been saved at all.
  build.written.has(path)
    and (activity.effect is not :unknown or contents.has_new_time_or_name(path, held))
}

// Waits for a burst of changes to end, and returns those of its files that still exist.
pub fn Tree.settle(edit self) -> List<Text> {
  if @pending.is_empty() { return [] }
  tasks.limit_waits(bursts.max_settling_time, () => {
    while tasks.limit_waits(bursts.quiet_time, () => @wait_for_change()) is not none {}
  })

  saved = @pending.keys()
  for path in saved { _ = @look_at(path) }
  existing = saved.filter(path => @known.has(path))
  hard_links.catch_up(edit self)
  existing
}

// Waits for events, and returns the files that matter among those that they're about.
pub fn Tree.read_events(edit self) -> List<Text>? {
  changes = try @watch.next_skipping((name, is_folder) => is_ignored(@patterns, name, is_folder))
  batch = Batch.of(changes)
  paths = @files_in(batch)
  (since, at) = (Work.last_seen(), Clock.monotonic())
  for path in paths {
    activity = batch.activity_of(path, since, at)
    @pending[path] = @pending.get(path)?.followed_by(activity) else activity
  }

  paths
}

pub fn Tree.read_events_before(edit self, deadline: MonotonicTime?) -> List<Text>? {
  time_left = deadline.map(due => due - Clock.monotonic()) else forever
  tasks.limit_waits(time_left, () => @read_events())
}

fn Tree.files_in(self, batch: Batch) -> List<Text> {
  var paths = List<Text>()
  for subject in batch.subjects {
    match subject {
      :file(path) => if @matters(path) { paths.push(path) }
      :every_file => paths += @known.keys() + @list_files()
    }
  }

  if batch.has_gone_folder() {
    paths += @known.keys().filter(path => batch.was_in_gone_folder(path))
  }

  paths
}

fn Tree.matters(self, path: Str) -> Bool { @patterns.need(path) is not :nothing }

// This can't be canceled, since the event that called for it wouldn't come again.
fn Tree.list_files(self) -> List<Text> {
  entries = tasks.uncanceled(
    forever,
    () => io.walk(
      ".",
      folder => not @patterns.ignores(folder, is_folder: true),
      (folder, _) => Log.line("rebuild: can't watch {folder}"),
    ),
  )
  entries
    .filter(entry => entry.stat.kind is not :folder and @matters(entry.name))
    .map(entry => copy entry.name)
}

// Records what the file holds now, and returns whether that has changed.
pub fn Tree.look_at(edit self, path: Str) -> Bool {
  // Reading takes time, and without --skip-unchanged only a build's sources are judged by contents.
  claim before contents.read { old @skips_unchanged or (old @patterns).need(path) is :build }

  is_judged = @skips_unchanged or @patterns.need(path) is :build
  now = tasks.uncanceled(forever, () => {
    if is_judged { contents.read(path) } else { contents.glance_at(path) }
  })

  before = @known.swap_remove(path) else :missing
  if now is not :missing { @known[path] = now }
  @pending.swap_remove(path)
  not now.holds_same_as(before)
}

// Looks at a file that has been written with no event, and so may be again.
pub fn Tree.record_unseen_write(edit self, path: Str) {
  _ = @look_at(path)
  if edit @known.get(path) is some(held) { held.record_unseen_write() }
}
