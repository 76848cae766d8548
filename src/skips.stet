// For --skip-unchanged, skips each save that leaves its file as it was while the server is ready.
import system
import tasks
import ./bursts { Burst }
import ./contents
import ./gate { Gate }
import ./saves
import ./tree { Tree, has_all_that_were_read }
import ./work { Work }

// What's known of the saves during one server's time.
type Skipper {
  // The sources that were written during the build that's being served.
  written_in_build: read Set<Text>,
  burst: Burst = Burst.new(),
}

// Takes the place of `saves.wait_for_change`, and does the same until the server is ready.
pub fn wait_for_change(edit tree: Tree, written_in_build: Set<Text>) -> Text? {
  early = tasks.cancel_when(
    () => saves.wait_for_change(edit tree),
    () => {
      _ = gate.stance_changed.wait_until(() => Gate.current_stance() is :serving(_))
    },
  )
  if early is not none or Gate.current_stance() is not :serving(_) { return early }

  // These saves may be from while the server was starting, so it may have read any of them.
  saves.count_queued(edit tree) else wait_for_real_change(edit tree, written_in_build)
}

// This is for a server that's ready. A request waits until each earlier save is skipped or counted.
fn wait_for_real_change(edit tree: Tree, written_in_build: Set<Text>) -> Text? {
  claim before Gate.record_check(ticket) {
    last Gate.newest_unchecked returned some(ticket)
      and after Gate.newest_unchecked returned some(ticket) { Tree.read_events called }
  }

  // No request goes on, and this doesn't return, until each save has been skipped or noticed.
  claim before Gate.record_check(_) { were_all_judged() }
  claim if succeeds { were_all_judged() }

  // That function claims that it only notices files which can't be skipped.
  claim never uses Gate.notice except [Skipper.judge]

  var skipper = Skipper { written_in_build }
  loop {
    invariant none_is_lost(skipper.burst.doubts)

    first_paths = wait_during(edit tree, skipper.burst)
    ticket = Gate.newest_unchecked()
    point = Work.now()
    paths = first_paths + tree.read_queued_events()
    Work.record_seen(point)

    now = Clock.monotonic()
    if ticket is not none { skipper.burst.record_request(now) }
    skipper.sift(edit tree, Set.of(paths).keys(), now)
    prove none_is_lost(skipper.burst.doubts)

    changed = skipper.judge(edit tree, skipper.burst.overdue(now))
    prove none_is_lost(skipper.burst.doubts)
    if changed is not none or tasks.is_canceled() {
      // This server's time is over, so no file can be left in doubt.
      other = skipper.judge(edit tree, skipper.burst.doubts.keys())
      return changed else other
    }

    if skipper.burst.finish(now) is some(path) {
      Log.line("rebuild: {system.unquoted_line(path)} is unchanged")
    }

    if ticket is some(newest) and skipper.burst.release_requests(now) { Gate.record_check(newest) }
  }
}

spec fn none_is_lost(doubts: Map<Text, bursts.Doubt>) -> Bool {
  after Tree.read_events returned some(paths) {
    every path in paths { doubts.has(path) or was_judged(path) }
  }
}

spec fn were_all_judged() -> Bool {
  after Tree.read_events returned some(paths) {
    every path in paths { was_judged(path) }
  }
}

// `saves.count` claims that it tells the gate what each of its files needs.
spec fn was_judged(path: Text) -> Bool {
  was_cleared(path) or any saves.count(_, noticed) returned _ { noticed.has(path) }
}

// Waits for events, a request's arrival or end, or the burst's next deadline, and returns the files
// with events.
fn wait_during(edit tree: Tree, burst: Burst) -> List<Text> {
  claim if succeeds { has_all_that_were_read(result) }
  claim identical(tree.patterns, old tree.patterns)

  if Gate.newest_unchecked() is not none and not burst.has_request() { return [] }
  if Work.last_seen() < Work.now() { return [] }
  tasks.cancel_on_wake(gate.check_wanted, () => tree.read_events_before(burst.next_deadline()))
    else []
}

// Puts these files in doubt after their events, unless they're already back to what they were.
fn Skipper.sift(edit self, edit tree: Tree, paths: [Text], now: MonotonicTime) {
  claim if succeeds {
    every path: Text {
      not (paths.has(path) or (old @burst).doubts.has(path))
        or @burst.doubts.has(path)
        or was_cleared(path)
    }
  }

  for path in paths {
    activity =
      tree.pending.get(path) else panic("an event is kept until its file has been looked at")
    @burst.record_event(path, activity.is_mid_write, now)
    if not activity.is_mid_write { _ = @skip_if_unchanged(edit tree, path) }
  }
}

// Skips or notices each of these files, and returns the first that needs a build or a restart.
fn Skipper.judge(edit self, edit tree: Tree, paths: [Text]) -> Text? {
  claim if succeeds {
    every path in paths { was_judged(path) }
  }

  claim every path, _ in (old @burst).doubts { @burst.doubts.has(path) or paths.has(path) }
  claim before saves.count(_, changed) {
    every path in changed { was_refused(path) }
  }

  var changed = List<Text>()
  for at, path in paths {
    invariant every done in paths[..at] { changed.has(done) or was_cleared(done) }

    if @skip_if_unchanged(edit tree, path) { continue }
    @burst.record_changed(path)
    changed.push(path)
  }

  saves.count(edit tree, changed)
}

// No save is skipped if a build or a request may have read its file half written.
spec fn was_cleared(path: Text) -> Bool {
  contents.is_as_it_was(path) returned true
    and Skipper.may_have_been_read_half_written(path: path) returned false
}

spec fn was_refused(path: Text) -> Bool {
  contents.is_as_it_was(path) returned false
    or Skipper.may_have_been_read_half_written(path: path) returned true
}

fn Skipper.skip_if_unchanged(edit self, edit tree: Tree, path: Str) -> Bool {
  claim if succeeds {
    if result { was_cleared(path) } else { was_refused(path) }
  }

  before = tree.known.get(path) else :missing
  if not tasks.uncanceled(forever, () => contents.is_as_it_was(path, before)) {
    // If it's put back, even by a rename, the server could still have read it as it is now.
    tree.record_write(path)
    return false
  }

  if tasks.uncanceled(forever, () => @may_have_been_read_half_written(tree, path)) { return false }
  @burst.record_unchanged(path, exists: before is not :missing)
  tree.record_unchanged(path)
  true
}

// This asks about any request, and the build that's being served, for a file that's now as it was.
fn Skipper.may_have_been_read_half_written(self, tree: Tree, path: Str) -> Bool {
  activity = tree.pending.get(path) else panic("an event is kept until its file has been looked at")

  // Otherwise it's a temporary file that has come and gone.
  held = tree.known.get(path) else return false
  if activity.effect.may_leave_gap and Work.has_gone_on_since(activity.since) { return true }

  // When events are dropped, only a file's time tells whether it has been saved at all.
  @written_in_build.has(path)
    and (activity.effect is not :unknown or contents.has_new_time_or_name(path, held))
}
