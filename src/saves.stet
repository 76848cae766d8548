// Waits for saves between builds, and tells the gate about them. Here any event on a file counts.
import tasks
import ./bursts
import ./gate { Gate, Ticket }
import ./hard_links
import ./patterns { Patterns }
import ./tree { Tree }

// Waits for a change that needs a build or a restart, and returns its path, or none if the task is
// canceled. The gate has been told by then. Meanwhile, this checks each request that arrives.
pub fn wait_for_change(edit tree: Tree) -> Text? {
  // A check only counts for the requests that had arrived before it began to read.
  claim before Gate.record_check(ticket) {
    last Gate.newest_unchecked returned some(ticket)
      and after Gate.newest_unchecked returned some(ticket) { Tree.read_events called }
  }

  while not tasks.is_canceled() {
    found = match Gate.newest_unchecked() {
      some(ticket) => check(edit tree, ticket)
      none => tasks.cancel_on_wake(gate.check_wanted, () => count_next(edit tree))
    }

    if found is not none { return found }
  }

  none
}

// Returns a file that needs a build or a restart, if the queued events have one. Otherwise it tells
// the gate that each save before this request has been noticed.
fn check(edit tree: Tree, ticket: Ticket) -> Text? {
  found = count_queued(edit tree)
  if found is none and not tasks.is_canceled() { Gate.record_check(ticket) }
  found
}

// Counts the saves that are already queued, as far as one that needs a build or a restart.
pub fn count_queued(edit tree: Tree) -> Text? {
  claim after Tree.read_events returned some(paths) { were_noticed(paths, tree.patterns) }

  tree.search_queue((edit same_tree, paths) => count(edit same_tree, paths))
}

// Waits for events, and counts them as saves.
fn count_next(edit tree: Tree) -> Text? {
  claim after Tree.read_events returned some(paths) { were_noticed(paths, tree.patterns) }

  paths = try tree.read_events()
  count(edit tree, paths)
}

// Takes these files for changed, and returns the first that needs a build or a restart.
pub fn count(edit tree: Tree, paths: [Text]) -> Text? {
  claim were_noticed(paths, tree.patterns)

  notice(paths, tree.patterns)
  settle_at_once(edit tree, paths.filter(path => tree.patterns.need(path) is :reload))
  copy try paths.first_where(path => tree.patterns.need(path) is not :reload)
}

// Tells the gate what each of these files needs.
fn notice(paths: [Text], patterns: Patterns) {
  for path in paths { Gate.notice(patterns.need(path)) }
}

// No `settle` follows a save that only needs a reload, so this looks at such files at once. They
// have to be known, in case their folder is moved.
fn settle_at_once(edit tree: Tree, paths: [Text]) {
  for path in paths { _ = tree.look_at(path) }
  hard_links.catch_up_after(edit tree, paths)
}

spec fn were_noticed(paths: [Text], patterns: Patterns) -> Bool {
  (paths.all(path => patterns.need(path) is not :build) or Gate.notice(:build) called)
    and (paths.all(path => patterns.need(path) is not :restart) or Gate.notice(:restart) called)
    and (paths.all(path => patterns.need(path) is not :reload) or Gate.notice(:reload) called)
}

// Waits for a burst of changes to end, and returns those of its files that still exist.
pub fn settle(edit tree: Tree) -> List<Text> {
  if tree.pending.is_empty() { return [] }
  tasks.limit_waits(bursts.max_settling_time, () => {
    while tasks.limit_waits(bursts.quiet_time, () => wait_for_change(edit tree)) is not none {}
  })

  saved = tree.pending.keys()
  for path in saved { _ = tree.look_at(path) }
  existing = saved.filter(path => tree.known.has(path))
  hard_links.catch_up(edit tree)
  existing
}
