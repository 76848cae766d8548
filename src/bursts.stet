// Says when a burst of saves is over. With --skip-unchanged, that's when its files have had long
// enough to get back to what they were. A save may first empty its file or move it aside, and
// that's not a change.

// A save is often several writes, so work begins when the files have been still for this long.
pub const quiet_time = 50ms

// Files that are never still don't hold up the work for longer than this.
pub const max_settling_time = 2s

// A request may be delayed by half a second, and the rest of that is for reading the files.
const max_request_wait = 400ms

// A file that has had an event, and hasn't been found as it was since.
pub data Doubt { since: MonotonicTime, is_mid_write: Bool }

type Finding = nothing | unchanged(path: Text) | changed

pub type Burst {
  pub readonly doubts: Map<Text, Doubt> = Map(),
  // This is none between bursts.
  last_event: MonotonicTime? = none,
  finding: Finding = :nothing,
  // When the oldest request that's waiting was seen.
  request_seen: MonotonicTime? = none,
}

pub fn Burst.new() -> Burst { Burst {} }

pub fn Burst.record_event(edit self, path: Str, is_mid_write: Bool, now: MonotonicTime) {
  since = @doubts.get(path)?.since else now
  @doubts[path] = Doubt { since, is_mid_write }
  @last_event = now
}

// A file that has come and gone is as it was too, but it isn't the one that was saved.
pub fn Burst.record_unchanged(edit self, path: Str, exists: Bool) {
  @doubts.swap_remove(path)
  if exists and @finding is :nothing { @finding = :unchanged(path) }
}

pub fn Burst.record_changed(edit self, path: Str) {
  @doubts.swap_remove(path)
  @finding = :changed
}

pub fn Burst.record_request(edit self, now: MonotonicTime) {
  @request_seen = @request_seen else now
}

pub fn Burst.has_request(self) -> Bool { @request_seen is not none }

// Returns the files that have run out of time, and count as changed unless they're as they were.
pub fn Burst.overdue(self, now: MonotonicTime) -> List<Text> {
  are_all_due = has_come(@deadline_for_all(), now)
  @doubts.filter_map((path, doubt) => {
    if are_all_due or doubt.deadline() <= now { copy path } else { none }
  })
}

// Ends the burst if it's over, and then returns a file to name if all of its saves were skipped.
pub fn Burst.finish(edit self, now: MonotonicTime) -> Text? {
  if not (@doubts.is_empty() and has_come(@still_at(), now)) { return none }
  @last_event = none
  if replace(edit @finding, :nothing) is :unchanged(path) { copy path } else { none }
}

// Returns whether the waiting requests may go on. They wait for a short burst to end, so that the
// saves before and after a request each get their line.
pub fn Burst.release_requests(edit self, now: MonotonicTime) -> Bool {
  claim if result { @doubts.is_empty() }

  is_free = @doubts.is_empty() and (@last_event is none or has_come(@release_at(), now))
  if is_free { @request_seen = none }
  is_free
}

// Returns when there's next something to do, if no event or request comes first.
pub fn Burst.next_deadline(self) -> MonotonicTime? {
  if @doubts.is_empty() { return earliest([@still_at(), @release_at()]) }
  earliest([@deadline_for_all(), @doubts.map((_, doubt) => doubt.deadline()).min()])
}

// A file may never be closed, and others may never be still.
fn Doubt.deadline(self) -> MonotonicTime { @since + max_settling_time }

fn Burst.deadline_for_all(self) -> MonotonicTime? {
  earliest([@still_at(), @request_seen.map(seen => seen + max_request_wait)])
}

fn Burst.still_at(self) -> MonotonicTime? {
  if @doubts.any((_, doubt) => doubt.is_mid_write) { return none }
  @last_event.map(time => time + quiet_time)
}

fn Burst.release_at(self) -> MonotonicTime? { @request_seen.map(seen => seen + quiet_time) }

fn earliest(times: [MonotonicTime?]) -> MonotonicTime? { times.filter_map(time => time).min() }

fn has_come(time: MonotonicTime?, now: MonotonicTime) -> Bool { time is some(due) and due <= now }
