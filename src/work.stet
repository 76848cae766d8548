// For --skip-unchanged, tells whether the server was working on a request while a file was saved.
//
// An event doesn't say when it happened, only that it's later than the last reading of the watch.
// So a request is taken to overlap every save until the watch has been read after its end.
import tasks
import ./gate { Gate, Ticket }

// A point in time, as the number of requests that had ended by then.
pub type Point = Size

// A response isn't held back for longer than this, as while large files are being read.
const max_delay = 50ms

pub type State {
  is_followed: Bool,
  // Unlike the gate's active requests, these end when the server has sent all, and not the proxy.
  working: Set<Ticket> = Set(),
  ended: Point = 0,
  // Every event from before this point has been read.
  seen: Point = 0,
}

pub shared port Work = State { now, last_seen, has_gone_on_since, record_seen, begin, end }

const was_seen = tasks.Notify.new()

pub fn State.new(is_followed: Bool) -> State { State { is_followed } }

fn State.now(self) -> Point uses nothing { @ended }
fn State.last_seen(self) -> Point uses nothing { @seen }

fn State.has_gone_on_since(self, point: Point) -> Bool uses nothing {
  not @working.is_empty() or @ended > point
}

fn State.record_seen(edit self, point: Point) {
  @seen = point
  was_seen.wake_all()
}

fn State.begin(edit self, ticket: Ticket) {
  if @is_followed { @working.add(ticket) }
}

// Returns none if the request had already ended.
fn State.end(edit self, ticket: Ticket) -> Point? {
  if not @working.swap_remove(ticket) { return none }
  @ended += 1
  gate.check_wanted.wake_all()
  @ended
}

// The server is working on the request until `finish` is called, or this is dropped.
pub unique type Shift { ticket: Ticket } cleanup abandon(ticket)

fn abandon(ticket: Ticket) { _ = Work.end(ticket) }

pub fn begin(ticket: Ticket) -> Shift {
  Work.begin(ticket)
  Shift { ticket }
}

// This goes before the client gets the last of its response, and waits for the watch to be read.
// Otherwise a save that follows the response at once would seem to have overlapped it.
pub fn finish(ticket: Ticket) {
  point = Work.end(ticket) else return
  _ = was_seen.wait_until(
    max_delay,
    () => Work.last_seen() >= point or Gate.current_stance() is not :serving(_),
  )
}
