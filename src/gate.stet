// Decides whether a request goes to the server, gets a page or stays parked.
//
// The supervisor reports what it sees and does, and the gate opens only if those reports add up to
// a server that includes every change. So a slip in the order of its work can't serve old code.
import tasks
import ./patterns { Need }
import ./reloads { Mark, Tally }

// Version n of the source includes the first n changes that were noticed.
pub type Version = Size

// Identifies one request. A later request has a higher one.
pub type Ticket = Size

// Why there's no server for the latest version.
pub type Problem =
  | build_failed(ending: Text, output: Text)
  | server_ended(ending: Text, output: Text)
  | port_taken(port: Int)
  | builds_never_end(paths: List<Text>)

pub type Stance = holding | serving(Version) | failed(Problem) | closed
pub type Verdict = forward | explain(Problem) | shutting_down

pub type State {
  pub readonly latest: Version = 0,
  // The version from the last change that needed a build, or none if a build has included it.
  pub readonly unbuilt: Version?,
  pub readonly stance: Stance = :holding,
  // The requests that the server is working on.
  pub readonly active: Set<Ticket> = Set(),
  tickets_issued: Size = 0,
  // A request can overtake the news of a save. So it gets no verdict until it has been checked,
  // which means that the watch has been read to its end since it arrived. These ones have been.
  checked_up_to: Ticket = 0,
  turns_taken: Size = 0,
  pub readonly tally: Tally = Tally.new(),
  // The version that last had a problem.
  last_failed: Version? = none,
}
  // Only a server that started after the latest change, on a build that has it, gets requests.
  claim if @stance is :serving(version) { version == @latest and @unbuilt is none }
  claim @checked_up_to <= @tickets_issued
  claim every ticket in @active { ticket <= @tickets_issued }
  // Once the gate has shut, no request becomes active.
  claim every method {
    if old @stance is not :serving(_) {
      every ticket in @active { (old @active).has(ticket) }
    }
  }
  claim every method {
    if old @stance is :closed { @stance is :closed }
  }
  claim every method { @latest >= old @latest }
  // While requests are parked, nothing makes a page reload.
  claim every method {
    if @stance is :holding {
      @tally.settled == old @tally.settled and @tally.outcomes == old @tally.outcomes
    }
  }
  // A save is never forgotten, and nor is its outcome.
  claim every method {
    @tally.saves >= old @tally.saves and @tally.settled >= old @tally.settled
  }

pub shared port Gate = State {
  latest_version,
  current_stance,
  needs_build,
  active_count,
  is_active,
  is_drained,
  newest_unchecked,
  is_waiting_for_check,
  current_tally,
  should_reload,
  notice,
  record_stillness,
  record_check,
  record_build,
  open,
  report,
  close,
  arrive,
  take_turn,
  admit,
  leave,
  cut_off,
}

pub const stance_changed = tasks.Notify.new()
pub const tally_changed = tasks.Notify.new()
pub const check_wanted = tasks.Notify.new()
pub const may_be_drained = tasks.Notify.new()
pub const server_gone = tasks.Notify.new()

pub fn State.new(has_build: Bool) -> State {
  claim result.stance is :holding and result.needs_build() == has_build

  State { unbuilt: if has_build { 0 } else { none } }
}

fn State.latest_version(self) -> Version uses nothing { @latest }
fn State.current_stance(self) -> Stance uses nothing { @stance }
fn State.needs_build(self) -> Bool uses nothing { @unbuilt is not none }
fn State.active_count(self) -> Size uses nothing { @active.size }
fn State.is_active(self, ticket: Ticket) -> Bool uses nothing { @active.has(ticket) }

// Returns whether the server has no request to finish, and can't be given one.
fn State.is_drained(self) -> Bool uses nothing {
  claim result == (@stance is not :serving(_) and @active.size == 0)

  @stance is not :serving(_) and @active.is_empty()
}

fn State.newest_unchecked(self) -> Ticket? uses nothing {
  if @checked_up_to < @tickets_issued { @tickets_issued } else { none }
}

// Returns whether a check is all that keeps the request from a verdict.
fn State.is_waiting_for_check(self, ticket: Ticket) -> Bool uses nothing {
  ticket > @checked_up_to and @stance is :serving(_) | :failed(_)
}

fn State.current_tally(self) -> Tally uses nothing { @tally }

// At shutdown, a reload would only put the browser's own error in the page's place.
fn State.should_reload(self, page: Mark) -> Bool uses nothing {
  claim if @stance is :closed { not result }
  claim if page is :has_saves(count) and @stance is not :closed {
    result == (count < @tally.settled)
  }

  // The page that a reload brings has every save so far, so it takes another to reload that one.
  claim if page is :has_saves(count) and count >= @tally.saves { not result }

  @stance is not :closed and @tally.outdates(page)
}

fn State.notice(edit self, need: Need) {
  claim if need is :nothing { identical(self, old self) }
  claim if need is :reload { identical(self, State { ..old self, tally: @tally }) }
  claim if need is :restart | :build {
    @latest == old @latest + 1 and @stance is :holding | :closed
  }

  claim if need is not :nothing { @tally.saves == old @tally.saves + 1 }
  claim @tally.settled == old @tally.settled
  claim @unbuilt == if need is :build { @latest } else { old @unbuilt }
  claim identical(self, State {
    ..old self,
    latest: @latest,
    unbuilt: @unbuilt,
    stance: @stance,
    tally: @tally,
  })

  if need is :nothing { return }
  @tally.count_save()
  tally_changed.wake_all()
  if need is :reload { return }
  @latest += 1
  if need is :build { @unbuilt = @latest }
  if @stance is not :closed { @stance = :holding }
  stance_changed.wake_all()
}

// Records that the files are still. Unless the server is ready, their saves wait for an outcome.
fn State.record_stillness(edit self) {
  claim if @stance is :serving(_) { is_outcome(old @tally, @tally) } else { @tally == old @tally }
  claim identical(self, State { ..old self, tally: @tally })

  if @stance is not :serving(_) { return }
  @tally.count_outcome()
  tally_changed.wake_all()
}

// Records that every save from before this request arrived has been noticed.
fn State.record_check(edit self, ticket: Ticket) {
  claim @checked_up_to == ticket
  claim identical(self, State { ..old self, checked_up_to: @checked_up_to })

  if ticket > @tickets_issued { panic("only a request that has arrived is checked") }
  @checked_up_to = ticket
  stance_changed.wake_all()
}

// Records that a build which began at `version` has succeeded.
fn State.record_build(edit self, version: Version) {
  claim if old @unbuilt is some(change) { @needs_build() == (version < change) }
  claim identical(self, State { ..old self, unbuilt: @unbuilt })

  if @unbuilt is some(change) and change <= version { @unbuilt = none }
}

// Lets requests through to a server that started at `version`, unless it's out of date.
fn State.open(edit self, version: Version) {
  claim if old @stance is :holding {
    (@stance is :serving(_)) == (version == @latest and not @needs_build())
      and if @stance is :serving(_) { is_outcome(old @tally, @tally) } else { true }
  }

  claim identical(self, State {
    ..old self,
    stance: @stance,
    turns_taken: @turns_taken,
    tally: @tally,
  })

  if @stance is :closed or version != @latest or @unbuilt is not none { return }
  @stance = :serving(version)
  @turns_taken = 0
  @tally.count_outcome()
  stance_changed.wake_all()
  tally_changed.wake_all()
}

// Has requests answered with the problem, unless a later change may have mended it.
fn State.report(edit self, version: Version, take problem: Problem) {
  claim @stance
    == if version == @latest and old @stance is not :closed {
      Stance.failed(old problem)
    } else {
      old @stance
    }

  // A failed build is an outcome, and so is a version's first failure to start. A second isn't.
  claim if version == @latest and old @stance is :holding {
    match old problem {
      :build_failed(_, _) => is_outcome(old @tally, @tally)
      :server_ended(_, _) | :port_taken(_) => if old @last_failed == version {
        @tally == old @tally
      } else {
        is_outcome(old @tally, @tally)
      }
      :builds_never_end(_) => true
    }
  }

  claim identical(self, State {
    ..old self,
    stance: @stance,
    tally: @tally,
    last_failed: @last_failed,
  })

  if @stance is :closed or version != @latest { return }
  if @stance is :holding and not @is_failing_again(problem) { @tally.count_outcome() }
  @stance = :failed(problem)
  @last_failed = version
  stance_changed.wake_all()
  tally_changed.wake_all()
}

spec fn is_outcome(before: Tally, after: Tally) -> Bool {
  after.settled == before.saves
    and after.saves == before.saves
    and after.outcomes == before.outcomes + 1
}

// Whether this ends another try that a request asked for, and the next request would ask again.
// That's no new outcome, or each reload would lead to another.
fn State.is_failing_again(self, problem: Problem) -> Bool {
  match problem {
    :build_failed(_, _) => false
    :server_ended(_, _) | :port_taken(_) => @last_failed == @latest
    // That try is one build, whose own writes count as one change.
    :builds_never_end(_) => @last_failed is some(version) and version + 1 == @latest
  }
}

fn State.close(edit self) {
  claim @stance is :closed
  claim identical(self, State { ..old self, stance: @stance })

  @stance = :closed
  stance_changed.wake_all()
  may_be_drained.wake_all()
}

// Only a save can mend a failed build. Any other problem may have passed, as when a database was
// down, so a new request asks for another try, and waits for it.
fn State.arrive(edit self) -> Ticket {
  // No earlier check counts for it.
  claim result == old @tickets_issued + 1 and result > @checked_up_to
  claim not @active.has(result)
  claim @stance == old @stance or (old @stance is :failed(_) and @stance is :holding)
  claim identical(self, State { ..old self, stance: @stance, tickets_issued: @tickets_issued })

  if @stance is :failed(problem) and problem is not :build_failed(_, _) {
    @stance = :holding
    stance_changed.wake_all()
  }

  @tickets_issued += 1
  check_wanted.wake_all()
  @tickets_issued
}

// Returns how many parked requests have taken a turn before this one since the gate opened.
fn State.take_turn(edit self) -> Size {
  claim identical(self, State { ..old self, turns_taken: @turns_taken })

  @turns_taken += 1
  @turns_taken - 1
}

// Returns none if the request has to stay parked.
fn State.admit(edit self, ticket: Ticket) -> Verdict? {
  claim (result is some(:forward)) == (@stance is :serving(_) and ticket <= @checked_up_to)
  claim (result is some(:explain(_))) == (@stance is :failed(_) and ticket <= @checked_up_to)
  claim (result is some(:shutting_down)) == (@stance is :closed)
  claim every other: Ticket {
    @active.has(other)
      == ((old @active).has(other) or (other == ticket and result is some(:forward)))
  }

  claim identical(self, State { ..old self, active: @active })

  if @is_waiting_for_check(ticket) { return none }
  match @stance {
    :holding => none
    :failed(problem) => :explain(problem)
    :closed => :shutting_down
    :serving(_) => {
      @active.add(ticket)
      :forward
    }
  }
}

// It's harmless to call this twice, or for a request that was never admitted.
fn State.leave(edit self, ticket: Ticket) {
  // This request stops counting as active, and every other goes on counting.
  claim every other: Ticket {
    @active.has(other) == ((old @active).has(other) and other != ticket)
  }

  claim identical(self, State { ..old self, active: @active })

  if @active.swap_remove(ticket) { may_be_drained.wake_all() }
}

// Gives up on the active requests, since their server is about to be stopped.
fn State.cut_off(edit self) {
  claim identical(self, State { ..old self, active: @active }) and @active.size == 0

  @active = Set()
}
