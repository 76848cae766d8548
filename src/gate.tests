fn serving() -> State {
  var state = State.new(has_build: true)
  state.record_build(0)
  state.open(0)
  state
}

// Takes a request as far as its verdict, when no save is waiting to be noticed.
fn State.visit(edit self) -> Verdict? {
  ticket = @arrive()
  @record_check(ticket)
  @admit(ticket)
}

test "a request gets neither the server nor a page until it has been checked" {
  var state = serving()
  if each(false, true) { state.report(0, :build_failed("exit code 1", "oops")) }
  first = state.arrive()
  expect state.newest_unchecked() == first and state.admit(first) is none
  second = state.arrive()
  state.record_check(first)
  expect state.admit(first) is not none and state.admit(second) is none
  state.close()
  expect state.admit(second) == :shutting_down
}

test "a change parks new requests, and leaves the active ones to finish" {
  var state = serving()
  expect state.visit() == :forward
  state.notice(:nothing)
  expect state.visit() == :forward
  state.notice(:restart)
  expect state.visit() is none and state.active_count() == 2
  for ticket in [1, 1, 3] { state.leave(ticket) }
  expect state.active_count() == 1
}

test "a build that began before a save doesn't open the gate" {
  var state = State.new(has_build: true)
  state.notice(:build)
  state.record_build(0)
  state.open(1)
  expect state.visit() is none and state.needs_build()
}

test "a failed build is shown until the next change, and an outdated failure never is" {
  var state = State.new(has_build: true)
  failure = Problem.build_failed("exit code 1", "oops")
  state.report(0, failure)
  expect state.visit() == :explain(failure)
  state.notice(:restart)
  state.report(0, failure)
  expect state.visit() is none and state.needs_build()
}

test "a new request asks for another try at a server that ended" {
  var state = serving()
  parked = state.arrive()
  state.record_check(parked)
  state.report(0, :server_ended("exit code 1", "oops"))
  expect state.admit(parked) is some(:explain(_))
  expect state.visit() is none
}

type Step = edit_source | edit_template | begin_build | pass_build | start_server | server_answers

// The model follows the files' contents, and knows nothing of the gate's rules.
test "in any order of events, a request only reaches a server that has every edit" (
  steps: List<Step>,
) {
  var state = State.new(has_build: true)
  var source = 1, template = 1, program = 0
  var build: (Version, Int)? = none, server: (Version, Int, Int)? = none, answering = (0, 0)
  for step in steps {
    match step {
      :edit_source => {
        source += 1
        state.notice(:build)
      }
      :edit_template => {
        template += 1
        state.notice(:restart)
      }
      :begin_build => build = (state.latest, source)
      :pass_build => if build.take() is some((version, compiled)) {
        program = compiled
        state.record_build(version)
      }
      :start_server => if not state.needs_build() { server = (state.latest, program, template) }
      :server_answers => if server is some((version, code, page)) {
        answering = (code, page)
        state.open(version)
      }
    }

    expect (state.visit() == :forward) == (answering == (source, template))
  }
}

test "turns start again each time that the gate opens" {
  var state = serving()
  expect state.take_turn() == 0 and state.take_turn() == 1
  state.notice(:restart)
  state.open(1)
  expect state.take_turn() == 0
}

fn State.page(self) -> Mark { :has_saves(@tally.saves) }
fn State.timeout_page(self) -> Mark { :missed_outcomes(@tally.outcomes) }

const crash = Problem.server_ended("exit code 1", "oops")

test "a page reloads once a save that it lacks has an outcome, unless the gate has closed" {
  var state = serving()
  page = state.page()
  state.notice(:restart)
  state.notice(:restart)
  state.open(1)
  state.report(1, crash)
  expect not state.should_reload(page)
  if each(false, true) { state.open(2) } else { state.report(2, crash) }
  expect state.should_reload(page) and not state.should_reload(state.page())
  state.close()
  expect not state.should_reload(page)
}

test "with no save, only a 504 page reloads, and only when a server that ended is ready again" {
  var state = serving()
  (page, timeout_page) = (state.page(), state.timeout_page())
  for problem in [crash, crash, Problem.port_taken(3000)] {
    state.report(0, problem)
    _ = state.arrive()
    expect not state.should_reload(page) and not state.should_reload(timeout_page)
  }

  state.open(0)
  expect not state.should_reload(page) and state.should_reload(timeout_page)
}

test "builds that never end are an outcome after a save, and not after another try" {
  var state = State.new(has_build: true)
  state.notice(:build)
  state.report(1, :builds_never_end(["stamp.c"]))
  expect state.should_reload(:has_saves(0))
  page = state.page()
  has_saved = each(false, true)
  _ = state.arrive()
  if has_saved { state.notice(:build) }
  state.notice(:build)
  state.report(state.latest, :builds_never_end(["stamp.c"]))
  expect state.should_reload(page) == has_saved
}
