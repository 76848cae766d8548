// Builds the project and runs its server, again after each save, and reports both to the gate.
import exec
import net
import system
import tasks
import unix { Watch }
import ./builds { BuildWatch }
import ./bursts
import ./gate { Gate, Problem, Version }
import ./pages
import ./patterns { Patterns }
import ./probe
import ./saves
import ./shell { Job }
import ./skips
import ./times
import ./tree { Tree }

pub data Options {
  build: Text?,
  run: Text,
  server_port: net.Port,
  probe_path: Text,
  drain: Duration,
  skip_unchanged: Bool,
}

// A port may be released a little after the command that held it has ended, as a container's is.
const port_patience = 2s

// The pause after each build in a row that was outdated before it ended. If a person is saving, a
// save soon falls in one of these. If none does, the build is probably triggering itself.
const pauses: List<Duration> = [bursts.quiet_time, 1s, 5s, 10s]

type Supervisor {
  options: Options,
  tree: Tree,
  build_watch: BuildWatch,
  // How many builds in a row were outdated, with no save between them.
  outdated_builds: Size = 0,
}

// Works until the task is canceled, and leaves nothing running.
pub fn run(options: Options, patterns: Patterns) {
  // These functions claim when each report may be made, so nothing else may make it.
  claim never uses Gate.open except [open_when_ready]
  claim never uses Gate.record_build except [Supervisor.build]
  claim never uses Gate.record_check except [saves.wait_for_change, skips.wait_for_real_change]
  claim never uses Gate.cut_off except [Supervisor.serve]

  // Only a request knows when it's over.
  claim never uses Gate.leave

  // Outside a build, events are only read by the functions that are proved to report them.
  claim never uses Watch.read except [
    saves.count_next,
    saves.count_queued,
    skips.wait_for_real_change,
    BuildWatch.follow,
    BuildWatch.finish,
  ]

  // That function claims when saves may be skipped.
  claim never uses skips.wait_for_real_change except [Supervisor.wait_for_save]

  // A file's time is only set at the end of a build.
  claim never uses times.renew except [BuildWatch.renew_times]
  claim never uses BuildWatch.renew_times except [BuildWatch.finish]
  claim never uses BuildWatch.finish except [Supervisor.build]

  var supervisor = Supervisor {
    options,
    tree: Tree.open(patterns, options.skip_unchanged),
    build_watch: BuildWatch.new(patterns),
  }

  while not tasks.is_canceled() { supervisor.step() }
}

fn Supervisor.step(edit self) {
  claim before Supervisor.serve { last Gate.needs_build returned false }

  @build_watch.record_saves(saves.settle(edit @tree))
  if tasks.is_canceled() { return }
  if Gate.current_stance() is not :holding {
    @wait_after_problem()
  } else if Gate.needs_build() {
    @build()
  } else {
    @serve()
  }
}

// Waits for a save, or for a request that asks for another try.
fn Supervisor.wait_after_problem(edit self) {
  tasks.cancel_when(
    () => @wait_for_save(),
    () => {
      _ = gate.stance_changed.wait_until(() => Gate.current_stance() is :holding)
    },
  )
}

fn Supervisor.wait_for_save(edit self) {
  // Nothing is skipped unasked, or before the server is ready.
  claim before skips.wait_for_real_change {
    old @options.skip_unchanged and Gate.current_stance returned :serving(_)
  }

  found = if @options.skip_unchanged {
    skips.wait_for_change(edit @tree, @build_watch.written)
  } else {
    saves.wait_for_change(edit @tree)
  }

  path = found else return
  Log.line("rebuild: {path} changed")
  @outdated_builds = 0
}

fn Supervisor.build(edit self) {
  // A build doesn't count as done if its sources were found to have changed meanwhile.
  claim before Gate.record_build(_) {
    last BuildWatch.finish returned changed and changed.is_empty()
  }

  // Nor does one that failed, and it only counts for the version at which it began.
  claim before Gate.record_build(version) {
    last exec.wait_for_end returned :exited(0) and Gate.latest_version returned version
  }

  claim before Gate.record_build(_) {
    after shell.start returned _ { Gate.latest_version never called }
  }

  // It's never dropped while it runs, which would kill it at once.
  claim after shell.start returned _ {
    Job.stop called or any exec.wait_for_end returned end { end is :exited(_) | :killed(_) }
  }

  // However it ends, its sources are then dealt with, and not while it can still write anything.
  claim after shell.start returned _ { BuildWatch.finish called }
  claim before BuildWatch.finish {
    Job.stop called or any exec.wait_for_end returned end { end is :exited(_) | :killed(_) }
  }

  command = @options.build else panic("nothing needs a build unless there's a command for it")
  version = Gate.latest_version()
  Log.line("rebuild: building")
  @build_watch.begin()
  var job = shell.start(command, @options.server_port)
  tasks.cancel_when_with(
    edit job,
    () => @build_watch.follow(edit @tree),
    (edit build) => build.follow(),
  ) catch e {
    job.stop()
    _ = @finish_build() catch _ { [] }
    fail e
  }

  ending = job.ending else {
    job.stop()
    _ = @finish_build()
    return
  }

  changed = @finish_build()
  if not changed.is_empty() { return @handle_outdated_build(changed) }
  @outdated_builds = 0
  if ending is :exited(0) {
    Gate.record_build(version)
  } else {
    report(version, :build_failed(ending.describe(), job.output()))
  }
}

// A signal mustn't cut this short, since the next run can't tell what was saved during this build.
fn Supervisor.finish_build(edit self) -> List<Text> {
  tasks.uncanceled(forever, () => @build_watch.finish(edit @tree))
}

fn Supervisor.handle_outdated_build(edit self, changed: List<Text>) {
  require not changed.is_empty()

  Log.line("rebuild: {changed[0]} changed during the build")
  pause = pauses.get(@outdated_builds)
    else return report(Gate.latest_version(), :builds_never_end(changed))

  if @outdated_builds > 0 {
    Log.line("rebuild: waiting {pause}. If the build writes that file, list it with --ignore")
  }

  @outdated_builds += 1
  tasks.limit_waits(pause, () => @wait_for_save())
}

// Runs one server, until a save makes it old or it ends by itself.
fn Supervisor.serve(edit self) {
  // The server is stopped only when it has no request to finish, has ended by itself, or has been
  // retiring for all of --drain.
  claim before Job.stop(server) {
    server.ending is not none or is_drain_over(old @options.drain)
  }

  // Nor is a request given up on any sooner.
  claim before Gate.cut_off { is_drain_over(old @options.drain) }

  // It starts on a port that was found free, and only stands for the version at which it started.
  claim before shell.start { probe.wait_until_free returned true }
  claim before Gate.open(version) {
    Gate.latest_version returned version
      and after shell.start returned _ { Gate.latest_version never called }
  }

  // It's never just dropped, which would kill it at once.
  claim after shell.start returned _ { Job.stop called }

  version = Gate.latest_version()
  port = @options.server_port

  // Otherwise a copy that was left running would be taken for the new server.
  if not probe.wait_until_free(port, port_patience) {
    if not tasks.is_canceled() { report(version, :port_taken(port.number())) }
    return
  }

  Log.line("rebuild: starting the server")
  var server = shell.start(@options.run, port)
  @watch_server(edit server, version) catch e {
    Gate.close()
    retire(server, @options.drain)
    fail e
  }

  if server.ending is some(ending) {
    report(version, :server_ended(ending.describe(), server.output()))
  }

  retire(server, @options.drain)
}

spec fn is_drain_over(limit: Duration) -> Bool {
  last Gate.is_drained returned true
    or (any begin_drain returned began {
      last Clock.monotonic returned now and now - began >= limit
    })
}

// Opens the gate when the server is ready. Returns at a save, or when the server ends.
fn Supervisor.watch_server(edit self, edit server: Job, version: Version) {
  options = copy @options
  tasks.cancel_when_with(
    edit server,
    () => @wait_for_save(),
    (edit running) => {
      tasks.cancel_when(
        () => running.follow(),
        () => {
          open_when_ready(version, options.server_port, options.probe_path)
          settle_reloads()
        },
      )
    },
  )
}

fn open_when_ready(version: Version, port: net.Port, probe_path: Str) {
  claim before Gate.open(_) { probe.wait_for_answer returned true }

  if not probe.wait_for_answer(port, probe_path) { return }
  Gate.open(version)
  if Gate.current_stance() is :serving(_) { Log.line("rebuild: ready") }
}

// Has pages reload after each burst of saves that need nothing more, until the task is canceled.
fn settle_reloads() {
  while gate.tally_changed.wait_until(() => Gate.current_tally().has_unsettled_save()) {
    tasks.limit_waits(bursts.max_settling_time, () => {
      while gate.tally_changed.wait(bursts.quiet_time) is :woke {}
    })

    if tasks.is_canceled() { return }
    Gate.record_stillness()
  }
}

// Gives the active requests up to `limit` to finish, even at shutdown, and then stops the server.
fn retire(take server: Job, limit: Duration) {
  claim Job.stop called

  began = begin_drain()
  while server.ending is none and not Gate.is_drained() {
    waited = Clock.monotonic() - began
    if waited >= limit { break }
    tasks.uncanceled(
      limit - waited,
      () => tasks.cancel_when(
        () => server.follow(),
        () => { _ = gate.may_be_drained.wait_until(() => Gate.is_drained()) },
      ),
    )
  }

  count = Gate.active_count()
  if count > 0 {
    Log.line("rebuild: cutting off {system.unquoted_line(count.with_noun("request", "requests"))}")
  }

  // A server that has ended by itself may have sent its responses whole.
  if server.ending is none { Gate.cut_off() }
  server.stop()
  gate.server_gone.wake_all()
}

// This is a function so that a claim can tell this reading of the clock from earlier ones.
fn begin_drain() -> MonotonicTime { Clock.monotonic() }

fn report(version: Version, problem: Problem) {
  Gate.report(version, problem)
  if Gate.current_stance() is :failed(_) {
    Log.line("rebuild: {system.unquoted_line(pages.explain(problem).summary())}")
  }
}
