import exec { FakeExec, FakeStreams, Script, Scripts }
import system { FakeStdout }

with Exec, Scripts = FakeExec.new(), Net = FakeStreams.new(), Stdout = FakeStdout.new()

test "following a job can be interrupted without losing its output" {
  Exec.register("sh", Script { steps: [:stdout("one "), :sleep(5s), :stderr("two")], code: 2 })
  var job = start("make", 3000)
  tasks.limit_waits(1s, () => job.follow())
  expect job.ending is none
  job.follow()
  expect job.ending == :exited(2) and job.output() == "one two"
}

test "a job that ignores SIGTERM is killed" {
  Exec.register("sh", Script { steps: [:sleep(1h)], ignores_signals: true })
  began = Clock.monotonic()
  start("./app", 3000).stop()
  expect Exec.signals.first() == :term and Exec.signals.has(:kill)
  expect grace <= Clock.monotonic() - began < grace + 1s
}
