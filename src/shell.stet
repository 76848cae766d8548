// Runs one of the user's commands, and shows and keeps what it prints.
import error
import exec
import io
import net
import tasks
import ./transcript { Transcript }

// How long a command has to clean up, between SIGTERM and SIGKILL.
pub const grace = 3s

// Dropping a Job kills it.
pub type Job {
  child: exec.Child,
  pipe: net.ConnId,
  transcript: Transcript = Transcript.new(),
  // This is none until `follow` has seen the job end.
  pub readonly ending: Ending? = none,
}

pub type Ending = exited(code: Int) | killed(signal: Int)

pub fn Ending.describe(self) -> Text {
  match self {
    :exited(code) => "exit code {code}"
    :killed(signal) => "signal {signal}"
  }
}

pub fn start(line: Str, server_port: net.Port) -> Job {
  options = exec.Start {
    output: :pipe,
    error: :same_as_output,
    // Whatever the command starts ends with it, so no old server can stay on the port.
    group: :tree(0s),
    env: [exec.Variable { name: "PORT", value: "{server_port}" }],
  }

  child = match exec.start(exec.any_program("sh", ["-c", line]), options) {
    :started(started) => started
    :not_runnable => fail error.other("sh can't be run")
    :failed(cause) => fail error.other("sh didn't start: {cause}")
  }

  pipe = Exec.stream(child, :output) else panic("the output is a pipe")
  Job { child, pipe }
}

// Passes on the job's output until it ends or the task is canceled. It can then be called again.
pub fn Job.follow(edit self) {
  if @ending is not none { return }
  pass_on_output(@pipe, edit @transcript)
  @ending = match exec.wait_for_end(@child) {
    :exited(code) => :exited(code)
    :killed(signal) => :killed(signal)
    :timed_out => none
    :gone => panic("a job is only waited for until it has ended")
  }
}

pub fn Job.output(self) -> Text { @transcript.text() }

// Returns once the job and all that it started are gone, even in a canceled task.
pub fn Job.stop(take self) {
  if @ending is not none { return }
  var transcript = Transcript.new()
  tasks.uncanceled(grace * 2, () => {
    _ = tasks.all(
      () => pass_on_output(@pipe, edit transcript),
      () => exec.stop(@child, :term, grace),
    )
  })
}

fn pass_on_output(pipe: net.ConnId, edit transcript: Transcript) {
  while (pipe.next() catch _ { none }) is some(bytes) {
    transcript.add(bytes)

    // A cancel mustn't lose these bytes, and a terminal that has gone mustn't stop the job.
    as_cleanup(() => io.write_stdout(bytes) catch _ {})
  }
}
