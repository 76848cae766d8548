import cli
import file_details
import io
import net
import sockets
import system
import tasks
import ./contents
import ./gate { Gate }
import ./live
import ./patterns { Patterns }
import ./proxy
import ./shell
import ./supervisor
import ./times
import ./work { Work }

// Apart from running the user's commands, it never changes what a file holds, and never creates or
// removes one.
claim never uses files except [
  files.read,
  shell.start,
  io.Folder.open_to_edit,
  file_details.set_metadata,
]

// That function claims which times it sets.
claim never uses file_details.set_metadata except [times.renew]

// Rebuilds and restarts a development server on every save, and holds requests until it's ready.
data Rebuild {
  run: Text,               // the shell command that runs your server
  build: Text?,            // the shell command that builds it
  build_on: List<Text>,    // files that need a build and a restart, such as '*.go'
  restart_on: List<Text>,  // files that only need a restart
  reload_on: List<Text>,   // files that only need a reload, such as '*.css', with --live
  ignore: List<Text>,      // files that need nothing, such as those that the build writes
  live: Bool,              // have open pages reload themselves
  skip_unchanged: Bool,    // do nothing for a save that leaves a file as it was
  port: net.Port = 8080,   // the port to point your browser at (8080 by default)
  // the port for your server, which gets it as $PORT (3000 by default)
  server_port: net.Port = 3000,
  probe: UrlPath = "/",  // what to request to see whether the server is ready
  hold: Limit = 2m,      // how long a request may stay parked
  drain: Limit = 10s,    // how long active requests get to finish
}
  where not (build_on.is_empty() and restart_on.is_empty() and reload_on.is_empty()),
    "say what to watch, with --build-on, --restart-on or --reload-on",
    live or reload_on.is_empty(), "--reload-on needs --live",
    build is not none or build_on.is_empty(), "--build-on needs --build",
    port != server_port, "--port and --server-port have to differ",
    port.number() != 0 and server_port.number() != 0, "a port can't be 0"

Rebuild is cli.Cli {
  run as "--run COMMAND"
  build as "--build COMMAND"
  build_on as "--build-on PATTERN"
  restart_on as "--restart-on PATTERN"
  reload_on as "--reload-on PATTERN"
  ignore as "--ignore PATTERN"
  probe as "--probe PATH"
}

type Limit = Duration where it > 0s, "has to be above 0"
type UrlPath = Text where is_url_path(it), "has to be a path such as /health"

fn is_url_path(text: Str) -> Bool {
  text.starts_with("/") and text.bytes.all(byte => byte is '!'..='~')
}

fn warn_of_link(pattern: Str) {
  link = patterns.plain_paths(pattern).first_where(path => contents.is_link(path)) else return
  warning = "\"{pattern}\": {link} is a link, and changes behind it aren't noticed"
  Log.line("rebuild: {system.unquoted_line(warning)}")
}

fn serve(options: Rebuild, watched: Patterns) {
  for pattern in options.build_on + options.restart_on + options.reload_on { warn_of_link(pattern) }
  Rebuild { run, build, port, server_port, probe, hold, drain, skip_unchanged, .. } = options
  commands = supervisor.Options {
    build,
    run,
    server_port,
    probe_path: probe,
    drain,
    skip_unchanged,
  }

  live_run = if options.live { live.new_run() } else { none }
  listener = net.listen("127.0.0.1", port)
  Log.line("rebuild: listening on http://127.0.0.1:{port}")
  with Gate = gate.State.new(has_build: build is not none), Work = work.State.new(skip_unchanged) {
    _ = tasks.all(
      () => supervisor.run(commands, watched),
      () => proxy.serve(listener, proxy.Options { server_port, hold, live_run }),
      () => {
        // A signal ends this wait, and so does a failure of the supervisor.
        _ = tasks.sleep(forever)
        Gate.close()
      },
    )
  }
}

fn main() -> u8 {
  options = cli.read<Rebuild>("rebuild") catch e { return cli.report(e) }
  Rebuild { build_on, restart_on, reload_on, ignore, .. } = options
  watched = Patterns.read(patterns.Options { build_on, restart_on, reload_on, ignore }) catch e {
    return cli.report(cli.invalid("rebuild", system.unquoted_line(e.explain())))
  }

  time_to_exit = options.drain + shell.grace * 2
  (exit_code, received) = sockets.until_signal([:int, :term, :hup], time_to_exit, () => {
    serve(options, watched) catch e { return io.report(1, "rebuild: {e}") }
    0
  })

  if received is some(signal) { Signals.exit_with_signal(signal) }
  exit_code
}
