import cli
import io
import net
import sockets
import tasks
import ./gate { Gate }
import ./proxy

// Rebuilds and restarts a development server on every save, and holds requests until it's ready.
data Rebuild {
  port: net.Port = 8080,         // the port to point your browser at
  server_port: net.Port = 3000,  // the port that your server listens on
  hold: Limit = 2m,              // how long a request may stay parked
} where port != server_port, "--port and --server-port have to differ"

Rebuild is cli.Cli

type Limit = Duration where it > 0s, "has to be above 0"

fn run(options: Rebuild) {
  listener = net.listen("127.0.0.1", options.port)
  Log.line("rebuild: listening on http://127.0.0.1:{options.port}")
  with Gate = gate.State.new(has_build: false) {
    Gate.open(0)
    _ = tasks.all(
      () => proxy.serve(listener, proxy.Options {
        server_port: options.server_port,
        hold: options.hold,
      }),
      () => {
        _ = tasks.sleep(forever)
        Gate.close()
      },
    )
  }
}

fn main() -> u8 {
  options = cli.read<Rebuild>("rebuild") catch e { return cli.report(e) }
  (exit_code, received) = sockets.until_signal([:int, :term, :hup], 10s, () => {
    run(options) catch e { return io.report(1, "rebuild: {e}") }
    0
  })

  if received is some(signal) { Signals.exit_with_signal(signal) }
  exit_code
}
