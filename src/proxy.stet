// The HTTP proxy. Each connection carries one request, which waits at the gate, and then gets
// either the server's response or a page.
import net
import runtime
import serving
import tasks
import unix { Process }
import ./gate { Gate, Ticket, Verdict }
import ./heads { Request }
import ./live { Spent }
import ./pages
import ./relay { Exchange, Warn, send_response }
import ./reloads { Mark }
import ./wire { Wire }

pub data Options { server_port: net.Port, hold: Duration, live_run: live.Run? }

// Browsers open connections ahead of need, so one may be silent for a long time.
const head_timeout = 5m

// How long to keep reading after a response. Closing with unread input would reset the connection,
// and the client could lose the response.
const linger = 2s

// Once a server has gone, its clients get this long to take what it had already sent.
const time_to_catch_up = 2s

// Parked requests are released this far apart. A development server has a short queue for new
// connections, and any that overflow it are stuck for seconds.
const release_interval = 2ms

// The command keeps about 14 file descriptors open, and needs a few more to look at files and to
// start commands.
const own_descriptors = 32

// As for `tasks.as_many_as_fit`, each connection is allowed 64 KiB out of half of the memory.
const memory_per_connection = 128 << 10

// However a request's task ends, the supervisor doesn't go on waiting for it.
unique type Visit { ticket: Ticket } cleanup Gate.leave(ticket)

// Serves until the task is canceled, and then until each request has had its response.
pub fn serve(listener: net.Conn, options: Options) {
  // The claims on `answer` cover every contact with the server, and every request's leaving.
  claim never uses Net.connect except [answer]
  claim never uses Gate.leave except [answer]

  // Only the supervisor knows when these reports are true.
  claim never uses Gate.open
  claim never uses Gate.record_build
  claim never uses Gate.record_check
  claim never uses Gate.cut_off
  claim never uses Gate.record_stillness
  claim never uses Gate.notice

  // Otherwise a log line that nobody reads would block every task. This belongs in the proxy's own
  // task, since in main's it would also take the user's variables away from the commands.
  _serving = serving.begin()
  with Warn = relay.Warnings.new(), Spent = live.SpentStamps.new() {
    tasks.workers(
      max_tasks: max_connections(),
      () => listener.next_client(),
      client => serve_client(client, options),
    )
  }
}

// Each connection takes a descriptor, and another for the server. Any more wait to be accepted.
fn max_connections() -> Int {
  :ok(descriptors, _) = Process.resource_limit(:files) else return tasks.as_many_as_fit
  memory = runtime.read(:memory_limit) else unix.unlimited
  max(min((descriptors - own_descriptors) / 2, memory / memory_per_connection), 1)
}

fn serve_client(client: net.Conn, options: Options) {
  claim send_response.calls.size + live.answer.calls.size <= 1

  // A request for one of the command's own paths never comes to the gate, and so to the server.
  claim before Gate.arrive { live.route returned none }

  var input = Wire.new(client.id())
  request = Request.parse(tasks.limit_waits(head_timeout, () => input.read_head())) catch e {
    if e is heads.Malformed(_) {
      send_response(client, pages.bad_request().encode(has_body: true))
      hang_up(client)
    }

    return
  }

  if live.route(request, options.live_run) is some(route) {
    live.answer(client, request, route) catch _ { return }
    return hang_up(client)
  }

  // At shutdown the gate is closed, which releases a parked request without cutting off its page.
  tasks.uncanceled(forever, () => {
    answer(client, edit input, request, options)
    hang_up(client)
  })
}

fn answer(client: net.Conn, edit input: Wire, request: Request, options: Options) {
  // However the wait ends, and whatever the server does, exactly one response is begun.
  claim send_response.calls.size == 1

  // The server is only contacted for a request that the gate has just admitted.
  claim before net.connect(_, _) {
    last Gate.admit(ticket) returned some(:forward) and Gate.arrive returned ticket
  }

  // A request leaves the gate under its own ticket, and not before it's forwarded.
  claim if succeeds {
    after Gate.arrive returned ticket { Gate.leave(ticket) called }
  }

  claim before Exchange.forward { Gate.leave never called }

  visit = Visit { ticket: Gate.arrive() }
  earlier_outcomes = Gate.current_tally().outcomes
  verdict = park(visit.ticket, options.hold)

  // No wait may come before this, since a save in that time would seem to be in the page.
  page: Mark = if verdict is none {
    :missed_outcomes(earlier_outcomes)
  } else {
    :has_saves(Gate.current_tally().saves)
  }

  mode: relay.Mode = if options.live_run is some(run) { :live(run, page) } else { :plain }
  exchange = Exchange { client, request, ticket: visit.ticket, mode }
  match verdict {
    some(:forward) => while_server_lasts(() => exchange.forward(edit input, options.server_port))
    some(:explain(problem)) => exchange.send_page(pages.explain(problem))
    some(:shutting_down) => exchange.send_page(pages.shutting_down())
    none => exchange.send_page(pages.timed_out(options.hold))
  }
}

// Either end may pause for as long as the server runs, as a video or a debugger does. But a
// connection that stayed after that would hold up each later restart, and the shutdown.
fn while_server_lasts(forward: fn()) {
  tasks.cancel_when(
    () => tasks.idle_write_timeout(forever, forward),
    () => {
      _ = gate.server_gone.wait()
      _ = tasks.sleep(time_to_catch_up)
    },
  )
}

// Returns none if the gate has no verdict within `hold`.
fn park(ticket: Ticket, hold: Duration) -> Verdict? {
  tasks.limit_waits(hold, () => {
    loop {
      // This wait is brief, and doesn't cost the request a turn.
      if not gate.stance_changed.wait_until(() => not Gate.is_waiting_for_check(ticket)) {
        return none
      }

      if Gate.admit(ticket) is some(verdict) { return verdict }
      if not gate.stance_changed.wait_until(() => Gate.current_stance() is not :holding) {
        return none
      }

      _ = gate.stance_changed.wait_until(
        release_interval * Gate.take_turn(),
        () => Gate.current_stance() is not :serving(_),
      )
    }
  })
}

fn hang_up(client: net.Conn) {
  Net.shutdown(client)
  tasks.limit_waits(linger, () => wire.discard_input(client.id()))
}
