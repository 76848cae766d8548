// The HTTP proxy. Each connection carries one request, which waits at the gate, and then gets
// either the server's response or a page.
import net
import runtime
import serving
import tasks
import unix { Process }
import ./body { Body }
import ./gate { Gate, Ticket, Verdict }
import ./heads { Request, Response }
import ./live { Spent, Stamp }
import ./pages { Page }
import ./reloads { Mark }
import ./wire { Wire }
import ./work

pub data Options { server_port: net.Port, hold: Duration, live_run: live.Run? }

// Browsers open connections ahead of need, so one may be silent for a long time.
const head_timeout = 5m

// How long to keep reading after a response. Closing with unread input would reset the connection,
// and the client could lose the response.
const linger = 2s

// Once a server has gone, its clients get this long to take what it had already sent.
const time_to_catch_up = 2s

// Parked requests are released this far apart. A development server has a short queue for new
// connections, and any that overflow it are stuck for seconds.
const release_interval = 2ms

// The command keeps about 14 file descriptors open, and needs a few more to look at files and to
// start commands.
const own_descriptors = 32

// As for `tasks.as_many_as_fit`, each connection is allowed 64 KiB out of half of the memory.
const memory_per_connection = 128 << 10

// How long a request waits to try again, if there's no descriptor to reach the server with.
const retry_interval = 20ms

// However a request's task ends, the supervisor doesn't go on waiting for it.
unique type Visit { ticket: Ticket } cleanup Gate.leave(ticket)

type Warnings { has_warned_of_compression: Bool = false }

shared port Warn = Warnings { warn_of_compression }

fn Warnings.warn_of_compression(edit self) {
  if replace(edit @has_warned_of_compression, true) { return }
  Log.line("rebuild: a page won't reload itself, because your server compressed it unasked")
}

// Serves until the task is canceled, and then until each request has had its response.
pub fn serve(listener: net.Conn, options: Options) {
  // The claims on `answer` cover every contact with the server, and every request's leaving.
  claim never uses Net.connect except [answer]
  claim never uses Gate.leave except [answer]

  // Only the supervisor knows when these reports are true.
  claim never uses Gate.open
  claim never uses Gate.record_build
  claim never uses Gate.record_check
  claim never uses Gate.cut_off
  claim never uses Gate.record_stillness
  claim never uses Gate.notice

  // Otherwise a log line that nobody reads would block every task. This belongs in the proxy's own
  // task, since in main's it would also take the user's variables away from the commands.
  _serving = serving.begin()
  with Warn = Warnings {}, Spent = live.SpentStamps.new() {
    tasks.workers(
      max_tasks: max_connections(),
      () => listener.next_client(),
      client => serve_client(client, options),
    )
  }
}

// Each connection takes a descriptor, and another for the server. Any more wait to be accepted.
fn max_connections() -> Int {
  :ok(descriptors, _) = Process.resource_limit(:files) else return tasks.as_many_as_fit
  memory = runtime.read(:memory_limit) else unix.unlimited
  max(min((descriptors - own_descriptors) / 2, memory / memory_per_connection), 1)
}

fn serve_client(client: net.Conn, options: Options) {
  claim send_response.calls.size + live.answer.calls.size <= 1

  // A request for one of the command's own paths never comes to the gate, and so to the server.
  claim before Gate.arrive { live.route returned none }

  var input = Wire.new(client.id())
  request = Request.parse(tasks.limit_waits(head_timeout, () => input.read_head())) catch e {
    if e is heads.Malformed(_) {
      send_response(client, pages.bad_request().encode(has_body: true))
      hang_up(client)
    }

    return
  }

  if live.route(request, options.live_run) is some(route) {
    live.answer(client, request, route) catch _ { return }
    return hang_up(client)
  }

  // At shutdown the gate is closed, which releases a parked request without cutting off its page.
  tasks.uncanceled(forever, () => {
    answer(client, edit input, request, options)
    hang_up(client)
  })
}

fn answer(client: net.Conn, edit input: Wire, request: Request, options: Options) {
  // However the wait ends, and whatever the server does, exactly one response is begun.
  claim send_response.calls.size == 1

  // The server is only contacted for a request that the gate has just admitted.
  claim before net.connect(_, _) {
    last Gate.admit(ticket) returned some(:forward) and Gate.arrive returned ticket
  }

  // A request leaves the gate under its own ticket, and not before it's forwarded.
  claim if succeeds {
    after Gate.arrive returned ticket { Gate.leave(ticket) called }
  }

  claim before forward { Gate.leave never called }

  visit = Visit { ticket: Gate.arrive() }
  earlier_outcomes = Gate.current_tally().outcomes
  verdict = park(visit.ticket, options.hold)

  // No wait may come before this, since a save in that time would seem to be in the page.
  page: Mark = if verdict is none {
    :missed_outcomes(earlier_outcomes)
  } else {
    :has_saves(Gate.current_tally().saves)
  }

  stamp = options.live_run.map(run => Stamp { run, page, loading: visit.ticket })
  match verdict {
    some(:forward) => while_server_lasts(() => {
      forward(client, edit input, request, visit.ticket, options.server_port, stamp)
    })
    some(:explain(problem)) => send_page(client, request, pages.explain(problem), stamp)
    some(:shutting_down) => send_page(client, request, pages.shutting_down(), stamp)
    none => send_page(client, request, pages.timed_out(options.hold), stamp)
  }
}

// Either end may pause for as long as the server runs, as a video or a debugger does. But a
// connection that stayed after that would hold up each later restart, and the shutdown.
fn while_server_lasts(relay: fn()) {
  tasks.cancel_when(
    () => tasks.idle_write_timeout(forever, relay),
    () => {
      _ = gate.server_gone.wait()
      _ = tasks.sleep(time_to_catch_up)
    },
  )
}

// Returns none if the gate has no verdict within `hold`.
fn park(ticket: Ticket, hold: Duration) -> Verdict? {
  tasks.limit_waits(hold, () => {
    loop {
      // This wait is brief, and doesn't cost the request a turn.
      if not gate.stance_changed.wait_until(() => not Gate.is_waiting_for_check(ticket)) {
        return none
      }

      if Gate.admit(ticket) is some(verdict) { return verdict }
      if not gate.stance_changed.wait_until(() => Gate.current_stance() is not :holding) {
        return none
      }

      _ = gate.stance_changed.wait_until(
        release_interval * Gate.take_turn(),
        () => Gate.current_stance() is not :serving(_),
      )
    }
  })
}

// There's only a `stamp` with --live.
fn forward(
  client: net.Conn,
  edit input: Wire,
  request: Request,
  ticket: Ticket,
  port: net.Port,
  stamp: Stamp?,
) {
  // While it's being forwarded, only a stream stops counting as active.
  claim before Gate.leave(left) { left == ticket and last Response.is_stream returned true }

  _shift = work.begin(ticket)
  server = until_server_is_gone(() => connect(port)) catch _ {
    return send_page(client, request, pages.no_response(), stamp)
  }

  to_send = if stamp is not none and request.wants_page() {
    request.without_shortcuts()
  } else {
    copy request
  }

  // The two directions run at once, since a server may respond before it has read the body.
  var output = Wire.new(server.id())
  is_websocket = tasks.cancel_when_with(
    edit input,
    () => relay_response(edit output, client, request, ticket, stamp),
    (edit from_client) => {
      relay_request(edit from_client, server, to_send)
      _ = tasks.sleep(forever)
    },
  )

  if is_websocket {
    tasks.cancel_when_with(
      edit input,
      () => output.copy_body(:until_close, client) catch _ {},
      (edit from_client) => from_client.copy_body(:until_close, server) catch _ {},
    )
  }
}

// Descriptors can still run out, as when the command has inherited many. That isn't the server's
// fault, and the requests that end will free some.
fn connect(port: net.Port) -> net.Conn {
  loop {
    return net.connect("localhost", port) catch e {
      if e.cause is not :busy or tasks.sleep(retry_interval) is not :woke { fail e }
      continue
    }
  }
}

// A connection that the server never accepted isn't closed when the server ends. So the wait for a
// response ends here, while there's still time to send a page.
fn until_server_is_gone<T: Owned, E>(wait: fn() -> T fails E) -> T fails E {
  tasks.cancel_on_wake(gate.server_gone, wait)
}

// If the client leaves or its body is broken, the server's input ends, as it would with no proxy.
fn relay_request(edit input: Wire, server: net.Conn, request: Request) {
  {
    server.add(request.encode())

    // What follows a handshake stays unread until the server has agreed to it.
    if request.wants_websocket() { return }
    input.copy_body(request.body, server)
    wire.discard_input(input.conn)
  } catch _ {}

  Net.shutdown(server)
}

// Returns whether the connection has become a WebSocket.
fn relay_response(
  edit output: Wire,
  client: net.Conn,
  request: Request,
  ticket: Ticket,
  stamp: Stamp?,
) -> Bool {
  // Any other body is just copied.
  claim before relay_page { script_for returned some(_) }

  var response = until_server_is_gone(() => {
    output.read_response(request, interim => client.add(interim.encode()))
  }) catch _ {
    send_page(client, request, pages.no_response(), stamp)
    return false
  }

  if stamp is not none { response.forbid_storing() }
  script = script_for(request, response, stamp)
  if script is some(element) { response.make_room(element.size) }
  if response.is_stream() or response.body.is_complete() { work.finish(ticket) }
  send_response(client, response.encode())
  if response.is_stream() { Gate.leave(ticket) }
  is_whole = {
    match (script, stamp) {
      (some(element), some(known)) => {
        relay_page(edit output, client, response.body, element, known.run, ticket)
      }
      else => output.read_body(response.body, (piece, is_last) => {
        if is_last { work.finish(ticket) }
        client.add(piece)
      })
    }

    // A server that's stopped closes its connections just as if it had finished.
    response.is_stream() or Gate.is_active(ticket)
  } catch _ {
    false
  }

  work.finish(ticket)

  // A reset may lose what has been sent, so it's only for a body whose part would look whole.
  if not is_whole and response.body is :until_close { net.reset(client) }
  response.opens_websocket()
}

// Returns none if the body has to stay as it is.
fn script_for(request: Request, response: Response, stamp: Stamp?) -> Text? {
  claim (result is not none)
    == (stamp is not none
      and request.wants_page()
      and response.is_page()
      and not response.is_compressed())

  known = try stamp
  if not (request.wants_page() and response.is_page()) { return none }
  if response.is_compressed() {
    Warn.warn_of_compression()
    return none
  }

  known.linked_script()
}

// Passes on a page as it arrives, and adds the script once it's known to be whole.
fn relay_page(
  edit output: Wire,
  client: net.Conn,
  body: Body,
  script: Str,
  run: live.Run,
  ticket: Ticket,
) {
  claim before Body.frame {
    Wire.copy_all_but_ending returned _
      and (body is not :until_close or last Gate.is_active(ticket) returned true)
  }

  var search = live.Search.new(run)
  ending = output.copy_all_but_ending(body, client, content => search.read(content))
  if body is :until_close and not Gate.is_active(ticket) { fail wire.CutOff {} }
  work.finish(ticket)
  client.add(concat([body.frame(script), ending]))
}

fn send_page(client: net.Conn, request: Request, page: Page, stamp: Stamp?) {
  script = if request.wants_page() { stamp.map(known => known.inline_script()) } else { none }
  send_response(client, page.encode(has_body: not request.is_head, script))
}

// Begins the one response that a request gets. If the client has gone, there's nobody to tell.
fn send_response(client: net.Conn, bytes: [u8]) {
  client.add(bytes) catch _ {}
}

fn hang_up(client: net.Conn) {
  Net.shutdown(client)
  tasks.limit_waits(linger, () => wire.discard_input(client.id()))
}
