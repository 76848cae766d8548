// Gives a request that has left the gate its response, from the server or as a page.
import net
import tasks
import ./body { Body }
import ./gate { Gate, Ticket }
import ./heads { Request, Response }
import ./live { Stamp }
import ./pages { Page }
import ./reloads { Mark }
import ./wire { Wire }
import ./work

// How long a request waits to try again, if there's no descriptor to reach the server with.
const retry_interval = 20ms

// With --live, a page gets a script, which knows the run and what the page was made from.
pub type Mode = plain | live(run: live.Run, page: Mark)

pub data Exchange { client: read net.Conn, request: read Request, ticket: Ticket, mode: Mode }

// The element that a page from the server gets, and the run that it's from.
data Script { element: Text, run: live.Run }

pub type Warnings { has_warned_of_compression: Bool = false }

pub shared port Warn = Warnings { warn_of_compression }

pub fn Warnings.new() -> Warnings { Warnings {} }

fn Warnings.warn_of_compression(edit self) {
  if replace(edit @has_warned_of_compression, true) { return }
  Log.line("rebuild: a page won't reload itself, because your server compressed it unasked")
}

// `input` has what the client has sent after the request's head.
pub fn Exchange.forward(self, edit input: Wire, port: net.Port) {
  // While it's being forwarded, only a stream stops counting as active.
  claim before Gate.leave(left) { left == @ticket and last Response.is_stream returned true }

  _shift = work.begin(@ticket)
  server = until_server_is_gone(() => connect(port)) catch _ {
    return @send_page(pages.no_response())
  }

  to_send = if @mode is :live(_, _) and @request.wants_page() {
    @request.without_shortcuts()
  } else {
    copy @request
  }

  // The two directions run at once, since a server may respond before it has read the body.
  var output = Wire.new(server.id())
  is_websocket = tasks.cancel_when_with(
    edit input,
    () => @relay_response(edit output),
    (edit from_client) => {
      relay_request(edit from_client, server, to_send)
      _ = tasks.sleep(forever)
    },
  )

  if is_websocket {
    tasks.cancel_when_with(
      edit input,
      () => output.copy_body(:until_close, @client) catch _ {},
      (edit from_client) => from_client.copy_body(:until_close, server) catch _ {},
    )
  }
}

// Descriptors can still run out, as when the command has inherited many. That isn't the server's
// fault, and the requests that end will free some.
fn connect(port: net.Port) -> net.Conn {
  loop {
    return net.connect("localhost", port) catch e {
      if e.cause is not :busy or tasks.sleep(retry_interval) is not :woke { fail e }
      continue
    }
  }
}

// A connection that the server never accepted isn't closed when the server ends. So the wait for a
// response ends here, while there's still time to send a page.
fn until_server_is_gone<T: Owned, E>(wait: fn() -> T fails E) -> T fails E {
  tasks.cancel_on_wake(gate.server_gone, wait)
}

// If the client leaves or its body is broken, the server's input ends, as it would with no proxy.
fn relay_request(edit input: Wire, server: net.Conn, request: Request) {
  {
    server.add(request.encode())

    // What follows a handshake stays unread until the server has agreed to it.
    if request.wants_websocket() { return }
    input.copy_body(request.body, server)
    wire.discard_input(input.conn)
  } catch _ {}

  Net.shutdown(server)
}

// Returns whether the connection has become a WebSocket.
fn Exchange.relay_response(self, edit output: Wire) -> Bool {
  // Any other body is just copied.
  claim before Exchange.relay_page { Exchange.script_for returned some(_) }

  var response = until_server_is_gone(() => {
    output.read_response(@request, interim => @client.add(interim.encode()))
  }) catch _ {
    @send_page(pages.no_response())
    return false
  }

  if @mode is :live(_, _) { response.forbid_storing() }
  script = @script_for(response)
  if script is some(added) { response.make_room(added.element.size) }

  // For a stream, or a response with no body, the server's work ends before the head is sent.
  if response.is_stream() or response.body.is_complete() { work.finish(@ticket) }
  send_response(@client, response.encode())
  if response.is_stream() { Gate.leave(@ticket) }
  ending: List<u8>? = {
    match script {
      some(added) => @relay_page(edit output, response.body, added)
      none => @relay_unchanged(edit output, response)
    }
  } catch _ {
    none
  }

  // For any other, whole or not, it ends before the client gets the last bytes or the close.
  work.finish(@ticket)
  is_whole = ending is some(bytes) and @send_ending(bytes)

  // A reset may lose what has been sent, so it's only for a body whose part would look whole.
  if not is_whole and response.body is :until_close { net.reset(@client) }
  response.opens_websocket()
}

// Returns none if the body has to stay as it is.
fn Exchange.script_for(self, response: Response) -> Script? {
  claim (result is not none)
    == (@mode is :live(_, _)
      and @request.wants_page()
      and response.is_page()
      and not response.is_compressed())

  :live(run, page) = @mode else return none
  if not (@request.wants_page() and response.is_page()) { return none }
  if response.is_compressed() {
    Warn.warn_of_compression()
    return none
  }

  Script { element: Stamp { run, page, loading: @ticket }.linked_script(), run }
}

// Passes on a page as it arrives. Once it's known to be whole, this returns the bytes that end it,
// with the script.
fn Exchange.relay_page(self, edit output: Wire, body: Body, script: Script) -> List<u8> {
  claim before Body.frame {
    Wire.copy_all_but_ending returned _
      and (body is not :until_close or last Gate.is_active(@ticket) returned true)
  }

  var search = live.Search.new(script.run)
  ending = output.copy_all_but_ending(body, @client, content => search.read(content))
  @fail_if_cut_off(body)
  concat([body.frame(script.element), ending])
}

// Passes on any other body as it arrives, and returns the bytes that end it.
fn Exchange.relay_unchanged(self, edit output: Wire, response: Response) -> List<u8> {
  ending = output.copy_all_but_last_piece(response.body, @client)

  // A stream is meant to end with its server.
  if not response.is_stream() { @fail_if_cut_off(response.body) }
  ending
}

// A server that's stopped closes its connections just as if it had finished.
fn Exchange.fail_if_cut_off(self, body: Body) {
  if body is :until_close and not Gate.is_active(@ticket) { fail wire.CutOff {} }
}

// Returns false if the client didn't take these bytes while the request was active.
fn Exchange.send_ending(self, bytes: [u8]) -> Bool {
  if bytes.is_empty() { return true }
  @client.add(bytes) catch _ { return false }
  Gate.is_active(@ticket)
}

pub fn Exchange.send_page(self, page: Page) {
  script = match @mode {
    :live(run, mark) if @request.wants_page() =>
      some(Stamp { run, page: mark, loading: @ticket }.inline_script())
    :live(_, _) | :plain => none
  }

  send_response(@client, page.encode(has_body: not @request.is_head, script))
}

// Begins the one response that a request gets. If the client has gone, there's nobody to tell.
pub fn send_response(client: net.Conn, bytes: [u8]) {
  client.add(bytes) catch _ {}
}
