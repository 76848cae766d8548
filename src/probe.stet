// Finds out whether a server is on its port, and whether it's ready.
import net
import tasks
import ./heads { Request }
import ./wire { Wire }

const interval = 25ms

// How long a probe may go unanswered before another is sent.
const first_patience = 2s

// Returns true once the server responds with anything but 503, or false if the task is canceled.
pub fn wait_for_answer(port: net.Port, path: Str) -> Bool {
  while not answers(port, path) {
    if tasks.sleep(interval) is not :woke { return false }
  }

  true
}

// A silent server may be slow, or may have lost the request while it was starting. So the first
// probe is never given up on, and others are sent beside it.
fn answers(port: net.Port, path: Str) -> Bool {
  (first, later) = tasks.race(() => ask(port, path), () => keep_asking(port, path))
  first or later
}

// Returns false only if the task is canceled.
fn keep_asking(port: net.Port, path: Str) -> Bool {
  var patience = first_patience
  _ = tasks.sleep(patience)
  while not tasks.is_canceled() {
    match tasks.within(patience, () => ask(port, path)) {
      :whole(true) => return true
      :whole(false) => _ = tasks.sleep(interval)
      :cut_short(_) => patience *= 2
    }
  }

  false
}

fn ask(port: net.Port, path: Str) -> Bool {
  {
    request = Request.parse("GET {path} HTTP/1.1\r\nHost: localhost:{port}\r\n\r\n")
    server = net.connect("localhost", port)
    server.add(request.encode())
    var output = Wire.new(server.id())
    response = output.read_response(request, _ => {})

    // Hanging up on the body would put a broken pipe in the server's log.
    tasks.limit_waits(100ms, () => output.skip_body(response.body)) catch _ {}
    response.status != 503
  } catch _ {
    false
  }
}

// Returns true once nothing listens on the port, or false if something still does after `patience`.
pub fn wait_until_free(port: net.Port, patience: Duration) -> Bool {
  tasks.limit_waits(patience, () => {
    while Net.connect("localhost", port) is not :refused(_) {
      if tasks.sleep(interval) is not :woke { return false }
    }

    true
  })
}
