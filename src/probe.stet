// Finds out whether a server is on its port, and whether it's ready.
import net
import tasks
import ./heads { Request, Response }
import ./wire { Wire }

const interval = 25ms

// Returns true once the server responds with anything but 503, or false if the task is canceled.
pub fn wait_for_answer(port: net.Port, path: Str) -> Bool {
  while not answers(port, path) {
    if tasks.sleep(interval) is not :woke { return false }
  }

  true
}

fn answers(port: net.Port, path: Str) -> Bool {
  {
    request = Request.parse("GET {path} HTTP/1.1\r\nHost: localhost:{port}\r\n\r\n")
    server = net.connect("localhost", port)
    server.add(request.encode())
    var output = Wire.new(server.id())
    response = Response.parse(output.read_head(), request)

    // Hanging up on the body would put a broken pipe in the server's log.
    tasks.limit_waits(100ms, () => output.skip_body(response.body)) catch _ {}
    response.status != 503
  } catch _ {
    false
  }
}

// Returns true once nothing listens on the port, or false if something still does after `patience`.
pub fn wait_until_free(port: net.Port, patience: Duration) -> Bool {
  tasks.limit_waits(patience, () => {
    while Net.connect("localhost", port) is not :refused(_) {
      if tasks.sleep(interval) is not :woke { return false }
    }

    true
  })
}
