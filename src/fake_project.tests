// A small project for the scenes to work on.
import net
import tasks

// A development server. It responds with `content`, and keeps its connections open, as real ones
// do.
pub fn serve(content: Str) -> u8 {
  listener = net.listen("127.0.0.1", 3000) catch _ { return 1 }
  tasks.workers(() => listener.next_client(), client => respond(client, content) catch _ {})
  0
}

fn respond(client: net.Conn, content: Str) {
  while client.next() is some(bytes) {
    request = bytes.utf8_lossy()
    match request.words().get(1) else "" {
      "/echo" => {
        client.add("HTTP/1.1 100 Continue\r\n\r\n")
        var received = copy request
        while (tasks.limit_waits(1s, () => client.next()) catch _ { none }) is some(more) {
          received += more.utf8_lossy()
        }

        client.add(ok(received))
      }
      "/hang-up" => return
      else => client.add(ok(content))
    }
  }
}

fn ok(body: Str) -> Text {
  "HTTP/1.1 200 OK\r\nContent-Length: {body.size}\r\n\r\n{body}"
}
