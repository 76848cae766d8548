// Reads HTTP messages from a connection.
import error
import net
import ./body { Body }
import ./heads { Request, Response }

const max_head_bytes = 256 << 10

// The connection ended in the middle of a message, or before one.
pub data CutOff {}

// The receiving side of a connection, with the bytes that have arrived but aren't used yet.
pub type Wire { pub readonly conn: net.ConnId, unread: List<u8> = [] }

pub fn Wire.new(conn: net.ConnId) -> Wire { Wire { conn } }

pub fn Wire.read_head(edit self) -> List<u8> {
  loop {
    if heads.size_of_head(@unread) is some(size) {
      rest = @unread.split_off(size)
      return replace(edit @unread, rest)
    }

    if @unread.size > max_head_bytes { fail heads.Malformed {} }
    @unread += @conn.next() else fail CutOff {}
  }
}

// Returns the response that follows any interim ones, such as "100 Continue".
pub fn Wire.read_response(
  edit self,
  request: Request,
  on_interim: fn(Response) fails error.Error,
) -> Response {
  loop {
    response = Response.parse(@read_head(), request)
    if not response.is_interim() { return response }
    on_interim(response)
  }
}

// Passes on exactly one body as it arrives, and nothing that follows it.
pub fn Wire.copy_body(edit self, body: Body, to: net.Conn) {
  @read_body(body, (piece, _) => to.add(piece))
}

// Passes on a body as it arrives, but returns the piece that's known to be its last, if any is.
pub fn Wire.copy_all_but_last_piece(edit self, body: Body, to: net.Conn) -> List<u8> {
  var last = List<u8>()
  @read_body(body, (piece, is_last) => if is_last { last.extend(piece) } else { to.add(piece) })
  last
}

// Passes on a body as it arrives, but returns its last chunk and trailers, if it has them.
// `look` gets its content first.
pub fn Wire.copy_all_but_ending(edit self, body: Body, to: net.Conn, look: fn([u8])) -> List<u8> {
  var left = copy body, ending = List<u8>()
  while @wait_for_more(left) {
    piece = left.hold_back_ending(@unread, edit ending)
    look(piece.content)
    to.add(piece.passed)
    @unread.remove_range(0, piece.size)
  }

  ending
}

pub fn Wire.skip_body(edit self, body: Body) {
  @read_body(body, (_, _) => {})
}

// `on_piece` is also told whether the piece is known to be the last.
fn Wire.read_body<E>(edit self, body: Body, on_piece: fn([u8], Bool) fails E) {
  var left = copy body
  while @wait_for_more(left) {
    size = left.advance(@unread)
    on_piece(@unread[..size], left.is_complete())
    @unread.remove_range(0, size)
  }
}

// Returns true once there are unread bytes for what's left of a body, or false if it has ended.
fn Wire.wait_for_more(edit self, left: Body) -> Bool {
  if left.is_complete() { return false }
  if @unread.is_empty() {
    @unread = @conn.next() else {
      if left is :until_close { return false }
      fail CutOff {}
    }
  }

  true
}

// Drops whatever arrives, until the connection ends or the wait is canceled.
pub fn discard_input(conn: net.ConnId) {
  while (conn.next() catch _ { none }) is not none {}
}
