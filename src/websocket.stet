// As much of a WebSocket server (RFC 6455) as it takes to send one short message.
import codec

// Returns the response that accepts a handshake.
pub fn accept(key: [u8]) -> Text {
  proof_of_key = codec.base64(sha1(concat([key, "258EAFA5-E914-47DA-95CA-C5AB0DC85B11"])))
  "HTTP/1.1 101 Switching Protocols\r\nConnection: Upgrade\r\nUpgrade: websocket\r\n"
    + "Sec-WebSocket-Accept: {proof_of_key}\r\n\r\n"
}

pub fn text_frame(text: Str) -> List<u8> {
  require text.size < 126

  var frame: List<u8> = [0x81, u8(text.size)]
  frame.extend(text)
  frame
}

pub const close_frame: List<u8> = [0x88, 0]

// The handshake calls for this hash (RFC 3174), and nothing relies on its strength.
fn sha1(message: [u8]) -> List<u8> {
  var padded = copy message
  padded.push(0x80)
  while padded.size % 64 != 56 { padded.push(0) }
  padded.put_be64(u64(message.size * 8))

  var state: [u32; 5] = [0x67452301, 0xEFCDAB89, 0x98BADCFE, 0x10325476, 0xC3D2E1F0]
  for block in padded.chunks(64) { add_block(edit state, block) }
  var digest = List<u8>()
  for word in state { digest.put_be32(word) }
  digest
}

fn add_block(edit state: [u32; 5], block: [u8]) {
  var words = List.filled_by(16, at => block.be32(at * 4) else panic("a block has 16 words"))
  for at in 16..80 {
    words.push((words[at - 3] ^ words[at - 8] ^ words[at - 14] ^ words[at - 16]).rotate_left(1))
  }

  var a = state[0], b = state[1], c = state[2], d = state[3], e = state[4]
  for round, word in words {
    mixed = match round {
      0..=19 => ((b & c) | (~b & d)) +% 0x5A827999
      20..=39 => (b ^ c ^ d) +% 0x6ED9EBA1
      40..=59 => ((b & c) | (b & d) | (c & d)) +% 0x8F1BBCDC
      else => (b ^ c ^ d) +% 0xCA62C1D6
    }

    next = a.rotate_left(5) +% mixed +% e +% word
    e = d
    d = c
    c = b.rotate_left(30)
    b = a
    a = next
  }

  for at, word in [a, b, c, d, e] { state[at] = state[at] +% word }
}
