// Returns the size of the chunked body at the start of `text`, or none if it isn't all there.
fn chunked_size(text: Str) -> Size? {
  var body = Body.chunked(:first_digit)
  size = body.advance(text)
  if body.is_complete() { size } else { none }
}

test chunked_size {
  "0\r\n\r\nGET /"                   => 5
  "2;name=x\r\nhi\r\n0\r\n\r\nGET /" => 19
  "A\r\n0\r\n\r\n01234\r\n0\r\n\r\n" => 20
  "0\r\nSum: 1\r\n\r\nGET /"         => 13
  "2\r\nhi\r\n0\r\n"                 => none
}

expect chunked_size(
  each("\r\n", "-1\r\n", "1\r\nab\r\n", "fffffffffffffffff\r\n")
) fails BadChunk {}

test "a body ends in the same place however it's split, and whatever follows it" (
  chunks: List<List<u8>>,
  following: List<u8>,
  piece_size: u8,
  is_chunked: Bool,
) {
  var encoded = List<u8>()
  for chunk in chunks {
    if not chunk.is_empty() {
      encoded += concat(["{chunk.size.hex(1)}\r\n", chunk, "\r\n"])
    }
  }

  encoded.extend("0\r\n\r\n")
  var body: Body = if is_chunked { :chunked(:first_digit) } else { :sized(encoded.size) }
  var total = 0
  for piece in (encoded + following).chunks(Int(piece_size) + 1) { total += body.advance(piece) }
  expect total == encoded.size and body.is_complete()
}

// Returns what's passed on and what's held back, if a chunked body arrives in pieces of this size.
fn split_off_ending(bytes: [u8], piece_size: Int) -> (List<u8>, List<u8>) {
  var body = Body.chunked(:first_digit), passed = List<u8>(), ending = List<u8>()
  for piece in bytes.chunks(piece_size) {
    passed += body.hold_back_ending(piece, edit ending).passed
  }

  (passed, ending)
}

test "only the last chunk and the trailers are held back, however a body is split" (
  chunks: List<List<u8>>,
  piece_size: u8,
) {
  zeros = each("", "00")
  extension = each("", ";name=0")
  var encoded = List<u8>()
  for chunk in chunks.filter(chunk => not chunk.is_empty()) {
    start = concat([encoded, "{zeros}{chunk.size.hex(1)}{extension}\r\n", chunk[..1]])
    expect split_off_ending(start, Int(piece_size) + 1) == (start, [])
    encoded = concat([start, chunk[1..], "\r\n"])
  }

  ending = concat(["{zeros}0{extension}\r\n", each("", "Sum: 1\r\n"), "\r\n"])
  expect split_off_ending(encoded + ending, Int(piece_size) + 1) == (encoded, ending)
}

test "a piece has a body's content without its framing, and nothing that follows the body" {
  (kind, bytes) = each(
    (Body.sized(3), "one"),
    (Body.chunked(:first_digit), "1;a=b\r\no\r\n02\r\nne\r\n0\r\nSum: 1\r\n\r\n"),
  )
  var body = copy kind, ending = List<u8>()
  piece = body.hold_back_ending("{bytes}more", edit ending)
  expect piece.content == "one" and piece.size == bytes.size and body.is_complete()
}
