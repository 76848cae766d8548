// Returns the size of the chunked body at the start of `text`, or none if it isn't all there.
fn chunked_size(text: Str) -> Size? {
  var body = Body.chunked(:first_digit)
  size = body.advance(text)
  if body.is_complete() { size } else { none }
}

test chunked_size {
  "0\r\n\r\nGET /"                   => 5
  "2;name=x\r\nhi\r\n0\r\n\r\nGET /" => 19
  "A\r\n0\r\n\r\n01234\r\n0\r\n\r\n" => 20
  "0\r\nSum: 1\r\n\r\nGET /"         => 13
  "2\r\nhi\r\n0\r\n"                 => none
}

expect chunked_size(
  each("\r\n", "-1\r\n", "1\r\nab\r\n", "fffffffffffffffff\r\n")
) fails BadChunk {}

test "a body ends in the same place however it's split, and whatever follows it" (
  chunks: List<List<u8>>,
  following: List<u8>,
  piece_size: u8,
  is_chunked: Bool,
) {
  var encoded = List<u8>()
  for chunk in chunks {
    if not chunk.is_empty() {
      encoded += concat(["{chunk.size.hex(1)}\r\n", chunk, "\r\n"])
    }
  }

  encoded.extend("0\r\n\r\n")
  var body: Body = if is_chunked { :chunked(:first_digit) } else { :sized(encoded.size) }
  var total = 0
  for piece in (encoded + following).chunks(Int(piece_size) + 1) { total += body.advance(piece) }
  expect total == encoded.size and body.is_complete()
}
