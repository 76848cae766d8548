test "short output is kept whole" (pieces: List<Text>) {
  var transcript = Transcript.new()
  for piece in pieces { transcript.add(piece) }
  expect transcript.text() == pieces.join("")
}

test "long output keeps its start and its end" {
  var transcript = Transcript.new()
  for piece in ["first", "x".repeat(1 << 20), "last"] { transcript.add(piece) }
  text = transcript.text()
  expect text.starts_with("firstx") and text.ends_with("xlast") and text.size < 600_000
  expect text.contains("[524,293 bytes left out]")
}
