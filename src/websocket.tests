// These are the examples in RFC 6455.
expect accept("dGhlIHNhbXBsZSBub25jZQ==")
  .ends_with("Sec-WebSocket-Accept: s3pPLMBiTxaQ9kYGzzhZRbK+xOo=\r\n\r\n")

expect codec.hex(text_frame("Hello")) == "810548656c6c6f"

fn hash_of_letters(count: Size) -> Text { codec.hex(sha1("a".repeat(count))) }

// These came from Python's hashlib. The padding needs another block from 56 bytes on.
test hash_of_letters {
  0    => "da39a3ee5e6b4b0d3255bfef95601890afd80709"
  55   => "c1c8bbdc22796e28c0e15163d20899b65621d65a"
  56   => "c2db330f6083854c99d4b5bfb6e8f29f201be699"
  64   => "0098ba824b5c16427bd7a1122a5a442a25ec644d"
  1000 => "291e9a6c66994949b57ba5e650361e98fc36b1ba"
}
