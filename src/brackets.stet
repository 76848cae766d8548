// To glob, [id] is only a set of letters. This lets each set in a pattern also match its own text.
import glob
import system

// A set, or the text between two.
data Piece { text: Text, is_set: Bool }

// A pattern whose braces have been expanded. With no slash, it's for the last name in a path.
pub type Choice { pieces: List<Piece>, has_slash: Bool }

// Returns none if the pattern has no set. It has to be one that glob accepts.
pub fn Choice.read(pattern: Str) -> Choice? {
  text = pattern.trim_prefix("./")
  var pieces = List<Piece>(), done = 0, at = 0
  while at < text.size {
    if size_of_set(text.bytes[at..]) is some(size) {
      pieces.push(Piece { text: text[done..at], is_set: false })
      pieces.push(Piece { text: text[at..at + size], is_set: true })
      at += size
      done = at
    } else {
      at += if text[at] == '\\' { 2 } else { 1 }
    }
  }

  if pieces.is_empty() { return none }
  pieces.push(Piece { text: text[done..], is_set: false })
  Choice { pieces, has_slash: pattern.has('/') }
}

// Returns none unless the text begins with a set, which has to end before the next slash.
fn size_of_set(text: [u8]) -> Size? {
  if not text.starts_with("[") { return none }
  part = text.cut('/').0
  first = if part.get(1) is some('!' | '^') { 2 } else { 1 }
  var at = first
  while part.get(at) is some(byte) {
    if byte == ']' and at > first { return at + 1 }
    at += if byte == '\\' { 2 } else { size_of_class(part[at..]) else 1 }
  }

  none
}

const lower_case = ascii_set_where(byte => byte is 'a'..='z')

// Inside a set, [:digit:], [.a.] and [=a=] have brackets of their own.
fn size_of_class(text: [u8]) -> Size? {
  ['[', mark, ..] = text else return none
  end = match mark {
    ':' => text.skip(2, lower_case)
    '.' | '=' => 2 + (try text.decode_char(2)).1
    else => return none
  }

  if text.get(end) == mark and text.get(end + 1) == ']' { end + 2 } else { none }
}

// Returns false for a path that has none of the sets' own text, which is glob's to judge.
pub fn match_as_written(choices: [Choice], path: [u8]) -> Bool {
  choices.any(choice => {
    subject = if choice.has_slash { path } else { path.cut_last('/').1 else path }
    choice.pieces.any(piece => piece.is_set and subject.contains(piece.text))
      and can_match("", choice.pieces, subject.utf8_lossy())
  })
}

// Tries both readings of each set, after the `start` that's been decided. Those that are still to
// come stand for any text, so that a wrong reading is given up at once.
// allow(deep-input): glob limits a pattern to 1,024 bytes, and each piece is one level.
fn can_match(start: Str, rest: [Piece], path: Str) -> Bool {
  decreases rest.size

  loose = start + rest.map(piece => if piece.is_set { "?*" } else { copy piece.text }).join("")
  options = glob.Options { is_path: true, max_pattern_bytes: system.no_limit }
  if not (glob.fnmatch(loose, path, options) catch _ { false }) { return false }
  [next, ..] = rest else return true
  can_match(start + next.text, rest[1..], path)
    or (next.is_set
      and path.contains(next.text)
      and can_match(start + glob.escape(next.text), rest[1..], path))
}
