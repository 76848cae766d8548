// To glob, [id] is only a set of letters. This lets each set in a pattern also match its own text.
import glob

// A set, or the text between two.
data Piece { text: Text, is_set: Bool }

// A pattern whose braces have been expanded. With no slash, it's for the last name in a path.
pub type Choice { pieces: List<Piece>, has_slash: Bool }

// Returns none if the pattern has no set. It has to be one that glob accepts.
pub fn Choice.read(pattern: Str) -> Choice? {
  text = pattern.trim_prefix("./")
  var pieces = List<Piece>(), done = 0, at = 0
  while at < text.size {
    if size_of_set(text.bytes[at..]) is some(size) {
      pieces.push(between_sets(text[done..at], after_set: done > 0, before_set: true))
      pieces.push(Piece { text: text[at..at + size], is_set: true })
      at += size
      done = at
    } else {
      at += if text[at] == '\\' { 2 } else { 1 }
    }
  }

  if pieces.is_empty() { return none }
  pieces.push(between_sets(text[done..], after_set: true, before_set: false))
  Choice { pieces, has_slash: pattern.has('/') }
}

// ** only crosses folders as a whole part of a path, which it mustn't seem to be beside a set.
fn between_sets(text: Str, after_set: Bool, before_set: Bool) -> Piece {
  parts = text.split('/').list()
  narrowed = List.filled_by(parts.size, at => {
    is_beside_set = (after_set and at == 0) or (before_set and at == parts.size - 1)
    is_stars = parts[at].size > 1 and parts[at].trim_chars("*").is_empty()
    if is_beside_set and is_stars { "*" } else { parts[at] }
  })

  Piece { text: narrowed.join("/"), is_set: false }
}

// Returns none unless the text begins with a set, which has to end before the next slash.
fn size_of_set(text: [u8]) -> Size? {
  if not text.starts_with("[") { return none }
  part = text.cut('/').0
  first = if part.get(1) is some('!' | '^') { 2 } else { 1 }
  var at = first
  while part.get(at) is some(byte) {
    if byte == ']' and at > first { return at + 1 }
    at += if byte == '\\' { 2 } else { size_of_class(part[at..]) else 1 }
  }

  none
}

const lower_case = ascii_set_where(byte => byte is 'a'..='z')

// Inside a set, [:digit:], [.a.] and [=a=] have brackets of their own.
fn size_of_class(text: [u8]) -> Size? {
  ['[', mark, ..] = text else return none
  end = match mark {
    ':' => text.skip(2, lower_case)
    '.' | '=' => 2 + (try text.decode_char(2)).1
    else => return none
  }

  if text.get(end) == mark and text.get(end + 1) == ']' { end + 2 } else { none }
}

// Returns false for a path that has none of the sets' own text, which is glob's to judge.
pub fn match_as_written(choices: [Choice], path: [u8]) -> Bool {
  // The claims that ask what a file needs rely on getting an answer.
  claim never panics
  claim terminates

  choices.any(choice => {
    subject = if choice.has_slash { path } else { path.cut_last('/').1 else path }
    choice.pieces.any(piece => piece.is_set and subject.contains(piece.text))
      and can_match(choice.pieces, subject.utf8_lossy())
  })
}

// Tries both readings of every set, by following each place where the pieces so far can end.
fn can_match(pieces: [Piece], path: Str) -> Bool {
  places = List.filled_by(path.size + 1, at => at)
  var ends: List<Int> = [0]
  for piece in pieces {
    ends = places.filter(
      end => ends.any(start => path.slice(start, end) is some(text) and piece.matches(text))
    )
  }

  ends.has(path.size)
}

fn Piece.matches(self, text: Str) -> Bool {
  // No letter takes over four bytes.
  if @is_set and (text == @text or text.size > 4) { return text == @text }
  glob.fnmatch(@text, text, glob.Options { is_path: true }) catch _ { false }
}
