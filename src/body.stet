// Finds where the body of an HTTP/1.1 message ends, without changing any of its bytes.

pub data BadChunk {}

// How much of a body is still to come.
pub type Body = sized(left: Size) | chunked(Chunked) | until_close

// What the next byte of a chunked body belongs to.
pub type Chunked =
  | first_digit
  | digits(size: Size)
  | rest_of_size_line(size: Size)
  | data(left: Size)
  | end_of_data
  | start_of_trailer
  | rest_of_trailer

pub fn Body.is_complete(self) -> Bool { self is :sized(0) }

// Returns how many of the bytes belong to the body, and moves past them.
pub fn Body.advance(edit self, bytes: [u8]) -> Size {
  claim if succeeds { result <= bytes.size }
  claim if succeeds and result < bytes.size { @is_complete() }

  var at: Size = 0
  while at < bytes.size and not @is_complete() {
    available = bytes.size - at
    match self {
      :until_close => at = bytes.size
      :sized(left) => {
        count = min(left, available)
        self = :sized(left - count)
        at += count
      }
      :chunked(:data(left)) => {
        count = min(left, available)
        self = :chunked(if count == left { :end_of_data } else { :data(left - count) })
        at += count
      }
      :chunked(place) => {
        self = if after_framing(place, bytes[at]) is some(next) {
          :chunked(next)
        } else {
          :sized(0)
        }

        at += 1
      }
    }
  }

  at
}

// Returns how many of the next bytes are all content, or else 1.
fn Body.next_run(self, available: Size) -> Size {
  match self {
    :sized(left) | :chunked(:data(left)) => min(left, available)
    :chunked(_) => 1
    :until_close => available
  }
}

// What became of some bytes at the start of what's left of a body.
pub data Piece {
  // How many of them belong to the body.
  size: Size,
  // Those that aren't a chunk's framing.
  content: List<u8>,
  // Those that can be passed on, after any that had been held back.
  passed: List<u8>,
}

// Moves past the bytes that belong to the body. Any that may belong to the last chunk are kept in
// `ending`, so that another chunk can still go before them.
pub fn Body.hold_back_ending(edit self, bytes: [u8], edit ending: List<u8>) -> Piece {
  // No byte of the body is lost, added or moved.
  claim if succeeds {
    result.size == bytes.size or (result.size < bytes.size and @is_complete())
  }

  claim if succeeds { result.passed + ending == old ending + bytes[..result.size] }

  var content = List<u8>(), passed = List<u8>(), at: Size = 0
  while at < bytes.size and not @is_complete() {
    was_in_ending = @may_be_in_ending()
    run = bytes[at..at + @next_run(bytes.size - at)]
    if self is :sized(_) | :until_close | :chunked(:data(_)) { content.extend(run) }
    _ = @advance(run)
    ending.extend(run)
    at += run.size
    if not (was_in_ending and (@may_be_in_ending() or @is_complete())) {
      passed.extend(ending)
      ending.clear()
    }
  }

  Piece { size: at, content, passed }
}

// A size may have leading zeros, so any chunk could be the last until it has another digit.
fn Body.may_be_in_ending(self) -> Bool {
  self is :chunked(
    :first_digit | :digits(0) | :rest_of_size_line(0) | :start_of_trailer | :rest_of_trailer
  )
}

// Returns the bytes that add this content to a body of this kind.
pub fn Body.frame(self, content: Str) -> Text {
  require not content.is_empty()

  if self is :chunked(_) { "{content.size.hex(1)}\r\n{content}\r\n" } else { copy content }
}

// Returns the place after a byte that isn't data, or none if that byte ends the body.
fn after_framing(place: Chunked, byte: u8) -> Chunked? {
  require place is not :data(_)

  match (place, byte) {
    (:first_digit, _) => :digits(add_digit(0, byte))
    (:digits(0) | :rest_of_size_line(0), '\n') => :start_of_trailer
    (:digits(size) | :rest_of_size_line(size), '\n') => :data(size)
    (:digits(size), '\r' | ';' | ' ' | '\t') => :rest_of_size_line(size)
    (:digits(size), _) => :digits(add_digit(size, byte))
    (:end_of_data | :start_of_trailer, '\r') | (:rest_of_size_line(_), _) => place
    (:end_of_data, '\n') => :first_digit
    (:start_of_trailer, '\n') => none
    (:rest_of_trailer, '\n') => :start_of_trailer
    (:start_of_trailer | :rest_of_trailer, _) => :rest_of_trailer
    (:end_of_data | :data(_), _) => fail BadChunk {}
  }
}

fn add_digit(size: Size, byte: u8) -> Size {
  digit = byte.to_digit(16) else fail BadChunk {}
  Size.of(size * 16 + Int(digit)) else fail BadChunk {}
}
