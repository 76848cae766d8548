// Keeps a command's output for a page, in bounded memory.

// A compiler's first messages matter most, and a crashed server's last, so both ends are kept.
const bytes_per_end = 256 << 10

pub type Transcript { start: List<u8> = [], end: List<u8> = [], total: Size = 0 }

pub fn Transcript.new() -> Transcript { Transcript {} }

pub fn Transcript.add(edit self, bytes: [u8]) {
  fitting = bytes.first_items(bytes_per_end - @start.size)
  @start.extend(fitting)
  @end.extend(bytes[fitting.size..])
  @total += bytes.size

  // Trimming in batches saves moving the whole end for each line.
  if @end.size > bytes_per_end * 2 { @end.remove_range(0, @end.size - bytes_per_end) }
}

pub fn Transcript.text(self) -> Text {
  left_out = @total - @start.size - @end.size
  gap = if left_out > 0 { "\n[{left_out.with_commas()} bytes left out]\n" } else { "" }
  concat([@start, gap, @end]).utf8_lossy()
}
