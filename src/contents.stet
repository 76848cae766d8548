// Sums up what a file holds, to tell a real change from a rewrite of the same bytes.
import file_details
import io
import system
import xxh

pub type Contents =
  | missing
  | bytes(hash: u64, size: Int, mode: Int)
  | link(target: List<u8>)
  // A pipe or a device, or a file that wasn't read. It's compared by its size and time.
  | unread(io.Stat)

pub fn read(path: Str) -> Contents {
  file = locate(path)
  stat = find(file) else return :missing
  {
    match stat.kind {
      :file => sum_up(io.open(file))
      :link => :link(file_details.link_target(file))
      else => :unread(stat)
    }
  } catch _ {
    :unread(stat)
  }
}

// Describes the file without reading it.
pub fn glance_at(path: Str) -> Contents {
  stat = find(locate(path)) else return :missing
  :unread(stat)
}

// Returns whether the file has the bytes and permissions that it had, or a link the same target.
pub fn is_as_it_was(path: Str, before: Contents) -> Bool {
  match before {
    :missing => glance_at(path) is :missing
    :bytes(_, size, _) => find(locate(path))?.size == size and read(path) == before
    :link(_) => read(path) == before
    :unread(_) => false
  }
}

pub fn Contents.equals_but_for_mode(self, other: Contents) -> Bool {
  if (self, other) is (:bytes(hash, _, _), :bytes(other_hash, _, _)) { return hash == other_hash }
  self == other
}

pub fn is_empty_file(path: Str) -> Bool {
  find(locate(path)) is some(stat) and stat.kind is :file and stat.size == 0
}

pub fn is_link(path: Str) -> Bool { find(locate(path)) is some(stat) and stat.kind is :link }

fn locate(path: Str) -> Path {
  top: Path = "."
  top.inside(path) else panic("a watch, a listing and a pattern only name what's below the top")
}

// A build can't find a file either if it's behind a locked folder or a loop of links, or if its
// path is too long.
fn find(file: Path) -> io.Stat? {
  io.stat_no_follow(file) catch io.Error { reason: :not_folder | :denied | :link | :invalid, .. } {
    none
  }
}

fn sum_up(file: io.File) -> Contents {
  metadata = file_details.metadata_of(file)
  var hash = xxh.Xxh64.new()
  file.read_with(chunk => hash.add(chunk))
  :bytes(hash.digest(), metadata.size, metadata.mode)
}
