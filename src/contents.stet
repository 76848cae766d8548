// Sums up what a file holds, to tell a real change from a rewrite of the same bytes.
import file_details
import io
import system { FileTime }
import unix
import xxh

pub type Contents =
  | missing
  | bytes(Sum)
  | link(target: List<u8>)
  // A pipe or a device, or a file that wasn't read. It's compared by its size and time.
  | unread(io.Stat)

pub data Sum {
  hash: u64,
  size: Int,
  mode: Int,
  modified: FileTime,
  // A write under another name gives no event for this one. So this is set if the file had several
  // names when it was read, or was found to have been written with no event, even if it has only
  // one name now. A build or a server may then have read something else from it.
  may_have_unseen_writes: Bool,
}

pub fn read(path: Str) -> Contents {
  file = locate(path)
  stat = find(file) else return :missing
  {
    match stat.kind {
      :file => sum_up(io.open(file))
      :link => :link(file_details.link_target(file))
      else => :unread(stat)
    }
  } catch _ {
    :unread(stat)
  }
}

// Describes the file without reading it.
pub fn glance_at(path: Str) -> Contents {
  stat = find(locate(path)) else return :missing
  :unread(stat)
}

// Returns whether the file has the bytes and permissions that it had, or a link the same target.
// That's never known of one that may have unseen writes.
pub fn is_as_it_was(path: Str, before: Contents) -> Bool {
  match before {
    :missing => glance_at(path) is :missing
    :bytes(sum) => not sum.may_have_unseen_writes
      and find(locate(path))?.size == sum.size
      and read(path) is :bytes(now)
      and Sum { ..now, modified: sum.modified } == sum
    :link(_) => read(path) == before
    :unread(_) => false
  }
}

// Of files that were read, this only compares the bytes, and not modes, times or other names.
pub fn Contents.holds_same_as(self, other: Contents) -> Bool {
  if (self, other) is (:bytes(sum), :bytes(other_sum)) { return sum.hash == other_sum.hash }
  self == other
}

pub fn Contents.may_have_unseen_writes(self) -> Bool {
  self is :bytes(sum) and sum.may_have_unseen_writes
}

pub fn Contents.record_unseen_write(edit self) {
  if edit self is :bytes(sum) { sum.may_have_unseen_writes = true }
}

// Takes on the file's time, after a save that left it as it was.
pub fn Contents.follow_time(edit self, path: Str) {
  if edit self is :bytes(sum) and find(locate(path)) is some(stat) { sum.modified = stat.modified }
}

// Returns whether a file that was read has since got a new time, or its first other name.
// One that can't be looked at is taken to have, and one that has gone isn't.
pub fn has_new_time_or_name(path: Str, before: Contents) -> Bool {
  :bytes(sum) = before else return false
  now = (file_details.metadata(locate(path), follow: false) catch _ { return true })
    else return false
  now.modified != sum.modified or (now.links > 1 and not sum.may_have_unseen_writes)
}

pub fn is_empty_file(path: Str) -> Bool {
  find(locate(path)) is some(stat) and stat.kind is :file and stat.size == 0
}

pub fn is_link(path: Str) -> Bool { find(locate(path)) is some(stat) and stat.kind is :link }

fn locate(path: Str) -> Path {
  top: Path = "."
  top.inside(path) else panic("a watch, a listing and a pattern only name what's below the top")
}

// A build can't find a file either if it's behind a locked folder or a loop of links, or if its
// path is too long.
fn find(file: Path) -> io.Stat? {
  io.stat_no_follow(file) catch io.Error { reason: :not_folder | :denied | :link | :invalid, .. } {
    none
  }
}

fn sum_up(file: io.File) -> Contents {
  metadata = file_details.metadata_of(file)
  var hash = xxh.Xxh64.new()
  file.read_with(chunk => hash.add(chunk))
  unix.Metadata { size, mode, modified, links, .. } = metadata
  :bytes(Sum { hash: hash.digest(), size, mode, modified, may_have_unseen_writes: links > 1 })
}
