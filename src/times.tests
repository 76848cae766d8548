import system { FakeDisk, FakeLog }
import unix { FileControl }

fn disk_with_sources() -> FakeDisk {
  var disk = FakeDisk.new()
  for name in ["a.c", "b.c"] { disk.files[name] = [] }
  disk
}

with Fs, Disk, FileInfo, FileControl = disk_with_sources(), Log = FakeLog.new()

test "a file whose time can't be set is named, and the others still get theirs" {
  FileControl.set_times_in.answer_next(:failed(each(:denied, :read_only)))
  expect renew(["a.c", "b.c"], Set()) == ["b.c"]
  expect Log.lines is [line] and line.contains("can't set the time of a.c")
}

test "a time in the future is kept" {
  future = FileTime.of(Clock.now() + 1h)
  file_details.set_times("a.c", future, future)
  expect renew(["a.c"], Set()) == [] and time_of("a.c") == future
}
