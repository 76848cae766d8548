import system { FakeDisk, FakeLog }
import tasks
import unix { FileControl }

fn disk_with_sources() -> FakeDisk {
  var disk = FakeDisk.new()
  for name in ["a.c", "b.c"] { disk.files[name] = [] }
  disk
}

with Fs, Disk, FileInfo, FileControl = disk_with_sources(), Log = FakeLog.new()

test "a file whose time can't be set is named, and the others still get theirs" {
  FileControl.set_times_in.answer_next(:failed(each(:denied, :read_only)))
  expect renew(["a.c", "b.c"], Set()) == ["b.c"]
  expect Log.lines is [line] and line.contains("can't set the time of a.c")
}

test "a time in the future is kept" {
  future = FileTime.of(Clock.now() + 1h)
  file_details.set_times("a.c", future, future)
  expect renew(["a.c"], Set()) == [] and time_of("a.c") == future
}

// Rounds each time down to a whole tick, and reports no error, as FAT and HFS+ do.
type CoarseDisk { tick: Duration }

CoarseDisk is FileControl {
  forward reopen,
    check_write_access_in,
    open_append,
    append,
    set_crash_log,
    set_crash_file,
    make_pipe_in,
    remove_in,
    remove_folder_in,
    rename_new_in,
    swap_in,
    link_in,
    symlink_in,
    any_link_in,
    chmod_in,
    chown_in,
    flock,
    sync_filesystem,
    send_to_drive,
    set_attribute,
    clone_file

  fn set_times_in(
    self,
    at: system.OpenFile,
    name: [u8],
    modified: FileTime,
    accessed: FileTime,
  ) -> FileControl.set_times_in {
    FileControl.set_times_in(at, name, FileTime.of(modified.moment().round_down(@tick)), accessed)
  }
}

type Phase = Int where 0 <= it <= 4000

test "however coarse the disk's times are, a new one is later than what was just written" (
  phase: Phase,
) {
  tick = each(1us, 10ms, 1s, 2s)
  _ = tasks.sleep(Duration.from_ms(phase))
  written = FileTime.of(Clock.now().round_down(tick))
  with FileControl = CoarseDisk { tick } { expect renew(["a.c"], Set()) == ["a.c"] }
  expect time_of("a.c") > written and Log.lines.is_empty()
}

test "a disk that doesn't keep the time is reported" {
  _ = tasks.sleep(1m)
  with FileControl = CoarseDisk { tick: 24h } { _ = renew(["a.c"], Set()) }
  expect Log.lines is [line] and line.contains("can't set the time of a.c")
}
