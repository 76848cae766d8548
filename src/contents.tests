import system { FakeDisk }
import unix { FileControl }

with Fs, Disk, FileInfo, FileControl = FakeDisk.new()

type Entry = nothing | file(bytes: Text, mode: Int) | link(target: Text) | pipe

const entries: List<Entry> = [
  :nothing,
  :file("", 0o644),
  :file("one", 0o644),
  :file("one", 0o755),
  :file("two", 0o644),
  :link("one"),
  :link("two"),
  :pipe,
]

fn put(entry: Entry) {
  io.remove("a.c")
  match entry {
    :nothing => {}
    :file(bytes, mode) => {
      io.save("a.c", bytes)
      file_details.chmod("a.c", mode)
    }
    :link(target) => file_details.make_symlink(system.any_path(target), "a.c")
    :pipe => file_details.make_pipe("a.c", 0o644)
  }
}

test "a file is as it was exactly if it has the same bytes and mode, or the same target" {
  // A link is judged by its target, and not by what that holds.
  for name in ["one", "two"] { io.save("./{name}", "one") }
  (first, second) = (each(entries), each(entries))
  put(first)
  before = read("a.c")
  put(second)
  expect is_as_it_was("a.c", before) == (first == second and first is not :pipe)
}

test "a file that wasn't read is never known to be as it was" {
  put(:file("one", 0o644))
  expect not is_as_it_was("a.c", glance_at("a.c"))
}

test "a file that has or had another name is never known to be as it was" {
  put(:file("one", 0o644))
  alone = read("a.c")
  file_details.make_hard_link("a.c", "other")
  shared_file = read("a.c")
  expect has_new_time_or_name("a.c", alone) and not has_new_time_or_name("a.c", shared_file)
  expect not is_as_it_was("a.c", alone) and not is_as_it_was("a.c", shared_file)
  io.remove("other")
  expect not is_as_it_was("a.c", shared_file) and is_as_it_was("a.c", read("a.c"))
}
