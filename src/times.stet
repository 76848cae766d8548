// Gives files new modification times, which is the only change that the command makes to any.
import file_details
import io
import system { FileTime }

// Some disks round a time down, by up to 2 s. There, the first of these that's enough is added.
const leads: List<Duration> = [0s, 10ms, 1s, 2s]

// Makes each file's time later than all that has been written so far, and returns those that it
// changed. The build may have made some of them from others, and mustn't find those up to date. So
// they keep their order, except that the user's known `sources` come last.
pub fn renew(paths: [Text], sources: Set<Text>) -> List<Text> {
  claim before file_details.set_metadata(_, name, mode, _, accessed, user, group) {
    paths.has(name) and mode is none and accessed is none and user is none and group is none
  }

  in_order =
    List.filled_by(paths.size, at => (sources.has(paths[at]), time_of(paths[at]), at)).sorted()
  began = Clock.now()
  var time = began, renewed = List<Text>()
  for (_, _, at) in in_order {
    path = paths[at]
    time += 1us
    is_renewed = advance(path, time, past: began) catch e {
      // What has gone, or is now behind a link, needs no time.
      if e.reason is not :missing | :not_folder | :link {
        Log.line("rebuild: can't set the time of {path}, so a build may skip it: {e.reason}")
      }

      false
    }

    if is_renewed { renewed.push(path) }
  }

  renewed
}

// Any time will do for a file that can't be looked at, since `advance` can't change it either.
fn time_of(path: Str) -> FileTime {
  stat = io.Folder.open_to_read(".").stat(path) catch _ { none }
  stat?.modified else FileTime.from_seconds(0)
}

// A Folder follows no link, on the way or at the end, so a link only gets a new time of its own.
fn advance(path: Str, time: Moment, past: Moment) -> Bool {
  top = io.Folder.open_to_edit(".")
  stat = top.stat(path) else return false
  if stat.kind is :folder or stat.modified >= FileTime.of(time) { return false }
  for lead in leads {
    file_details.set_metadata(top, path, modified: FileTime.of(time + lead))
    kept = top.stat(path) else return false
    if kept.modified > FileTime.of(past) { return true }
  }

  fail top.error(path, :unsupported)
}
