// Gives files new modification times, which is the only change that the command makes to any.
import file_details
import io
import system { FileTime }

// Makes each file's time later than all that has been written so far. Returns those that it
// changed.
pub fn renew(paths: [Text]) -> List<Text> {
  time = FileTime.of(Clock.now() + 1us)
  paths.filter(path => advance(path, time) catch e {
    // What has gone, or is now behind a link, needs no time.
    if e.reason is not :missing | :not_folder | :link {
      Log.line("rebuild: can't set the time of {path}, so a build may skip it: {e.reason}")
    }

    false
  })
}

// A Folder follows no link, on the way or at the end, so a link only gets a new time of its own.
fn advance(path: Str, time: FileTime) -> Bool {
  claim before file_details.set_metadata(_, name, mode, _, accessed, user, group) {
    name == path and mode is none and accessed is none and user is none and group is none
  }

  top = io.Folder.open_to_edit(".")
  stat = top.stat(path) else return false
  if stat.kind is :folder or stat.modified >= time { return false }
  file_details.set_metadata(top, path, modified: time)
  true
}
