// Works out from the system's events what may have happened to each file.
import error
import system
import tasks
import unix
import ./contents
import ./work

// What events may have done to a file. Of several, the one that's last here stands for all.
pub table Effect | may_leave_gap: Bool {
  // Nothing was written, as by `touch` or `chmod`.
  touched        | false
  replaced       | false
  // It may have been half written, or missing.
  written        | true
  // The system dropped events.
  unknown        | true
}

table effect_of(kind: unix.ChangeKind) -> Effect {
  :metadata_changed or :closed_after_write => :touched
  :moved_here                              => :replaced
  else                                     => :written
}

pub fn Effect.and_also(self, other: Effect) -> Effect {
  if Int(other) > Int(self) { other } else { self }
}

// Some events on one file. The first came after `since`, and the latest was read `at`.
pub data Activity { since: work.Point, at: MonotonicTime, is_mid_write: Bool, effect: Effect }

pub fn Activity.followed_by(self, later: Activity) -> Activity {
  Activity { ..later, since: @since, effect: @effect.and_also(later.effect) }
}

// What an event is about. Once events have been dropped, any file may have had one.
pub type Subject = file(path: Text) | every_file

// All the events in a batch that name one path.
data Summary { effect: Effect, last_kind: unix.ChangeKind }

// The events from one read of the watch.
pub type Batch {
  // These are in the order of their events.
  pub readonly subjects: List<Subject> = [],
  // One event stands for all the files that were in such a folder.
  gone_folders: Set<Text> = Set(),
  summaries: Map<Text, Summary> = Map(),
  are_events_lost: Bool = false,
}

// Fails if the watch has ended.
pub fn Batch.of(events: [unix.Change]) -> Batch {
  var batch = Batch {}
  for event in events { batch.add(event) }
  batch
}

fn Batch.add(edit self, event: unix.Change) {
  path = system.decode_file_name(event.name)
  effect = effect_of(event.kind).and_also(@summaries.get(path)?.effect else :touched)
  @summaries[path] = Summary { effect, last_kind: event.kind }
  match event.kind {
    :watch_ended => fail error.other("the working folder was moved or removed")
    :events_lost => {
      @are_events_lost = true
      @subjects.push(:every_file)
    }
    :unreadable => Log.line("rebuild: can't watch {path}")
    :removed | :moved_away if event.is_folder => @gone_folders.add(path)
    :created | :removed | :written | :closed_after_write | :metadata_changed | :moved_away
      | :moved_here => if not event.is_folder { @subjects.push(:file(path)) }
  }
}

pub fn Batch.has_gone_folder(self) -> Bool { not @gone_folders.is_empty() }

pub fn Batch.was_in_gone_folder(self, path: Str) -> Bool {
  var place: Str = path
  while not @gone_folders.has(place) {
    (folder, some(_)) = place.cut_last('/') else return false
    place = folder
  }

  true
}

pub fn Batch.activity_of(self, path: Str, since: work.Point, at: MonotonicTime) -> Activity {
  Activity { since, at, is_mid_write: @leaves_mid_write(path), effect: @effect_on(path) }
}

fn Batch.leaves_mid_write(self, path: Str) -> Bool {
  match @summaries.get(path)?.last_kind {
    some(:written) => true
    // A new link is whole at once, and no close follows it.
    some(:created) => tasks.uncanceled(forever, () => contents.is_empty_file(path))
    else => false
  }
}

fn Batch.effect_on(self, path: Str) -> Effect {
  if @are_events_lost { return :unknown }
  if @was_in_gone_folder(path) { return :written }
  @summaries.get(path)?.effect else :touched
}
