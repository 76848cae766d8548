fn on_file(kind: unix.ChangeKind, path: Str = "lib/a.c") -> unix.Change {
  unix.Change { id: 1, kind, name: path.bytes }
}

fn effect_of_all(kinds: List<unix.ChangeKind>) -> Effect {
  Batch.of(kinds.map(kind => on_file(kind))).effect_on("lib/a.c")
}

test effect_of_all {
  [:metadata_changed, :closed_after_write] => :touched
  [:moved_here, :metadata_changed]         => :replaced
  [:written, :closed_after_write]          => :written
  [:moved_away, :moved_here]               => :written
  [:events_lost, :metadata_changed]        => :unknown
}

test "a folder that has gone leaves a gap in each file below it, and in no other" {
  batch = Batch.of([unix.Change { ..on_file(each(:removed, :moved_away), "lib"), is_folder: true }])
  expect batch.subjects.is_empty() and batch.effect_on("lib/deep/a.c") is :written
  expect not batch.was_in_gone_folder(each("library/a.c", "src/lib/a.c"))
}

test "a later event hides neither an earlier gap nor when that began" {
  now = Clock.monotonic()
  write = Activity { since: 1, at: now, is_mid_write: true, effect: :written }
  close = Activity { since: 2, at: now + 1s, is_mid_write: false, effect: :touched }
  expect write.followed_by(close)
    == Activity { since: 1, at: now + 1s, is_mid_write: false, effect: :written }
}
