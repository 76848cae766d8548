// Finds the files that have been written under another name, which gives no event for their own.
import tasks
import ./contents
import ./tree { Tree }

// This goes before a build or a server reads the files. The other name may be gone by a file's next
// save, which mustn't be taken for no change.
pub fn catch_up(edit tree: Tree) {
  if not (tree.skips_unchanged or tree.known.any((_, held) => held.may_have_unseen_writes())) {
    return
  }

  written = tasks.uncanceled(forever, () => tree.known.filter_map((path, held) => {
    if tree.pending.has(path) or not contents.has_new_time_or_name(path, held) { return none }
    copy path
  }))

  for path in written { tree.record_unseen_write(path) }
}

// Catches up only if one of these files, which have just been saved, may have another name.
pub fn catch_up_after(edit tree: Tree, saved: [Text]) {
  if saved.any(path => tree.known.get(path)?.may_have_unseen_writes() == true) {
    catch_up(edit tree)
  }
}
