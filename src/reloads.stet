// Decides when an open page reloads, by counting saves and their outcomes. An outcome is that the
// new server is ready, or that there's an error to show.

// What a page was made from. It carries this with it, so nothing has to be kept for each page.
pub type Mark =
  // It has the first so many saves, and waits for the outcome of a later one.
  | has_saves(Size)
  // It came after so many outcomes, but shows none of them, and waits for any other.
  | missed_outcomes(Size)

pub type Tally {
  pub readonly saves: Size = 0,
  // How many of those have had an outcome.
  pub readonly settled: Size = 0,
  pub readonly outcomes: Size = 0,
}
  claim @settled <= @saves

pub fn Tally.new() -> Tally { Tally {} }

pub fn Tally.count_save(edit self) { @saves += 1 }

// Every save so far shares this outcome.
pub fn Tally.count_outcome(edit self) {
  @settled = @saves
  @outcomes += 1
}

pub fn Tally.has_unsettled_save(self) -> Bool { @settled < @saves }

pub fn Tally.outdates(self, page: Mark) -> Bool {
  match page {
    :has_saves(count) => count < @settled
    :missed_outcomes(count) => count < @outcomes
  }
}
