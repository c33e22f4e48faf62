// Which voyage is the best, and which one is being raced.
import ./logbook { Logbook }
import ./passage { Passage }
import ./pose { Pose }

pub type Race {
  pub readonly best: Passage? = none,
  // A best that isn't in storage lasts until the page closes.
  pub readonly is_unsaved: Bool = false,
  is_under_way: Bool = false,
  best_at_start: Passage? = none,
}

pub fn Race.new() -> Race { Race {} }

// The voyage that the ghost sails, and that the gaps are measured from.
pub fn Race.rival(self) -> read Passage? {
  if @is_under_way { @best_at_start } else { @best }
}

// The ghost has no clock of its own, so it can't gain or lose on the player's.
pub fn Race.ghost(self, logbook: Logbook) -> Pose? {
  if logbook.is_home() { none } else { @rival()?.pose_at(logbook.clock) }
}

// How many tenths the voyage was ahead of its rival at this split, whichever things they fetched.
pub fn Race.gap(self, logbook: Logbook, split: Int) -> Int? {
  (try @rival()).splits[split] - logbook.splits[split]
}

// A new voyage waits for its clock to start.
pub fn Race.line_up(edit self) {
  @is_under_way = false
  @best_at_start = none
}

pub fn Race.set_off(edit self) {
  if @is_under_way { return }
  @is_under_way = true
  @best_at_start = @best
}

pub type Verdict = new_best | no_faster | too_long

// Judges a voyage that's home. A new best is unsaved until it's noted as saved.
pub fn Race.finish(edit self, logbook: Logbook) -> Verdict {
  require logbook.is_home()

  passage = Passage.of(logbook) else return :too_long
  if not beats(passage, @best) { return :no_faster }
  @best = passage
  @is_unsaved = true
  :new_best
}

pub fn Race.note_saved(edit self) { @is_unsaved = false }

// Takes in what's in storage, which any tab may have changed.
pub fn Race.catch_up(edit self, take stored: Passage?) {
  if @best is some(best) and beats(best, stored) {
    if @is_unsaved { return }

    // It was there before, so it has been forgotten.
    @forget()
  }

  @best = stored
  @is_unsaved = false
}

pub fn Race.forget(edit self) {
  @best = none
  @best_at_start = none
  @is_unsaved = false
}

fn beats(passage: Passage, other: Passage?) -> Bool {
  if other is some(known) { passage.time() < known.time() } else { true }
}
