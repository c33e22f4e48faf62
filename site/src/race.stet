// Which voyage is the best, and which one is being raced.
import ./logbook { Logbook }
import ./passage { Passage }
import ./pose { Pose }

pub type Race {
  pub readonly best: Passage? = none,
  // A best that isn't in storage lasts until the page closes.
  pub readonly is_unsaved: Bool = false,
  is_under_way: Bool = false,
  best_at_start: Passage? = none,
}
  // Nobody loses their best to a slower voyage. catch_up says when it may take one away.
  claim every method except [forget, catch_up] { is_no_slower(@best, old @best) }
  // A voyage keeps its rival to the end.
  claim every method except [forget, catch_up, line_up] {
    if old @is_under_way { @is_under_way and @best_at_start == old @best_at_start }
  }

spec fn is_no_slower(after: Passage?, before: Passage?) -> Bool {
  if before is some(was) { after is some(now) and now.time() <= was.time() }
}

pub fn Race.new() -> Race { Race {} }

// The voyage that the ghost sails, and that the gaps are measured from.
pub fn Race.rival(self) -> read Passage? {
  if @is_under_way { @best_at_start } else { @best }
}

// The ghost has no clock of its own, so it can't gain or lose on the player's.
pub fn Race.ghost(self, logbook: Logbook) -> Pose? {
  claim if @rival() is some(rival) and not logbook.is_home() {
    identical(result, some(rival.pose_at(logbook.clock)))
  } else {
    result is none
  }

  if logbook.is_home() { none } else { @rival()?.pose_at(logbook.clock) }
}

// How many tenths the voyage was ahead of its rival at this split, whichever things they fetched.
pub fn Race.gap(self, logbook: Logbook, split: Int) -> Int? {
  (try @rival()).splits[split] - logbook.splits[split]
}

// A new voyage waits for its clock to start.
pub fn Race.line_up(edit self) {
  @is_under_way = false
  @best_at_start = none
}

pub fn Race.set_off(edit self) {
  claim @is_under_way and if not old @is_under_way { @rival() == @best }

  if @is_under_way { return }
  @is_under_way = true
  @best_at_start = @best
}

pub type Verdict = new_best | no_faster | too_long

// Judges a voyage that's home. A new best is unsaved until it's noted as saved.
pub fn Race.finish(edit self, logbook: Logbook) -> Verdict {
  require logbook.is_home()
  spec time = logbook.tenths()
  spec is_faster = if old @best is some(best) { time < best.time() }
  claim (result == :too_long) == (time >= 6000)
  claim (result == :new_best) == (time < 6000 and is_faster)
  claim if result == :new_best { @best == Passage.of(logbook) } else { identical(self, old self) }

  passage = Passage.of(logbook) else return :too_long
  if not beats(passage, @best) { return :no_faster }
  @best = passage
  @is_unsaved = true
  :new_best
}

pub fn Race.note_saved(edit self) { @is_unsaved = false }

// Takes in what's in storage, which any tab may have changed.
pub fn Race.catch_up(edit self, take stored: Passage?) {
  spec is_forgotten = not old @is_unsaved and not is_no_slower(old stored, old @best)
  claim @best == old stored or (old @is_unsaved and @best == old @best)
  claim is_no_slower(@best, old stored) and (is_forgotten or is_no_slower(@best, old @best))
  claim if old @is_under_way {
    @rival() == if is_forgotten { none } else { old @rival() }
  }

  if @best is some(best) and beats(best, stored) {
    if @is_unsaved { return }

    // It was there before, so it has been forgotten.
    @forget()
  }

  @best = stored
  @is_unsaved = false
}

pub fn Race.forget(edit self) {
  claim @best is none and @rival() is none

  @best = none
  @best_at_start = none
  @is_unsaved = false
}

fn beats(passage: Passage, other: Passage?) -> Bool {
  if other is some(known) { passage.time() < known.time() } else { true }
}
