// How the page puts its figures into words.
import ./logbook { Tenths }
import ./race { Race, Verdict }
import ./vector { Vector }
import ./voyage { Thing, Voyage }

pub fn signed(spin: Int) -> Text {
  claim if spin >= 0 {
    result.to_int() == spin
  } else {
    result.strip_prefix("−")?.to_int() == -spin
  }

  if spin > 0 { "+{spin}" } else if spin < 0 { "−{-spin}" } else { "0" }
}

pub fn aim_text(degrees: Int) -> Text {
  match degrees {
    0 => "astern"
    180 | -180 => "over the bow"
    1..=179 => "{degrees}° starboard"
    else => "{-degrees}° port"
  }
}

pub fn speed_text(meters_a_second: F64) -> Text {
  knots = meters_a_second * 3600.0 / 1852.0
  if knots.abs() < 0.05 { return "Becalmed" }
  "{knots.abs().to_fixed(1)} knots {if knots > 0.0 { "ahead" } else { "astern" }}"
}

pub fn clock_text(time: Tenths) -> Text {
  "{time / 600}:{(time / 10 % 60).zero_pad(2)}.{time % 10}"
}

pub fn gap_text(tenths_ahead: Int) -> Text {
  if tenths_ahead == 0 { return "level" }
  tenths = tenths_ahead.abs()
  "{tenths / 10}.{tenths % 10} s {if tenths_ahead > 0 { "ahead" } else { "behind" }}"
}

pub fn notice_text(thing: Thing, gap: Int?) -> Text {
  if gap is some(tenths) { "{thing.remark}\n{gap_text(tenths)}" } else { thing.remark }
}

// What the homecoming says of a voyage. A cheer stands out, and any warning follows it.
pub type VerdictWords = cheer(words: Text, warning: Text?) | plain(words: Text)

pub fn verdict_words(verdict: Verdict, race: Race) -> VerdictWords {
  match verdict {
    :new_best => :cheer("New best!", unsaved_warning(race))
    :too_long => :plain("A voyage of ten minutes or more doesn't count.")
    :no_faster => :plain(standing_best_text(race))
  }
}

fn unsaved_warning(race: Race) -> Text? {
  if race.is_unsaved { "It's not saved, so it lasts only until this page closes." } else { none }
}

fn standing_best_text(race: Race) -> Text {
  best = race.best?.time() else return "The best has been forgotten."
  if race.rival()?.time() == best { return "The best is still {clock_text(best)}." }
  "The best is now {clock_text(best)}, sailed in another tab."
}

pub fn errand_text(voyage: Voyage) -> Text {
  if voyage.adrift.first() is some(next) { return "Fetch {next.thing.label}" }
  if voyage.is_home {
    "You're home, and the bay is yours to stir."
  } else {
    "Head home to the jetty"
  }
}

// The point is in the boat's frame.
pub fn bearing_text(point: Vector) -> Text {
  degrees = point.angle().to_degrees()
  side = if degrees > 0.0 { "to starboard" } else { "to port" }
  way = if degrees.abs() < 12.0 { "ahead" } else if degrees.abs() > 150.0 { "astern" } else { side }
  "{point.length().to_fixed(0)} m {way}"
}
