// A whole voyage that got home in time to count. The best is one of these, and its ghost sails it.
import json { Json }
import ./logbook {
  Logbook, Microseconds, Tenths, mark_interval, microseconds_a_tenth, split_count, ten_minutes,
}
import ./pose { Mark, Pose }

// The last mark is where the boat got home. Saved text that breaks a claim can't be read.
pub type Passage { pub readonly splits: List<Tenths>, marks: List<Mark> }
  claim @splits.size == split_count and @splits[split_count - 1] < ten_minutes
  claim every i in 1..@splits.size { @splits[i - 1] <= @splits[i] }
  // The ghost takes as long as the voyage did.
  claim 0
    <= (@marks.size - 1) * mark_interval - @splits[split_count - 1] * microseconds_a_tenth
    <= microseconds_a_tenth

pub Passage is Json { is_saved = true }

pub fn Passage.of(logbook: Logbook) -> Passage? {
  claim (result is not none) == (logbook.is_home() and logbook.clock < 600_000_000)
  claim if result is some(passage) {
    passage.splits == logbook.splits
      and passage.marks == logbook.marks + [logbook.latest.mark()]
      and passage.time() == logbook.clock / 100_000
  }

  if not logbook.is_home() or logbook.tenths() >= ten_minutes { return none }
  Passage { splits: logbook.splits, marks: logbook.marks + [logbook.latest.mark()] }
}

pub fn Passage.time(self) -> Tenths { @splits[split_count - 1] }

// How the boat lay at this time on its clock. Once it's home, it stays there.
pub fn Passage.pose_at(self, clock: Microseconds) -> Pose {
  index = clock / mark_interval
  if index >= @marks.size - 1 { return Pose.from_mark(@marks[@marks.size - 1]) }
  share = F64(clock % mark_interval) / F64(mark_interval)
  Pose.from_mark(@marks[index]).toward(Pose.from_mark(@marks[index + 1]), share)
}
