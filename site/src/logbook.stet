// The clock of one voyage, and what happened by it.
import ./pose { Mark, Pose }
import ./voyage { News }

// The clock counts whole microseconds, so that it reads the same however the frames fall.
pub type Microseconds = Int where it >= 0

// Times are shown and compared in whole tenths of a second.
pub type Tenths = Int where it >= 0

pub const microseconds_a_tenth = 100_000

// A voyage has a split for each of its three fetches, and then one for home.
pub const split_count = 4

// A voyage that takes this long doesn't count.
pub const ten_minutes = 6000

// The boat's pose is marked this often by the clock, whatever the frame rate.
pub const mark_interval = 50_000
const last_marking = ten_minutes * microseconds_a_tenth

pub type Logbook {
  pub readonly has_started: Bool = false,
  pub readonly clock: Microseconds = 0,
  pub readonly splits: List<Tenths> = [],
  pub readonly marks: List<Mark> = [],
  pub readonly latest: Pose,
}
  claim @has_started or @clock == 0
  claim @splits.size <= split_count and @splits.all(split => split <= @clock / microseconds_a_tenth)
  claim every i in 1..@splits.size { @splits[i - 1] <= @splits[i] }
  claim if @splits.size == split_count { @splits[split_count - 1] == @clock / microseconds_a_tenth }
  // There's one mark for each interval that has begun, so the marks keep pace with the clock.
  claim 0 <= @marks.size * mark_interval - min(@clock, last_marking) < mark_interval

pub fn Logbook.new(start: Pose) -> Logbook { Logbook { latest: start } }

pub fn Logbook.tenths(self) -> Tenths { @clock / microseconds_a_tenth }

pub fn Logbook.is_home(self) -> Bool { @splits.size == split_count }

// Enters a frame, which took this long and left the boat in this pose.
pub fn Logbook.enter(edit self, pose: Pose, news: News?, elapsed: Microseconds) {
  spec has_moved = pose.boom != old @latest.boom or pose.rudder != old @latest.rudder
  claim if old @is_home() {
    identical(self, old self)
  } else {
    @has_started == (old @has_started or has_moved)
      and @clock == old @clock + (if @has_started { elapsed } else { 0 })
      and @splits == if news is none { old @splits } else { old @splits + [@tenths()] }
  }

  if @is_home() { return }
  if pose.boom != @latest.boom or pose.rudder != @latest.rudder { @has_started = true }
  if @has_started {
    start = @clock
    @clock += elapsed
    while @marks.size * mark_interval < min(@clock, last_marking) {
      share = F64(@marks.size * mark_interval - start) / F64(elapsed)
      @marks.push(@latest.toward(pose, share).mark())
    }
  }

  @latest = pose
  if news is not none { @splits.push(@tenths()) }
}
