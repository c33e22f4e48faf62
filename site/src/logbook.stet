// The clock of one voyage, and what happened by it.
import ./pose { Mark, Pose }
import ./voyage { News }

// The clock counts whole microseconds, so that it reads the same however the frames fall.
pub type Microseconds = Int where it >= 0

// Times are shown and compared in whole tenths of a second.
pub type Tenths = Int where it >= 0

pub const microseconds_a_tenth = 100_000

// A voyage has a split for each of its three fetches, and then one for home.
pub const split_count = 4

// A voyage that takes this long doesn't count.
pub const ten_minutes = 6000

// The boat's pose is marked this often by the clock, whatever the frame rate.
pub const mark_interval = 50_000

pub type Logbook {
  pub readonly has_started: Bool = false,
  pub readonly clock: Microseconds = 0,
  pub readonly splits: List<Tenths> = [],
  pub readonly marks: List<Mark> = [],
  pub readonly latest: Pose,
}

pub fn Logbook.new(start: Pose) -> Logbook { Logbook { latest: start } }

pub fn Logbook.tenths(self) -> Tenths { @clock / microseconds_a_tenth }

pub fn Logbook.is_home(self) -> Bool { @splits.size == split_count }

// Enters a frame, which took this long and left the boat in this pose.
pub fn Logbook.enter(edit self, pose: Pose, news: News?, elapsed: Microseconds) {
  if @is_home() { return }
  if pose.boom != @latest.boom or pose.rudder != @latest.rudder { @has_started = true }
  if @has_started {
    start = @clock
    @clock += elapsed
    while @marks.size * mark_interval < min(@clock, ten_minutes * microseconds_a_tenth) {
      share = F64(@marks.size * mark_interval - start) / F64(elapsed)
      @marks.push(@latest.toward(pose, share).mark())
    }
  }

  @latest = pose
  if news is not none { @splits.push(@tenths()) }
}
