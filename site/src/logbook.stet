// The clock of one voyage, and what happened by it.
import ./pose { Pose }
import ./voyage { News }

// The clock counts whole microseconds, so that it reads the same however the frames fall.
pub type Microseconds = Int where it >= 0

// Times are shown and compared in whole tenths of a second.
pub type Tenths = Int where it >= 0

pub const microseconds_a_tenth = 100_000

// A voyage has a split for each of its three fetches, and then one for home.
pub const split_count = 4

pub type Logbook {
  pub readonly has_started: Bool = false,
  pub readonly clock: Microseconds = 0,
  pub readonly splits: List<Tenths> = [],
  pub readonly latest: Pose,
}

pub fn Logbook.new(start: Pose) -> Logbook { Logbook { latest: start } }

pub fn Logbook.tenths(self) -> Tenths { @clock / microseconds_a_tenth }

pub fn Logbook.is_home(self) -> Bool { @splits.size == split_count }

// Enters a frame, which took this long and left the boat in this pose.
pub fn Logbook.enter(edit self, pose: Pose, news: News?, elapsed: Microseconds) {
  if @is_home() { return }
  if pose.boom != @latest.boom or pose.rudder != @latest.rudder { @has_started = true }
  if @has_started { @clock += elapsed }
  @latest = pose
  if news is not none { @splits.push(@tenths()) }
}
