// Everything that moves, and the order in which it moves.
import ./boat { Boat, longest_step }
import ./camera { Camera, focus }
import ./helm { Helm }
import ./hull { Hull }
import ./lilies { Lily }
import ./logbook { Logbook }
import ./mist { Mist }
import ./pollen { Pollen }
import ./pose { Pose }
import ./vector { Vector }
import ./voyage { News, Voyage }

pub type Scene {
  pub readonly boat: Boat,
  pub camera: Camera,
  pub readonly mist: Mist,
  pub readonly pollen: Pollen,
  pub readonly lilies: List<Lily>,
  pub readonly voyage: Voyage,
  pub readonly logbook: Logbook,
}
  // There's a split for each thing aboard, and the last one only once the boat is home.
  claim @logbook.splits.size == 3 - @voyage.adrift.size + if @voyage.is_home { 1 } else { 0 }
  claim @logbook.is_home() == @voyage.is_home

pub fn Scene.new(screen_size: Vector) -> Scene {
  hull = Hull { heading: -0.6 }
  boat = Boat(hull)
  camera = Camera { center: focus(hull), size: screen_size }
  Scene {
    mist: Mist(camera, boat.air.tip()),
    pollen: Pollen(camera, boat.water.tip()),
    lilies: lilies.plant(),
    voyage: Voyage(hull.position),
    logbook: Logbook(Pose.of(boat)),
    boat,
    camera,
  }
}

pub fn Scene.advance(edit self, edit helm: Helm, seconds: F64) -> News? {
  @move_boat(edit helm, seconds)
  @mist.advance(@boat.air.vortices(), @boat.air.tip(), @camera, seconds)
  currents = @boat.water.vortices()
  @pollen.advance(currents, @boat.water.tip(), @camera, seconds)
  for edit lily in @lilies { lily.advance(currents, @boat.hull, seconds) }
  news = @voyage.advance(@boat.hull, currents, seconds)
  @logbook.enter(Pose.of(@boat), news, (seconds * 1_000_000.0).round().to_int_clamped())
  news
}

fn Scene.move_boat(edit self, edit helm: Helm, seconds: F64) {
  steps = (seconds / longest_step).ceil().to_int_clamped()
  for _ in 0..steps {
    step_seconds = seconds / F64(steps)
    helm.keep_time(step_seconds)
    helm.track_pointers(@boat, @camera)
    (sail, rudder) = (helm.pull(:sail, @boat, @camera), helm.pull(:rudder, @boat, @camera))
    @boat.step(sail, rudder, step_seconds)
  }

  @camera.follow(@boat.hull, seconds)
}
