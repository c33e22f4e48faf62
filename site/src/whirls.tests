// A stroke leaves whirls that can be seen, even among the faded eddies of earlier ones.
import ./helpers/hands { held_at }
import ./helpers/ranges { Tempo }
import ./helpers/trials { Trial, even_frames }
import ./spar { Part }

type RockingSeconds = Int where 1 <= it <= 5
type IdleSeconds = Int where 10 <= it <= 70

// The boat lies idle for a while, after this part has been rocked.
fn rested(part: Part, tempo: Int, rocking_seconds: Int, idle_seconds: Int) -> Trial {
  var trial = Trial()
  _ = trial.sail([(part, :switch(tempo))], even_frames(rocking_seconds, 20))
  trial.helm.rhythm(part).is_rocking = false
  _ = trial.sail([], even_frames(idle_seconds, 20))
  trial
}

// The spin that a second's stroke leaves in eddies that are tight enough to be seen as whirls.
fn whirls_of_stroke(take trial: Trial, part: Part, degrees: Int) -> Int {
  _ = trial.sail([(part, held_at(degrees))], even_frames(1, 20))
  eddies = trial.scene.boat.foil(part).wake.eddies
  eddies.filter(eddy => eddy.core < 1.0).sum(eddy => eddy.spin.abs())
}

test "after a minute's rest, a stroke of the sail still leaves whirls" {
  expect whirls_of_stroke(rested(:sail, 60, 2, 60), :sail, each(50, -50)) > 50
}

// What's left of the old eddies, and the boat's own drift, can weaken a stroke by nearly half.
test "whatever came before a rest, the next stroke leaves whirls much as it does in a new bay" (
  tempo: Tempo,
  rocking_seconds: RockingSeconds,
  idle_seconds: IdleSeconds,
) {
  set_time_limit(300s)
  part = each(Part.sail, Part.rudder)
  trial = rested(part, tempo, rocking_seconds, idle_seconds)
  for degrees in [50, -50] {
    usual = whirls_of_stroke(Trial(), part, degrees)
    expect 3 * whirls_of_stroke(trial, part, degrees) > usual
  }
}
