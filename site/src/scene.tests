import math { tau }
import ./flow { Vortex }
import ./speck { Speck }

fn after(seconds: Int, take helm: Helm) -> Scene {
  var scene = Scene(Vector(900.0, 900.0))
  for _ in 0..seconds * 20 { _ = scene.advance(edit helm, 0.05) }
  scene
}

test "a speck goes once around an eddy, and comes back to where it began" {
  eddy = Vortex { position: Vector {}, circulation: tau * tau, core: 0.0 }
  last_velocity = Vector(0.0, tau).turned(-tau / 60.0)
  var speck = Speck { position: Vector(1.0, 0.0), velocity: last_velocity }
  for _ in 0..60 { speck.drift([eddy], 1.0 / 60.0) }
  expect speck.position.distance_to(Vector(1.0, 0.0)) < 0.03
}

test "mist moves with the air, and pollen with the water" {
  is_sail = each(true, false)
  var helm = Helm(false), scene = Scene(Vector(900.0, 900.0))
  _ = helm.press_key(if is_sail { "KeyA" } else { "ArrowLeft" })
  for _ in 0..5 { _ = scene.advance(edit helm, 0.05) }
  pollen_speed = scene.pollen.grains.map(grain => grain.speck.velocity.length()).max() else 0.0
  mist_speed = scene.mist.wisps
      .flat_map(wisp => wisp.specks.map(speck => speck.velocity.length()))
      .max()
    else 0.0
  expect if is_sail { mist_speed > 3.0 * pollen_speed } else { pollen_speed > 3.0 * mist_speed }
}

test "the mist doesn't pile up, and the pollen keeps up with the boat" {
  set_time_limit(120s)
  scene = after(30, Helm(true))
  expect 1000 < scene.mist.wisps.sum(wisp => wisp.specks.size) < 8000
  expect scene.pollen.grains.count(grain => scene.camera.sees(grain.speck.position, 0.0)) > 2000
}
