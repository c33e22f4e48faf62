import ./helpers/trials { new_scene }

// The next two are for the trials, and are here because they reach what's private in a scene. A
// trial leaves out the mist and the pollen, which take most of a frame's time.
pub fn move_only_boat(edit scene: Scene, edit helm: Helm, seconds: F64) {
  scene.move_boat(edit helm, seconds)
}

pub fn replace_boat(edit scene: Scene, take boat: Boat) { scene.boat = boat }

fn after(seconds: Int, take helm: Helm) -> Scene {
  var scene = new_scene()
  for _ in 0..seconds * 20 { _ = scene.advance(edit helm, 0.05) }
  scene
}

test "mist moves with the air, and pollen with the water" {
  is_sail = each(true, false)
  var helm = Helm(false), scene = new_scene()
  _ = helm.press_key(if is_sail { "KeyA" } else { "ArrowLeft" })
  for _ in 0..5 { _ = scene.advance(edit helm, 0.05) }
  pollen_speed = scene.pollen.grains.map(grain => grain.speck.velocity.length()).max() else 0.0
  mist_speed = scene.mist.wisps
      .flat_map(wisp => wisp.specks.map(speck => speck.velocity.length()))
      .max()
    else 0.0
  expect if is_sail { mist_speed > 3.0 * pollen_speed } else { pollen_speed > 3.0 * mist_speed }
}

test "the mist doesn't pile up, and the pollen keeps up with the boat" {
  set_time_limit(120s)
  scene = after(30, Helm(true))
  expect 1000 < scene.mist.wisps.sum(wisp => wisp.specks.size) < 8000
  expect scene.pollen.grains.count(grain => scene.camera.sees(grain.speck.position, 0.0)) > 2000
}
