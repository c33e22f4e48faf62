import ./hull { Hull }
import ./spar { rudder_stop }

// The boat is in the middle of the screen and faces right, so starboard is down.
fn pulls(helm: Helm) -> List<F64> {
  Part.all.map(part => helm.pull(part, Boat(Hull {}), Camera {}).to_degrees().round())
}

fn press_at(edit helm: Helm, pointer: Int, x: F64, y: F64) {
  helm.grip(pointer, Camera {}.to_screen(Vector(x, y)), Boat(Hull {}), Camera {})
}

test "a pointer takes the nearer part, stops its rocking, and leads it" {
  var helm = Helm(true)
  press_at(edit helm, 1, -2.95, 1.0)
  expect pulls(helm) == [0.0, 45.0]
  expect helm.sail.is_rocking and not helm.rudder.is_rocking
  helm.drag(1, Camera {}.to_screen(Vector(-2.95, -1.0)))
  helm.drag(2, Vector {})
  expect pulls(helm) == [0.0, -45.0]
}

test "a second finger takes the other part, and a third takes nothing" {
  var helm = Helm(false)
  press_at(edit helm, 1, 0.0, 1.0)
  press_at(edit helm, 2, -0.95, 1.0)
  press_at(edit helm, 3, 0.0, -1.0)
  expect pulls(helm) == [45.0, 135.0]
  helm.release(1)
  expect pulls(helm) == [0.0, 135.0]
}

test "a pointer whose release was never heard doesn't end up holding both parts" {
  var helm = Helm(false)
  press_at(edit helm, 1, 0.0, 1.0)
  press_at(edit helm, 1, 0.0, -1.0)
  expect pulls(helm) == [-45.0, 0.0]
}

test "the latest key wins, until it's let go" {
  var helm = Helm(false)
  for code in ["KeyA", "KeyD", "KeyA", "ArrowLeft"] { expect helm.press_key(code) }
  expect not helm.press_key("KeyQ")
  expect pulls(helm) == [52.0, -52.0]
  helm.release_key("KeyD")
  expect pulls(helm) == [-52.0, -52.0]
  helm.release_all()
  expect pulls(helm) == [0.0, 0.0]
}

test "a key pulls the rudder straight to its side, even from the stop that's furthest from its aim" {
  side = each(1, -1)
  (code, degrees) = each(("ArrowLeft", -52), ("ArrowRight", 52))
  var boat = Boat(Hull {}), helm = Helm(false)
  for _ in 0..200 { boat.step(0.0, -pi * F64(side), 0.01) }
  expect boat.rudder.angle.is_near(-rudder_stop * F64(side), 0.001)
  helm.rhythm(:rudder).aim = 40 * side
  _ = helm.press_key(code)
  expect helm.pull(:rudder, boat, Camera {}).to_degrees().round() == F64(40 * side + degrees)
}

test "a pointer outranks a key, a key outranks the switch, and a slack part drifts to its aim" {
  var helm = Helm(false)
  helm.rhythm(:sail).aim = 20
  press_at(edit helm, 1, 0.0, 1.0)
  _ = helm.press_key("KeyA")
  helm.rhythm(:sail).is_rocking = true
  expect pulls(helm)[0] == 45.0
  helm.release(1)
  expect pulls(helm)[0] == -32.0
  helm.release_key("KeyA")
  expect pulls(helm)[0] == 20.0
  helm.rhythm(:sail).is_rocking = false
  expect pulls(helm)[0] == 9.0
}

test "at 60 strokes a minute, a stroke from side to side of the aim takes a second" {
  var helm = Helm(true)
  helm.rhythm(:rudder).aim = 10
  helm.keep_time(0.5)
  expect pulls(helm)[1] == 42.0
  helm.keep_time(1.0)
  expect pulls(helm)[1] == -22.0
}
