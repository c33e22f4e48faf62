// The page is compared with a scene that the test rocks in the same way.
import test_tabs { BrowserTab, TestColor, css, wait }
import ./helm { Helm }
import ./scene { Scene }
import ./tabs { ledger, open_bay }

with test_tabs

const pink = TestColor { r: 255, g: 159, b: 180, a: 255 }
const blue = TestColor { r: 127, g: 214, b: 255, a: 255 }
const white = TestColor { r: 255, g: 255, b: 255, a: 255 }
const ink = TestColor { r: 7, g: 34, b: 47, a: 255 }

// Both are paused after rocking both parts for this many frames.
fn rocked(frames: Int) -> (BrowserTab, Scene) {
  tab = open_bay()
  for label in ["Start over", "Keep flapping", "Keep waggling"] { tab.click(label) }
  wait(50ms * frames)
  tab.click("Pause")

  var scene = Scene(Vector(900.0, 900.0)), helm = Helm(true)
  for _ in 0..frames { _ = scene.advance(edit helm, 0.05) }
  (tab, scene)
}

fn figures_of(foil: Foil) -> List<Int> {
  spins = foil.wake.eddies.map(eddy => eddy.spin)
  [spins.sum(spin => min(spin, 0)), spins.sum(spin => max(spin, 0)), -spins.sum(), 0]
}

test "each panel's figures are the sums of its own fluid's eddies" {
  (tab, scene) = rocked(60)
  expect ledger(tab, "sail") == figures_of(scene.boat.air)
  expect ledger(tab, "rudder") == figures_of(scene.boat.water)
}

fn radius(spin: Int) -> F64 {
  if spin.abs() == 1 { 0.04 } else { 0.11 + 0.028 * F64(spin.abs()).sqrt() }
}

// The eddies on the screen whose tokens no other token touches.
fn lone_eddies(scene: Scene) -> List<Eddy> {
  foils = [scene.boat.air, scene.boat.water]
  eddies = foils.flat_map(foil => foil.wake.eddies)
  eddies.filter(eddy => {
    reach = radius(eddy.spin) + 0.06
    scene.camera.sees(eddy.position, -reach)
      and foils.all(foil => foil.outline[4].distance_to(eddy.position) > reach + 0.3)
      and eddies.count(
        other => other.position.distance_to(eddy.position) < reach + radius(other.spin)
      ) == 1
  })
}

fn color_at(tab: BrowserTab, scene: Scene, point: Vector) -> TestColor {
  pixel = scene.camera.to_screen(point)
  tab.color_at(css("#bay"), pixel.x, pixel.y)
}

fn difference(a: TestColor, b: TestColor) -> Int {
  (a.r - b.r).abs() + (a.g - b.g).abs() + (a.b - b.b).abs()
}

// No test reads the digits, which differ by font. The claims in paint/spin.stet say what they are.
fn expect_numbered(
  tab: BrowserTab,
  scene: Scene,
  center: Vector,
  size: F64,
  fluid: Fluid,
  color: TestColor,
) {
  (ground, figure) = if fluid == :air { (color, ink) } else { (ink, color) }
  expect color_at(tab, scene, center - Vector(0.0, 0.75 * size)) == ground
  expect color_at(tab, scene, center - Vector(0.0, size + 0.04)) != ground
  middle = List.filled_by(81, i => center + Vector(F64(i % 9 - 4), F64(i / 9 - 4)) * (0.1 * size))
  expect middle.any(point => {
    seen = color_at(tab, scene, point)
    difference(seen, figure) < difference(seen, ground)
  })
}

test "Show spin puts a token on each eddy and surface, whose size and color go by its spin" {
  set_time_limit(120s)
  (tab, scene) = rocked(120)
  tab.resize(900, 900, pixel_ratio: 2.0)
  tab.click("Show spin")
  wait(100ms)

  var kinds = Set<(Fluid, Bool)>()
  for eddy in lone_eddies(scene) {
    color = if eddy.spin > 0 { pink } else { blue }
    if eddy.spin.abs() == 1 {
      expect color_at(tab, scene, eddy.position) == if eddy.fluid == :air { color } else { ink }
    } else {
      expect_numbered(tab, scene, eddy.position, radius(eddy.spin), eddy.fluid, color)
      kinds.add((eddy.fluid, eddy.spin > 0))
    }
  }

  // Both ways of spinning were seen in both fluids.
  expect kinds.size == 4
  for foil in [scene.boat.air, scene.boat.water] {
    expect_numbered(tab, scene, foil.outline[4], 0.3, foil.wake.fluid, white)
  }

  tab.click("Show spin")
  wait(100ms)
  expect lone_eddies(scene)
    .all(eddy => not [pink, blue, ink].has(color_at(tab, scene, eddy.position)))
}
