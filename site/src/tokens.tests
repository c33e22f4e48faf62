// The page is compared with a scene that the test rocks in the same way.
import test_tabs { BrowserTab, TestColor, css, wait }
import ./heaps { Heap, heaps_of }
import ./helm { Helm }
import ./scene { Scene }
import ./helpers/tabs { Charted, clock, ledger, on_chart, open_against, open_bay }
import ./helpers/trials { new_scene }
import ./vector { direction }

with test_tabs

const pink = TestColor { r: 255, g: 159, b: 180, a: 255 }
const blue = TestColor { r: 127, g: 214, b: 255, a: 255 }
const gray = TestColor { r: 180, g: 180, b: 180, a: 255 }
const white = TestColor { r: 255, g: 255, b: 255, a: 255 }
const ink = TestColor { r: 7, g: 34, b: 47, a: 255 }

// Both are paused after rocking both parts for this many frames.
fn rocked(frames: Int) -> (BrowserTab, Scene) {
  tab = open_bay()
  for label in ["Start over", "Keep flapping", "Keep waggling"] { tab.click(label) }
  wait(50ms * frames)
  tab.click("Pause")

  var scene = new_scene(), helm = Helm(true)
  for _ in 0..frames { _ = scene.advance(edit helm, 0.05) }
  (tab, scene)
}

fn figures_of(foil: Foil) -> List<Int> {
  spins = foil.wake.eddies.map(eddy => eddy.spin)
  [spins.sum(spin => min(spin, 0)), spins.sum(spin => max(spin, 0)), -spins.sum(), 0]
}

test "each panel's figures are the sums of its own fluid's eddies" {
  (tab, scene) = rocked(60)
  expect ledger(tab, "sail") == figures_of(scene.boat.air)
  expect ledger(tab, "rudder") == figures_of(scene.boat.water)
}

// The tokens on the screen that no other token touches.
fn lone_heaps(scene: Scene) -> List<Heap> {
  foils = [scene.boat.air, scene.boat.water]
  heaps = foils.flat_map(foil => heaps_of(foil.wake.eddies))
  heaps.filter(heap => {
    (place, reach) = (heap.place(), heap.radius() + 0.06)
    scene.camera.sees(place, -reach)
      and foils.all(foil => foil.outline[4].distance_to(place) > reach + 0.3)
      and heaps.count(other => other.place().distance_to(place) < reach + other.radius()) == 1
  })
}

fn color_at(tab: BrowserTab, scene: Scene, point: Vector) -> TestColor {
  pixel = scene.camera.to_screen(point)
  tab.color_at(css("#bay"), pixel.x, pixel.y)
}

fn difference(a: TestColor, b: TestColor) -> Int {
  (a.r - b.r).abs() + (a.g - b.g).abs() + (a.b - b.b).abs()
}

// No test reads the digits, which differ by font. The claims in paint/spin.stet say what they are.
fn expect_numbered(
  tab: BrowserTab,
  scene: Scene,
  center: Vector,
  size: F64,
  fluid: Fluid,
  color: TestColor,
  is_ringed: Bool = false,
) {
  (ground, figure) = if fluid == :air { (color, ink) } else { (ink, color) }
  above_number = if is_ringed { 0.55 } else { 0.75 }
  expect color_at(tab, scene, center - Vector(0.0, above_number * size)) == ground
  expect color_at(tab, scene, center - Vector(0.0, size + 0.04)) != ground
  middle = List.filled_by(81, i => center + Vector(F64(i % 9 - 4), F64(i / 9 - 4)) * (0.1 * size))
  expect has_figure(tab, scene, middle, figure, ground)

  // A second ring would pass above the number, 3.5 cm inside the edge.
  arc = List.filled_by(9, i => center + direction(-2.0 + 0.1 * F64(i)) * (size - 0.035))
  expect has_figure(tab, scene, arc, figure, ground) == is_ringed
}

fn has_figure(
  tab: BrowserTab,
  scene: Scene,
  points: [Vector],
  figure: TestColor,
  ground: TestColor,
) -> Bool {
  points.any(point => {
    seen = color_at(tab, scene, point)
    difference(seen, figure) < difference(seen, ground)
  })
}

fn expect_shown(tab: BrowserTab, scene: Scene, heap: Heap) {
  (spin, fluid) = (heap.spin(), heap.eddies[0].fluid)
  color = if spin == 0 { gray } else if spin > 0 { pink } else { blue }
  if heap.is_dot() {
    expect color_at(tab, scene, heap.place()) == if fluid == :air { color } else { ink }
  } else {
    is_ringed = heap.eddies.size > 1
    expect_numbered(tab, scene, heap.place(), heap.radius(), fluid, color, is_ringed: is_ringed)
  }
}

// Gives the numbered tokens that it looked at.
fn expect_spin_shown(frames: Int) -> List<Heap> {
  (tab, scene) = rocked(frames)
  tab.resize(900, 900, pixel_ratio: 2.0)
  tab.click("Show spin")
  wait(100ms)
  heaps = lone_heaps(scene)
  for heap in heaps { expect_shown(tab, scene, heap) }
  for foil in [scene.boat.air, scene.boat.water] {
    expect_numbered(tab, scene, foil.outline[4], 0.3, foil.wake.fluid, white)
  }

  tab.click("Show spin")
  wait(100ms)
  expect heaps.all(heap => not [pink, blue, gray, ink].has(color_at(tab, scene, heap.place())))
  tab.close()
  heaps.filter(heap => not heap.is_dot())
}

test "Show spin puts a token on each eddy, pile and surface, whose size and color go by its spin" {
  set_time_limit(240s)
  seen = expect_spin_shown(50) + expect_spin_shown(72) + expect_spin_shown(112)

  // Both ways of spinning were seen in both fluids, alone and in piles, and so was a 0.
  spinning = seen.filter(heap => heap.spin() != 0)
  kinds = spinning.map(heap => (heap.eddies[0].fluid, heap.spin() > 0, heap.eddies.size > 1))
  expect Set.of(kinds).size == 8 and spinning.size < seen.size
}

// A small bay, paused after ten seconds with both tempos at 150.
fn sailed_briskly(shows_spin: Bool) -> BrowserTab {
  tab = open_against(none)
  if shows_spin { tab.click("Show spin") }
  for slider in ["Sail tempo", "Rudder tempo"] { tab.type(slider, "150") }
  wait(10s)
  tab.click("Pause")
  wait(100ms)
  tab
}

fn readings(tab: BrowserTab) -> (Charted, Int, List<Int>) {
  (on_chart(tab, ".boat"), clock(tab), ledger(tab, "sail") + ledger(tab, "rudder"))
}

// The colors on a grid around the stern, where the piles are.
fn picture(tab: BrowserTab) -> List<TestColor> {
  bay = tab.bounding_box(css("#bay"))
  List.filled_by(225, i => {
    point = Vector(bay.width, bay.height) / 2.0 + Vector(F64(i % 15 - 11), F64(i / 15 - 5)) * 7.0
    tab.color_at(css("#bay"), point.x, point.y)
  })
}

test "Show spin changes only the picture, which is the same each time that it's turned on" {
  set_time_limit(240s)
  unmarked = sailed_briskly(false)
  (expected, bare) = (readings(unmarked), picture(unmarked))
  unmarked.close()

  tab = sailed_briskly(true)
  marked = picture(tab)
  expect readings(tab) == expected and clock(tab) == 100
  expect marked.has(ink) and not bare.has(ink)
  for shown in [bare, marked] {
    tab.click("Show spin")
    wait(100ms)
    expect picture(tab) == shown and readings(tab) == expected
  }
}
