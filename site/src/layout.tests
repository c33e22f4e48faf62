// Where the controls fall, in windows of different sizes.
import test_tabs { BoundingBox, BrowserTab, becomes_true, css, role, wait }
import ./camera { Camera }
import ./helpers/errand { steer_until }
import ./helpers/made_up_voyages { saved }
import ./helpers/tabs { best_key, open_bay }
import ./vector { Vector }

with test_tabs

// The pixels between two boxes that are side by side, or one above the other.
fn gap(a: BoundingBox, b: BoundingBox) -> F64 {
  across = max(a.x - (b.x + b.width), b.x - (a.x + a.width))
  down = max(a.y - (b.y + b.height), b.y - (a.y + a.height))
  max(across, down)
}

fn expect_tidy_buttons(tab: BrowserTab, row_sizes: [Int]) {
  buttons = tab.bounding_boxes(css(".buttons button"))
  sizes = buttons.map(button => buttons.count(other => (other.y - button.y).abs() < 1.0))
  expect row_sizes.any(size => sizes == List.filled(4, size))
  for panel in tab.bounding_boxes(css(".panel")) {
    for button in buttons { expect gap(button, panel) >= 4.0 }
  }
}

test "at 900 by 600, the buttons are in one row or two rows of two, clear of the panels" {
  tab = open_bay()
  tab.resize(900, 600)
  expect_tidy_buttons(tab, [4, 2])
}

test "in a window of any width, the buttons are in even rows, clear of the panels" {
  set_time_limit(120s)
  height = each(360, 600)
  tab = open_bay()

  // Resume is the longer of that button's two labels.
  if each(false, true) { tab.click("Pause") }
  for width in 520..=1100 by 10 {
    tab.resize(width, height)
    expect_tidy_buttons(tab, [4, 2, 1])
  }
}

// A gap has to be twice as wide as a space between words, or two labels read as one.
fn expect_labels_apart(tab: BrowserTab) {
  for part in ["sail", "rudder"] {
    labels = tab.bounding_boxes(css("#{part} dt"))
    expect labels.size == 4 and not tab.overflows_horizontally(css("#{part} .ledger"))
    for i in 1..4 { expect gap(labels[i - 1], labels[i]) >= 7.0 }
  }
}

test "on a phone, either way up, there's a clear gap between the labels under the figures" {
  (width, height) = each((390, 800), (740, 360))
  tab = open_bay()
  tab.resize(width, height)
  expect_labels_apart(tab)
}

test "in a window of any width, the labels under the figures stay apart" {
  set_time_limit(120s)
  height = each(360, 800)
  tab = open_bay()
  for width in 340..=820 by 20 {
    tab.resize(width, height)
    expect_labels_apart(tab)
  }
}

fn expect_in_window(box: BoundingBox, width: Int, height: Int) {
  expect box.x >= 0.0 and box.x + box.width <= F64(width)
  expect box.y >= 0.0 and box.y + box.height <= F64(height)
}

const quick_best = `{"splits":[0,0,0,0],"marks":[[0,0,0,0,0,0]]}`

fn expect_everything_fits(tab: BrowserTab, width: Int, height: Int) {
  tab.resize(width, height)

  boat = boat_box(tab)
  for best in [none, some(quick_best)] {
    tab.store(:local, best_key, best)

    // That's the title, the errand, the chart, the clock, two panels and four buttons, and with a
    // best there's Show ghost.
    boxes = tab.bounding_boxes(css("h1, .errand, .glass"))
    expect boxes.size == if best is none { 10 } else { 11 }
    for i, box in boxes {
      expect_in_window(box, width, height)
      for other in boxes[..i] { expect gap(box, other) >= 0.0 }
    }

    for box in tab.bounding_boxes(css(".clock, .corner button")) { expect gap(box, boat) >= 0.0 }
    expect not tab.overflows_horizontally(css("#sail, #rudder, .clock, .corner button"))
  }

  // The best is beside the clock.
  expect tab.bounding_box(css(".best")).x > tab.bounding_box(role(:timer)).x + 20.0
}

test "everything fits on a phone, either way up" {
  (width, height) = each((360, 640), (740, 360))
  tab = open_bay()
  tab.resize(width, height)
  for box in tab.bounding_boxes(css(".glass")) {
    expect box.x + box.width <= F64(width) and box.y + box.height <= F64(height)
  }

  expect not tab.overflows_horizontally(css("#rudder"))
}

test "at 710 by 700, the chart and the rudder's panel are in the window" {
  expect_everything_fits(open_bay(), 710, 700)
}

// style.css changes the layout between each of these and the next pixel.
const breakpoints = [479, 736]

test "from 320 by 420 or 480 by 320 up, everything is in the window, and nothing overlaps" {
  set_time_limit(300s)
  (least_width, height) =
    each((480, 320), (320, 420), (320, 520), (320, 521), (320, 700), (320, 1000))
  tab = open_bay()

  // These give the longest labels.
  tab.click("Pause")
  tab.type("Sail aim", "175")
  tab.type("Sail tempo", "150")
  widths = List.filled_by(40, i => 320 + 15 * i)
    + [1200, 1920]
    + (breakpoints[..] + [height]).flat_map(width => [width, width + 1])
  for width in widths {
    if width >= least_width { expect_everything_fits(tab, width, height) }
  }
}

test "the help fits in a small window, and can be closed there" {
  (width, height) = each((320, 420), (480, 320), (710, 700))
  tab = open_bay()
  tab.resize(width, height)
  tab.click("Help")
  expect_in_window(tab.bounding_box(css("dialog")), width, height)
  expect not tab.overflows_horizontally(css("dialog"))
  tab.click("Back to the boat")
  expect tab.count(css("dialog")) == 0
}

test "on a phone that's on its side, the notice about the hat leaves the rudder's panel clear" {
  set_time_limit(120s)
  tab = open_bay()
  tab.resize(740, 360)
  tab.type("Rudder aim", "15")
  expect becomes_true(20s, () => tab.count(css(".toast")) == 1)
  expect gap(tab.bounding_box(css(".toast")), tab.bounding_box(css("#rudder"))) >= 0.0
}

// The camera keeps the sail and the rudder within about 2.5 m of the middle of the canvas.
fn boat_box(tab: BrowserTab) -> BoundingBox {
  bay = tab.bounding_box(css("#bay"))
  corner = Camera { size: Vector(bay.width, bay.height) }.to_screen(Vector(-2.5, -2.5))
  BoundingBox {
    x: bay.x + corner.x,
    y: bay.y + corner.y,
    width: bay.width - 2.0 * corner.x,
    height: bay.height - 2.0 * corner.y,
  }
}

test "in any window, the longest notice is clear of the boat, the errand and every control" {
  set_time_limit(300s)
  tab = open_bay()
  tab.resize(400, 500)

  // So slow a best makes for a long gap.
  tab.store(:local, best_key, saved([590_000, 591_000, 592_000, 593_000]))
  for label in ["Start over", "Keep flapping"] { tab.click(label) }
  tab.type("Rudder tempo", "100")
  _ = steer_until([tab], () => tab.count(css(".toast", showing: "bottle")) == 1, within: 60s)
  tab.click("Pause")
  wait(500ms)
  expect tab.has_text(css(".toast", showing: "bottle"), "s ahead")
  for height in [320, 420, 520, 521, 700, 1000] {
    for width in [320, 390, 479, 480, 570, 670, 736, 737, 900, 1280] {
      if width < 480 and height < 420 { continue }
      tab.resize(width, height)
      notice = tab.bounding_box(css(".toast", showing: "bottle"))
      expect_in_window(notice, width, height)
      for other in tab.bounding_boxes(css(".errand, .glass")) + [boat_box(tab)] {
        expect gap(notice, other) >= 0.0
      }
    }
  }
}
