// Where the controls fall, in windows of different sizes.
import test_tabs { BoundingBox, BrowserTab, css }
import ./tabs { open_bay }

with test_tabs

// The pixels between two boxes that are side by side, or one above the other.
fn gap(a: BoundingBox, b: BoundingBox) -> F64 {
  across = max(a.x - (b.x + b.width), b.x - (a.x + a.width))
  down = max(a.y - (b.y + b.height), b.y - (a.y + a.height))
  max(across, down)
}

fn expect_tidy_buttons(tab: BrowserTab, row_sizes: [Int]) {
  buttons = tab.bounding_boxes(css(".buttons button"))
  sizes = buttons.map(button => buttons.count(other => (other.y - button.y).abs() < 1.0))
  expect row_sizes.any(size => sizes == List.filled(4, size))
  for panel in tab.bounding_boxes(css(".panel")) {
    for button in buttons { expect gap(button, panel) >= 4.0 }
  }
}

test "at 900 by 600, the buttons are in one row or two rows of two, clear of the panels" {
  tab = open_bay()
  tab.resize(900, 600)
  expect_tidy_buttons(tab, [4, 2])
}

test "in a window of any width, the buttons are in even rows, clear of the panels" {
  set_time_limit(120s)
  height = each(360, 600)
  tab = open_bay()

  // Resume is the longer of that button's two labels.
  if each(false, true) { tab.click("Pause") }
  for width in 520..=1100 by 10 {
    tab.resize(width, height)
    expect_tidy_buttons(tab, [4, 2, 1])
  }
}

// A gap has to be twice as wide as a space between words, or two labels read as one.
fn expect_labels_apart(tab: BrowserTab) {
  for part in ["sail", "rudder"] {
    labels = tab.bounding_boxes(css("#{part} dt"))
    expect labels.size == 4 and not tab.overflows_horizontally(css("#{part} .ledger"))
    for i in 1..4 { expect gap(labels[i - 1], labels[i]) >= 7.0 }
  }
}

test "on a phone, either way up, there's a clear gap between the labels under the figures" {
  (width, height) = each((390, 800), (740, 360))
  tab = open_bay()
  tab.resize(width, height)
  expect_labels_apart(tab)
}

test "in a window of any width, the labels under the figures stay apart" {
  set_time_limit(120s)
  height = each(360, 800)
  tab = open_bay()
  for width in 340..=820 by 20 {
    tab.resize(width, height)
    expect_labels_apart(tab)
  }
}
