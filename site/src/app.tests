import test_tabs { BrowserTab, css, open_blank_tab, open_tab, wait }

with test_tabs

// In a window of 900 by 900, a meter is 60 pixels. The boat begins with its mast at 539, 389 and
// its rudder's pivot at 393, 489.
fn open_bay() -> BrowserTab {
  tab = open_tab("/")
  tab.resize(900, 900)
  tab.set_frame_rate(20)
  wait(100ms)
  tab
}

fn open_calm_bay() -> BrowserTab {
  tab = open_bay()
  tab.click("Start over")
  wait(100ms)
  tab
}

// The counterclockwise eddies, the clockwise ones, the spin on the surface, and the total.
fn ledger(tab: BrowserTab, part: Str) -> List<Int> {
  tab.texts(css("#{part} dd")).map(text => text.replace("−", "-").to_int() else panic("not whole"))
}

fn is_stirred(tab: BrowserTab, part: Str) -> Bool { ledger(tab, part).any(spin => spin.abs() > 15) }

test "the page opens on a wooden boat in blue water" {
  tab = open_bay()
  bow = tab.color_at(css("#bay"), 565.0, 372.0)
  water = tab.color_at(css("#bay"), 100.0, 450.0)
  expect bow.r > bow.b + 50 and water.b > water.r
}

test "both ledgers balance while the sailor fidgets, and the bars are drawn to scale" {
  tab = open_bay()
  for _ in 0..5 {
    wait(400ms)
    tab.click("Pause")
    for part in ["sail", "rudder"] {
      [against, along, bound, total] = ledger(tab, part) else panic("there should be four figures")
      expect against <= 0 <= along and against + along + bound == 0 and total == 0
      widths = tab.bounding_boxes(css("#{part} .scales span")).map(box => box.width)
      unit = widths.sum() / F64(along - against + bound.abs())
      units = widths.map(width => (width / unit).round().to_int_clamped()).filter(n => n != 0)
      expect units == [max(-bound, 0), -against, along, max(bound, 0)].filter(n => n != 0)
    }

    tab.click("Resume")
  }

  expect is_stirred(tab, "sail") and is_stirred(tab, "rudder")
}

test "pausing holds everything, and starting over leaves a dead calm" {
  tab = open_bay()
  wait(500ms)
  tab.click("Pause")
  paused = tab.screen()
  wait(500ms)
  expect tab.screen() == paused
  tab.click("Start over")
  wait(500ms)
  expect tab.is_visible("Pause") and not tab.is_checked("Keep flapping")
  expect ledger(tab, "sail") + ledger(tab, "rudder") == List.filled(8, 0)
}

test "nothing rocks by itself for someone who has asked for less motion" {
  tab = open_blank_tab()
  tab.set_reduced_motion(true)
  tab.visit("/")
  expect not tab.is_checked("Keep flapping") and not tab.is_checked("Keep waggling")
}

test "each switch rocks its own part" {
  (label, part, other) =
    each(("Keep flapping", "sail", "rudder"), ("Keep waggling", "rudder", "sail"))
  tab = open_calm_bay()
  tab.click(label)
  wait(1s)
  expect is_stirred(tab, part) and not is_stirred(tab, other)
}

test "the sliders say what they're set to, and choosing a tempo starts the rocking" {
  tab = open_calm_bay()
  tab.type("Rudder tempo", "120")
  tab.type("Sail aim", "-45")
  expect tab.texts(css(".reading")) == ["35 a minute", "45° port", "120 a minute", "astern"]
  expect tab.is_checked("Keep waggling") and not tab.is_checked("Keep flapping")
}

test "Show spin puts a white token on the sail" {
  tab = open_calm_bay()
  expect tab.color_at(css("#bay"), 460.0, 415.0).b < 240
  tab.click("Show spin")
  wait(100ms)
  expect tab.color_at(css("#bay"), 460.0, 415.0).b == 255
}
