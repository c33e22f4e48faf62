// The player's hands on the page.
import test_tabs { BrowserTab, css, wait }
import ./helpers/tabs { clock, is_stirred, ledger, open_bay, open_calm_bay }

with test_tabs

test "dragging the sail to starboard sheds clockwise eddies, and draws it there" {
  tab = open_calm_bay()
  tab.point_at(css("#bay"), 480.0, 430.0)
  tab.pointer_down()
  tab.point_at(css("#bay"), 539.0, 600.0)
  wait(300ms)
  expect ledger(tab, "sail")[1] > 50 and not is_stirred(tab, "rudder")
  wait(700ms)

  // The handle that's held is white.
  expect tab.color_at(css("#bay"), 539.0, 530.0).r > 200
}

test "taking hold of a part stops only its own rocking" {
  tab = open_bay()
  tab.point_at(css("#bay"), 330.0, 540.0)
  tab.pointer_down()
  expect tab.is_checked("Keep flapping") and not tab.is_checked("Keep waggling")
  tab.press("d")
  expect not tab.is_checked("Keep flapping")
}

test "a right click takes hold of nothing, and a left click there takes the rudder" {
  tab = open_bay()
  tab.point_at(css("#bay"), 330.0, 540.0)
  tab.right_click(css("#bay"))
  expect tab.is_checked("Keep flapping") and tab.is_checked("Keep waggling")
  tab.point_at(css("#bay"), 330.0, 540.0)
  tab.pointer_down()
  tab.pointer_up()
  expect tab.is_checked("Keep flapping") and not tab.is_checked("Keep waggling")
}

// This point is inside the ring at the rudder's tip, and clear of the blade.
fn is_rudder_ring_white(tab: BrowserTab) -> Bool {
  color = tab.color_at(css("#bay"), 331.0, 531.0)
  [color.r, color.g, color.b].all(level => level > 200)
}

test "a mouse that rests near the rudder lights its ring and moves nothing, until it leaves" {
  tab = open_calm_bay()
  expect not is_rudder_ring_white(tab)
  tab.point_at(css("#bay"), 350.0, 580.0)
  wait(500ms)
  expect is_rudder_ring_white(tab) and clock(tab) == 0 and ledger(tab, "rudder") == [0, 0, 0, 0]
  tab.hover(css("#rudder h2"))
  wait(100ms)
  expect not is_rudder_ring_white(tab)
}

test "two fingers work both parts at once, unless the touch is interrupted" {
  is_interrupted = each(false, true)
  tab = open_calm_bay()
  tab.click("Pause")
  tab.finger_down(css("#bay"), 600.0, 500.0, finger: 1)
  tab.finger_down(css("#bay"), 393.0, 600.0, finger: 2)
  if is_interrupted { tab.cancel_touch() }
  tab.press("p")
  wait(400ms)
  expect is_stirred(tab, "sail") != is_interrupted and is_stirred(tab, "rudder") != is_interrupted
}

test "a steering key does nothing while Ctrl or Alt is down" {
  tab = open_calm_bay()
  for key in ["ctrl", "a"] { tab.key_down(key) }
  wait(500ms)
  for key in ["a", "ctrl"] { tab.key_up(key) }
  expect clock(tab) == 0 and ledger(tab, "sail") == [0, 0, 0, 0]

  tab.click("Keep flapping")
  for keys in ["ctrl+a", "alt+d"] {
    tab.press(keys)
    expect tab.is_checked("Keep flapping")
  }

  tab.press("d")
  expect not tab.is_checked("Keep flapping")
}

test "a key isn't left stuck by a dialog or by leaving the page" {
  is_by_dialog = each(true, false)
  tab = open_calm_bay()
  tab.press("p")
  tab.key_down("a")
  if is_by_dialog {
    tab.click("Help")
    tab.click("Back to the boat")
  } else {
    tab.hide()
    tab.show()
  }

  tab.press("p")
  wait(400ms)
  expect tab.is_visible("Pause") and not is_stirred(tab, "sail")
}

test "the arrows move a slider that has the focus, but return to the rudder after a click" {
  tab = open_calm_bay()
  tab.press_in("Sail aim", "right")
  expect tab.is_visible("5° starboard")
  tab.click("Sail aim")
  tab.key_down("right")
  wait(400ms)
  expect tab.value("Sail aim") == "5" and is_stirred(tab, "rudder")
}

test "the bay waits while the help is open" {
  tab = open_bay()
  tab.press("?")
  before = ledger(tab, "sail")
  wait(500ms)
  expect tab.is_visible("How to sail with no wind") and ledger(tab, "sail") == before
  tab.press("escape")
  wait(500ms)
  expect ledger(tab, "sail") != before
}

test "random clicks and keys break nothing" {
  set_time_limit(120s)
  tab = open_bay()
  tab.resize(400, 600)
  tab.run_random_steps(40)
}
