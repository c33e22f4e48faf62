// Closing the homecoming and the help, and forgetting the best from there.
import test_tabs { BrowserTab, css, wait }
import ./helpers/errand { sail_home, sail_until }
import ./helpers/made_up_voyages { usual_best }
import ./helpers/tabs { best_text, clock, has_ghost, on_chart, open_against }

with test_tabs

test "the help explains a pile's second ring" {
  tab = open_against(none)
  tab.click("Help")
  expect tab.has_text(
    css("dialog"),
    "in the water. A second ring marks a pile of overlapping eddies",
  )
}

test "a click, tap or drag beside the homecoming leaves it open, and Escape closes it" {
  set_time_limit(300s)
  tab = open_against(none)
  _ = sail_home(tab)
  before = (tab.texts(css("dialog tbody tr")), on_chart(tab, ".boat"))
  expect before.0.size == 4
  for (is_touch, end) in [(false, 20.0), (false, 170.0), (true, 20.0), (true, 170.0)] {
    if is_touch {
      tab.finger_down(css("dialog"), 20.0, -30.0)
      tab.finger_move(css("dialog"), end, -30.0)
      tab.finger_up()
    } else {
      tab.point_at(css("dialog"), 20.0, -30.0)
      tab.pointer_down()
      tab.point_at(css("dialog"), end, -30.0)
      tab.pointer_up()
    }

    wait(500ms)
    expect (tab.texts(css("dialog tbody tr")), on_chart(tab, ".boat")) == before
  }

  tab.press("escape")
  expect tab.count(css("dialog")) == 0
}

test "a click beside the help closes it" {
  tab = open_against(none)
  tab.click("Help")
  tab.point_at(css("dialog"), -8.0, 100.0)
  tab.pointer_down()
  tab.pointer_up()
  expect tab.count(css("dialog")) == 0
}

fn ask(tab: BrowserTab) {
  tab.click("Help")
  tab.click("Forget best")
  expect tab.is_visible("Forget your best?")
}

test "declining to forget the best changes nothing" {
  tab = open_against(usual_best())
  ask(tab)
  if each(true, false) { tab.click("Cancel") } else { tab.press("escape") }
  tab.click("Back to the boat")
  expect best_text(tab) == "best 1:15.1" and has_ghost(tab)
  tab.reload()
  expect best_text(tab) == "best 1:15.1"
}

test "forgetting in mid-voyage removes the best, its ghost and later gaps, and nothing else" {
  set_time_limit(120s)
  tab = open_against(usual_best())
  tab.set_storage_full(true)
  _ = sail_until(tab, () => clock(tab) >= 20)
  ask(tab)
  before = (clock(tab), on_chart(tab, ".boat"))
  expect has_ghost(tab)
  tab.click("Forget it")
  expect best_text(tab) is none and not has_ghost(tab) and tab.stored_keys(:local).is_empty()
  expect tab.is_disabled("Forget best") and tab.is_focused("Back to the boat")
  tab.click("Back to the boat")
  expect (clock(tab), on_chart(tab, ".boat")) == before
  expect sail_until(tab, () => tab.count(css(".toast")) == 1)
    == ["Your hat is back on, and dripping."]
  tab.reload()
  expect best_text(tab) is none and not has_ghost(tab)
}

test "a best that's forgotten in one tab is forgotten in another that's racing it" {
  (tab, other) = (open_against(usual_best()), open_against(usual_best()))
  other.click("Keep flapping")
  wait(200ms)
  expect has_ghost(other)
  ask(tab)
  tab.click("Forget it")
  wait(100ms)
  expect best_text(other) is none and not has_ghost(other)
}
