// The notice that something has been fetched.
import test_tabs { BrowserTab, css, wait }
import ./helpers/errand { fetch_next, sail_home }
import ./helpers/made_up_voyages { saved }
import ./helpers/tabs { open_against }
import ./voyage { Thing }

with test_tabs

test "with the mouse resting on the title, each notice takes the place of the last" {
  set_time_limit(300s)
  (width, height, is_racing) = each((1200, 800, false), (480, 320, true))
  tab = open_against(if is_racing { saved([90_000, 91_000, 92_000, 93_000]) } else { none })
  tab.resize(width, height)
  tab.point_at(css("#bay"), 150.0, 35.0)
  for thing in Thing.all {
    fetch_next(tab)
    expect tab.count(css(".toast")) == 1 and tab.has_text(css(".toast"), thing.remark)
    expect tab.has_text(css(".toast"), "s ahead") == is_racing
    expect not tab.bounding_box(css(".toast")).overlaps(tab.bounding_box(css(".errand")))
  }
}

fn expect_notice_for_five_seconds(tab: BrowserTab, thing: Thing) {
  tab.press("p")
  wait(4500ms)
  expect tab.count(css(".toast")) == 1 and tab.has_text(css(".toast"), thing.remark)
  wait(750ms)
  expect tab.count(css(".toast")) == 0
}

test "a notice that replaces another has its own five seconds" {
  set_time_limit(120s)
  tab = open_against(none)
  fetch_next(tab)

  // The mouse keeps the hat's notice up until the bottle is fetched.
  tab.hover(css(".toast"))
  fetch_next(tab)
  tab.hover(css("#sail h2"))
  expect tab.is_visible("Dismiss") and not tab.is_visible(css(".toast button:empty"))
  expect_notice_for_five_seconds(tab, :bottle)
}

// That the title comes back is checked by test/faded_title.py.
test "a notice's × takes it down at once, and the next fetch still has its own" {
  set_time_limit(120s)
  tab = open_against(none)
  fetch_next(tab)
  expect tab.has_text(css(".toast"), Thing.hat.remark)
  tab.click("Dismiss")
  expect tab.count(css(".toast")) == 0
  fetch_next(tab)
  expect tab.count(css(".toast")) == 1 and tab.has_text(css(".toast"), Thing.bottle.remark)
}

test "starting over clears the notice at once, and the next has its full five seconds" {
  set_time_limit(120s)
  tab = open_against(none)
  fetch_next(tab)
  expect tab.has_text(css(".toast"), Thing.hat.remark)

  // One that goes from under the mouse mustn't leave the next waiting for the mouse to leave.
  if each(false, true) { tab.hover(css(".toast")) }
  tab.press_in("Start over", "enter")
  tab.hover("Start over")
  expect tab.count(css(".toast")) == 0 and tab.is_visible("Rocking a Becalmed Boat")
  expect tab.is_visible("Fetch your hat")
  for label in ["Keep flapping", "Keep waggling"] { tab.click(label) }
  fetch_next(tab)
  expect_notice_for_five_seconds(tab, :hat)
}

// A notice that's under the mouse never goes by itself, so the buttons are pressed by keyboard.
test "however a voyage ends, its notice goes with it" {
  set_time_limit(300s)
  button = each("Sail again", "Keep drifting", "Start over")
  tab = open_against(none)
  tab.point_at(css("#bay"), 150.0, 25.0)
  for _ in Thing.all { fetch_next(tab) }
  wait(6s)
  expect tab.has_text(css(".toast"), Thing.duck.remark)
  if button != "Start over" { _ = sail_home(tab) }
  tab.press_in(button, "enter")
  expect tab.count(css(".toast")) == 0 and tab.is_visible("Rocking a Becalmed Boat")
}
