// Whole voyages on the page, against bests that are put in its storage.
import test_tabs { BrowserTab, css, open_blank_tab, wait }
import ./helpers/errand { is_home, sail_home, steer_until }
import ./helpers/made_up_voyages { saved, usual_best }
import ./helpers/tabs { best_text, clock, has_ghost, on_chart, open_against, tenths_in }
import ./voyage { Thing }
import ./wording { clock_text }

with test_tabs

fn verdict_shown(tab: BrowserTab) -> Text { tab.texts(css(".verdict"))[0] }

// dialogs.css makes these words bold and gold.
fn cheers(tab: BrowserTab) -> List<Text> { tab.texts(css(".verdict strong")) }

fn rows(tab: BrowserTab) -> List<Text> { tab.texts(css("dialog tbody tr")) }

// All of it shows without scrolling, in the smallest windows. This leaves the window as it was.
fn expect_homecoming_fits(tab: BrowserTab) {
  for (width, height) in [(320, 420), (480, 320), (737, 521), (320, 521), (400, 500)] {
    tab.resize(width, height)
    dialog = tab.bounding_box(css("dialog"))
    expect dialog.y >= 0.0 and dialog.y + dialog.height <= F64(height)
    for box in tab.bounding_boxes(css("dialog :is(h2, dd, .verdict, td, button)")) {
      expect box.x >= dialog.x and box.x + box.width <= dialog.x + dialog.width
      expect box.y >= dialog.y and box.y + box.height <= dialog.y + dialog.height
    }

    expect not tab.overflows_horizontally(css("dialog, .splits"))
  }
}

test "with garbage for a best, the first voyage home is the best, and is there after a reload" {
  set_time_limit(300s)
  tab = open_against(`{"splits":[1,2,3,4],"marks":[]}`)
  expect best_text(tab) is none
  expect sail_home(tab) == Thing.all.map(thing => Text(thing.remark))
  time = tab.texts(css("dialog dd"))[0]
  expect verdict_shown(tab) == "New best!" and clock(tab) == tenths_in(time)
  expect tab.texts(css("dialog th")) == ["Split", "You"] and rows(tab)[3] == "Home {time}"
  expect not has_ghost(tab) and cheers(tab) == ["New best!"]
  expect_homecoming_fits(tab)
  tab.reload()
  expect best_text(tab) == "best {time}" and has_ghost(tab)
}

test "a slower voyage is told plainly what the best still is" {
  set_time_limit(300s)
  tab = open_against(saved([4000, 9000, 15_000, 20_000]))
  _ = sail_home(tab)
  expect verdict_shown(tab) == "The best is still 0:20.0." and cheers(tab).is_empty()
  expect_homecoming_fits(tab)
}

test "with storage full, a new best is announced as not saved, and lasts until the page closes" {
  set_time_limit(300s)
  tab = open_against(usual_best())
  tab.set_storage_full(true)
  _ = sail_home(tab)
  time = tab.texts(css("dialog dd"))[0]
  expect verdict_shown(tab) == "New best! It's not saved, so it lasts only until this page closes."
  expect cheers(tab) == ["New best!"]
  expect_homecoming_fits(tab)
  tab.click("Sail again")
  expect best_text(tab) == "best {time}" and clock(tab) == 0
  expect tab.value("Rudder tempo") == "150"

  // The new ghost waits, and then sets off toward the northeast. The old one went due east.
  wait(1s)
  expect on_chart(tab, ".ghost-boat") == on_chart(tab, ".boat")
  tab.type("Sail aim", "5")
  wait(3s)
  expect on_chart(tab, ".ghost-boat").south < -0.3
  tab.reload()
  expect best_text(tab) == "best 1:15.1"
}

test "each split has its gap from the best at the start, and a faster one isn't overwritten" {
  set_time_limit(300s)
  tab = open_against(saved([9700, 11_300, 51_500, 75_100]))
  tab.type("Rudder tempo", "150")
  wait(100ms)

  // A tab that's frozen doesn't hear of another's write.
  faster = saved([0, 0, 0, 20_000])
  tab.store(:local, best_key, faster, is_heard: false)
  notices = sail_home(tab)
  times = tab.texts(css("dialog td:nth-child(2)")).map(time => tenths_in(time))
  gaps = [97 - times[0], times[1] - 113, 515 - times[2], 751 - times[3]].map(
    tenths => "{(F64(tenths) / 10.0).to_fixed(1)} s"
  )
  expect notices == [
    "{Thing.hat.remark} {gaps[0]} ahead",
    "{Thing.bottle.remark} {gaps[1]} behind",
    "{Thing.duck.remark} {gaps[2]} ahead",
  ]
  expect tab.texts(css("dialog th")) == ["Split", "You", "Old best", "Gap"]
  expect rows(tab) == [
    "First fetch {clock_text(times[0])} 0:09.7 {gaps[0]} ahead",
    "Second fetch {clock_text(times[1])} 0:11.3 {gaps[1]} behind",
    "Third fetch {clock_text(times[2])} 0:51.5 {gaps[2]} ahead",
    "Home {clock_text(clock(tab))} 1:15.1 {gaps[3]} ahead",
  ]
  expect verdict_shown(tab) == "The best is now 0:20.0, sailed in another tab."
  expect tab.stored(:local, best_key) == faster and not has_ghost(tab)
  expect_homecoming_fits(tab)
  tab.click("Sail again")
  expect best_text(tab) == "best 0:20.0" and has_ghost(tab)
}

test "of two tabs that both beat the best, only the faster sets a new one, which both then race" {
  set_time_limit(600s)
  (fast, slow) = (open_against(usual_best()), open_against(usual_best()))
  fast.type("Sail tempo", "70")
  for tab in [fast, slow] { tab.type("Rudder tempo", "150") }
  _ = steer_until([fast, slow], () => is_home(fast))
  best = clock_text(clock(fast))
  expect verdict_shown(fast) == "New best!" and best_text(slow) == "best {best}"

  // The old ghost goes a meter a second, due east.
  expect on_chart(slow, ".ghost-boat").east.is_near(F64(clock(slow)) / 10.0, 0.11)
  _ = sail_home(slow)
  gap = (F64(751 - clock(slow)) / 10.0).to_fixed(1)
  expect rows(slow)[3] == "Home {clock_text(clock(slow))} 1:15.1 {gap} s ahead"
  expect verdict_shown(slow) == "The best is now {best}, sailed in another tab."
  for tab in [fast, slow] {
    tab.click("Sail again")
    tab.type("Sail aim", "5")
  }

  wait(3s)
  for tab in [fast, slow] {
    expect best_text(tab) == "best {best}" and on_chart(tab, ".ghost-boat").south < -0.3
  }
}
