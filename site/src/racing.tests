// Whole voyages on the page, against bests that are put in its storage.
import test_tabs { BrowserTab, css, open_blank_tab, wait }
import ./passages { sailed }
import ./tabs { best_text, clock, open_against, sail_home, tenths_in }

with test_tabs

fn verdict_shown(tab: BrowserTab) -> Text { tab.texts(css(".verdict"))[0] }

test "with garbage for a best, the first voyage home is the best, and is there after a reload" {
  set_time_limit(300s)
  tab = open_against(`{"splits":[1,2,3,4],"marks":[]}`)
  expect best_text(tab) is none
  _ = sail_home(tab)
  time = tab.texts(css("dialog dd"))[0]
  expect verdict_shown(tab) == "New best!" and clock(tab) == tenths_in(time)
  tab.reload()
  expect best_text(tab) == "best {time}"
}

test "with storage full, a new best is announced as not saved, and lasts until the page closes" {
  set_time_limit(300s)
  tab = open_against(json.encode(sailed([9700, 26_300, 51_500, 75_100])))
  tab.set_storage_full(true)
  _ = sail_home(tab)
  time = tab.texts(css("dialog dd"))[0]
  expect verdict_shown(tab) == "New best! It's not saved, so it lasts only until this page closes."
  tab.click("Sail again")
  expect best_text(tab) == "best {time}" and clock(tab) == 0
  expect tab.value("Rudder tempo") == "150"
  tab.reload()
  expect best_text(tab) == "best 1:15.1"
}
