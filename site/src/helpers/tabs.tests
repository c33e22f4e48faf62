// Opening the page in a tab, and reading back what it shows.
import test_tabs { BrowserTab, css, open_blank_tab, open_tab, role, wait }

// In a window of 900 by 900, a meter is 60 pixels. The boat begins with its mast at 539, 389 and
// its rudder's pivot at 393, 489.
pub fn open_bay() -> BrowserTab {
  tab = open_tab("/")
  tab.resize(900, 900)
  tab.set_frame_rate(20)
  wait(100ms)
  tab
}

pub fn open_calm_bay() -> BrowserTab {
  tab = open_bay()
  tab.click("Start over")
  wait(100ms)
  tab
}

// The counterclockwise eddies, the clockwise ones, the spin on the surface, and the total.
pub fn ledger(tab: BrowserTab, part: Str) -> List<Int> {
  tab.texts(css("#{part} dd")).map(text => text.replace("−", "-").to_int() else panic("not whole"))
}

pub fn is_stirred(tab: BrowserTab, part: Str) -> Bool {
  ledger(tab, part).any(spin => spin.abs() > 15)
}

// Reads a time such as 1:15.1.
pub fn tenths_in(time: Str) -> Int {
  (minutes, some(seconds)) = time.replace(".", "").cut(':') else panic("not a time")
  600 * (minutes.to_int() else panic("no minutes")) + (seconds.to_int() else panic("no seconds"))
}

pub fn clock(tab: BrowserTab) -> Int { tenths_in(tab.texts(role(:timer))[0]) }

// This is spelled out apart from the page's own, since bests are already saved under it.
pub const best_key = "best-voyage"

// A small, calm bay, which is quick to paint, with this text as its saved best.
pub fn open_against(saved: Str?) -> BrowserTab {
  tab = open_blank_tab()
  tab.store(:local, best_key, saved)
  tab.resize(400, 500)
  tab.visit("/")
  tab.set_frame_rate(20)
  tab.click("Start over")
  wait(100ms)
  tab
}

pub fn best_text(tab: BrowserTab) -> Text? { tab.texts(css(".best")).first() }

// In meters from the middle of the bay, and in degrees.
pub data Charted { east: F64, south: F64, heading: F64 }

pub fn on_chart(tab: BrowserTab, selector: Str) -> Charted {
  transform = tab.attribute(css(selector), "transform") else panic("it isn't placed")
  figures = transform.replace("translate(", "").replace("rotate(", "").replace(")", "")
  numbers = figures.words().list().map(figure => figure.to_float() else panic("not a number"))
  [east, south, heading] = numbers else panic("there should be three figures")
  Charted { east, south, heading }
}

pub fn has_ghost(tab: BrowserTab) -> Bool { tab.count(css(".ghost-boat")) == 1 }
