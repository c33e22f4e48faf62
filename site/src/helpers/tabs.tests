// Opening the page in a tab, and reading back what it shows.
import test_tabs { BrowserTab, css, open_blank_tab, open_tab, role, wait }

// In a window of 900 by 900, a meter is 60 pixels. The boat begins with its mast at 539, 389 and
// its rudder's pivot at 393, 489.
pub fn open_bay() -> BrowserTab {
  tab = open_tab("/")
  tab.resize(900, 900)
  tab.set_frame_rate(20)
  wait(100ms)
  tab
}

pub fn open_calm_bay() -> BrowserTab {
  tab = open_bay()
  tab.click("Start over")
  wait(100ms)
  tab
}

// The counterclockwise eddies, the clockwise ones, the spin on the surface, and the total.
pub fn ledger(tab: BrowserTab, part: Str) -> List<Int> {
  tab.texts(css("#{part} dd")).map(text => text.replace("−", "-").to_int() else panic("not whole"))
}

pub fn is_stirred(tab: BrowserTab, part: Str) -> Bool {
  ledger(tab, part).any(spin => spin.abs() > 15)
}

// Aims the rudder the way that the page says to go.
pub fn steer_by_errand(tab: BrowserTab) {
  errand = tab.texts(css(".errand"))[0]
  aim = if errand.contains("ahead") { 0 } else if errand.contains("port") { -25 } else { 25 }
  tab.type("Rudder aim", "{aim}")
}

// Reads a time such as 1:15.1.
pub fn tenths_in(time: Str) -> Int {
  (minutes, some(seconds)) = time.replace(".", "").cut(':') else panic("not a time")
  600 * (minutes.to_int() else panic("no minutes")) + (seconds.to_int() else panic("no seconds"))
}

pub fn clock(tab: BrowserTab) -> Int { tenths_in(tab.texts(role(:timer))[0]) }

// This is spelled out apart from the page's own, since bests are already saved under it.
pub const best_key = "best-voyage"

// A small, calm bay, which is quick to paint, with this text as its saved best.
pub fn open_against(saved: Str?) -> BrowserTab {
  tab = open_blank_tab()
  tab.store(:local, best_key, saved)
  tab.resize(400, 500)
  tab.visit("/")
  tab.set_frame_rate(20)
  tab.click("Start over")
  wait(100ms)
  tab
}

pub fn best_text(tab: BrowserTab) -> Text? { tab.texts(css(".best")).first() }

// Steers by the errand at the rudder's fastest tempo, and gives the notices that it saw.
pub fn sail_until(tab: BrowserTab, is_done: fn() -> Bool) -> List<Text> {
  tab.type("Rudder tempo", "150")
  var notices = List<Text>()
  for _ in 0..70 {
    if is_done() { return notices }
    steer_by_errand(tab)
    wait(1s)
    for notice in tab.texts(css(".toast")).map(text => text.replace(" ×", "")) {
      if not notices.has(notice) { notices.push(notice) }
    }
  }

  panic("the voyage took too long")
}

pub fn sail_home(tab: BrowserTab) -> List<Text> {
  sail_until(tab, () => tab.is_visible("Keep drifting"))
}

// In meters from the middle of the bay, and in degrees.
pub data Charted { east: F64, south: F64, heading: F64 }

pub fn on_chart(tab: BrowserTab, selector: Str) -> Charted {
  transform = tab.attribute(css(selector), "transform") else panic("it isn't placed")
  figures = transform.replace("translate(", "").replace("rotate(", "").replace(")", "")
  numbers = figures.words().list().map(figure => figure.to_float() else panic("not a number"))
  [east, south, heading] = numbers else panic("there should be three figures")
  Charted { east, south, heading }
}

pub fn has_ghost(tab: BrowserTab) -> Bool { tab.count(css(".ghost-boat")) == 1 }
