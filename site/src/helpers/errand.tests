// Sailing the errand on the page, by the directions that it gives.
import test_tabs { BrowserTab, css, wait }

// How long the sailing took, and what the first tab showed on the way, once each and in order.
pub data Sightings {
  time: Duration = 0s,
  // Each is what to do, with the number of things that the chart has adrift.
  errands: List<(Text, Int)> = [],
  notices: List<Text> = [],
}

// Steers each tab once a second, at the tempos that it already has.
pub fn steer_until(
  tabs: [BrowserTab],
  is_done: fn() -> Bool,
  within: Duration = 70s,
  look_every: Duration = 1s,
  rudder_degrees: Int = 25,
) -> Sightings {
  var seen = Sightings {}
  while not is_done() {
    if seen.time >= within { panic("the sailing took too long") }
    errand = (Text(errand_shown(tabs[0]).cut(',').0), adrift(tabs[0]))
    if not seen.errands.has(errand) { seen.errands.push(errand) }
    if seen.time.ms() % 1000 == 0 {
      for tab in tabs { aim_rudder(tab, rudder_degrees) }
    }

    wait(look_every)
    seen.time += look_every
    for notice in tabs[0].texts(css(".toast")).map(text => text.replace(" ×", "")) {
      if not seen.notices.has(notice) { seen.notices.push(notice) }
    }
  }

  seen
}

fn errand_shown(tab: BrowserTab) -> Text { tab.texts(css(".errand"))[0] }

fn adrift(tab: BrowserTab) -> Int { tab.count(css(".chart circle")) }

fn aim_rudder(tab: BrowserTab, degrees: Int) {
  errand = errand_shown(tab)
  side = if errand.contains("ahead") { 0 } else if errand.contains("port") { -1 } else { 1 }
  tab.type("Rudder aim", "{side * degrees}")
}

pub fn is_home(tab: BrowserTab) -> Bool { tab.is_visible("Keep drifting") }

// Sails on at the rudder's fastest tempo, and gives the notices that it saw.
pub fn sail_until(tab: BrowserTab, is_done: fn() -> Bool) -> List<Text> {
  tab.type("Rudder tempo", "150")
  steer_until([tab], is_done).notices
}

pub fn sail_home(tab: BrowserTab) -> List<Text> { sail_until(tab, () => is_home(tab)) }

// Sails on at both parts' fastest tempos, and stops within a quarter second of the next fetch.
pub fn fetch_next(tab: BrowserTab) {
  count = adrift(tab)
  for part in ["Sail", "Rudder"] { tab.type("{part} tempo", "150") }
  _ = steer_until([tab], () => adrift(tab) < count, within: 50s, look_every: 250ms)
}
