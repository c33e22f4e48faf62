import test_tabs { BrowserTab, css }
import ./helpers/tabs { open_calm_bay }

with test_tabs

fn readings_after(tab: BrowserTab, key: Str) -> List<Text> {
  for slider in ["Sail tempo", "Sail aim", "Rudder tempo", "Rudder aim"] {
    tab.press_in(slider, key)
  }

  tab.texts(css(".reading"))
}

test "Home and End take each slider to its two ends" {
  tab = open_calm_bay()
  expect readings_after(tab, "home") == ["10 a minute", "over the bow", "10 a minute", "40° port"]
  expect readings_after(tab, "end")
    == ["150 a minute", "over the bow", "150 a minute", "40° starboard"]
}
