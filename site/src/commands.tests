// The buttons that change what's shown, and their keys.
import test_tabs { BrowserTab }
import ./helpers/made_up_voyages { usual_best }
import ./helpers/tabs { has_ghost, open_against, open_calm_bay }

with test_tabs

fn is_on(tab: BrowserTab, button: Str) -> Bool {
  state = tab.attribute(button, "aria-pressed")
  expect state == "true" or state == "false"
  state == "true"
}

test "N turns Show spin on, and off again" {
  tab = open_calm_bay()
  expect not is_on(tab, "Show spin")
  tab.press("n")
  expect is_on(tab, "Show spin")
  tab.press("n")
  expect not is_on(tab, "Show spin")
}

test "Show spin and Show ghost outlast Start over, but not a reload" {
  tab = open_against(usual_best())
  for button in ["Show spin", "Show ghost", "Start over"] { tab.click(button) }
  expect is_on(tab, "Show spin") and not is_on(tab, "Show ghost") and not has_ghost(tab)
  tab.reload()
  expect not is_on(tab, "Show spin") and is_on(tab, "Show ghost") and has_ghost(tab)
}
