import test_tabs { css }
import ./helpers { even_bar, tuned_by_advice }
import ./speaker { Speaker }
import ./visitor { SilentSpeaker, heights, open_page }

with test_tabs, Speaker = SilentSpeaker {}

test "each bar of the set shows its own shape and state" {
  tab = open_page(woods: [even_bar(50), tuned_by_advice(:d4)])
  tab.click("G4")
  expect tab.texts(css(".slot.tuned b, .slot.tuned .state")) == ["D4", "in tune"]

  // The top is at 64, and a shaving is 1.2 high.
  expect heights(tab, ".slot:first-child polygon").max() == 124.0
}
