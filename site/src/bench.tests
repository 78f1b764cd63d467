import test_tabs { css }
import ./speaker { Speaker }
import ./visitor { SilentSpeaker, open_page }

with test_tabs, Speaker = SilentSpeaker {}

test "the hint goes with the first cut, and comes back with a fresh bar" {
  hint = "Drag along the underside to carve. Click the top to strike."
  tab = open_page()
  tab.click("E4")
  expect tab.texts(css(".hint")) == [hint]
  tab.press("c")
  expect tab.count(css(".hint")) == 0
  tab.click("Fresh bar")
  expect tab.texts(css(".hint")) == [hint]
}
