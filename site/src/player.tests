import test_tabs { wait }
import ./speaker { Speaker }
import ./visitor { SilentSpeaker, heard, open_page }

with test_tabs, Speaker = SilentSpeaker {}

test "a tune plays in time, and stops when it's pressed again" {
  tab = open_page()
  tab.click("Row, Row, Row Your Boat")
  wait(1800ms)
  tab.click("Row, Row, Row Your Boat")
  wait(2s)
  expect heard() == ["rough C4", "rough C4", "rough C4", "rough D4", "rough E4"]
}

test "a second tune replaces the first, and the keys still play" {
  tab = open_page()
  tab.click("Row, Row, Row Your Boat")
  tab.click("Ode to Joy")
  tab.press("k")
  wait(900ms)
  expect heard() == ["rough C4", "rough C4", "rough E4", "rough C5", "rough E4", "rough F4"]
}

test "a tune comes round again on the carved bar, unless it's switched to uncarved ones" {
  tab = open_page()
  tab.click("Row, Row, Row Your Boat")
  tab.click("Let the apprentice carve")
  wait(9200ms)
  expect heard().first() == "rough C4" and heard()[27..] == ["C4"]
  tab.click("Play it on uncarved bars")
  wait(570ms)
  expect heard()[27..] == ["C4", "rough C4"]
}
