import test_tabs { css }
import ./visitor { open_page }

with test_tabs

test "the page opens on eight rough bars, any of which can be put on the bench" {
  tab = open_page()
  expect tab.texts(css(".bar b")) == ["C4", "D4", "E4", "F4", "G4", "A4", "B4", "C5"]
  expect tab.texts(css("#progress")) == ["0 of 8 in tune"]
  expect tab.texts(css(".summary h2")) == ["On the bench C4"]
  tab.click("G4")
  expect tab.texts(css(".summary h2")) == ["On the bench G4"]
}

test "the bar and its gauges fit on the screen together" {
  tab = open_page()
  tab.resize(each(360, 768, 1024, 1280), 800)
  expect not tab.overflows_horizontally(css("html"))
  last = tab.bounding_box(css(".tone-second .gauge"))
  expect last.y + last.height < 800.0
}

test "the page stands up to random use, with its real sound" {
  set_time_limit(120s)
  tab = open_page()
  tab.press("x")
  tab.run_random_steps(60)
}
