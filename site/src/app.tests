import test_tabs { becomes_true, css }
import ./speaker { Speaker }
import ./visitor { SilentSpeaker, open_page, press_keys }

with test_tabs

test "the page opens on eight rough bars, any of which can be put on the bench" {
  tab = open_page()
  expect tab.texts(css(".bar b")) == ["C4", "D4", "E4", "F4", "G4", "A4", "B4", "C5"]
  expect tab.texts(css("#progress")) == ["0 of 8 in tune"]
  expect tab.texts(css(".summary h2")) == ["On the bench C4"]
  tab.click("G4")
  expect tab.texts(css(".summary h2")) == ["On the bench G4"]
}

test "README.md's first bar goes as it says" with Speaker = SilentSpeaker {} {
  set_time_limit(120s)
  tab = open_page()
  for (key, presses, sayings) in [
    ("a", 1, ["2,041 cents", "On course: 77 cuts to go"][..]),
    ("x", 1, ["97 shavings, 24.25 mm"][..]),
    ("x", 67, ["Off course: the suggested cuts would stop 255 cents short"][..]),
    ("m", 1, ["Put back 7 shavings.", "On course: 49 cuts to go"][..]),
    ("c", 49, ["This bar is in tune", "1 of 8 in tune"][..]),
    ("n", 1, ["On course: 70 cuts to go"][..]),
  ] {
    press_keys(tab, List.filled(presses, key))
    for words in sayings { expect becomes_true(10s, () => tab.is_visible(words)) }
  }
}

test "the bar and its gauges fit on the screen together" {
  tab = open_page()
  tab.resize(each(360, 768, 1024, 1280), 800)
  expect not tab.overflows_horizontally(css("html"))
  last = tab.bounding_box(css(".tone-second .gauge"))
  expect last.y + last.height < 800.0
}

test "the page stands up to random use, with its real sound" {
  set_time_limit(120s)
  tab = open_page()
  tab.press("x")
  tab.run_random_steps(60)
}
