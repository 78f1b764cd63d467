import test_tabs { css, wait }
import ./helpers { shaved_at, tuned_by_advice }
import ./speaker { Speaker }
import ./visitor { SilentSpeaker, click_under, drawn_profile, open_page, point_under, press_keys }

with test_tabs, Speaker = SilentSpeaker {}

test "a bar can be carved, undone and redone from the keyboard" {
  tab = open_page()
  press_keys(tab, ["right", "x", "left", "left", "x", "x", "ctrl+z", "ctrl+z", "ctrl+shift+z"])

  expect drawn_profile(tab) == shaved_at(Note.c4.blank(), [15, 13])
}

test "the scraper stops at the end of the bar, and the bars go round" {
  tab = open_page()
  tab.press("b")
  for _ in 0..20 { tab.press("left") }
  tab.press("x")
  expect drawn_profile(tab) == shaved_at(Note.c5.blank(), [0])
  tab.press("n")
  expect tab.texts(css(".summary h2")) == ["On the bench C4"]
}

test "holding the key for the suggested cut stops once the bar is in tune" {
  tab = open_page()
  tab.key_down("c")
  for _ in 0..90 { tab.key_repeat("c") }
  expect drawn_profile(tab) == tuned_by_advice(:c4)
}

test "undo in the middle of a drag ends the drag" {
  tab = open_page()
  point_under(tab, 10)
  tab.pointer_down()
  point_under(tab, 14)
  tab.press("ctrl+z")
  point_under(tab, 20)
  wait(1s)
  tab.pointer_up()
  expect drawn_profile(tab) == Note.c4.blank()
}

test "the keyboard can strike the very middle, which leaves out the first overtone" {
  tab = open_page()
  tab.press("v")
  expect Speaker.ring.calls.size == 1
  expect Speaker.ring.calls[0].args.partials.map(it => it.loudness > 0.03) == [true, false, true]
}

test "from end to end, the keys read, strike and shave just as the pointer does" {
  set_time_limit(120s)
  section = each(0, 3, 9, 14, 22, 28)
  by_pointer = open_page(browser: "pointer")
  by_pointer.point_at(css("#bench"), 44.0 + 24.0 * F64(section), 66.0)
  by_pointer.pointer_down()
  by_pointer.pointer_up()
  click_under(by_pointer, section)

  by_keys = open_page(browser: "keys")
  for _ in 0..(section - 14).abs() {
    by_keys.press(if section < 14 { "left" } else { "right" })
  }

  press_keys(by_keys, ["v", "x"])
  expect by_keys.screen() == by_pointer.screen()
  expect drawn_profile(by_keys) == drawn_profile(by_pointer)

  // Each tab sounds its blow, and then a tap after its cut. A pointer is only good to a pixel.
  sounds = Speaker.ring.calls.map(call => call.args.partials.map(it => it.loudness))
  expect sounds.size == 4
  for tone in 0..3 { expect (sounds[2][tone] - sounds[0][tone]).abs() < 0.02 }
}
