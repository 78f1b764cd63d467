import test_tabs { becomes_true, css, open_tab, wait }
import ./advice
import ./helpers { shaved_at, tuned_by_advice }
import ./notes { Note }
import ./speaker { Speaker }
import ./visitor { SilentSpeaker, click_under, drawn_profile, heard, point_under }

with test_tabs, Speaker = SilentSpeaker {}

test "the mark is on the suggested cut, and the button takes just that one" {
  tab = open_tab("/")
  tab.click("E4")
  point_under(tab, 2)
  cut = advice.suggested_cut(:e4, Note.e4.blank()) else panic("no cut was suggested")
  mark = tab.attribute(css("#suggestion"), "transform") else panic("the mark has no place")
  expect mark.starts_with("translate({44 + 24 * cut} ")
  tab.click("Take the suggested cut")
  expect drawn_profile(tab) == shaved_at(Note.e4.blank(), [cut])
}

test "the apprentice tunes a bar, after which no cut is offered" {
  tab = open_tab("/")
  tab.set_frame_rate(4)
  tab.click("Let the apprentice carve")
  expect becomes_true(20s, () => tab.is_visible("This bar is in tune"))
  expect drawn_profile(tab) == tuned_by_advice(:c4) and heard().last() == "C4"
  expect tab.texts(css("#error, #progress")) == ["1 of 8 in tune", "0 cents"]
  expect tab.count(css(".gauge.true")) == 3 and tab.texts(css(".state"))[0] == "in tune"
  expect tab.count(css("#suggestion")) == 0 and tab.is_disabled("Take the suggested cut")
  tab.click("Undo")
  expect drawn_profile(tab) == Note.c4.blank()
}

test "the apprentice stops when it's interrupted" {
  tab = open_tab("/")
  tab.click("Let the apprentice carve")
  wait(300ms)
  tab.click(each("Stop the apprentice", "Undo", "Fresh bar", "D4"))
  cuts = Speaker.scrape.calls.size
  wait(1s)
  expect cuts > 0 and Speaker.scrape.calls.size == cuts
  expect tab.is_visible("Let the apprentice carve")
}

test "a cut by hand takes over from the apprentice, as a step of its own" {
  tab = open_tab("/")
  tab.click("Let the apprentice carve")
  wait(300ms)
  click_under(tab, 2)
  wait(1s)
  with_my_cut = drawn_profile(tab)
  tab.click("Undo")
  expect shaved_at(drawn_profile(tab), [2]) == with_my_cut and tab.is_enabled("Undo")
}

test "a bar that's past saving says so, and offers no cut" {
  set_time_limit(120s)
  tab = open_tab("/")
  tab.set_frame_rate(4)
  point_under(tab, 14)
  tab.pointer_down()
  wait(10s)
  tab.pointer_up()
  tab.click("Let the apprentice carve")
  expect becomes_true(60s, () => tab.is_visible("No single shaving helps"))
  expect tab.count(css("#suggestion")) == 0 and tab.is_disabled("Take the suggested cut")
}
