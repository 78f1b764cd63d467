import test_tabs { becomes_true, css, wait }
import ./advice
import ./helpers { dug, shaved_at, tuned_by_advice }
import ./notes { Note }
import ./speaker { Speaker }
import ./visitor {
  SilentSpeaker, click_under, drawn_profile, heard, hold_to_minimum, open_page, outlook,
  point_under, press_keys,
}

with test_tabs, Speaker = SilentSpeaker {}

test "the mark is on the suggested cut, and the button takes just that one" {
  tab = open_page()
  tab.click("E4")
  point_under(tab, 2)
  cut = advice.suggested_cut(Note.e4.at(:a440), Note.e4.blank()) else panic("no cut was suggested")
  mark = tab.attribute(css("#suggestion"), "transform") else panic("the mark has no place")
  expect mark.starts_with("translate({44 + 24 * cut} ")
  tab.click("Take the suggested cut")
  expect drawn_profile(tab) == shaved_at(Note.e4.blank(), [cut])
}

test "the apprentice tunes a bar, after which no cut is offered" {
  set_time_limit(120s)
  tab = open_page()
  tab.click("Let the apprentice carve")
  expect becomes_true(20s, () => tab.is_visible("This bar is in tune"))
  expect drawn_profile(tab) == tuned_by_advice(:c4) and heard().last() == "C4"
  expect tab.texts(css("#error, #progress")) == ["1 of 8 in tune", "0 cents"]
  expect tab.count(css(".gauge.true")) == 3 and tab.texts(css(".state"))[0] == "in tune"
  expect tab.count(css("#suggestion")) == 0 and tab.is_disabled("Take the suggested cut")
  tab.click("Undo")
  expect drawn_profile(tab) == Note.c4.blank()
}

test "the apprentice strikes the bar before its first cut, after every eight, and at the end" {
  set_time_limit(120s)
  tab = open_page()
  tab.click("Let the apprentice carve")
  always(
    () => Speaker.scrape.calls.size == 77 or heard().size == Speaker.scrape.calls.size.ceil_div(8),
    () => {
      expect becomes_true(20s, () => tab.is_visible("1 of 8 in tune"))
    },
  )
  wait(1s)
  expect Speaker.scrape.calls.size == 77 and heard().size == 11
  expect heard().first() == "rough C4" and heard().last() == "C4"
}

test "the apprentice stops when it's interrupted" {
  tab = open_page()
  tab.click("Let the apprentice carve")
  wait(300ms)
  tab.click(each("Stop the apprentice", "Undo", "Fresh bar", "D4"))
  cuts = Speaker.scrape.calls.size
  wait(1s)
  expect cuts > 0 and Speaker.scrape.calls.size == cuts
  expect tab.is_visible("Let the apprentice carve")
}

test "the apprentice carries on when the window loses the focus" {
  tab = open_page()
  tab.click("Let the apprentice carve")
  tab.hide()
  cuts = Speaker.scrape.calls.size
  wait(300ms)
  expect Speaker.scrape.calls.size > cuts
}

test "a cut by hand takes over from the apprentice, as a step of its own" {
  tab = open_page()
  tab.click("Let the apprentice carve")
  wait(300ms)
  click_under(tab, 2)
  wait(1s)
  with_my_cut = drawn_profile(tab)
  tab.click("Undo")
  expect shaved_at(drawn_profile(tab), [2]) == with_my_cut and tab.is_enabled("Undo")
}

test "a bar that no shaving helps says so, and offers no cut" {
  set_time_limit(480s)
  tab = open_page()
  hold_to_minimum(tab)
  tab.pointer_up()
  tab.click("Let the apprentice carve")
  expect becomes_true(60s, () => tab.is_visible("No single shaving helps"))
  expect tab.count(css("#suggestion")) == 0 and tab.is_disabled("Take the suggested cut")
  expect becomes_true(1s, () => tab.is_visible("Let the apprentice carve"))
}

test "a tuned bar leads on to one that isn't" {
  tab = open_page(woods: [Note.c4, Note.d4].map(note => tuned_by_advice(note)))
  expect tab.texts(css("#progress")) == ["2 of 8 in tune"]
  tab.click("Carve E4 next")
  expect drawn_profile(tab) == Note.e4.blank()
}

test "a bar that's tuned out of turn leads back to the lowest one that isn't" {
  set_time_limit(120s)
  tab = open_page()
  tab.click("E4")
  press_keys(tab, List.filled(74, "c"))
  expect tab.texts(css(".offset")) == ["9 cents sharp", "exact", "40 cents sharp"]
  expect tab.texts(css(".advice h3, .advice .next")) == ["This bar is in tune", "Carve C4 next"]
}

test "a finished set plays a true scale, and is finished only until a bar is spoiled" {
  tab = open_page(woods: Note.all.map(note => tuned_by_advice(note)))
  expect tab.texts(css("#progress, .advice h3")) == ["8 of 8 in tune", "You've made a marimba!"]
  for key in "asdfghjk".chars { tab.press("{key}") }
  expect heard() == ["C4", "D4", "E4", "F4", "G4", "A4", "B4", "C5"]
  tab.click("Give a concert")
  tab.click("End the concert")
  wait(1s)
  expect heard()[8..] == ["C4", "G4"]
  tab.press("x")
  expect tab.texts(css("#progress")) == ["7 of 8 in tune"]
  expect not tab.is_visible("You've made a marimba!")
}

test "the advice says that off course needn't mean ruined, and the notes give Z and M" {
  tab = open_page(woods: [dug(62)])
  expect tab.has_text(css(".advice p"), "The green mark")
  expect outlook(tab).starts_with("Off course")
  for place in [".advice", ".guide"] {
    expect tab.has_text(css(place), "a clever hand may still tune it")
  }

  expect tab.texts(css(".shortcuts"))[0].ends_with("Put back a shaving Z Back on course M")
}
