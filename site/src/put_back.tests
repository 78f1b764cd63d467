// Put back a shaving, on the page.
import test_tabs { becomes_true, wait }
import ./helpers { dug, shaved_at, tuned_by_advice }
import ./notes { Note }
import ./speaker { Speaker }
import ./visitor {
  SilentSpeaker, drawn_profile, hold_to_minimum, open_page, outlook, point_under, press_keys,
  short_by, steps, store_text, stored_bar, thickness, whole_stroke_text,
}

with test_tabs, Speaker = SilentSpeaker {}

const put_back = "Put back a shaving"

test "there's no shaving to put back on a fresh bar, even one that can be undone" {
  tab = open_page()
  expect tab.is_disabled(put_back)
  tab.press("c")
  expect tab.is_enabled(put_back)
  tab.click("Fresh bar")
  saved = stored_bar(tab, :c4)
  tab.press("z")
  expect tab.is_disabled(put_back) and tab.is_enabled("Undo")
  expect drawn_profile(tab) == Note.c4.blank() and stored_bar(tab, :c4) == saved
}

test "the apprentice's last shaving can be put back, which splits its turn in two" {
  set_time_limit(120s)
  tab = open_page()
  tab.click("Let the apprentice carve")
  expect becomes_true(20s, () => tab.is_visible("1 of 8 in tune"))
  tab.press("z")
  expect outlook(tab) == "On course: 1 cut to go" and tab.is_visible("0 of 8 in tune")
  tab.click("Undo")
  expect drawn_profile(tab) == Note.c4.blank()
  tab.click("Redo")
  expect outlook(tab) == "On course: 1 cut to go"
  tab.click("Redo")
  expect drawn_profile(tab) == tuned_by_advice(:c4) and tab.is_disabled("Redo")
}

test "putting back a shaving stops the apprentice" {
  tab = open_page()
  tab.click("Let the apprentice carve")
  wait(300ms)
  tab.click(put_back)
  left = drawn_profile(tab)
  wait(1s)
  expect drawn_profile(tab) == left and left != Note.c4.blank()
  expect tab.is_visible("Let the apprentice carve")
}

test "another tab can put back a shaving of this one's stroke" {
  set_time_limit(480s)
  tabs = [open_page(), open_page()]
  hold_to_minimum(tabs[0])
  tabs[0].pointer_up()
  tabs[1].press("z")
  expect tabs.all(tab => thickness(tab) == 31 and tab.is_enabled("Redo"))
  tabs[0].press("x")
  expect tabs.all(tab => thickness(tab) == 30 and tab.is_disabled("Redo"))
  expect steps(tabs[0], "Undo") == [31, 98]
}

test "a split outlasts a reload, and so do the shavings on both sides of it" {
  tab = open_page()
  for section in [10, 16] {
    point_under(tab, section)
    if section == 10 { tab.pointer_down() } else { tab.pointer_up() }
  }

  press_keys(tab, ["z", "ctrl+z"])
  tab.reload()
  press_keys(tab, ["ctrl+shift+z", "z"])
  expect drawn_profile(tab) == shaved_at(Note.c4.blank(), [10, 12])
  expect steps(tab, "Redo").size == 2
  expect drawn_profile(tab) == shaved_at(Note.c4.blank(), [10, 12, 14, 16])
}

test "a stroke that the last version saved is put back whole" {
  tab = open_page()
  store_text(tab, :c4, whole_stroke_text(Note.c4.blank(), dug(68)))
  tab.reload()
  tab.press("z")
  expect thickness(tab) == 98
  tab.reload()
  expect steps(tab, "Redo") == [30]
}

test "the last version's save of a bar isn't rewritten until that bar changes" {
  tab = open_page()
  earlier = whole_stroke_text(Note.c4.blank(), dug(68))
  store_text(tab, :c4, earlier)
  press_keys(tab, ["n", "x"])
  expect stored_bar(tab, :c4) == earlier
}

test "carved wood with no history has no shaving to put back" {
  tab = open_page(woods: [dug(68)])
  tab.press("z")
  expect tab.is_disabled(put_back) and outlook(tab) == short_by("255 cents")
}

test "a tab that learns of work as a shaving is put back only shows it" {
  tab = open_page()
  press_keys(tab, List.filled(each(0, 1), "x"))
  store_text(tab, :c4, whole_stroke_text(Note.c4.blank(), dug(5)), is_heard: false)
  tab.press("z")
  expect thickness(tab) == 93 and tab.is_disabled("Redo")
}
