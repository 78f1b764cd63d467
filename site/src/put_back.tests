// Put back a shaving, on the page.
import test_tabs { becomes_true, wait }
import ./helpers { dug, tuned_by_advice }
import ./notes { Note }
import ./speaker { Speaker }
import ./visitor { SilentSpeaker, drawn_profile, open_page, outlook, short_by, stored_bar }

with test_tabs, Speaker = SilentSpeaker {}

const put_back = "Put back a shaving"

test "there's no shaving to put back on a fresh bar, even one that can be undone" {
  tab = open_page()
  expect tab.is_disabled(put_back)
  tab.press("c")
  expect tab.is_enabled(put_back)
  tab.click("Fresh bar")
  saved = stored_bar(tab, :c4)
  tab.press("z")
  expect tab.is_disabled(put_back) and tab.is_enabled("Undo")
  expect drawn_profile(tab) == Note.c4.blank() and stored_bar(tab, :c4) == saved
}

test "the apprentice's last shaving can be put back, which splits its turn in two" {
  set_time_limit(120s)
  tab = open_page()
  tab.click("Let the apprentice carve")
  expect becomes_true(20s, () => tab.is_visible("1 of 8 in tune"))
  tab.press("z")
  expect outlook(tab) == "On course: 1 cut to go" and tab.is_visible("0 of 8 in tune")
  tab.click("Undo")
  expect drawn_profile(tab) == Note.c4.blank()
  tab.click("Redo")
  expect outlook(tab) == "On course: 1 cut to go"
  tab.click("Redo")
  expect drawn_profile(tab) == tuned_by_advice(:c4) and tab.is_disabled("Redo")
}

test "putting back a shaving stops the apprentice" {
  tab = open_page()
  tab.click("Let the apprentice carve")
  wait(300ms)
  tab.click(put_back)
  left = drawn_profile(tab)
  wait(1s)
  expect drawn_profile(tab) == left and left != Note.c4.blank()
  expect tab.is_visible("Let the apprentice carve")
}

test "carved wood with no history has no shaving to put back" {
  tab = open_page(woods: [dug(68)])
  tab.press("z")
  expect tab.is_disabled(put_back) and outlook(tab) == short_by("255 cents")
}
