import json
import test_tabs { BrowserTab, becomes_true, role, wait }
import ./helpers { even_bar, shaved_at, tuned_by_advice }
import ./speaker { Speaker }
import ./visitor {
  SilentSpeaker, click_under, drawn_profile, open_page, point_under, press_keys, store_bar,
  store_text,
}

with test_tabs, Speaker = SilentSpeaker {}

// Unlike a Profile, these may break the rules.
fn store_thicknesses(tab: BrowserTab, bar: Note, thicknesses: List<Int>) {
  store_text(tab, bar, json.fill(`{"profile": ?}`, thicknesses))
}

test "a reload keeps the wood as it was last seen" {
  tab = open_page()
  for _ in 0..3 { tab.click("Take the suggested cut") }
  tab.click("Undo")
  tab.click(each("Take the suggested cut", "Undo", "Redo", "Fresh bar"))
  seen = drawn_profile(tab)
  tab.reload()
  expect drawn_profile(tab) == seen
}

test "a saved bar that breaks the rules is replaced by a rough one" {
  tab = open_page()
  store_thicknesses(tab, :c4, each(List.filled(29, 29), List.filled(29, 101), List.filled(28, 50)))
  tab.reload()
  expect drawn_profile(tab) == Note.c4.blank()
}

test "one bad thickness makes just its own bar rough, and the limits aren't bad" {
  (thickness, is_kept) = each((30, true), (100, true), (29, false), (101, false))
  tab = open_page(woods: [even_bar(60)])
  store_thicknesses(tab, :d4, List.filled(28, 50) + [thickness])
  tab.reload()
  expect drawn_profile(tab) == even_bar(60)
  tab.click("D4")
  expect drawn_profile(tab)
    == if is_kept { even_bar(50)[..28] + [thickness] } else { Note.d4.blank() }
}

test "a set that an earlier version saved is read if it keeps the rules, and is never written" {
  (thickness, is_kept) =
    each(("30", true), ("100", true), ("29", false), ("101", false), ("50.5", false))
  (c4, d4) = (json.encode(List.filled(29, 60)), json.encode(List.filled(28, 50) + [77]))
  earlier = "\{\"bars\":\{\"C4\":{c4},\"D4\":{d4.replace("77", thickness)}}}"
  tab = open_page()
  tab.store(:local, "marimba", earlier)
  tab.reload()
  press_keys(tab, ["n", "x"])
  tab.click("Fresh bar")
  tab.reload()
  expect drawn_profile(tab) == if is_kept { even_bar(60) } else { Note.c4.blank() }
  tab.click("D4")
  expect drawn_profile(tab) == Note.d4.blank() and tab.stored(:local, "marimba") == earlier
}

test "two tabs keep each other's carving" {
  first = open_page()
  second = open_page()
  click_under(first, 5)
  second.click("D4")
  click_under(second, 9)
  expect first.is_enabled("Undo")
  second.click("C4")
  click_under(second, 20)
  expect drawn_profile(first) == shaved_at(Note.c4.blank(), [5, 20])
  first.click("Undo")
  expect drawn_profile(first) == shaved_at(Note.c4.blank(), [5])
  first.click("D4")
  expect drawn_profile(first) == shaved_at(Note.d4.blank(), [9])
}

test "a drag ends when another tab carves the same bar, and goes on if it's another bar" {
  (label, last_cut) = each(("C4", 20), ("D4", 12))
  first = open_page()
  second = open_page()
  second.click(label)
  point_under(first, 8)
  first.pointer_down()
  point_under(first, 10)
  click_under(second, 20)
  point_under(first, 12)
  first.pointer_up()
  expect drawn_profile(first) == shaved_at(Note.c4.blank(), [8, 10, last_cut])
}

test "the apprentice stops when another tab carves the same bar" {
  set_time_limit(120s)
  first = open_page()
  second = open_page()
  first.click("Let the apprentice carve")
  wait(300ms)
  by_apprentice = drawn_profile(second)
  second.press("x")
  left = drawn_profile(second)
  wait(1s)
  expect drawn_profile(first) == left and drawn_profile(second) == left
  expect first.is_visible("Let the apprentice carve")
  first.click("Undo")
  expect drawn_profile(first) == by_apprentice
  first.click("Undo")
  expect drawn_profile(first) == Note.c4.blank() and first.is_disabled("Undo")
}

test "two tabs' apprentices tune two bars at once, and each can be undone alone" {
  set_time_limit(120s)
  tabs = [open_page(), open_page()]
  tabs[1].click("D4")
  for tab in tabs { tab.click("Let the apprentice carve") }

  expect becomes_true(20s, () => tabs.all(tab => tab.is_visible("2 of 8 in tune")))
  tabs[0].click("Undo")
  expect drawn_profile(tabs[0]) == Note.c4.blank()
  expect drawn_profile(tabs[1]) == tuned_by_advice(:d4) and tabs[1].is_enabled("Undo")
}

test "carving and undo go on while the browser's storage is full" {
  tab = open_page()
  tab.set_storage_full(true)
  press_keys(tab, ["x", "right", "x", "x", "ctrl+z"])
  expect drawn_profile(tab) == shaved_at(Note.c4.blank(), [14, 15])
  expect tab.has_text(role(:alert), "couldn't be saved")
  tab.set_storage_full(false)
  press_keys(tab, ["n", "x"])
  expect tab.count(role(:alert), showing: "couldn't be saved") == 0
  tab.reload()
  expect drawn_profile(tab) == shaved_at(Note.c4.blank(), [14, 15])
}

test "wood that couldn't be saved outlasts another tab's work on another bar" {
  first = open_page()
  second = open_page()
  first.set_storage_full(true)
  first.press("x")
  first.set_storage_full(false)
  press_keys(second, ["n", "x"])
  expect drawn_profile(first) == shaved_at(Note.c4.blank(), [14]) and first.is_enabled("Undo")
}

test "a change doesn't erase another tab's work that this one hasn't heard of" {
  tab = open_page()
  press_keys(tab, ["x", "x", "ctrl+z"])
  theirs = shaved_at(Note.c4.blank(), [14, 3, 3])
  store_bar(tab, :c4, theirs, is_heard: false)
  tab.click(each("Undo", "Redo", "Take the suggested cut"))
  expect drawn_profile(tab) == theirs
  tab.reload()
  expect drawn_profile(tab) == theirs
}

test "a save keeps another bar that this tab hasn't heard of" {
  tab = open_page()
  tab.click("D4")
  theirs = shaved_at(Note.c4.blank(), [3])
  store_bar(tab, :c4, theirs, is_heard: false)
  tab.press("x")
  expect drawn_profile(tab) == shaved_at(Note.d4.blank(), [14]) and tab.is_enabled("Undo")
  tab.click("C4")
  expect drawn_profile(tab) == theirs
}
