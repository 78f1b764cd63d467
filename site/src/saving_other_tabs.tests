// What a tab does about another tab's work and its choice of pitch. How those call Back on course
// off is in back_on_course.tests.
import random
import test_tabs { becomes_true, css, wait }
import ./helpers { dug, even_bar, shaved_at, tuned_by_advice }
import ./notes { Note }
import ./saving_helpers { Entry, c4_text, deliver, expect_shavings, shave }
import ./speaker { Speaker }
import ./visitor {
  SilentSpeaker, chosen_pitch, click_under, drawn_profile, hold_to_minimum, open_page, point_under,
  press_keys, saved_text, steps, store_bar, store_pitch, store_text, stored_pitch, thickness,
  whole_stroke_text,
}

with test_tabs, Speaker = SilentSpeaker {}

test "two tabs keep each other's carving" {
  first = open_page()
  second = open_page()
  click_under(first, 5)
  second.click("D4")
  click_under(second, 9)
  expect first.is_enabled("Undo")
  second.click("C4")
  click_under(second, 20)
  expect drawn_profile(first) == shaved_at(Note.c4.blank(), [5, 20])
  first.click("Undo")
  expect drawn_profile(first) == shaved_at(Note.c4.blank(), [5])
  first.click("D4")
  expect drawn_profile(first) == shaved_at(Note.d4.blank(), [9])
}

test "Undo takes back the latest stroke, whichever tab made it" {
  tabs = [open_page(), open_page()]
  for (i, key, left) in [
    (0, "x", 97), (0, "x", 96), (1, "x", 95), (0, "ctrl+z", 96), (1, "ctrl+shift+z", 95),
  ] {
    tabs[i].press(key)
    expect tabs.all(tab => thickness(tab) == left)
  }
}

test "another tab can put back a shaving of this one's stroke" {
  set_time_limit(480s)
  tabs = [open_page(), open_page()]
  hold_to_minimum(tabs[0])
  tabs[0].pointer_up()
  tabs[1].press("z")
  expect tabs.all(tab => thickness(tab) == 31 and tab.is_enabled("Redo"))
  tabs[0].press("x")
  expect tabs.all(tab => thickness(tab) == 30 and tab.is_disabled("Redo"))
  expect steps(tabs[0], "Undo") == [31, 98]
}

test "a drag ends when another tab carves the same bar, and goes on if it's another bar" {
  (label, last_cut) = each(("C4", 20), ("D4", 12))
  first = open_page()
  second = open_page()
  second.click(label)
  point_under(first, 8)
  first.pointer_down()
  point_under(first, 10)
  click_under(second, 20)
  point_under(first, 12)
  first.pointer_up()
  expect drawn_profile(first) == shaved_at(Note.c4.blank(), [8, 10, last_cut])
}

test "the apprentice stops when another tab carves the same bar" {
  set_time_limit(120s)
  first = open_page()
  second = open_page()
  first.click("Let the apprentice carve")
  wait(300ms)
  by_apprentice = drawn_profile(second)
  second.press("x")
  left = drawn_profile(second)
  wait(1s)
  expect drawn_profile(first) == left and drawn_profile(second) == left
  expect first.is_visible("Let the apprentice carve")
  first.click("Undo")
  expect drawn_profile(first) == by_apprentice
  first.click("Undo")
  expect drawn_profile(first) == Note.c4.blank() and first.is_disabled("Undo")
}

test "two tabs' apprentices tune two bars at once, and each can be undone alone" {
  set_time_limit(120s)
  tabs = [open_page(), open_page()]
  tabs[1].click("D4")
  for tab in tabs { tab.click("Let the apprentice carve") }

  expect becomes_true(20s, () => tabs.all(tab => tab.is_visible("2 of 8 in tune")))
  tabs[0].click("Undo")
  expect drawn_profile(tabs[0]) == Note.c4.blank()
  expect drawn_profile(tabs[1]) == tuned_by_advice(:d4) and tabs[1].is_enabled("Undo")
}

test "another tab follows the pitch" {
  (first, second) = (open_page(), open_page())
  first.click("442 Hz")
  expect chosen_pitch(second) == "442 Hz" and second.texts(css(".goal"))[0] == "Goal 263 Hz"
}

test "a new pitch stops the apprentices of both tabs, and each turn is one step" {
  set_time_limit(120s)
  tabs = [open_page(), open_page()]
  tabs[1].press("n")
  for tab in tabs { tab.click("Let the apprentice carve") }
  wait(300ms)
  tabs[1].click("443 Hz")
  left = tabs.map(tab => drawn_profile(tab))
  wait(1s)
  for i, tab in tabs {
    expect chosen_pitch(tab) == "443 Hz" and drawn_profile(tab) == left[i]
    tab.click("Undo")
    expect drawn_profile(tab) == Note.all[i].blank() and tab.is_disabled("Undo")
  }
}

// From here on, a tab hears of the other's save late, or not at all, as one that was frozen would.

test "a change doesn't erase another tab's work that this one hasn't heard of" {
  tab = open_page()
  press_keys(tab, ["x", "x", "ctrl+z"])
  theirs = shaved_at(Note.c4.blank(), [14, 3, 3])
  store_bar(tab, :c4, theirs, is_heard: false)
  tab.click(each("Undo", "Redo", "Take the suggested cut"))
  expect drawn_profile(tab) == theirs
  tab.reload()
  expect drawn_profile(tab) == theirs
}

test "a save keeps another bar that this tab hasn't heard of" {
  tab = open_page()
  tab.click("D4")
  theirs = shaved_at(Note.c4.blank(), [3])
  store_bar(tab, :c4, theirs, is_heard: false)
  tab.press("x")
  expect drawn_profile(tab) == shaved_at(Note.d4.blank(), [14]) and tab.is_enabled("Undo")
  tab.click("C4")
  expect drawn_profile(tab) == theirs
}

test "a tab that learns of work as Undo or Redo is pressed only shows it, even on the same wood" {
  (cuts, shown, earlier) = each((4, 95, [96, 97, 98][..]), (2, 97, [98][..]))
  tab = open_page()
  press_keys(tab, ["x", "x", "ctrl+z"])
  other = open_page(browser: "other")
  press_keys(other, List.filled(cuts + 1, "x") + ["ctrl+z", "ctrl+z"])
  store_text(tab, :c4, c4_text(other), is_heard: false)
  tab.click(each("Undo", "Redo"))
  expect thickness(tab) == shown
  expect steps(tab, "Redo") == [shown - 1, shown - 2]
  expect steps(tab, "Undo")[2..] == earlier
}

test "a tab that learns of work as a shaving is put back only shows it" {
  tab = open_page()
  press_keys(tab, List.filled(each(0, 1), "x"))
  store_text(tab, :c4, whole_stroke_text(Note.c4.blank(), dug(5)), is_heard: false)
  tab.press("z")
  expect thickness(tab) == 93 and tab.is_disabled("Redo")
}

test "Undo goes ahead if the work that it learns of is on another bar" {
  tab = open_page()
  tab.press("x")
  store_text(tab, :d4, saved_text(even_bar(60)), is_heard: false)
  expect steps(tab, "Undo") == [98]
}

test "a tab that learns of a pitch as it works takes no cut, but does undo" {
  (key, shavings) = each(("c", 1), ("x", 1), ("ctrl+z", 0))
  tab = open_page()
  tab.press("x")
  store_pitch(tab, "443", is_heard: false)
  tab.press(key)
  expect chosen_pitch(tab) == "443 Hz" and stored_pitch(tab) == "443"
  expect drawn_profile(tab) == dug(shavings)
}

test "a choice of pitch replaces an earlier one that this tab hasn't heard of" {
  hertz = each("440", "442", "443")
  tab = open_page()
  store_pitch(tab, "443", is_heard: false)
  tab.click("{hertz} Hz")
  tab.press("x")
  expect chosen_pitch(tab) == "{hertz} Hz" and stored_pitch(tab) == hertz and thickness(tab) == 97
}

// A real tab's writes take a few milliseconds to reach another. Here the tabs are in different
// browsers, so that the test can choose when they arrive.
test "a cut outlasts another tab's save at the same moment" {
  mine = open_page()
  _ = shave(mine, :c4)
  deliver(mine, shave(open_page(browser: "other"), :d4))
  expect_shavings(mine, :c4, 1)
}

test "tabs that carve different bars keep all their wood and history, however late each hears" {
  set_time_limit(120s)
  seed = each(0..8)
  var dice = random.new(seed)
  tabs = [open_page(), open_page(browser: "other")]
  bars = [Note.all[seed], Note.all[(seed + 1 + dice.below(7)) % 8]]
  var cuts = [0, 0], unheard = [List<Entry>(), List<Entry>()]
  for _ in 0..8 {
    i = dice.below(2)
    unheard[i] += shave(tabs[i], bars[i])
    cuts[i] += 1
    if dice.below(3) == 0 { deliver(tabs[1 - i], replace(edit unheard[i], [])) }
  }

  for i, tab in tabs {
    deliver(tab, unheard[1 - i])
    tab.click(bars[i].label)
    for _ in 0..cuts[i] { tab.click("Undo") }
    expect_shavings(tab, bars[i], 0)
    for _ in 0..cuts[i] { tab.click("Redo") }
    tab.reload()
    for j, bar in bars { expect_shavings(tab, bar, cuts[j]) }
  }
}
