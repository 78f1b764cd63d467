// What a reload keeps of the wood, its history and the pitch. Full histories are tried on the built
// page, in test/long_history.mjs.
import test_tabs { becomes_true, wait }
import ./helpers { shaved_at, tuned_by_advice }
import ./notes { Note }
import ./speaker { Speaker }
import ./visitor {
  SilentSpeaker, chosen_pitch, drawn_profile, open_page, point_under, press_keys, steps, stored_bar,
  thickness,
}

with test_tabs, Speaker = SilentSpeaker {}

test "a reload keeps the wood as it was last seen" {
  tab = open_page()
  for _ in 0..3 { tab.click("Take the suggested cut") }
  tab.click("Undo")
  tab.click(each("Take the suggested cut", "Undo", "Redo", "Fresh bar"))
  seen = drawn_profile(tab)
  tab.reload()
  expect drawn_profile(tab) == seen
}

test "a tuned bar that was swapped for a fresh one can be brought back after a reload" {
  set_time_limit(120s)
  tab = open_page()
  tab.click("Let the apprentice carve")
  expect becomes_true(20s, () => tab.is_visible("1 of 8 in tune"))
  tab.click("Fresh bar")
  tab.reload()
  expect tab.is_visible("0 of 8 in tune")
  tab.click("Undo")
  expect drawn_profile(tab) == tuned_by_advice(:c4) and tab.is_visible("1 of 8 in tune")
  tab.click("Undo")
  expect drawn_profile(tab) == Note.c4.blank() and tab.is_disabled("Undo")
}

test "Undo and Redo both go on after a reload, or in a new tab" {
  var tab = open_page()
  press_keys(tab, ["x", "x", "x", "ctrl+z"])
  if each(true, false) { tab.reload() } else { tab = open_page() }
  expect thickness(tab) == 96
  expect steps(tab, "Redo") == [95]
  expect steps(tab, "Undo") == [96, 97, 98]
}

test "a stroke that a reload cuts short is one step" {
  tab = open_page()
  tab.press("x")
  point_under(tab, 14)
  tab.pointer_down()
  wait(1s)
  tab.reload()
  tab.pointer_up()
  dug = thickness(tab)
  expect dug < 94
  tab.press("x")
  expect steps(tab, "Undo") == [dug, 97, 98]
}

test "a split outlasts a reload, and so do the shavings on both sides of it" {
  tab = open_page()
  for section in [10, 16] {
    point_under(tab, section)
    if section == 10 { tab.pointer_down() } else { tab.pointer_up() }
  }

  press_keys(tab, ["z", "ctrl+z"])
  tab.reload()
  press_keys(tab, ["ctrl+shift+z", "z"])
  expect drawn_profile(tab) == shaved_at(Note.c4.blank(), [10, 12])
  expect steps(tab, "Redo").size == 2
  expect drawn_profile(tab) == shaved_at(Note.c4.blank(), [10, 12, 14, 16])
}

test "the pitch outlasts a reload, and isn't a step in the history" {
  tab = open_page()
  press_keys(tab, ["x", "x", "x", "ctrl+z"])
  saved = stored_bar(tab, :c4)
  tab.click("443 Hz")
  expect stored_bar(tab, :c4) == saved
  tab.reload()
  expect chosen_pitch(tab) == "443 Hz" and thickness(tab) == 96
  expect steps(tab, "Redo") == [95] and steps(tab, "Undo") == [96, 97, 98]
  expect chosen_pitch(tab) == "443 Hz"
}

test "no pitch is saved for someone who never leaves 440" {
  tab = open_page()
  tab.press("x")
  tab.click("440 Hz")
  expect tab.stored_keys(:unsent) == ["marimba/C4"]
}
