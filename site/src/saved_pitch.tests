// The concert pitch through reloads, other tabs, damaged saves and a full storage.
import test_tabs { css, role, wait }
import ./helpers { dug }
import ./notes { Note }
import ./speaker { Speaker }
import ./visitor {
  SilentSpeaker, chosen_pitch, drawn_profile, open_page, press_keys, steps, store_pitch, stored_bar,
  stored_pitch, thickness,
}

with test_tabs, Speaker = SilentSpeaker {}

test "the pitch outlasts a reload, and isn't a step in the history" {
  tab = open_page()
  press_keys(tab, ["x", "x", "x", "ctrl+z"])
  saved = stored_bar(tab, :c4)
  tab.click("443 Hz")
  expect stored_bar(tab, :c4) == saved
  tab.reload()
  expect chosen_pitch(tab) == "443 Hz" and thickness(tab) == 96
  expect steps(tab, "Redo") == [95] and steps(tab, "Undo") == [96, 97, 98]
  expect chosen_pitch(tab) == "443 Hz"
}

test "nothing more is saved for someone who never leaves 440" {
  tab = open_page()
  tab.press("x")
  tab.click("440 Hz")
  expect tab.stored_keys(:unsent) == ["marimba/C4"]
}

test "another tab follows the pitch, and a bad save opens at 440 and costs no wood" {
  set_time_limit(120s)
  (first, second) = (open_page(), open_page())
  first.press("x")
  first.click("442 Hz")
  expect chosen_pitch(second) == "442 Hz" and second.texts(css(".goal"))[0] == "Goal 263 Hz"
  bad: List<Text?> = ["441", "nonsense", "", "4420", "442.5", none]
  store_pitch(first, each(bad))
  expect chosen_pitch(first) == "442 Hz" and chosen_pitch(second) == "442 Hz"
  first.reload()
  expect chosen_pitch(first) == "440 Hz" and thickness(first) == 97
  expect steps(first, "Undo") == [98]
}

test "a new pitch stops the apprentices of both tabs, and each turn is one step" {
  set_time_limit(120s)
  tabs = [open_page(), open_page()]
  tabs[1].press("n")
  for tab in tabs { tab.click("Let the apprentice carve") }
  wait(300ms)
  tabs[1].click("443 Hz")
  left = tabs.map(tab => drawn_profile(tab))
  wait(1s)
  for i, tab in tabs {
    expect chosen_pitch(tab) == "443 Hz" and drawn_profile(tab) == left[i]
    tab.click("Undo")
    expect drawn_profile(tab) == Note.all[i].blank() and tab.is_disabled("Undo")
  }
}

test "a tab that learns of a pitch as it works takes no cut, but does undo" {
  (key, shavings) = each(("c", 1), ("x", 1), ("ctrl+z", 0))
  tab = open_page()
  tab.press("x")
  store_pitch(tab, "443", is_heard: false)
  tab.press(key)
  expect chosen_pitch(tab) == "443 Hz" and stored_pitch(tab) == "443"
  expect drawn_profile(tab) == dug(shavings)
}

test "a choice replaces an earlier one that this tab hasn't heard of" {
  hertz = each("440", "442", "443")
  tab = open_page()
  store_pitch(tab, "443", is_heard: false)
  tab.click("{hertz} Hz")
  tab.press("x")
  expect chosen_pitch(tab) == "{hertz} Hz" and stored_pitch(tab) == hertz and thickness(tab) == 97
}

test "a pitch that can't be saved holds through carving, until a reload or another tab's choice" {
  (tab, other) = (open_page(), open_page())
  tab.click("442 Hz")
  tab.set_storage_full(true)
  tab.click("443 Hz")
  expect tab.count(role(:alert), showing: "couldn't be saved") == 0
  tab.set_storage_full(false)
  for carver in [tab, other] { carver.press("x") }
  expect chosen_pitch(tab) == "443 Hz" and chosen_pitch(other) == "442 Hz" and thickness(tab) == 96
  if each(true, false) {
    tab.reload()
    expect chosen_pitch(tab) == "442 Hz"
  } else {
    other.click("440 Hz")
    expect chosen_pitch(tab) == "440 Hz"
  }
}
