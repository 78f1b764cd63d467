// Wood and pitches that the browser refuses to save. A storage that has room for the wood alone is
// tried on the built page, in test/storage_faults.mjs.
import test_tabs { role }
import ./helpers { shaved_at }
import ./notes { Note }
import ./saving_helpers { with_thin_step }
import ./speaker { Speaker }
import ./visitor {
  SilentSpeaker, chosen_pitch, drawn_profile, open_page, press_keys, steps, store_text, thickness,
}

with test_tabs, Speaker = SilentSpeaker {}

test "carving and undo go on while the browser's storage is full" {
  tab = open_page()
  tab.set_storage_full(true)
  press_keys(tab, ["x", "right", "x", "x", "ctrl+z"])
  expect drawn_profile(tab) == shaved_at(Note.c4.blank(), [14, 15])
  expect tab.has_text(role(:alert), "couldn't be saved")
  tab.set_storage_full(false)
  press_keys(tab, ["n", "x"])
  expect tab.count(role(:alert), showing: "couldn't be saved") == 0
  tab.reload()
  expect drawn_profile(tab) == shaved_at(Note.c4.blank(), [14, 15])
}

test "the notice of a failed save goes once Undo is back at the saved wood" {
  tab = open_page()
  tab.set_storage_full(true)
  tab.press("x")
  expect tab.has_text(role(:alert), "couldn't be saved")
  tab.press("ctrl+z")
  expect tab.count(role(:alert), showing: "couldn't be saved") == 0
}

test "wood that couldn't be saved outlasts another tab's work on another bar" {
  first = open_page()
  second = open_page()
  first.set_storage_full(true)
  first.press("x")
  first.set_storage_full(false)
  press_keys(second, ["n", "x"])
  expect drawn_profile(first) == shaved_at(Note.c4.blank(), [14]) and first.is_enabled("Undo")
}

test "wood that couldn't be saved outlasts a change to the older wood's saved history" {
  tab = open_page()
  tab.press("x")
  tab.set_storage_full(true)
  tab.press("x")
  tab.set_storage_full(false)

  // A step can begin with any wood if it has no shavings to add up.
  other_history = with_thin_step(tab).replace("[[29,", "[[50,").replace("[[14]]", "[null]")
  store_text(tab, :c4, each(with_thin_step(tab), other_history))
  expect thickness(tab) == 96 and steps(tab, "Undo") == [97, 98]
}

test "a pitch that can't be saved holds through carving, until a reload or another tab's choice" {
  (tab, other) = (open_page(), open_page())
  tab.click("442 Hz")
  tab.set_storage_full(true)
  tab.click("443 Hz")
  expect tab.count(role(:alert), showing: "couldn't be saved") == 0
  tab.set_storage_full(false)
  for carver in [tab, other] { carver.press("x") }
  expect chosen_pitch(tab) == "443 Hz" and chosen_pitch(other) == "442 Hz" and thickness(tab) == 96
  if each(true, false) {
    tab.reload()
    expect chosen_pitch(tab) == "442 Hz"
  } else {
    other.click("440 Hz")
    expect chosen_pitch(tab) == "440 Hz"
  }
}
