// Undo and Redo through reloads, other tabs and damaged saves. Full histories, and a storage that's
// nearly full, are tried on the built page, in test/long_history.mjs and test/storage.mjs.
import test_tabs { BrowserTab, becomes_true, role, wait }
import ./helpers { even_bar, tuned_by_advice }
import ./notes { Note }
import ./speaker { Speaker }
import ./visitor {
  SilentSpeaker, drawn_profile, open_page, point_under, press_keys, saved_text, steps, store_text,
  stored_bar, thickness,
}

with test_tabs, Speaker = SilentSpeaker {}

const undo = "ctrl+z"
const redo = "ctrl+shift+z"

fn c4_text(tab: BrowserTab) -> Text { stored_bar(tab, :c4) else panic("C4 has no save") }

// C4's save, with the first thickness in its history changed to 29.
fn with_thin_step(tab: BrowserTab) -> Text {
  c4_text(tab).replace("[[{Note.c4.blank()[0]},", "[[29,")
}

test "a tuned bar that was swapped for a fresh one can be brought back after a reload" {
  set_time_limit(120s)
  tab = open_page()
  tab.click("Let the apprentice carve")
  expect becomes_true(20s, () => tab.is_visible("1 of 8 in tune"))
  tab.click("Fresh bar")
  tab.reload()
  expect tab.is_visible("0 of 8 in tune")
  tab.click("Undo")
  expect drawn_profile(tab) == tuned_by_advice(:c4) and tab.is_visible("1 of 8 in tune")
  tab.click("Undo")
  expect drawn_profile(tab) == Note.c4.blank() and tab.is_disabled("Undo")
}

test "Undo and Redo both go on after a reload, or in a new tab" {
  var tab = open_page()
  press_keys(tab, ["x", "x", "x", undo])
  if each(true, false) { tab.reload() } else { tab = open_page() }
  expect thickness(tab) == 96
  expect steps(tab, "Redo") == [95]
  expect steps(tab, "Undo") == [96, 97, 98]
}

test "a stroke that a reload cuts short is one step" {
  tab = open_page()
  tab.press("x")
  point_under(tab, 14)
  tab.pointer_down()
  wait(1s)
  tab.reload()
  tab.pointer_up()
  dug = thickness(tab)
  expect dug < 94
  tab.press("x")
  expect steps(tab, "Undo") == [dug, 97, 98]
}

test "Undo takes back the latest stroke, whichever tab made it" {
  tabs = [open_page(), open_page()]
  for (i, key, left) in [(0, "x", 97), (0, "x", 96), (1, "x", 95), (0, undo, 96), (1, redo, 95)] {
    tabs[i].press(key)
    expect tabs.all(tab => thickness(tab) == left)
  }
}

test "a tab that learns of work as Undo or Redo is pressed only shows it, even on the same wood" {
  (cuts, shown, earlier) = each((4, 95, [96, 97, 98][..]), (2, 97, [98][..]))
  tab = open_page()
  press_keys(tab, ["x", "x", undo])
  other = open_page(browser: "other")
  press_keys(other, List.filled(cuts + 1, "x") + [undo, undo])
  store_text(tab, :c4, c4_text(other), is_heard: false)
  tab.click(each("Undo", "Redo"))
  expect thickness(tab) == shown
  expect steps(tab, "Redo") == [shown - 1, shown - 2]
  expect steps(tab, "Undo")[2..] == earlier
}

test "Undo goes ahead if the work that it learns of is on another bar" {
  tab = open_page()
  tab.press("x")
  store_text(tab, :d4, saved_text(even_bar(60)), is_heard: false)
  expect steps(tab, "Undo") == [98]
}

test "a history that's too thin anywhere is dropped, and costs no wood and no other history" {
  closed = open_page()
  press_keys(closed, ["x", "x", "n", "x", "x"])
  store_text(closed, :c4, with_thin_step(closed), is_heard: false)
  closed.close()
  tab = open_page()
  expect thickness(tab) == 96 and tab.is_disabled("Undo") and tab.is_disabled("Redo")
  tab.press("n")
  expect thickness(tab) == 96 and steps(tab, "Undo") == [97, 98]
}

test "an open tab keeps its history if the saved one goes bad, and saves it again" {
  tab = open_page()
  press_keys(tab, ["x", "x", undo])
  good = c4_text(tab)
  bad = each(with_thin_step(tab), good.first_bytes(good.size - 9), saved_text(drawn_profile(tab)))
  store_text(tab, :c4, bad, is_heard: each(true, false))
  press_keys(tab, ["n", "x", "b"])
  expect c4_text(tab) == good
  expect steps(tab, "Redo") == [96] and steps(tab, "Undo") == [97, 98]
}

test "other wood that comes with no good history isn't given this tab's" {
  tab = open_page()
  press_keys(tab, ["x", "x", undo])
  other = open_page(browser: "other")
  for _ in 0..4 { other.press("x") }
  store_text(tab, :c4, each(with_thin_step(other), saved_text(drawn_profile(other))))
  expect thickness(tab) == 94 and tab.is_disabled("Undo") and tab.is_disabled("Redo")
}

test "wood that couldn't be saved outlasts a change to the older wood's saved history" {
  tab = open_page()
  tab.press("x")
  tab.set_storage_full(true)
  tab.press("x")
  tab.set_storage_full(false)

  // A step can begin with any wood if it has no shavings to add up.
  other_history = with_thin_step(tab).replace("[[29,", "[[50,").replace("[[14]]", "[null]")
  store_text(tab, :c4, each(with_thin_step(tab), other_history))
  expect thickness(tab) == 96 and steps(tab, "Undo") == [97, 98]
}

test "the notice of a failed save goes once Undo is back at the saved wood" {
  tab = open_page()
  tab.set_storage_full(true)
  tab.press("x")
  expect tab.has_text(role(:alert), "couldn't be saved")
  tab.press(undo)
  expect tab.count(role(:alert), showing: "couldn't be saved") == 0
}
