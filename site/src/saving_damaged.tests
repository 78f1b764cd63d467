// Saves that have been spoiled or removed, before the page opens or under an open tab.
import json
import test_tabs { BrowserTab }
import ./helpers { even_bar }
import ./notes { Note }
import ./saving_helpers { Entry, c4_text, deliver, entries, expect_shavings, shave, with_thin_step }
import ./speaker { Speaker }
import ./visitor {
  SilentSpeaker, chosen_pitch, drawn_profile, open_page, press_keys, saved_text, steps, store_pitch,
  store_text, thickness,
}

with test_tabs, Speaker = SilentSpeaker {}

// Unlike a Profile, these may break the rules.
fn store_thicknesses(tab: BrowserTab, bar: Note, thicknesses: List<Int>) {
  store_text(tab, bar, json.fill(`{"profile": ?}`, thicknesses))
}

test "a saved bar that breaks the rules is replaced by a rough one" {
  tab = open_page()
  store_thicknesses(tab, :c4, each(List.filled(29, 29), List.filled(29, 101), List.filled(28, 50)))
  tab.reload()
  expect drawn_profile(tab) == Note.c4.blank()
}

test "one bad thickness makes just its own bar rough, and the limits aren't bad" {
  (thickness, is_kept) = each((30, true), (100, true), (29, false), (101, false))
  tab = open_page(woods: [even_bar(60)])
  store_thicknesses(tab, :d4, List.filled(28, 50) + [thickness])
  tab.reload()
  expect drawn_profile(tab) == even_bar(60)
  tab.click("D4")
  expect drawn_profile(tab)
    == if is_kept { even_bar(50)[..28] + [thickness] } else { Note.d4.blank() }
}

test "one bad number in one saved bar doesn't cost the others" {
  tab = open_page()
  _ = shave(tab, :c4)
  latest = shave(tab, :d4)[0]
  (head, tail) = latest.text.cut(']')
  deliver(tab, [Entry { ..latest, text: "{head}.5]{tail else ""}" }])
  tab.reload()
  expect_shavings(tab, :c4, 1)
  expect_shavings(tab, :d4, 0)
}

test "a history that's too thin anywhere is dropped, and costs no wood and no other history" {
  closed = open_page()
  press_keys(closed, ["x", "x", "n", "x", "x"])
  store_text(closed, :c4, with_thin_step(closed), is_heard: false)
  closed.close()
  tab = open_page()
  expect thickness(tab) == 96 and tab.is_disabled("Undo") and tab.is_disabled("Redo")
  tab.press("n")
  expect thickness(tab) == 96 and steps(tab, "Undo") == [97, 98]
}

test "another tab's wood that has no good history isn't given this tab's" {
  tab = open_page()
  press_keys(tab, ["x", "x", "ctrl+z"])
  other = open_page(browser: "other")
  for _ in 0..4 { other.press("x") }
  store_text(tab, :c4, each(with_thin_step(other), saved_text(drawn_profile(other))))
  expect thickness(tab) == 94 and tab.is_disabled("Undo") and tab.is_disabled("Redo")
}

test "an open tab keeps its history if the saved one goes bad, and saves it again" {
  tab = open_page()
  press_keys(tab, ["x", "x", "ctrl+z"])
  good = c4_text(tab)
  bad = each(with_thin_step(tab), good.first_bytes(good.size - 9), saved_text(drawn_profile(tab)))
  store_text(tab, :c4, bad, is_heard: each(true, false))
  press_keys(tab, ["n", "x", "b"])
  expect c4_text(tab) == good
  expect steps(tab, "Redo") == [96] and steps(tab, "Undo") == [97, 98]
}

test "an open tab keeps its wood and history whatever happens to a save, and saves them again" {
  set_time_limit(120s)
  tab = open_page()
  for bar in [Note.c4, Note.c5] { _ = shave(tab, bar) }
  entry = each(entries(tab))
  damaged: List<Text?> = [
    none,
    "",
    "null",
    entry.text.first_bytes(entry.text.size / 2),
    entry.text.replace("[", "[50,"),
    entry.text.replace("99", "29"),
    entry.text.replace("99", "101"),
  ]
  tab.store(entry.area, entry.name, each(damaged), is_heard: each(true, false))
  _ = shave(tab, :g4)
  for bar in [Note.c4, Note.c5] {
    expect_shavings(tab, bar, 1)
    expect tab.is_enabled("Undo")
  }

  tab.reload()
  for bar in [Note.c4, Note.g4, Note.c5] { expect_shavings(tab, bar, 1) }
}

test "a bad saved pitch leaves open tabs alone, opens as 440, and costs no wood" {
  set_time_limit(120s)
  (first, second) = (open_page(), open_page())
  first.press("x")
  first.click("442 Hz")
  bad: List<Text?> = ["441", "nonsense", "", "4420", "442.5", none]
  store_pitch(first, each(bad))
  expect chosen_pitch(first) == "442 Hz" and chosen_pitch(second) == "442 Hz"
  first.reload()
  expect chosen_pitch(first) == "440 Hz" and thickness(first) == 97
  expect steps(first, "Undo") == [98]
}
