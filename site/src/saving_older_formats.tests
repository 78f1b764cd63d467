// Saves from before each bar had a key of its own, and from before a stroke's shavings were kept.
import json
import test_tabs
import ./helpers { dug, even_bar }
import ./notes { Note }
import ./speaker { Speaker }
import ./visitor {
  SilentSpeaker, drawn_profile, open_page, press_keys, steps, store_text, stored_bar, thickness,
  whole_stroke_text,
}

with test_tabs, Speaker = SilentSpeaker {}

test "a set that was saved under one key is read if it keeps the rules, and is never written" {
  (thickness, is_kept) =
    each(("30", true), ("100", true), ("29", false), ("101", false), ("50.5", false))
  (c4, d4) = (json.encode(List.filled(29, 60)), json.encode(List.filled(28, 50) + [77]))
  earlier = "\{\"bars\":\{\"C4\":{c4},\"D4\":{d4.replace("77", thickness)}}}"
  tab = open_page()
  tab.store(:local, "marimba", earlier)
  tab.reload()
  press_keys(tab, ["n", "x"])
  tab.click("Fresh bar")
  tab.reload()
  expect drawn_profile(tab) == if is_kept { even_bar(60) } else { Note.c4.blank() }
  tab.click("D4")
  expect drawn_profile(tab) == Note.d4.blank() and tab.stored(:local, "marimba") == earlier
}

test "a stroke that was saved without its shavings is put back whole" {
  tab = open_page()
  store_text(tab, :c4, whole_stroke_text(Note.c4.blank(), dug(68)))
  tab.reload()
  tab.press("z")
  expect thickness(tab) == 98
  tab.reload()
  expect steps(tab, "Redo") == [30]
}

test "a save that has no shavings isn't rewritten until its bar changes" {
  tab = open_page()
  earlier = whole_stroke_text(Note.c4.blank(), dug(68))
  store_text(tab, :c4, earlier)
  press_keys(tab, ["n", "x"])
  expect stored_bar(tab, :c4) == earlier
}
