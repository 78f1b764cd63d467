// Back on course, on the page.
import test_tabs { BrowserTab, becomes_true, css, wait }
import ./carving { Carving }
import ./helpers { dug, shaved_at, tuned_by_advice }
import ./notes { Note }
import ./saves
import ./speaker { Speaker }
import ./visitor {
  SilentSpeaker, drag_to_and_fro, drawn_profile, hold_to_minimum, open_page, outlook, outlook_now,
  press_keys, saved_text, short_by, steps, store_bar, store_pitch, store_text, stored_bar,
  thickness, whole_stroke_text,
}

with test_tabs, Speaker = SilentSpeaker {}

const back = "Back on course"

fn report(tab: BrowserTab) -> Text { tab.texts(css("#search")).join("") }

fn final_report(tab: BrowserTab) -> Text {
  expect becomes_true(10s, () => not report(tab).starts_with("Looking back"))
  report(tab)
}

// C4's save after strokes of this many shavings at its middle.
fn dug_text(strokes: [Int]) -> Text {
  var bar = Carving(Note.c4.blank())
  for shavings in strokes {
    for _ in 0..shavings { expect bar.shave(14) }
    bar.end_stroke()
  }

  saves.encode(saves.of(bar))
}

// Gives C4 this save, and waits until Back on course can be pressed.
fn go_off_course(tab: BrowserTab, text: Str) {
  store_text(tab, :c4, text)
  expect outlook(tab).starts_with("Off course")
}

test "it does nothing on course, or before the outlook is known" {
  tab = open_page()
  expect outlook(tab) == "On course: 77 cuts to go" and tab.is_disabled(back)
  tab.press("m")
  store_text(tab, :c4, dug_text([62]))
  expect outlook_now(tab) == "Looking ahead…" and tab.is_disabled(back)
  tab.press("m")
  wait(3s)
  expect thickness(tab) == 36 and report(tab) == "" and tab.is_enabled(back)
}

test "after a reload, it splits a hold at the latest wood that's on course" {
  set_time_limit(300s)
  tab = open_page()
  hold_to_minimum(tab)
  tab.pointer_up()
  expect outlook(tab) == short_by("255 cents")
  tab.reload()
  expect outlook(tab) == short_by("255 cents")
  tab.click(back)
  expect final_report(tab) == "Put back 7 shavings." and thickness(tab) == 37
  expect outlook_now(tab) == "On course: 49 cuts to go"
  expect steps(tab, "Undo") == [98] and report(tab) == ""
  expect steps(tab, "Redo") == [37, 30]
}

test "a drag that left its course and rejoined it keeps all but its last four shavings" {
  set_time_limit(300s)
  tab = open_page()
  drag_to_and_fro(tab)
  expect thickness(tab) == 38 and outlook(tab) == short_by("8 cents")
  tab.press("m")
  expect final_report(tab) == "Put back 4 shavings."
  expect thickness(tab) == 42 and outlook(tab) == "On course: 35 cuts to go"
  for expected in [
    (43, "On course: 36 cuts to go"),
    (44, short_by("1 cent")),
    (45, short_by("1 cent")),
    (46, "On course: 41 cuts to go"),
  ] {
    tab.press("z")
    expect thickness(tab) == expected.0 and outlook(tab) == expected.1
  }

  expect steps(tab, "Redo") == [45, 44, 43, 42, 38]
}

test "the strokes that it passes become steps to redo, in both tabs" {
  set_time_limit(120s)
  (strokes, redone) = each(([60, 2, 1, 2][..], [36, 35, 33][..]), ([61, 4][..], [33][..]))
  tab = open_page()
  go_off_course(tab, dug_text(strokes))
  other = open_page()
  tab.click(back)
  expect final_report(tab) == "Put back 4 shavings." and thickness(other) == 37
  expect steps(other, "Redo") == redone and report(tab) == ""
}

test "wood that's in tune counts as on course" {
  tuned = tuned_by_advice(:c4)
  tab = open_page()
  go_off_course(tab, whole_stroke_text(tuned, shaved_at(tuned, List.filled(10, 14))))
  tab.press("m")
  expect final_report(tab) == "Put back 1 shaving." and tab.is_visible("1 of 8 in tune")
}

test "a stroke that was saved without its shavings counts as one shaving" {
  tab = open_page()
  go_off_course(tab, whole_stroke_text(Note.c4.blank(), dug(68)))
  tab.click(back)
  expect final_report(tab) == "Put back 1 shaving." and thickness(tab) == 98
  expect steps(tab, "Redo") == [30]
}

test "with nothing on course in the history, it says so and changes nothing" {
  text = each(saved_text(dug(68)), whole_stroke_text(dug(66), dug(68)))
  tab = open_page()
  go_off_course(tab, text)
  tab.click(back)
  expect final_report(tab) == "Nothing in this bar's history is on course. Try Fresh bar."
  expect thickness(tab) == 30 and tab.is_disabled("Redo") and stored_bar(tab, :c4) == text
}

test "while it looks, it shows its progress and leaves the wood alone" {
  set_time_limit(120s)
  text = dug_text([64])
  tab = open_page()
  go_off_course(tab, text)
  tab.click(back)
  for count in 1..=3 {
    words = "Looking back: shaving {count} of 64… Press again to stop."
    for _ in 0..20 {
      if report(tab) != words { wait(1ms) }
    }

    expect report(tab) == words and thickness(tab) == 34 and stored_bar(tab, :c4) == text
  }

  expect final_report(tab) == "Put back 3 shavings."
}

test "a second press, another bar or any change calls it off, even one that's taken back" {
  set_time_limit(120s)
  (keys, left) = each(
    (["m"][..], dug(68)),
    (["n"][..], Note.d4.blank()),
    (["n", "b"][..], dug(68)),
    (["z"][..], dug(67)),
    (["ctrl+z", "ctrl+shift+z"][..], dug(68)),
    (["c", "ctrl+z"][..], dug(68)),
  )
  tab = open_page()
  go_off_course(tab, dug_text([68]))
  tab.press("m")
  expect report(tab).starts_with("Looking back")
  press_keys(tab, keys)
  expect report(tab) == ""
  saved = stored_bar(tab, :c4)
  wait(1s)
  expect stored_bar(tab, :c4) == saved and stored_bar(tab, :d4) is none
  expect saves.decode(saved else "")?.profile == if keys == ["z"] { dug(67) } else { dug(68) }
  expect drawn_profile(tab) == left
}

test "another tab's change to just the history calls it off, heard or not" {
  set_time_limit(120s)
  tab = open_page()
  go_off_course(tab, dug_text([62]))
  tab.click(back)
  theirs = dug_text([60, 2])
  store_text(tab, :c4, theirs, is_heard: each(true, false))
  wait(1s)
  expect report(tab) == "" and thickness(tab) == 36 and stored_bar(tab, :c4) == theirs
}

test "a tab that learns of work as it's pressed only shows it" {
  tab = open_page()
  go_off_course(tab, dug_text([62]))
  store_text(tab, :c4, dug_text([60, 2]), is_heard: false)
  tab.click(back)
  wait(1s)
  expect report(tab) == "" and steps(tab, "Undo") == [38, 98]
}

test "playing, a refused cut, a held key and work on another bar don't call it off" {
  set_time_limit(120s)
  tab = open_page()
  go_off_course(tab, dug_text([68]))
  tab.key_down("m")
  tab.key_repeat("m")
  tab.key_up("m")
  press_keys(tab, ["a", "x", "ctrl+shift+z"])
  tab.click("C4")
  store_bar(tab, :d4, tuned_by_advice(:d4))
  expect final_report(tab) == "Put back 7 shavings."
}

test "it stops the apprentice, and takes back its cuts too" {
  set_time_limit(120s)
  tab = open_page()
  go_off_course(tab, dug_text([62]))
  tab.click("Let the apprentice carve")
  wait(300ms)
  tab.click(back)
  cuts = Speaker.scrape.calls.size
  expect final_report(tab) == "Put back {cuts + 1} shavings."
  wait(1s)
  expect drawn_profile(tab) == dug(61) and Speaker.scrape.calls.size == cuts
}

test "a new pitch calls it off, and the pitch that's already chosen doesn't" {
  set_time_limit(120s)
  (pitch, words, left) = each(("442 Hz", "", 34), ("440 Hz", "Put back 3 shavings.", 37))
  tab = open_page()
  go_off_course(tab, dug_text([64]))
  tab.click(back)
  tab.click(pitch)
  wait(3s)
  expect report(tab) == words and thickness(tab) == left
}

test "another tab's pitch calls it off, heard or not" {
  set_time_limit(120s)
  tab = open_page()
  go_off_course(tab, dug_text([62]))
  tab.click(back)
  store_pitch(tab, "443", is_heard: each(true, false))
  wait(1s)
  expect report(tab) == "" and thickness(tab) == 36 and outlook(tab) == short_by("21 cents")
}

test "it goes back further at a pitch that needs more wood, and a new pitch clears what it found" {
  set_time_limit(300s)
  tab = open_page()
  drag_to_and_fro(tab)
  tab.press_in("442 Hz", "enter")
  expect outlook(tab) == short_by("7 cents")
  tab.press("m")
  expect final_report(tab) == "Put back 10 shavings."
  expect outlook_now(tab) == "On course: 39 cuts to go"
  tab.click("443 Hz")
  expect report(tab) == ""
}
