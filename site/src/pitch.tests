// Choosing the concert pitch, on the page.
import test_tabs { BrowserTab, becomes_true, css, role, wait }
import ./helpers { dug, shaved_at, tuned_by_advice }
import ./notes { Note }
import ./speaker { Speaker }
import ./visitor {
  SilentSpeaker, chosen_pitch, drawn_profile, open_page, outlook, outlook_now, point_under,
  press_keys, short_by, steps,
}

with test_tabs, Speaker = SilentSpeaker {}

fn offsets(tab: BrowserTab) -> List<Text> { tab.texts(css(".offset")) }

fn last_sound() -> List<F64> {
  call = Speaker.ring.calls.last() else panic("nothing has sounded")
  call.args.partials.map(it => it.hertz)
}

test "the goal, the main note and the error follow the pitch, and the overtones don't" {
  tab = open_page()
  expect tab.is_visible(role(:group, "Concert pitch")) and chosen_pitch(tab) == "440 Hz"
  expect tab.texts(css(".pitch button")) == ["440 Hz", "442 Hz", "443 Hz"]
  for (pitch, goal, sharp, error) in [
    ("440 Hz", "262", "1,671", "2,041"),
    ("442 Hz", "263", "1,663", "2,035"),
    ("443 Hz", "263", "1,659", "2,031"),
    ("440 Hz", "262", "1,671", "2,041"),
  ] {
    tab.click(pitch)
    expect chosen_pitch(tab) == pitch and tab.texts(css(".goal"))[0] == "Goal {goal} Hz"
    expect offsets(tab) == ["{sharp} cents sharp", "637 cents flat", "1,055 cents flat"]
    expect tab.texts(css("#error")) == ["{error} cents"] and tab.is_disabled("Undo")
  }
}

test "Hear the goal follows the pitch, and a bar sounds as its wood does" {
  tab = open_page()
  for button in ["A4", "Strike"] { tab.click(button) }
  struck = last_sound()
  for button in ["442 Hz", "Hear the goal"] { tab.click(button) }
  expect tab.texts(css(".goal"))[0] == "Goal 442 Hz"
  expect last_sound().map(hertz => hertz.to_fixed(6))
    == ["442.000000", "1768.000000", "4420.000000"]
  tab.click("Strike")
  expect last_sound() == struck
}

test "a set that was finished at 440 has one bar out at 442, and none back at 440" {
  tab = open_page(woods: Note.all.map(note => tuned_by_advice(note)))
  tab.click("442 Hz")
  expect tab.is_visible("7 of 8 in tune") and offsets(tab)[0] == "3 cents sharp"
  tab.click("Carve A4 next")
  expect offsets(tab)[0] == "17 cents flat" and tab.texts(css("#error")) == ["7 cents"]
  tab.click("440 Hz")
  expect tab.is_visible("8 of 8 in tune")
}

test "the apprentice tunes to the chosen pitch, in as many cuts as the outlook says" {
  set_time_limit(120s)
  tab = open_page()
  tab.click("442 Hz")
  expect outlook(tab) == "On course: 76 cuts to go"
  tab.click("Let the apprentice carve")
  expect becomes_true(20s, () => tab.is_visible("1 of 8 in tune"))
  expect offsets(tab) == ["7 cents sharp", "12 cents sharp", "39 cents sharp"]
  expect Speaker.scrape.calls.size == 76
  tab.click("440 Hz")
  expect offsets(tab) == ["15 cents sharp", "12 cents sharp", "39 cents sharp"]
  expect tab.is_visible("0 of 8 in tune")
}

test "a new pitch stops the apprentice, and a tune goes on" {
  tab = open_page()
  for button in ["Ode to Joy", "Let the apprentice carve"] { tab.click(button) }
  wait(300ms)
  tab.click("443 Hz")
  (cuts, sounds) = (Speaker.scrape.calls.size, Speaker.ring.calls.size)
  wait(1s)
  expect cuts > 1 and Speaker.scrape.calls.size == cuts and Speaker.ring.calls.size > sounds
  expect tab.is_visible("Let the apprentice carve")
  tab.click("Undo")
  expect drawn_profile(tab) == Note.c4.blank() and tab.is_disabled("Undo")
}

test "a drag ends at a new pitch, and goes on at the one that's already chosen" {
  (pitch, cuts) = each(("442 Hz", 2), ("440 Hz", 3))
  tab = open_page()
  point_under(tab, 10)
  tab.pointer_down()
  point_under(tab, 12)
  tab.press_in(pitch, "enter")
  point_under(tab, 14)
  tab.pointer_up()
  expect drawn_profile(tab) == shaved_at(Note.c4.blank(), List.filled_by(cuts, i => 10 + 2 * i))
  expect steps(tab, "Undo") == [98]
}

test "Tab, Enter and Space choose a pitch, and the other keys still carve and play" {
  tab = open_page()
  tab.focus("Hear the second overtone")
  press_keys(tab, ["tab", "tab", "enter"])
  expect chosen_pitch(tab) == "442 Hz"
  press_keys(tab, ["tab", "space"])
  expect chosen_pitch(tab) == "443 Hz"
  press_keys(tab, ["shift+tab", "shift+tab", "enter", "right", "x", "4"])
  expect chosen_pitch(tab) == "440 Hz" and drawn_profile(tab) == shaved_at(Note.c4.blank(), [15])
  expect Speaker.ring.calls.size == 2
}

test "the outlook is never that of an earlier pitch, even one that was being worked out" {
  set_time_limit(120s)
  tab = open_page(woods: [dug(62)])
  wait(each(100ms, 205ms, 3s))
  tab.click("443 Hz")
  expect outlook_now(tab) == "Looking ahead…" and tab.is_disabled("Back on course")
  expect outlook(tab) == short_by("21 cents")
  tab.click("440 Hz")
  expect outlook(tab) == short_by("4 cents")
}

test "a bar that's off the bench is marked just while the pitch puts it off course" {
  set_time_limit(120s)
  hollowed = shaved_at(Note.c4.blank(), List.filled_by(56, i => [12, 14, 16, 14][i % 4]))
  tab = open_page(woods: [hollowed])
  tab.press("n")
  for (pitch, marked) in [("440 Hz", ""), ("442 Hz", "C4"), ("440 Hz", "")] {
    tab.click(pitch)
    expect tab.count(css(".mark")) == 0
    wait(3s)
    expect tab.texts(css(".slot:has(.mark) b")).join("") == marked
  }
}

test "the workshop notes explain concert pitch" {
  expect open_page().has_text(css(".guide"), "Concert pitch is the A that")
}
