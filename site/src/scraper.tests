import test_tabs { css, wait }
import ./advice
import ./helpers { shaved_at }
import ./notes { Note }
import ./visitor {
  SilentSpeaker, click_under, drawn_profile, heard, heights, hold_to_minimum, open_page,
  point_under, press_keys, steps,
}

with test_tabs, Speaker = SilentSpeaker {}

test "a click under the bar takes one shaving, and taps the bar" {
  tab = open_page()
  click_under(tab, 9)
  wait(1s)
  expect drawn_profile(tab) == shaved_at(Note.c4.blank(), [9])
  expect Speaker.scrape.calls.size == 1 and heard().size == 1
  left = Note.c4.blank()[9] - 1
  expect tab.texts(css("#thickness")) == ["{left} shavings, {(F64(left) / 4.0).to_fixed(2)} mm"]
}

test "a click on top strikes the bar, and carves nothing" {
  tab = open_page()
  tab.point_at(css("#bench"), 279.0, 66.0)
  tab.pointer_down()
  point_under(tab, 20)
  tab.pointer_up()
  expect heard() == ["rough C4"] and tab.is_disabled("Undo")

  // That spot is one of the second overtone's still points.
  expect Speaker.ring.calls[0].args.partials.map(it => it.loudness > 0.03) == [true, true, false]
}

test "a drag there and back is one stroke to undo and redo" {
  tab = open_page()
  point_under(tab, 10)
  tab.pointer_down()
  point_under(tab, 17)
  wait(1s)
  point_under(tab, 12)
  tab.pointer_up()
  carved = shaved_at(Note.c4.blank(), [10, 12, 14, 16, 14, 12])
  expect drawn_profile(tab) == carved
  tab.click("Undo")
  expect drawn_profile(tab) == Note.c4.blank() and tab.is_disabled("Undo")
  tab.click("Redo")
  expect drawn_profile(tab) == carved and tab.is_disabled("Redo")
}

test "holding still digs to the safe minimum and no further" {
  set_time_limit(120s)
  tab = open_page()
  hold_to_minimum(tab)
  wait(3s)
  tab.pointer_up()
  expect drawn_profile(tab).min() == 30
  expect tab.texts(css("#thickness")) == ["30 shavings, the minimum"]

  // Once the bar is still, the hollow just touches the dashed line.
  wait(3s)
  expect heights(tab, "#bench .wood")[59..].min() == heights(tab, "#bench .limit").max()
}

test "at the minimum the charts show no shift, and a cut only taps the bar" {
  set_time_limit(120s)
  tab = open_page()
  press_keys(tab, List.filled(68, "x"))
  expect tab.texts(css("#thickness")) == ["30 shavings, the minimum"]
  expect tab.texts(css(".chart text")) == ["+0.0", "+0.0", "+0.0"]
  expect Speaker.scrape.calls.size == 68 and heard().size == 68
  tab.press("x")
  expect Speaker.scrape.calls.size == 68 and heard().size == 69
  expect steps(tab, "Undo").size == 68
}

test "each bar has its own history, and a fresh bar can be undone" {
  tab = open_page()
  click_under(tab, 3)
  tab.click("E4")
  expect tab.is_disabled("Undo") and tab.is_disabled("Fresh bar")
  tab.click("C4")
  tab.click("Fresh bar")
  expect drawn_profile(tab) == Note.c4.blank()
  tab.click("Undo")
  expect drawn_profile(tab) == shaved_at(Note.c4.blank(), [3])
}

test "a stroke doesn't carry over to another bar" {
  tab = open_page()
  point_under(tab, 14)
  tab.pointer_down()
  tab.press_in("D4", "enter")
  wait(1s)
  point_under(tab, 24)
  tab.pointer_up()
  expect drawn_profile(tab) == Note.d4.blank()
}

test "a second finger doesn't carve, and an interrupted touch stops digging" {
  tab = open_page()
  tab.finger_down(css("#bench"), 380.0, 200.0)
  tab.finger_down(css("#bench"), 100.0, 200.0, finger: 2)
  tab.cancel_touch()
  wait(2s)
  expect drawn_profile(tab) == shaved_at(Note.c4.blank(), [14])
}

test "a second finger can't drag the scraper, or end the first one's stroke" {
  tab = open_page()
  tab.finger_down(css("#bench"), 380.0, 200.0)
  tab.finger_down(css("#bench"), 100.0, 200.0, finger: 2)
  tab.finger_move(css("#bench"), 200.0, 200.0, finger: 2)
  tab.finger_up(finger: 2)
  tab.finger_move(css("#bench"), 428.0, 200.0)
  tab.finger_up()
  expect drawn_profile(tab) == shaved_at(Note.c4.blank(), [14, 16])
}

test "a held scraper stops as soon as the bar is in tune" {
  var nearly: wood.Profile = Note.c4.blank(), tuned: wood.Profile = Note.c4.blank(), last_cut = 0
  while advice.suggested_cut(Note.c4.at(:a440), tuned) is some(section) {
    nearly = replace(edit tuned, wood.shaved(tuned, section))
    last_cut = section
  }

  tab = open_page(woods: [nearly])
  point_under(tab, last_cut)
  tab.pointer_down()
  wait(2s)
  expect drawn_profile(tab) == tuned and heard() == ["C4"]
}

test "the scraper is let go each time that the window loses the focus" {
  tab = open_page()
  for section in [5, 20] {
    point_under(tab, section)
    tab.pointer_down()
    tab.hide()
    wait(1s)
    tab.show()
    point_under(tab, section + 4)
    tab.pointer_up()
  }

  expect drawn_profile(tab) == shaved_at(Note.c4.blank(), [5, 20])
}

test "a drag that's let go outside the picture ends there" {
  tab = open_page()
  point_under(tab, 14)
  tab.pointer_down()
  tab.point_at(css("#bench"), 380.0, 400.0)
  tab.pointer_up()
  wait(1s)
  point_under(tab, 20)
  expect drawn_profile(tab) == shaved_at(Note.c4.blank(), [14])
}

test "a click that opens a menu carves nothing" {
  tab = open_page()
  point_under(tab, 14)
  tab.right_click(css("#bench"))
  tab.key_down("ctrl")
  click_under(tab, 14)
  expect drawn_profile(tab) == Note.c4.blank()
}

test "the keys play in the middle of a drag, which is still one stroke" {
  tab = open_page()
  point_under(tab, 10)
  tab.pointer_down()
  tab.press("g")
  point_under(tab, 12)
  expect heard() == ["rough G4"] and drawn_profile(tab) == shaved_at(Note.c4.blank(), [10, 12])
  tab.pointer_up()
  tab.click("Undo")
  expect drawn_profile(tab) == Note.c4.blank()
}
