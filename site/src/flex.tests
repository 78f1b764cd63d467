import test_tabs { wait }
import ./speaker { Speaker }
import ./visitor { SilentSpeaker, heard, heights, open_page }

with test_tabs, Speaker = SilentSpeaker {}

// How often the top edge of a drawn bar crosses the line where it rests.
fn still_points(outline: [F64]) -> Int {
  moved = outline[..outline.size / 2].filter(y => y != drawing.top)
  var count = 0
  for i in 1..moved.size {
    if (moved[i - 1] > drawing.top) != (moved[i] > drawing.top) { count += 1 }
  }

  count
}

test "the three tones are pictured with two, three and four still points" {
  tab = open_page()
  expect Tone.all.map(tone => still_points(heights(tab, ".tone-{tone.name} .bent"))) == [2, 3, 4]
}

test "a tone can be heard alone, while the bar flexes in its shape and then rests" {
  tab = open_page()
  tab.set_frame_rate(60)
  at_rest = heights(tab, "#bench .wood")
  tab.click("Hear the first overtone")
  expect Speaker.ring.calls[0].args.partials.map(it => it.hertz.round()) == [1901.0]
  wait(100ms)
  expect still_points(heights(tab, "#bench .wood")) == 3
  wait(3s)
  expect heights(tab, "#bench .wood") == at_rest
}

test "the bench flexes only for its own bar" {
  tab = open_page()
  tab.set_frame_rate(60)
  at_rest = heights(tab, "#bench .wood")
  tab.press("s")
  tab.click("Hear the goal")
  wait(100ms)
  expect heights(tab, "#bench .wood") == at_rest
  tab.click("Strike")
  wait(100ms)
  expect heights(tab, "#bench .wood") != at_rest
  expect heard() == ["rough D4", "C4", "rough C4"]
}

test "with reduced motion, a bar that's struck sounds and keeps still" {
  is_reduced = each(true, false)
  tab = open_page()
  tab.set_frame_rate(60)
  tab.set_reduced_motion(is_reduced)
  at_rest = heights(tab, "#bench .wood")
  tab.click("Strike")
  wait(200ms)
  expect heard() == ["rough C4"] and (heights(tab, "#bench .wood") == at_rest) == is_reduced
}
