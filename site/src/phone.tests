// The first screen of a phone.
import test_tabs { BrowserTab, becomes_true, css, open_blank_tab }
import ./speaker { Speaker }
import ./visitor { SilentSpeaker }

with test_tabs, Speaker = SilentSpeaker {}

// A touch screen gets larger buttons.
fn open_phone(has_touch: Bool = true) -> BrowserTab {
  tab = open_blank_tab()
  if has_touch { tab.add_touch_screen() }
  tab.visit("/")
  tab.resize(390, 720)
  tab.set_frame_rate(4)
  tab
}

fn expect_bench_in_sight(tab: BrowserTab) {
  boxes = tab.bounding_boxes(css("#bench, .needle"))
    + [tab.bounding_box("Undo"), tab.bounding_box("Take the suggested cut")]
  expect boxes.size == 6 and not tab.overflows_horizontally(css("html"))
  expect tab.bounding_box(css("main")).y == 0.0
  for box in boxes {
    expect box.x >= 0.0 and box.x + box.width <= 390.0
    expect box.y >= 0.0 and box.y + box.height <= 720.0
  }
}

test "the bar, its needles, Undo and the suggested cut are in sight, rough or tuned" {
  set_time_limit(120s)
  tab = open_phone(has_touch: each(false, true))
  expect_bench_in_sight(tab)
  tab.click("Let the apprentice carve")
  expect becomes_true(20s, () => tab.is_visible("1 of 8 in tune"))
  expect_bench_in_sight(tab)
}
