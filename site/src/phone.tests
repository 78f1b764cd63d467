// The first screen of a phone.
import test_tabs { BrowserTab, becomes_true, css }
import ./helpers { even_bar, shaved_at, tuned_by_advice }
import ./notes { Note }
import ./speaker { Speaker }
import ./visitor {
  Screen, SilentSpeaker, chosen_pitch, drag_to_and_fro, open_page, outlook, outlook_now, short_by,
  store_bar,
}
import ./wood { Profile }

with test_tabs, Speaker = SilentSpeaker {}

fn expect_bench_in_sight(tab: BrowserTab) {
  boxes = tab.bounding_boxes(css("#bench, .needle, #outlook, #search"))
    + ["Undo", "Take the suggested cut", "Back on course"].map(button => tab.bounding_box(button))
  expect boxes.size == 9 and not tab.overflows_horizontally(css("html"))
  expect tab.bounding_box(css("main")).y == 0.0
  for box in boxes {
    expect box.x >= 0.0 and box.x + box.width <= 390.0
    expect box.y >= 0.0 and box.y + box.height <= 720.0
  }
}

test "the bar, its needles, Undo and the suggested cut are in sight, rough or tuned" {
  set_time_limit(120s)
  tab = open_page(screen: each(Screen.narrow_window, Screen.phone))
  expect_bench_in_sight(tab)
  tab.click("Let the apprentice carve")
  expect becomes_true(20s, () => tab.is_visible("1 of 8 in tune"))
  expect_bench_in_sight(tab)
}

test "the outlook and Back on course are in sight, and nothing moves as the outlook changes" {
  set_time_limit(180s)
  tab = open_page(screen: each(Screen.narrow_window, Screen.phone))
  fixed = css("#bench, .track, .tools button")
  places = tab.bounding_boxes(fixed)
  expect outlook(tab) == "On course: 77 cuts to go" and tab.bounding_boxes(fixed) == places
  drag_to_and_fro(tab)
  expect outlook_now(tab) == "Looking ahead…" and tab.bounding_boxes(fixed) == places
  expect outlook(tab) == short_by("8 cents") and tab.bounding_boxes(fixed) == places
  expect_bench_in_sight(tab)
  tab.click("Back on course")
  expect_bench_in_sight(tab)
  expect becomes_true(5s, () => tab.is_visible("Put back 4 shavings."))
  expect_bench_in_sight(tab)
  expect tab.bounding_boxes(fixed) == places
}

test "each pitch can be chosen, below a first screen that keeps its places" {
  set_time_limit(120s)
  tab = open_page(screen: each(Screen.narrow_window, Screen.phone))
  expect_bench_in_sight(tab)
  for box in tab.bounding_boxes(css(".pitch button")) {
    expect box.y >= 720.0 and box.x >= 0.0 and box.x + box.width <= 390.0
  }

  places = places_on_page(tab)
  for pitch in ["442 Hz", "443 Hz", "440 Hz"] {
    tab.click(pitch)
    expect chosen_pitch(tab) == pitch and not tab.overflows_horizontally(css("html"))
    expect places_on_page(tab) == places
  }
}

// These don't depend on how far the page has scrolled.
fn places_on_page(tab: BrowserTab) -> List<(F64, F64)> {
  top = tab.bounding_box(css("main")).y
  tab.bounding_boxes(css("#bench, .track, .tools button, .pitch button"))
    .map(box => (box.x, box.y - top))
}

// The last two give the longest figures.
const shapes: List<Profile> = [
  even_bar(30),
  shaved_at(even_bar(100), List.filled(70, 14)),
  List.filled_by(29, i => if 9 <= i <= 19 { 100 } else { 31 }),
  List.filled_by(29, i => if i == 14 { 31 } else { 100 }),
]

test "the bar, its gauges and the buttons keep their places, whatever the wood and the advice" {
  set_time_limit(120s)
  tab = open_page(screen: :phone)
  places = tab.bounding_boxes(css("#bench, .track, .tools button"))
  for bar in Note.all { store_bar(tab, bar, tuned_by_advice(bar)) }
  expect tab.is_visible("You've made a marimba!")
  for bar in [Note.c4, Note.c5] {
    for shape in [tuned_by_advice(bar)] + shapes {
      store_bar(tab, bar, shape)
      expect_bench_in_sight(tab)
      expect tab.bounding_boxes(css("#bench, .track, .tools button")) == places
    }

    tab.press("b")
  }
}

test "the notice of a failed save covers no part of the bench" {
  tab = open_page(screen: :phone)
  tab.set_storage_full(true)
  tab.press("x")
  notice = tab.bounding_box(css(".unsaved"))
  expect notice.y >= 0.0 and notice.y + notice.height <= 720.0
  expect not tab.bounding_boxes(css("#bench, #outlook, .track, .tools button"))
    .any(box => box.overlaps(notice))
}

test "all along the bar, the charts' figures are as large as other small text, and stand clear" {
  set_time_limit(120s)
  tab = open_page(screen: :phone)
  width = each(320, 390, 560)
  tab.resize(width, 720)
  if each(false, true) { store_bar(tab, :c4, shapes[3]) }
  small_text = tab.bounding_box(css(".legend .helps"))
  for _ in 0..14 { tab.press("left") }
  for _ in 0..29 {
    others = tab.bounding_boxes(css(".shift, .legend, .name, .gauge"))
    figures = tab.bounding_boxes(css(".chart text"))
    expect figures.size == 3
    for figure in figures {
      expect figure.height >= small_text.height
      expect figure.x >= 0.0 and figure.x + figure.width <= F64(width)
      expect not others.any(other => other.overlaps(figure))
    }

    tab.press("right")
  }
}
