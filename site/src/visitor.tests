// What the page tests share.
import json
import test_tabs { BrowserTab, becomes_true, css, open_blank_tab }
import ./notes { Note }
import ./speaker { Speaker }
import ./timbre { Partial }
import ./wood { Profile }

// The last two are 390 by 720, and a phone's touch screen gets larger buttons.
pub type Screen = desktop | narrow_window | phone

// `woods` are saved beforehand with no history, from the lowest bar up. Tabs share their saves
// unless they're in different browsers.
pub fn open_page(
  woods: [Profile] = [],
  browser: Str = "tab",
  screen: Screen = :desktop,
) -> BrowserTab {
  tab = open_blank_tab(browser: browser)
  if screen == :phone { tab.add_touch_screen() }
  tab.visit("/")
  for i, profile in woods { store_bar(tab, Note.all[i], profile) }
  if not woods.is_empty() { tab.reload() }
  if screen != :desktop { tab.resize(390, 720) }

  // A bar flexes for two seconds after each stroke, and drawing all those frames would take most of
  // a test's time. A test that watches the motion raises this again.
  tab.set_frame_rate(4)
  tab
}

pub fn press_keys(tab: BrowserTab, keys: [Str]) {
  for key in keys { tab.press(key) }
}

pub data SilentSpeaker {}

pub SilentSpeaker is Speaker {
  fn ring(self, _partials: [Partial]) {}
  fn scrape(self) {}
}

// Names each sound so far by its pitch, as "C4" if it's in tune or "rough C4" if it's uncarved.
pub fn heard() -> List<Text> {
  Speaker.ring.calls.map(call => name_of_pitch(call.args.partials[0].hertz))
}

fn name_of_pitch(hertz: F64) -> Text {
  for note in Note.all {
    // This is the textbook's formula for an even bar that's 24.6 mm thick.
    rough = 1.028 * 24.6 * 4_000_000.0 / F64(note.length_mm * note.length_mm)
    if (hertz / rough - 1.0).abs() < 0.015 { return "rough {note.label}" }
    if (hertz / note.hertz - 1.0).abs() < 0.0061 { return note.label }
  }

  "other"
}

// The save of wood that has no history.
pub fn saved_text(profile: Profile) -> Text { json.fill(`{"profile": ?}`, profile) }

pub fn stored_bar(tab: BrowserTab, bar: Note) -> Text? {
  tab.stored(:unsent, "marimba/{bar.label}")
}

// Writes a bar's save as another tab would.
pub fn store_text(tab: BrowserTab, bar: Note, text: Str?, is_heard: Bool = true) {
  tab.store(:unsent, "marimba/{bar.label}", text, is_heard: is_heard)
}

// The same for wood with no history.
pub fn store_bar(tab: BrowserTab, bar: Note, profile: Profile, is_heard: Bool = true) {
  store_text(tab, bar, saved_text(profile), is_heard: is_heard)
}

pub fn stored_pitch(tab: BrowserTab) -> Text? { tab.stored(:unsent, "marimba/pitch") }

pub fn store_pitch(tab: BrowserTab, text: Str?, is_heard: Bool = true) {
  tab.store(:unsent, "marimba/pitch", text, is_heard: is_heard)
}

// It's measured at the scraper, which starts at the middle. C4 and D4 both begin with 98 there.
pub fn thickness(tab: BrowserTab) -> Int {
  tab.texts(css("#thickness"))[0].cut(' ').0.to_int() else panic("the thickness isn't a number")
}

// Presses Undo or Redo until it's disabled, and returns the thickness after each press.
pub fn steps(tab: BrowserTab, button: Str) -> List<Int> {
  var found = List<Int>()
  while tab.is_enabled(button) {
    tab.click(button)
    found.push(thickness(tab))
  }

  found
}

// Holds the scraper at the middle until it's at the minimum, and doesn't let go.
pub fn hold_to_minimum(tab: BrowserTab) {
  point_under(tab, 14)
  tab.pointer_down()
  expect becomes_true(10s, () => thickness(tab) == 30)
}

// One stroke of 60 shavings, between two sections left of the middle and two right of it.
pub fn drag_to_and_fro(tab: BrowserTab) {
  point_under(tab, 12)
  tab.pointer_down()
  for i in 0..29 {
    point_under(tab, if i % 2 == 0 { 16 } else { 12 })
  }

  point_under(tab, 14)
  tab.pointer_up()
}

// One stroke from the first wood to the second, as it was saved before shavings were kept.
pub fn whole_stroke_text(start: Profile, end: Profile) -> Text {
  json.fill(`{"profile": ?, "history": {"past": [?], "undone": []}}`, end, start)
}

pub fn chosen_pitch(tab: BrowserTab) -> Text {
  tab.texts(css(".pitch [aria-pressed=true]")).join(", ")
}

pub fn outlook_now(tab: BrowserTab) -> Text { tab.texts(css("#outlook")).join("") }

// The outlook, once the page has had the three seconds that it's allowed.
pub fn outlook(tab: BrowserTab) -> Text {
  expect becomes_true(3s, () => outlook_now(tab) != "Looking ahead…")
  outlook_now(tab)
}

pub fn short_by(amount: Str) -> Text { "Off course: the suggested cuts would stop {amount} short" }

pub fn point_under(tab: BrowserTab, section: Int) {
  tab.point_at(css("#bench"), 44.0 + 24.0 * F64(section), 200.0)
}

pub fn click_under(tab: BrowserTab, section: Int) {
  point_under(tab, section)
  tab.pointer_down()
  tab.pointer_up()
}

// The heights of a drawn bar's corners, from left to right along its top and back along its
// underside.
pub fn heights(tab: BrowserTab, selector: Str) -> List<F64> {
  points = tab.attribute(css(selector), "points") else panic("the shape has no points")
  points.split(' ')
    .list()
    .map(point => point.cut(',').1?.to_float() else panic("a point is malformed"))
}

// Each section's thickness in shavings, measured from the picture on the bench.
pub fn drawn_profile(tab: BrowserTab) -> List<wood.Thickness> {
  y = heights(tab, "#bench .wood")
  List.filled_by(
    29,
    i => ((y[y.size - 2 - 2 * i] - y[1 + 2 * i]) / 1.2).round().to_int_clamped(0, 999),
  )
}
