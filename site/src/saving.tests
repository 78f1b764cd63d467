// The ways in which saved wood could be lost. These tests find what a tab has stored by looking, so
// they hold however the saves are laid out.
import random
import test_tabs { BrowserTab, TabStorageArea }
import ./helpers { shaved_at }
import ./notes { Note }
import ./speaker { Speaker }
import ./visitor { SilentSpeaker, drawn_profile, open_page }

with test_tabs, Speaker = SilentSpeaker {}

data Entry { area: TabStorageArea, name: Text, text: Text }

fn entries(tab: BrowserTab) -> List<Entry> {
  var found = List<Entry>()
  for area in [TabStorageArea.local, TabStorageArea.unsent] {
    for name in tab.stored_keys(area) {
      text = tab.stored(area, name) else panic("a listed key has no text")
      found.push(Entry { area, name, text })
    }
  }

  found
}

// Shaves the middle of a bar, and returns what that wrote to the storage.
fn shave(tab: BrowserTab, bar: Note) -> List<Entry> {
  earlier = entries(tab)
  tab.click(bar.label)
  tab.press("x")
  written = entries(tab).filter(entry => not earlier.has(entry))
  expect not written.is_empty()
  written
}

fn deliver(tab: BrowserTab, writes: [Entry]) {
  for entry in writes { tab.store(entry.area, entry.name, entry.text) }
}

fn expect_shavings(tab: BrowserTab, bar: Note, count: Int) {
  tab.click(bar.label)
  expect drawn_profile(tab) == shaved_at(bar.blank(), List.filled(count, 14))
}

// A real tab's writes take a few milliseconds to reach another. Here the tabs are in different
// browsers, so that the test can choose when they arrive.
test "a cut outlasts another tab's save at the same moment" {
  mine = open_page()
  _ = shave(mine, :c4)
  deliver(mine, shave(open_page(browser: "other"), :d4))
  expect_shavings(mine, :c4, 1)
}

test "tabs that carve different bars keep all their wood and history, however late each hears" {
  set_time_limit(120s)
  seed = each(0..8)
  var dice = random.new(seed)
  tabs = [open_page(), open_page(browser: "other")]
  bars = [Note.all[seed], Note.all[(seed + 1 + dice.below(7)) % 8]]
  var cuts = [0, 0], unheard = [List<Entry>(), List<Entry>()]
  for _ in 0..8 {
    i = dice.below(2)
    unheard[i] += shave(tabs[i], bars[i])
    cuts[i] += 1
    if dice.below(3) == 0 { deliver(tabs[1 - i], replace(edit unheard[i], [])) }
  }

  for i, tab in tabs {
    deliver(tab, unheard[1 - i])
    tab.click(bars[i].label)
    for _ in 0..cuts[i] { tab.click("Undo") }
    expect_shavings(tab, bars[i], 0)
    for _ in 0..cuts[i] { tab.click("Redo") }
    tab.reload()
    for j, bar in bars { expect_shavings(tab, bar, cuts[j]) }
  }
}

test "one bad number in one saved bar doesn't cost the others" {
  tab = open_page()
  _ = shave(tab, :c4)
  latest = shave(tab, :d4)[0]
  (head, tail) = latest.text.cut(']')
  deliver(tab, [Entry { ..latest, text: "{head}.5]{tail else ""}" }])
  tab.reload()
  expect_shavings(tab, :c4, 1)
  expect_shavings(tab, :d4, 0)
}

test "an open tab keeps its wood and history whatever happens to a save, and saves them again" {
  set_time_limit(120s)
  tab = open_page()
  for bar in [Note.c4, Note.c5] { _ = shave(tab, bar) }
  entry = each(entries(tab))
  damaged: List<Text?> = [
    none,
    "",
    "null",
    entry.text.first_bytes(entry.text.size / 2),
    entry.text.replace("[", "[50,"),
    entry.text.replace("99", "29"),
    entry.text.replace("99", "101"),
  ]
  tab.store(entry.area, entry.name, each(damaged), is_heard: each(true, false))
  _ = shave(tab, :g4)
  for bar in [Note.c4, Note.c5] {
    expect_shavings(tab, bar, 1)
    expect tab.is_enabled("Undo")
  }

  tab.reload()
  for bar in [Note.c4, Note.g4, Note.c5] { expect_shavings(tab, bar, 1) }
}
