// What the tests of saving share.
import test_tabs { BrowserTab, TabStorageArea }
import ./helpers { shaved_at }
import ./notes { Note }
import ./visitor { drawn_profile, stored_bar }

pub fn c4_text(tab: BrowserTab) -> Text { stored_bar(tab, :c4) else panic("C4 has no save") }

// C4's save, with the first thickness in its history changed to 29.
pub fn with_thin_step(tab: BrowserTab) -> Text {
  c4_text(tab).replace("[[{Note.c4.blank()[0]},", "[[29,")
}

// What follows finds what a tab has stored by looking, so it holds however the saves are laid out.
pub data Entry { area: TabStorageArea, name: Text, text: Text }

pub fn entries(tab: BrowserTab) -> List<Entry> {
  var found = List<Entry>()
  for area in [TabStorageArea.local, TabStorageArea.unsent] {
    for name in tab.stored_keys(area) {
      text = tab.stored(area, name) else panic("a listed key has no text")
      found.push(Entry { area, name, text })
    }
  }

  found
}

// Shaves the middle of a bar, and returns what that wrote to the storage.
pub fn shave(tab: BrowserTab, bar: Note) -> List<Entry> {
  earlier = entries(tab)
  tab.click(bar.label)
  tab.press("x")
  written = entries(tab).filter(entry => not earlier.has(entry))
  expect not written.is_empty()
  written
}

pub fn deliver(tab: BrowserTab, writes: [Entry]) {
  for entry in writes { tab.store(entry.area, entry.name, entry.text) }
}

pub fn expect_shavings(tab: BrowserTab, bar: Note, count: Int) {
  tab.click(bar.label)
  expect drawn_profile(tab) == shaved_at(bar.blank(), List.filled(count, 14))
}
