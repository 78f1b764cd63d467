import test_tabs { css }
import ./visitor { SilentSpeaker, heard, open_page }

with test_tabs, Speaker = SilentSpeaker {}

test "each key strikes its own bar, and leaves the bench alone" {
  tab = open_page()
  for key in each("asdfghjk", "12345678").chars { tab.press("{key}") }
  expect heard() == Note.all.map(note => "rough {note.label}")
  expect tab.texts(css(".summary h2")) == ["On the bench C4"]
}

test "a bar sounds once for a click, and once for Enter" {
  tab = open_page()
  tab.click("G4")
  tab.press_in("B4", "enter")
  expect heard() == ["rough G4", "rough B4"]
}

test "a held key strikes once, and the browser's shortcuts don't strike" {
  tab = open_page()
  tab.key_down("d")
  tab.key_repeat("d")
  tab.key_up("d")
  tab.press("ctrl+a")
  expect heard() == ["rough E4"]
}

test "a digit on the number pad plays its bar" {
  expect bar_for_key(KeyEvent { key: "3", code: "Numpad3" }) == :e4
}

test "each bar is played by any key that types its letter or digit, or is in its digit's place" {
  for i, note in Note.all {
    (letter, digit) = ("ASDFGHJK"[i..i + 1], "{i + 1}")
    for (typed, place) in [
      ("{letter}", "Key{letter}"),
      (letter.lower_ascii(), "KeyQ"),
      (digit, "Numpad{digit}"),
      (digit, ""),
      ("é", "Digit{digit}"),
    ] {
      expect bar_for_key(KeyEvent { key: typed, code: place }) == note
    }

    // Without Num Lock, the pad's keys move around the page.
    expect bar_for_key(KeyEvent { key: "End", code: "Numpad{digit}" }) is none
  }
}
