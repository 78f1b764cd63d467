import test_tabs { open_tab }
import ./helpers { shaved_at }
import ./speaker { Speaker }
import ./visitor { SilentSpeaker, click_under, drawn_profile, open_with }

with test_tabs, Speaker = SilentSpeaker {}

test "a reload keeps the wood as it was last seen" {
  tab = open_tab("/")
  for _ in 0..3 { tab.click("Take the suggested cut") }
  tab.click("Undo")
  tab.click(each("Take the suggested cut", "Undo", "Redo", "Fresh bar"))
  seen = drawn_profile(tab)
  tab.reload()
  expect drawn_profile(tab) == seen
}

test "a saved bar that breaks the rules is replaced by a rough one" {
  tab = open_with([each(List.filled(29, 29), List.filled(29, 101), List.filled(28, 50))])
  expect drawn_profile(tab) == Note.c4.blank()
}

test "two tabs keep each other's carving" {
  first = open_tab("/")
  second = open_tab("/")
  click_under(first, 5)
  second.click("D4")
  click_under(second, 9)
  expect first.is_enabled("Undo")
  second.click("C4")
  click_under(second, 20)
  expect drawn_profile(first) == shaved_at(Note.c4.blank(), [5, 20]) and first.is_disabled("Undo")
  first.click("D4")
  expect drawn_profile(first) == shaved_at(Note.d4.blank(), [9])
}
