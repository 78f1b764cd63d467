import test_tabs { BrowserTab, becomes_true, css, wait }
import ./helpers { dug }
import ./speaker { Speaker }
import ./visitor {
  SilentSpeaker, open_page, outlook, outlook_now, point_under, press_keys, short_by, store_bar,
  thickness,
}

with test_tabs, Speaker = SilentSpeaker {}

fn marked(tab: BrowserTab) -> List<Text> { tab.texts(css(".slot:has(.mark) b")) }

test "each fresh bar has its own count, which follows a suggested cut at once" {
  tab = open_page()
  expect outlook_now(tab) == "Looking ahead…" and outlook(tab) == "On course: 77 cuts to go"
  tab.press("n")
  expect outlook_now(tab) == "Looking ahead…" and outlook(tab) == "On course: 70 cuts to go"
  tab.press("b")
  always(() => outlook_now(tab) != "Looking ahead…", () => tab.click("Take the suggested cut"))
  expect outlook_now(tab) == "On course: 76 cuts to go"
  tab.click("Fresh bar")
  expect outlook(tab) == "On course: 77 cuts to go"
}

test "just as many suggested cuts as it says tune the bar, which then has no outlook" {
  set_time_limit(120s)
  tab = open_page(woods: [dug(61)])
  expect outlook(tab) == "On course: 49 cuts to go"
  for left in reverse 1..=49 {
    expect outlook_now(tab) == "On course: {left.with_noun("cut", "cuts")} to go"
    tab.press("c")
  }

  expect tab.is_visible("1 of 8 in tune") and outlook_now(tab) == ""
}

test "off course, the apprentice carries on, and stops where the outlook says" {
  set_time_limit(120s)
  tab = open_page(woods: [dug(62)])
  expect outlook(tab) == short_by("4 cents")
  always(
    () => outlook_now(tab) == short_by("4 cents"),
    () => {
      tab.click("Let the apprentice carve")
      expect becomes_true(20s, () => tab.is_visible("No single shaving helps"))
    },
  )
  expect tab.texts(css("#error")) == ["4 cents"]
}

test "an apprentice who starts before the outlook is known soon counts down" {
  tab = open_page()
  tab.click("Let the apprentice carve")
  expect outlook_now(tab) == "Looking ahead…"
  wait(1s)
  expect outlook_now(tab) == "On course: {77 - Speaker.scrape.calls.size} cuts to go"
}

test "one shaving too many marks the bar in the set, until it's undone" {
  set_time_limit(120s)
  tab = open_page()
  press_keys(tab, List.filled(61, "x"))
  expect thickness(tab) == 37 and outlook(tab) == "On course: 49 cuts to go"
  tab.press("x")
  expect outlook_now(tab) == "Looking ahead…"
  expect thickness(tab) == 36 and outlook(tab) == short_by("4 cents")
  expect tab.count(css("#suggestion")) == 1 and tab.is_enabled("Take the suggested cut")
  tab.press("n")
  wait(3s)
  expect marked(tab) == ["C4"] and tab.texts(css(".mark")) == ["off course"]
  tab.reload()
  tab.press("n")
  wait(3s)
  expect marked(tab) == ["C4"]
  press_keys(tab, ["b", "ctrl+z"])
  expect marked(tab).is_empty()
  expect outlook(tab) == "On course: 49 cuts to go" and marked(tab).is_empty()
}

test "wood that changes while its outlook is being worked out never gets the earlier wood's" {
  set_time_limit(120s)
  tab = open_page(woods: [dug(61)])
  wait(each(100ms, 195ms, 205ms, 215ms))
  if each(true, false) { tab.press("x") } else { store_bar(tab, :c4, dug(62)) }
  expect outlook(tab) == short_by("4 cents")
}

test "an answer that comes too late doesn't displace the one that's shown" {
  tab = open_page(woods: [dug(61)])
  wait(3s)
  tab.press("x")

  // With another bar still to look at, going back doesn't stop the work that's under way.
  store_bar(tab, :d4, dug(61))
  wait(205ms)
  tab.press("ctrl+z")
  always(() => outlook_now(tab) == "On course: 49 cuts to go", () => wait(1s))
}

test "a pause in a stroke shows the outlook" {
  tab = open_page(woods: [dug(67)])
  point_under(tab, 14)
  tab.pointer_down()
  expect outlook(tab) == short_by("255 cents")
}

test "at any width, the bar and the set stay put as the outlook changes" {
  set_time_limit(120s)
  tab = open_page(woods: [dug(68)])
  tab.resize(each(320, 600, 1000, 1280), 800)
  fixed = css("#bench, .tools button, .bar")
  places = tab.bounding_boxes(fixed)
  expect outlook_now(tab) == "Looking ahead…" and outlook(tab) == short_by("255 cents")
  expect tab.bounding_boxes(fixed) == places
}
