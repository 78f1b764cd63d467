// The figures here were worked out separately, from the exact solution for a stepped beam.
import test_tabs { css, wait }
import ./speaker { Speaker }
import ./visitor { SilentSpeaker, click_under, open_page, point_under }

with test_tabs, Speaker = SilentSpeaker {}

test "the gauges read the rough bar's tones, and follow a shaving" {
  tab = open_page()
  expect tab.texts(css(".hertz"))[..2] == ["687 Hz", "1901 Hz"]
  expect tab.texts(css(".goal")) == ["Goal 262 Hz", "×2.77, goal ×4", "×5.44, goal ×10"]
  expect tab.texts(css(".offset")) == ["1,671 cents sharp", "637 cents flat", "1,055 cents flat"]

  // The excesses are 1661, 612 and 1015.
  expect tab.texts(css("#error")) == ["2,041 cents"]
  expect tab.texts(css(".state"))[0] == "2,041 off"

  // The last is 1049.9 exactly, but slicing the bar lowers the second overtone by 0.7 cents.
  click_under(tab, 14)
  expect tab.texts(css(".offset")) == ["1,662 cents sharp", "629 cents flat", "1,051 cents flat"]
}

test "a sharp needle is right of its allowance, and a flat one is left" {
  tab = open_page()
  wait(1s)
  needles = tab.bounding_boxes(css(".needle"))
  allowance = tab.bounding_boxes(css(".allowance"))[0]
  expect needles[0].x > allowance.x + allowance.width
  expect needles[1].x < allowance.x and needles[2].x < allowance.x
}

test "the charts say what a shaving at the scraper would do" {
  tab = open_page()
  expect tab.texts(css(".chart text")) == ["−9.0", "+8.0", "+4.7"]
  point_under(tab, 6)
  expect tab.texts(css(".chart text")) == ["−2.5", "−3.6", "−3.6"]

  // Section 6 lowers both of these, which helps the sharp one and harms the flat one.
  expect tab.attribute(css(".tone-main .helps[x='181']"), "y") == "0"
  expect tab.attribute(css(".tone-first .harms[x='181']"), "y") == "0"
  expect tab.attribute(css(".tone-first .helps[x='373']"), "y") == "-24"
  expect tab.attribute(css(".tone-first .helps[x='373']"), "height") == "24"
}
