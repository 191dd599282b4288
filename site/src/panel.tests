import test_tabs { BrowserTab, css, wait }
import ./commission { verdict }
import ./visitor { bury, finish, hurry, open_exhibit, take_on }

with test_tabs

// All that's in an area shows in a window of 1280 by 720, and the wheel moves none of it.
fn expect_to_fit(tab: BrowserTab, area: Str) {
  tab.resize(1280, 720)
  parts = css("{area} :is(h1, h2, h3, p, li, dt, button, input)")
  (frame, boxes) = (tab.bounding_box(css(area)), tab.bounding_boxes(parts))
  expect frame.y >= 0.0 and frame.y + frame.height <= 720.0
  expect boxes.filter(it => it.y < frame.y or it.y + it.height > frame.y + frame.height) == []
  tab.scroll_by(css(area), 0.0, 200.0)
  expect tab.bounding_boxes(parts) == boxes and not tab.overflows_horizontally(css(area))
}

test "a rainbow shell, its controls, Help and its label fit a touch screen of 1280 by 720" {
  set_time_limit(30m)
  tab = open_exhibit(is_touch_screen: true)
  take_on(tab, "Rainbow shell")
  bury(tab)
  hurry(tab, "Iron", 3, 10)
  for area in [".request", "aside"] { expect_to_fit(tab, area) }
  tab.click("Help")
  expect_to_fit(tab, "dialog")
  tab.click("Close")
  finish(tab)
  expect verdict(tab)[0] == "Not quite"
  for area in [".request", "aside"] { expect_to_fit(tab, area) }
}
