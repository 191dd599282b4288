import test_tabs { BoundingBox, BrowserTab, becomes_true, css, open_blank_tab, wait }
import ./request { Request }
import ./testing/readings { verdict }
import ./testing/visitor { bury, finish, hurry, machine, open_exhibit, tab_to, take_on }
import ./testing/windows { is_in_view, opens_at_top }

with test_tabs

// All that's in an area shows in a window of 1280 by 720, and the wheel moves none of it.
fn expect_to_fit(tab: BrowserTab, area: Str) {
  tab.resize(1280, 720)
  parts = css("{area} :is(h1, h2, h3, p, li, dt, button, input)")
  (frame, boxes) = (tab.bounding_box(css(area)), tab.bounding_boxes(parts))
  expect frame.y >= 0.0 and frame.y + frame.height <= 720.0
  expect boxes.filter(it => it.y < frame.y or it.y + it.height > frame.y + frame.height) == []
  tab.scroll_by(css(area), 0.0, 200.0)
  expect tab.bounding_boxes(parts) == boxes and not tab.overflows_horizontally(css(area))
}

test "a rainbow shell, its controls, Help and its label fit a touch screen of 1280 by 720" {
  set_time_limit(30m)
  tab = open_exhibit(is_touch_screen: true)
  take_on(tab, "Rainbow shell")
  bury(tab)
  hurry(tab, "Iron", 3, 10)
  for area in [".request", "aside"] { expect_to_fit(tab, area) }
  tab.click("Help")
  expect_to_fit(tab, "dialog")
  tab.click("Close")
  finish(tab)
  expect verdict(tab)[0] == "Not quite"
  for area in [".request", "aside"] { expect_to_fit(tab, area) }
}

// The stages are the same in any window, and a small one is much quicker to draw.
fn shrink(tab: BrowserTab) { tab.resize(640, 400) }

// Expects the panel and these dialogs to fit, and returns the boxes of all their controls.
fn inspect(tab: BrowserTab, dialogs: [Str]) -> List<BoundingBox> {
  expect_to_fit(tab, "aside")
  var controls = tab.bounding_boxes(css("button, input"))
  for name in dialogs {
    tab.click(name)
    expect_to_fit(tab, "dialog")
    controls.append(tab.bounding_boxes(css("dialog button")))
    tab.click("Close")
  }

  shrink(tab)
  controls
}

// Goes through every stage, to a label that has every mineral and misses all that it can. It
// returns the controls that it saw on the way.
fn tour(is_touch_screen: Bool) -> List<BoundingBox> {
  tab = open_exhibit(is_touch_screen: is_touch_screen)
  var controls = inspect(tab, ["Help", "Cabinet"])
  take_on(tab, "Rainbow shell")
  bury(tab)
  for mineral in ["Manganese", "Calcite", "Iron", "Copper"] { hurry(tab, mineral, 1, 1) }
  hurry(tab, "Silica", 4, 10)
  controls.append(inspect(tab, ["Help", "Ledger"]))
  tab.click("Dig it up")
  wait(200ms)
  controls.append(inspect(tab, ["Help"]))
  tab.click(machine)
  wait(20s)
  expect verdict(tab).size == 6 and tab.count(css(".minerals li")) == 5
  controls.append(inspect(tab, ["Help"]))
  tab.close()
  controls
}

// A page with no GPU stays at the burial, and is much quicker to test.
fn open_without_gpu() -> BrowserTab {
  tab = open_blank_tab()
  tab.add_touch_screen()
  tab.visit("/")
  wait(200ms)
  tab
}

test "each request fits a touch screen of 1280 by 720" {
  set_time_limit(12m)
  tab = open_without_gpu()
  for request in Request.all {
    take_on(tab, request.title)
    expect_to_fit(tab, ".request")
  }
}

test "every stage and dialog fits in 1280 by 720, and no control is smaller for a finger" {
  set_time_limit(40m)
  (for_mouse, for_finger) = (tour(false), tour(true))
  expect for_finger.size == for_mouse.size and for_finger != for_mouse
  for k, box in for_finger {
    expect box.width >= for_mouse[k].width and box.height >= for_mouse[k].height
  }
}

test "on a phone, Help and the ledger open with their titles and first paragraphs showing" {
  set_time_limit(12m)
  tab = open_exhibit(is_touch_screen: true)
  tab.resize(375, 667)
  bury(tab)
  for name in ["Help", "Help", "Ledger"] {
    tab.click(name)
    expect is_in_view(tab, "h3") and is_in_view(tab, "h3 + p")
    tab.scroll_by(css("dialog h3"), 0.0, 2000.0)
    expect is_in_view(tab, "> footer") and not is_in_view(tab, "h3")
    tab.click("Close")
  }
}

test "each dialog opens at its top every time, in a window of any shape" {
  set_time_limit(20m)
  tab = open_without_gpu()
  var missed = List<(Int, Int, Str)>()
  for width in [320, 568, 1280] {
    for height in [240, 390, 667] {
      tab.resize(width, height)
      for name in ["Help", "Ledger", "Cabinet"] {
        if not opens_at_top(tab, name, "dialog") { missed.push((width, height, name)) }
      }
    }
  }

  expect missed == []
}

test "the keys reach both ends of a dialog that's too long for its window" {
  set_time_limit(12m)
  tab = open_without_gpu()
  tab.resize(320, 240)
  for (name, last) in [
    ("Help", "> footer"),
    ("Ledger", "> footer"),
    ("Cabinet", ".place:last-child p"),
  ] {
    tab.press_in(name, "enter")
    for (key, part) in [("home", "h3"), ("end", last), ("home", "h3")] {
      tab.press(key)
      expect becomes_true(2s, () => is_in_view(tab, part))
    }

    tab_to(tab, "Close")
    tab.press("enter")
    expect tab.count(css("dialog")) == 0 and tab.is_focused(name)
  }
}
