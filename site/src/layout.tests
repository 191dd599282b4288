// What fits in the window, and what stays clear of what.
import test_tabs { BoundingBox, BrowserTab, css, wait }
import ./request { Request }
import ./testing/readings { verdict }
import ./testing/visitor {
  bury, finish, hurry, leave_for, machine, open_exhibit, open_touch_screen_without_gpu, take_on,
}
import ./testing/windows { windows_hiding }

with test_tabs

// ## 1280 by 720

// All that's in an area shows in a window of 1280 by 720, and the wheel moves none of it.
fn expect_to_fit(tab: BrowserTab, area: Str) {
  tab.resize(1280, 720)
  parts = css("{area} :is(h1, h2, h3, p, ul, li, dt, button, input)")
  (frame, boxes) = (tab.bounding_box(css(area)), tab.bounding_boxes(parts))
  expect frame.y >= 0.0 and frame.y + frame.height <= 720.0
  expect boxes.filter(it => it.y < frame.y or it.y + it.height > frame.y + frame.height) == []
  tab.scroll_by(css(area), 0.0, 200.0)
  expect tab.bounding_boxes(parts) == boxes and not tab.overflows_horizontally(css(area))
}

test "each request fits a touch screen of 1280 by 720" {
  set_time_limit(12m)
  tab = open_touch_screen_without_gpu()
  for request in Request.all {
    take_on(tab, request.title)
    expect_to_fit(tab, ".request")
  }
}

// The stages are the same in any window, and a small one is much quicker to draw.
fn shrink(tab: BrowserTab) { tab.resize(640, 400) }

// On a short phone the request scrolls away with the panel, so it's scrolled back first.
fn expect_request_to_leave_phone_clear(tab: BrowserTab) {
  for (width, height) in [(320, 568), (375, 667), (390, 844), (568, 320), (844, 390)] {
    tab.resize(width, height)
    tab.scroll_by(css(".request"), 0.0, -3000.0)
    (picture, box) = (tab.bounding_box(css(".stage")), tab.bounding_box(css(".request")))
    expect not picture.overlaps(box) and not box.overlaps(tab.bounding_box(css(".advice")))
    expect picture.height > 280.0 and not tab.overflows_horizontally(css(".request"))
  }
}

// Expects the panel, these dialogs and any request to fit, and returns the boxes of their controls.
fn inspect(tab: BrowserTab, dialogs: [Str], has_request: Bool = true) -> List<BoundingBox> {
  expect_to_fit(tab, "aside")
  var controls = tab.bounding_boxes(css("button, input"))
  for name in dialogs {
    tab.click(name)
    expect_to_fit(tab, "dialog")
    (frame, close) = (tab.bounding_box(css("dialog")), tab.bounding_box("Close"))
    expect close.y + close.height + 10.0 < frame.y + frame.height
    controls.append(tab.bounding_boxes(css("dialog button")))
    tab.click("Close")
  }

  if has_request {
    expect_to_fit(tab, ".request")
    expect_request_to_leave_phone_clear(tab)
  }

  shrink(tab)
  controls
}

// Goes through every stage of the request that has the most conditions, to a label that has every
// mineral and misses all that it can. It returns the controls that it saw on the way.
fn tour(is_touch_screen: Bool) -> List<BoundingBox> {
  tab = open_exhibit(is_touch_screen: is_touch_screen)
  var controls = inspect(tab, ["Help", "Cabinet"], has_request: false)
  take_on(tab, "Rainbow shell")
  controls.append(inspect(tab, []))
  bury(tab)
  for mineral in ["Manganese", "Calcite", "Iron", "Copper"] { hurry(tab, mineral, 1, 1) }
  hurry(tab, "Silica", 4, 10)
  controls.append(inspect(tab, ["Help", "Ledger"]))
  tab.click("Dig it up")
  wait(200ms)
  controls.append(inspect(tab, ["Help"]))
  tab.click(machine)
  wait(20s)
  expect verdict(tab).size == 6 and tab.count(css(".minerals li")) == 5
  controls.append(inspect(tab, ["Help"]))
  tab.close()
  controls
}

// It also sees that the request is clear of the picture on five sizes of phone.
test "every stage and dialog fits in 1280 by 720, and no control is smaller for a finger" {
  set_time_limit(40m)
  (for_mouse, for_finger) = (tour(false), tour(true))
  expect for_finger.size == for_mouse.size and for_finger != for_mouse
  for k, box in for_finger {
    expect box.width >= for_mouse[k].width and box.height >= for_mouse[k].height
  }
}

// ## Windows of any shape

test "the advice is clear of the zoom buttons, in a window of any shape" {
  set_time_limit(12m)
  tab = open_exhibit()
  bury(tab)
  finish(tab)
  expect tab.texts(css(".advice")) == ["Zoom in to see how much detail the stone has kept."]

  var covered = List<(Int, Int, Str)>()
  for width in [320, 390, 480, 568, 640, 720, 844, 920, 1024, 1920] {
    for height in [240, 320, 390, 640, 800, 1200] {
      tab.resize(width, height)
      line = tab.bounding_box(css(".advice"))
      for name in ["Zoom in", "Zoom out", "Show all"] {
        button = tab.bounding_box(name)
        is_clear = line.x + line.width <= button.x or line.y + line.height <= button.y
        is_in_view = line.x >= 0.0 and line.y >= 0.0 and button.x >= 0.0
        if not (is_clear and is_in_view) { covered.push((width, height, name)) }
      }
    }
  }

  expect covered == []
}

test "the notice is clear of the advice, the controls and a dialog, in a window of any shape" {
  set_time_limit(12m)
  tab = open_exhibit()
  bury(tab)
  tab.type("Strength", "5")
  tab.click("Help")
  leave_for(tab, 166s)
  expect windows_hiding(tab, ".advice, aside, dialog") == []
  expect tab.count(css(".notice:popover-open")) == 1

  tab.click("Close")
  tab.resize(900, 464)
  finish(tab)
  tab.click("Ledger")
  leave_for(tab, 166s)
  expect windows_hiding(tab, ".advice, aside, dialog, .lens button") == []
}
