// The steps that a visitor takes, for the tests of the page.
import test_tabs { BrowserTab, TestColor, becomes_true, css, open_blank_tab, wait }
import ./looks { brightness }

// The GPU is drawn in software, so these tabs only draw when they're looked at.
pub fn open_exhibit(is_touch_screen: Bool = false) -> BrowserTab {
  tab = open_blank_tab(browser: if is_touch_screen { "kiosk" } else { "desk" })
  if is_touch_screen { tab.add_touch_screen() }
  tab.add_gpu()
  tab.resize(900, 464)
  tab.set_frame_rate(10)
  tab.set_reduced_motion(true)
  tab.set_gpu_drawing(false)
  tab.visit("/")
  wait(300ms)
  tab
}

pub fn look(tab: BrowserTab) {
  tab.set_gpu_drawing(true)
  wait(200ms)
  tab.set_gpu_drawing(false)
}

// Where a place in the grid is on the canvas. That shows 116 cells from top to bottom, or 140 from
// side to side once a bone is on the bench.
fn pixel(tab: BrowserTab, x: F64, y: F64) -> (F64, F64) {
  canvas = tab.bounding_box(css("canvas"))
  if tab.count(css(".bench")) > 0 {
    closer = canvas.width / 140.0
    return (canvas.width / 2.0 + (x - 72.0) * closer, canvas.height / 2.0 + (y - 52.0) * closer)
  }

  scale = canvas.height / 116.0
  (canvas.width / 2.0 + (x - 72.0) * scale, (y + 23.0) * scale)
}

pub fn color(tab: BrowserTab, x: F64, y: F64) -> TestColor {
  (left, top) = pixel(tab, x, y)
  tab.color_at(css("canvas"), left, top)
}

pub fn press_at(tab: BrowserTab, x: F64, y: F64) {
  (left, top) = pixel(tab, x, y)
  tab.point_at(css("canvas"), left, top)
  tab.pointer_down()
}

// Sends four floods of sand and two for the lid, and waits until the lake is full.
pub fn fill_lake(tab: BrowserTab, lid: Str = "Clay") {
  for _ in 0..4 { tab.click("Send a flood of sand") }
  tab.click(lid)
  wait(200ms)
  for _ in 0..2 { tab.click("Send a flood of {lid.lower_ascii()}") }
  for _ in 0..100 {
    if tab.is_visible("Pause") { break }
    wait(100ms)
  }
}

// Buries the specimen in sand under a lid of clay, and pauses as the ages begin.
pub fn bury(tab: BrowserTab) {
  fill_lake(tab)
  tab.click("Pause")
  wait(200ms)
}

pub fn hurry(tab: BrowserTab, mineral: Str, strength: Int, million_years: Int) {
  tab.click(mineral)
  tab.type("Strength", "{strength}")
  tab.click("Hurry")
  wait(50s * million_years / 120)
  tab.click("Pause")
  wait(200ms)
}

// Digs the fossil up, and has the machine saw and polish it.
pub fn finish(tab: BrowserTab) {
  tab.click("Dig it up")
  wait(200ms)
  tab.click("Let the machine do it")
  wait(20s)
}

// How far the sawing or the polishing has got, in percent.
pub fn work_done(tab: BrowserTab) -> Int {
  tab.attribute(css(".bench progress"), "value")?.to_int() else panic("the bar has a number")
}

// How many of the pixels along a row of the grid look a certain way.
pub fn count_along(
  tab: BrowserTab,
  y: F64,
  from: Int,
  to: Int,
  looks: fn(TestColor) -> Bool,
) -> Int {
  List.filled_by(to - from, k => color(tab, F64(from + k), y)).count(looks)
}

// How much the brightness changes from one pixel to the next, on average, down a patch of the
// canvas that's 100 pixels wide and 60 high.
pub fn roughness(tab: BrowserTab, left: Int, top: Int) -> F64 {
  var steps = List<Int>()
  for x in left..left + 100 by 10 {
    column = List.filled_by(61, k => brightness(tab.color_at(css("canvas"), F64(x), F64(top + k))))
    for k in 1..column.size { steps.push((column[k] - column[k - 1]).abs()) }
  }

  F64(steps.sum()) / F64(steps.size)
}

// How many of the pixels along a row of sand have changed a lot after a moment.
pub fn twinkles(tab: BrowserTab) -> Int {
  look(tab)
  before = List.filled_by(140, x => color(tab, F64(x), 22.0))
  look(tab)
  List
    .filled_by(140, x => color(tab, F64(x), 22.0).b - before[x].b)
    .count(change => change.abs() > 20)
}

// How much of the race bar's stone has a mineral's color, rounded down.
pub fn percent_of_stone(tab: BrowserTab, mineral: Str) -> Int {
  (part, stone) =
    (tab.bounding_box(css(".race .{mineral}")), tab.bounding_box(css(".race .copied")))
  (part.width / stone.width * 100.0).floor().to_int_clamped(0, 100)
}

// Goes to a control with Tab, as someone who has only a keyboard would.
pub fn tab_to(tab: BrowserTab, target: Str) {
  for _ in 0..20 {
    if tab.is_focused(target) { break }
    tab.press("tab")
  }

  expect tab.is_focused(target)
}

pub fn take_on(tab: BrowserTab, request: Str) {
  tab.click("Cabinet")
  tab.click("Take it on: {request}")
  wait(200ms)
}

// Whether something in a dialog lies wholly within it, and isn't scrolled out of sight.
pub fn is_in_view(tab: BrowserTab, part: Str, dialog: Str = "dialog") -> Bool {
  (frame, box) = (tab.bounding_box(css(dialog)), tab.bounding_box(css("{dialog} {part}")))
  box.y >= frame.y and box.y + box.height <= frame.y + frame.height
}

// Opens a dialog, and says whether its title shows with nothing above it to scroll back to. It's
// then scrolled to its end and closed.
pub fn opens_at_top(tab: BrowserTab, button: Str, dialog: Str) -> Bool {
  tab.click(button)
  title = css("{dialog} h3")
  if not is_in_view(tab, "h3", dialog: dialog) {
    tab.press("escape")
    return false
  }

  at_first = tab.bounding_boxes(css("{dialog} :is(h3, p)"))
  tab.scroll_by(title, 0.0, -3000.0)
  is_at_top = tab.bounding_boxes(css("{dialog} :is(h3, p)")) == at_first
  tab.scroll_by(title, 0.0, 3000.0)
  tab.press("escape")
  is_at_top
}
