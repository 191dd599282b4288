// The steps that a visitor takes, for the tests of the page.
import test_tabs { BrowserTab, css, open_blank_tab, wait }
import ./looks { pixel }

pub const nature = "Let nature take its course"
pub const machine = "Let the machine do it"

// The tab has a GPU, but draws nothing until `look` is called.
pub fn open_exhibit(is_touch_screen: Bool = false) -> BrowserTab {
  tab = open_blank_tab(browser: if is_touch_screen { "kiosk" } else { "desk" })
  if is_touch_screen { tab.add_touch_screen() }
  tab.add_gpu()
  tab.resize(900, 464)
  tab.set_frame_rate(10)
  tab.set_reduced_motion(true)
  tab.set_gpu_drawing(false)
  tab.visit("/")
  wait(300ms)
  tab
}

// A page with no GPU stays at the burial, and is much quicker to test.
pub fn open_touch_screen_without_gpu() -> BrowserTab {
  tab = open_blank_tab()
  tab.add_touch_screen()
  tab.visit("/")
  wait(200ms)
  tab
}

pub fn press_at(tab: BrowserTab, x: F64, y: F64) {
  (left, top) = pixel(tab, x, y)
  tab.point_at(css("canvas"), left, top)
  tab.pointer_down()
}

// Sends four floods of sand and two for the lid, and waits until the lake is full.
pub fn fill_lake(tab: BrowserTab, lid: Str = "Clay") {
  for _ in 0..4 { tab.click("Send a flood of sand") }
  tab.click(lid)
  wait(200ms)
  for _ in 0..2 { tab.click("Send a flood of {lid.lower_ascii()}") }
  for _ in 0..100 {
    if tab.is_visible("Pause") { break }
    wait(100ms)
  }
}

// Buries the specimen in sand under a lid of clay, and pauses as the ages begin.
pub fn bury(tab: BrowserTab) {
  fill_lake(tab)
  tab.click("Pause")
  wait(200ms)
}

pub fn hurry(tab: BrowserTab, mineral: Str, strength: Int, million_years: Int) {
  tab.click(mineral)
  tab.type("Strength", "{strength}")
  tab.click("Hurry")
  wait(50s * million_years / 120)
  tab.click("Pause")
  wait(200ms)
}

// Digs the fossil up, and has the machine saw and polish it.
pub fn finish(tab: BrowserTab) {
  tab.click("Dig it up")
  wait(200ms)
  tab.click(machine)
  wait(20s)
}

// Goes to a control with Tab, as someone who has only a keyboard would.
pub fn tab_to(tab: BrowserTab, target: Str) {
  for _ in 0..20 {
    if tab.is_focused(target) { break }
    tab.press("tab")
  }

  expect tab.is_focused(target)
}

pub fn take_on(tab: BrowserTab, request: Str) {
  tab.click("Cabinet")
  tab.click("Take it on: {request}")
  wait(200ms)
}

// Few frames make a long wait cheap, and show that a slow computer's 3 minutes are no longer.
pub fn leave_for(tab: BrowserTab, time: Duration) {
  tab.set_frame_rate(1)
  wait(time - 1s)
  tab.set_frame_rate(10)
  wait(1s)
}
