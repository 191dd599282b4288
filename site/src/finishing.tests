import test_tabs { BrowserTab, becomes_true, css, wait }
import ./attendant { nature }
import ./visitor { bury, open_exhibit, press_at, work_done }

with test_tabs

const machine = "Let the machine do it"

fn open_on_nature_sawing() -> BrowserTab {
  tab = open_exhibit()
  bury(tab)
  tab.click("Dig it up")
  tab.click(nature)
  expect becomes_true(5s, () => work_done(tab) >= 50) and tab.is_visible("Saw it open")
  tab
}

// The work stays where it is for this long, and the visitor could start the machine again.
fn is_stopped(tab: BrowserTab, time: Duration) -> Bool {
  before = (tab.texts(css(".bench h2")), work_done(tab))
  wait(time)
  tab.texts(css(".bench h2")) == before.0
    and work_done(tab) == before.1
    and tab.is_enabled(machine)
    and not tab.is_checked(nature)
}

test "a tap stops nature's saw, and the visitor goes on by hand or by the machine" {
  set_time_limit(12m)
  tab = open_on_nature_sawing()
  tab.tap(css("canvas"))
  expect is_stopped(tab, 20s)

  // The halves part by themselves.
  press_at(tab, 72.0, 52.0)
  expect becomes_true(3s, () => work_done(tab) == 100)
  tab.pointer_up()
  wait(2s)
  expect tab.is_visible("Polish the slice") and work_done(tab) == 0 and is_stopped(tab, 3s)

  tab.press("m")
  expect becomes_true(3s, () => work_done(tab) >= 20)
  tab.tap(css("canvas"))
  expect is_stopped(tab, 3s)
  tab.click(nature)
  expect becomes_true(20s, () => tab.is_visible("Its waters"))
}

test "M takes over from nature without stopping the machine" {
  set_time_limit(12m)
  tab = open_on_nature_sawing()
  tab.press("m")
  expect not tab.is_checked(nature) and becomes_true(20s, () => tab.is_visible("Its waters"))
}
