import test_tabs { BrowserTab, becomes_true, css, wait }
import ./testing/readings { work_done }
import ./testing/visitor { bury, machine, nature, open_exhibit, press_at, take_on }

with test_tabs

fn open_on_nature_sawing() -> BrowserTab {
  tab = open_exhibit()
  bury(tab)
  tab.click("Dig it up")
  tab.click(nature)
  expect becomes_true(5s, () => work_done(tab) >= 50) and tab.is_visible("Saw it open")
  tab
}

// The work stays where it is for this long, and the visitor could start the machine again.
fn is_stopped(tab: BrowserTab, time: Duration) -> Bool {
  before = (tab.texts(css(".bench h2")), work_done(tab))
  wait(time)
  tab.texts(css(".bench h2")) == before.0
    and work_done(tab) == before.1
    and tab.is_enabled(machine)
    and not tab.is_checked(nature)
}

test "a tap stops nature's saw, and the visitor goes on by hand or by the machine" {
  set_time_limit(12m)
  tab = open_on_nature_sawing()
  tab.tap(css("canvas"))
  expect is_stopped(tab, 20s)

  // The halves part by themselves.
  press_at(tab, 72.0, 52.0)
  expect becomes_true(3s, () => work_done(tab) == 100)
  tab.pointer_up()
  wait(2s)
  expect tab.is_visible("Polish the slice") and work_done(tab) == 0 and is_stopped(tab, 3s)

  tab.press("m")
  expect becomes_true(3s, () => work_done(tab) >= 20)
  tab.tap(css("canvas"))
  expect is_stopped(tab, 3s)
  tab.click(nature)
  expect becomes_true(20s, () => tab.is_visible("Its waters"))
}

test "M takes over from nature without stopping the machine" {
  set_time_limit(12m)
  tab = open_on_nature_sawing()
  tab.press("m")
  expect not tab.is_checked(nature) and becomes_true(20s, () => tab.is_visible("Its waters"))
}

type Start = by_nature | by_key | by_button | by_key_and_then_nature
type Stop = tap | click | space | switch_off

fn start(tab: BrowserTab, how: Start) {
  before = work_done(tab)
  if how is :by_key | :by_key_and_then_nature { tab.press("m") }
  if how is :by_nature | :by_key_and_then_nature { tab.click(nature) }
  if how == :by_button { tab.click(machine) }
  expect becomes_true(2s, () => work_done(tab) > before)
}

// Each press is over before the next frame, so it does no work of its own.
fn stop(tab: BrowserTab, how: Stop) {
  match how {
    :tap => tab.tap(css("canvas"))
    :click => tab.click(css("canvas"))
    :space => tab.press_in(css("canvas"), "space")
    :switch_off => tab.click(nature)
  }
}

test "each way of taking over stops the saw and the polisher, whoever started them" {
  set_time_limit(12m)
  tab = open_exhibit()
  take_on(tab, "Geode bone")
  bury(tab)
  tab.click("Dig it up")
  wait(2s)

  // Any other order switches nature off too.
  start(tab, :by_nature)
  tab.click("Give it up")
  expect is_stopped(tab, 500ms)

  for job in ["Saw it open", "Polish the slice"] {
    for by in Start.all {
      for how in Stop.all {
        if how == :switch_off and by is :by_key | :by_button { continue }
        start(tab, by)
        stop(tab, how)
        expect tab.is_visible(job) and is_stopped(tab, 300ms)
      }
    }

    tab.press("m")
    expect becomes_true(20s, () => not tab.is_visible(job))
    tab.tap(css(".stage"))
    wait(200ms)
  }
}

test "an order doesn't stop a machine that the visitor started, unless it switches nature off" {
  set_time_limit(12m)
  tab = open_exhibit()
  take_on(tab, "Geode bone")
  bury(tab)
  tab.click("Dig it up")
  wait(2s)
  start(tab, :by_button)
  tab.click("Give it up")
  tab.right_click(css("canvas"))
  expect becomes_true(5s, () => tab.is_visible("Polish the slice"))
}
