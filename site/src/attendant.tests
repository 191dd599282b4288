import test_tabs { BrowserTab, css, open_tab, wait }
import ./testing/looks { color, is_felt, is_ivory, is_lake, look }
import ./testing/readings { notice }
import ./testing/visitor { bury, finish, hurry, leave_for, nature, open_exhibit }

with test_tabs

test "nature closes the ledger and goes on with the same ages, 3 minutes after the last key" {
  set_time_limit(12m)
  tab = open_exhibit()
  tab.click("Log")
  wait(200ms)
  bury(tab)
  hurry(tab, "Iron", 3, 4)
  tab.click("Ledger")
  leave_for(tab, 160s)
  expect not tab.is_visible(notice)
  wait(10s)
  expect tab.is_visible(notice) and tab.is_visible("The mineral ledger")
  tab.press("shift")
  expect not tab.is_visible(notice)

  leave_for(tab, 175s)
  expect tab.texts(css(".clock")) == ["4 million years"] and tab.count(css("dialog")) == 1
  wait(10s)
  expect tab.count(css("dialog")) == 0 and tab.is_checked(nature) and not tab.is_visible(notice)
  expect tab.texts(css(".clock")) == ["6 million years"] and tab.count(css(".history .iron")) >= 4
}

test "nature zooms out of a slice that was left, and then buries the next specimen" {
  set_time_limit(12m)
  tab = open_exhibit()
  bury(tab)
  finish(tab)
  tab.click("Zoom in")
  leave_for(tab, 175s)
  look(tab)
  expect is_ivory(color(tab, 72.0, 70.0))
  wait(10s)
  look(tab)
  expect is_felt(color(tab, 72.0, 70.0)) and tab.is_checked(nature)
  wait(20s)
  look(tab)
  expect tab.attribute("Shell", "aria-pressed") == "true" and is_lake(color(tab, 22.0, 36.0))
}

test "a finger that's held still on the picture keeps the ages paused" {
  set_time_limit(12m)
  tab = open_exhibit()
  bury(tab)
  tab.finger_down(css("canvas"), 100.0, 150.0)
  for _ in 0..24 {
    leave_for(tab, 10s)
    expect not tab.is_visible(notice)
  }

  expect tab.attribute("Pause", "aria-pressed") == "true" and not tab.is_checked(nature)
}

// The rest need no picture, so their page has no GPU. Its visitor has just switched nature off.
fn open_in_use() -> BrowserTab {
  tab = open_tab("/")
  tab.set_frame_rate(1)
  wait(2s)
  tab.click(nature)
  tab
}

// Nature gives notice at 2:45 and takes over at 3:00, counting from now.
fn expect_full_wait(tab: BrowserTab) {
  expect not tab.is_visible(notice)
  wait(164s)
  expect not tab.is_visible(notice)
  wait(2s)
  expect tab.is_visible(notice)
  wait(13900ms)
  expect tab.is_visible(notice) and not tab.is_checked(nature)
  wait(600ms)
  expect not tab.is_visible(notice) and tab.is_checked(nature) and tab.count(css("dialog")) == 0
}

type Use = click | right_click | tap | key | wheel | move

test "any use, anywhere, removes the notice and starts the 3 minutes again" {
  set_time_limit(12m)
  tab = open_in_use()
  for place in ["canvas", "h1", "dialog h3"] {
    for use in Use.all {
      if place == "dialog h3" { tab.click("Help") }
      if use == :move { tab.point_at(css(place), 2.0, 2.0) } else { tab.hover(css(place)) }
      wait(170s)
      expect tab.is_visible(notice)
      match use {
        :click => tab.click(css(place))
        :right_click => tab.right_click(css(place))
        :tap => tab.tap(css(place))
        :key => tab.press("x")
        :wheel => tab.scroll_by(css(place), 0.0, 40.0)
        :move => tab.point_at(css(place), 6.0, 6.0)
      }

      expect_full_wait(tab)
      tab.click(nature)
    }
  }
}

test "a press that's held off the picture, or with Space, is use until it's let go" {
  set_time_limit(12m)
  tab = open_in_use()
  tab.hover(css("h1"))
  tab.pointer_down()
  wait(4m)
  tab.pointer_up()
  expect_full_wait(tab)

  tab.focus(css("canvas"))
  tab.key_down("space")
  tab.press("left")
  wait(4m)
  tab.key_up("space")
  expect_full_wait(tab)

  tab.finger_down(css("canvas"), 100.0, 150.0, finger: 1)
  tab.finger_down(css("canvas"), 400.0, 150.0, finger: 2)
  tab.finger_up(finger: 1)
  wait(4m)
  tab.cancel_touch()
  expect_full_wait(tab)
}

test "time in a hidden tab doesn't count, and the time before it still does" {
  set_time_limit(12m)
  tab = open_in_use()
  wait(100s)
  tab.hide()
  wait(5m)
  tab.show()
  wait(79s)
  expect tab.is_visible(notice) and not tab.is_checked(nature)
  wait(2s)
  expect tab.is_checked(nature)
}

test "while nature is on there's no notice, unless there's a dialog to close" {
  set_time_limit(12m)
  tab = open_in_use()
  tab.click(nature)
  wait(170s)
  expect not tab.is_visible(notice)

  tab.click("Help")
  wait(170s)
  expect tab.is_visible(notice) and tab.is_visible("How it works")
  wait(11s)
  expect tab.count(css("dialog")) == 0 and tab.is_checked(nature)
}
