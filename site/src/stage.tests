// Pressing on the picture, with a mouse, with fingers and with the keys.
import test_tabs { BrowserTab, becomes_true, css, wait }
import ./testing/looks { color, is_green, look }
import ./testing/readings { work_done }
import ./testing/visitor { bury, finish, hurry, leave_for, nature, open_exhibit, tab_to }

with test_tabs

fn is_pouring(tab: BrowserTab) -> Bool {
  wait(200ms)
  before = tab.texts(css("#buried"))
  wait(300ms)
  tab.texts(css("#buried")) != before
}

// A browser opens its menu for that button, and then may never say that it was let go.
test "the right button doesn't press on the picture" {
  set_time_limit(12m)
  tab = open_exhibit()
  tab.right_click(css("canvas"))
  expect tab.is_checked(nature)
}

// Switches nature on, and says whether a press in the middle of the picture switches it off.
fn press_takes_over(tab: BrowserTab) -> Bool {
  tab.click(nature)
  expect tab.is_checked(nature)
  tab.point_at(css(".stage"), 290.0, 230.0)
  tab.pointer_down()
  tab.pointer_up()
  not tab.is_checked(nature)
}

test "a press on the picture takes over from nature, at every stage" {
  set_time_limit(12m)
  tab = open_exhibit()
  tab.click("Sand")
  expect press_takes_over(tab)
  bury(tab)
  expect press_takes_over(tab)
  tab.click("Dig it up")
  wait(200ms)
  for heading in ["Saw it open", "Polish the slice", "Its waters"] {
    tab.press("m")
    expect becomes_true(20s, () => tab.is_visible(heading))
    expect press_takes_over(tab)
  }
}

// Neither is a press on the picture. Nature would have buried the next specimen after 20 seconds.
test "zooming in with the wheel or the keys takes over from nature, and keeps the slice" {
  set_time_limit(12m)
  tab = open_exhibit()
  bury(tab)
  finish(tab)
  for has_wheel in [true, false] {
    tab.click(nature)
    wait(200ms)
    expect tab.is_checked(nature)
    if has_wheel {
      tab.scroll_by(css(".glass"), 0.0, -200.0)
    } else {
      tab.press_in("Zoom in", "enter")
    }

    wait(200ms)
    expect not tab.is_checked(nature)
    leave_for(tab, 30s)
    expect tab.is_visible("Fossil bone, 0 million years")
    tab.click("Show all")
  }
}

// ## Fingers

test "a finger goes on pouring when another one has touched the picture and left" {
  set_time_limit(12m)
  tab = open_exhibit()
  tab.finger_down(css("canvas"), 100.0, 150.0, finger: 1)
  tab.finger_down(css("canvas"), 400.0, 150.0, finger: 2)
  tab.finger_up(finger: 2)
  expect is_pouring(tab)
}

// Each step puts one of three fingers down, or lifts it. Between them, the steps take every way
// from each set of fingers to the next.
test "the picture is pressed for just as long as any finger is on it" {
  set_time_limit(12m)
  tab = open_exhibit()
  var down = Set<Int>()
  for finger in [1, 1, 2, 1, 1, 2, 3, 1, 1, 2, 1, 2, 2, 3, 2, 3, 3, 2, 3, 1, 3, 3, 2, 3] {
    if down.has(finger) {
      tab.finger_up(finger: finger)
      _ = down.swap_remove(finger)
    } else {
      tab.finger_down(css("canvas"), F64(finger) * 140.0, 150.0, finger: finger)
      _ = down.add(finger)
    }

    expect is_pouring(tab) == (down.size > 0)
  }
}

test "a finger that's lifted behind a dialog has let go" {
  set_time_limit(12m)
  tab = open_exhibit()
  tab.finger_down(css("canvas"), 20.0, 150.0)
  tab.click("Help")
  tab.finger_move(css("dialog"), 30.0, 30.0)
  tab.finger_up()
  tab.click("Close")
  expect not is_pouring(tab)
}

// ## The keys

fn tab_to_picture(tab: BrowserTab) { tab_to(tab, css("canvas")) }

test "the keys can open a spring, at the place that the arrows have gone to" {
  set_time_limit(12m)
  tab = open_exhibit()
  bury(tab)
  hurry(tab, "Copper", 0, 1)
  tab.click("Play")
  tab_to_picture(tab)
  for key in ["left", "left", "left", "up", "up"] { tab.press(key) }
  tab.key_down("space")
  wait(2s)
  look(tab)
  expect color(tab, 61.0, 29.0).g > 200
  expect is_green(color(tab, 70.0, 28.0)) and not is_green(color(tab, 40.0, 28.0))
}

fn hold_space(tab: BrowserTab, time: Duration) {
  tab_to_picture(tab)
  tab.key_down("space")
  wait(time)
  tab.key_up("space")
  wait(200ms)
}

test "the keys can press on the picture at every stage, for as long as they're held" {
  set_time_limit(12m)
  tab = open_exhibit()

  // A second pours 6,600 loads, and the lake holds 81,792.
  hold_space(tab, 1s)
  expect tab.texts(css("#buried")) == ["The lake is 8% filled in"] and not is_pouring(tab)
  expect not tab.is_checked(nature)

  bury(tab)
  tab.press("d")
  wait(2s)
  hold_space(tab, 2s)
  wait(5s)
  expect tab.is_visible("Saw it open")

  hold_space(tab, 10s)
  expect tab.is_visible("Polish the slice")

  // Even the pad's soft rim is done by now, so there's only more to polish somewhere else.
  middle_done = work_done(tab)
  hold_space(tab, 1s)
  expect work_done(tab) == middle_done and middle_done > 0
  for _ in 0..8 { tab.press("left") }
  hold_space(tab, 1s)
  expect work_done(tab) > middle_done
}

// The picture never hears that the key was let go.
test "leaving the picture lets go of a key that's held" {
  set_time_limit(12m)
  tab = open_exhibit()
  tab_to_picture(tab)
  tab.key_down("space")
  expect is_pouring(tab)
  tab.press("tab")
  expect not is_pouring(tab)
}
