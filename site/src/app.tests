import test_tabs { BrowserTab, becomes_true, css, open_tab, wait }
import ./testing/looks { color, count_along, is_clay, is_green, is_ivory, is_lake, is_red, look }
import ./testing/readings { all_zeros, line_in_ledger, work_done }
import ./testing/visitor { bury, finish, hurry, nature, open_exhibit, tab_to }

with test_tabs

test "without a GPU, the page says what it needs" {
  tab = open_tab("/")
  wait(100ms)
  expect tab.is_visible("This page needs WebGPU.")
}

test "the advice follows a bone that's saved after a patch of it has sealed" {
  set_time_limit(12m)
  tab = open_exhibit()
  bury(tab)
  hurry(tab, "Copper", 10, 2)
  hurry(tab, "Iron", 3, 28)
  expect tab.texts(css(".advice")) == ["Rot is close. Copper in the water would hold it back."]

  hurry(tab, "Iron", 3, 20)
  expect tab.texts(css(".advice"))
    == ["The race is run, but the water can still fill hollows with agate."]
}

// What the slider and the line of advice say about a water.
fn verdict_on(tab: BrowserTab, mineral: Str, strength: Int) -> List<Text> {
  tab.click(mineral)
  tab.type("Strength", "{strength}")
  wait(200ms)
  tab.texts(css("#strength")) + tab.texts(css(".advice"))
}

test "the slider and the advice agree on where each mineral's water turns strong" {
  set_time_limit(12m)
  tab = open_exhibit()
  bury(tab)
  for (mineral, gentle) in [
    ("Calcite", 3), ("Copper", 3), ("Iron", 4), ("Manganese", 4), ("Silica", 4),
  ] {
    expect verdict_on(tab, mineral, gentle) == [
      "Strength {gentle}: gentle",
      "Change the water to change the color. Press on the ground to open a spring.",
    ]

    expect verdict_on(tab, mineral, gentle + 1) == [
      "Strength {gentle + 1}: strong",
      "This water will crust the outside. Weaker water would keep the way in open.",
    ]
  }
}

test "the advice is clear of the zoom buttons, in a window of any shape" {
  set_time_limit(12m)
  tab = open_exhibit()
  bury(tab)
  finish(tab)
  expect tab.texts(css(".advice")) == ["Zoom in to see how much detail the stone has kept."]

  var covered = List<(Int, Int, Str)>()
  for width in [320, 390, 480, 568, 640, 720, 844, 920, 1024, 1920] {
    for height in [240, 320, 390, 640, 800, 1200] {
      tab.resize(width, height)
      line = tab.bounding_box(css(".advice"))
      for name in ["Zoom in", "Zoom out", "Show all"] {
        button = tab.bounding_box(name)
        is_clear = line.x + line.width <= button.x or line.y + line.height <= button.y
        is_in_view = line.x >= 0.0 and line.y >= 0.0 and button.x >= 0.0
        if not (is_clear and is_in_view) { covered.push((width, height, name)) }
      }
    }
  }

  expect covered == []
}

test "the ledger accounts for every microgram, and has none of a mineral that wasn't chosen" {
  set_time_limit(12m)
  tab = open_exhibit()
  tab.click("Ledger")
  expect tab.is_visible("No groundwater has come yet.")
  tab.click("Close")
  bury(tab)
  hurry(tab, "Copper", 4, 10)
  tab.click("Ledger")
  expect tab.texts(css("thead th"))
    == ["Mineral", "Brought", "Dissolved", "Deposited", "Carried away"]
  expect line_in_ledger(tab, :iron) == all_zeros

  copper = line_in_ledger(tab, :copper)
  expect copper.supplied == copper.dissolved + copper.deposited + copper.carried_away

  // So far, most of it is still on its way through the ground, and little has come out.
  expect copper.dissolved > copper.deposited > copper.carried_away > 0
}

test "nature buries the bone if nobody comes, and stops when somebody does" {
  set_time_limit(12m)
  tab = open_exhibit()
  wait(5s)
  expect tab.texts(css("#buried")) == ["The lake is 0% filled in"]
  wait(2500ms)
  expect tab.is_checked(nature)
  tab.click("Clay")
  wait(5s)
  expect not tab.is_checked(nature)
  expect tab.texts(css("#buried")) == ["The lake is 39% filled in"]

  tab.click(nature)
  wait(12s)
  expect tab.is_visible("Choose the water")
}

test "the fossil is still there after the GPU has been lost, and no time has passed" {
  set_time_limit(12m)
  tab = open_exhibit()
  bury(tab)
  hurry(tab, "Iron", 3, 12)
  tab.click("Play")
  tab.lose_gpu(missing_for: 20s)
  wait(10s)
  expect tab.is_visible("This page needs WebGPU.")
  tab.click("Pause")
  wait(15s)
  look(tab)
  expect tab.texts(css(".clock")) == ["12 million years"]
  expect count_along(tab, 52.0, 24, 40, is_red) >= 8 and is_clay(color(tab, 130.0, 2.0))
}

test "the keys bury the bone and choose its water, and Help lists them" {
  set_time_limit(12m)
  tab = open_exhibit()
  tab.click("Help")
  expect tab.has_text(css("dialog"), "Send a flood")
  tab.click("Close")
  for _ in 0..6 { tab.press("f") }
  wait(7s)
  for key in ["4", "s", "s", "w", "p"] {
    tab.press(key)
    wait(200ms)
  }

  expect tab.texts(css("[aria-pressed=true] b")) == ["Copper"]
  expect tab.texts(css("#strength")) == ["Strength 5: strong"]
  expect tab.attribute("Pause", "aria-pressed") == "true"
}

test "the picture comes back if the GPU was replaced while the tab was hidden" {
  set_time_limit(12m)
  tab = open_exhibit()
  tab.hide()
  tab.lose_gpu(missing_for: 1s)
  wait(10s)
  tab.show()
  wait(300ms)
  look(tab)
  expect is_ivory(color(tab, 72.0, 60.0)) and is_lake(color(tab, 72.0, 30.0))
}

test "pressing the specimen that's already chosen keeps its layers" {
  set_time_limit(12m)
  tab = open_exhibit()
  tab.click("Send a flood of sand")
  wait(2s)
  tab.click("Bone")
  wait(300ms)
  expect tab.texts(css("#buried")) == ["The lake is 19% filled in"]
}

// Presses each button that's shown as chosen, and returns how many there were.
fn choose_again(tab: BrowserTab) -> Int {
  (before, chosen) = (tab.screen(), tab.texts(css("[aria-pressed=true]")))
  for text in chosen {
    tab.click(css("[aria-pressed=true]", text: text))
    wait(300ms)
    expect tab.screen() == before
  }

  chosen.size
}

test "choosing anything that's already chosen changes nothing" {
  set_time_limit(12m)
  tab = open_exhibit()
  for name in ["Shell", "Log", "Bone"] {
    tab.click(name)
    tab.click("Send a flood of sand")
    wait(2s)
    expect choose_again(tab) == 2
  }

  bury(tab)
  hurry(tab, "Iron", 3, 4)
  expect choose_again(tab) == 2
}

fn is_pouring(tab: BrowserTab) -> Bool {
  wait(200ms)
  before = tab.texts(css("#buried"))
  wait(300ms)
  tab.texts(css("#buried")) != before
}

test "a finger goes on pouring when another one has touched the picture and left" {
  set_time_limit(12m)
  tab = open_exhibit()
  tab.finger_down(css("canvas"), 100.0, 150.0, finger: 1)
  tab.finger_down(css("canvas"), 400.0, 150.0, finger: 2)
  tab.finger_up(finger: 2)
  expect is_pouring(tab)
}

// A browser opens its menu for that button, and then may never say that it was let go.
test "the right button doesn't press on the picture" {
  set_time_limit(12m)
  tab = open_exhibit()
  tab.right_click(css("canvas"))
  expect tab.is_checked(nature)
}

// Each step puts one of three fingers down, or lifts it. Between them, the steps take every way
// from each set of fingers to the next.
test "the picture is pressed for just as long as any finger is on it" {
  set_time_limit(12m)
  tab = open_exhibit()
  var down = Set<Int>()
  for finger in [1, 1, 2, 1, 1, 2, 3, 1, 1, 2, 1, 2, 2, 3, 2, 3, 3, 2, 3, 1, 3, 3, 2, 3] {
    if down.has(finger) {
      tab.finger_up(finger: finger)
      _ = down.swap_remove(finger)
    } else {
      tab.finger_down(css("canvas"), F64(finger) * 140.0, 150.0, finger: finger)
      _ = down.add(finger)
    }

    expect is_pouring(tab) == (down.size > 0)
  }
}

test "a finger that's lifted behind a dialog has let go" {
  set_time_limit(12m)
  tab = open_exhibit()
  tab.finger_down(css("canvas"), 20.0, 150.0)
  tab.click("Help")
  tab.finger_move(css("dialog"), 30.0, 30.0)
  tab.finger_up()
  tab.click("Close")
  expect not is_pouring(tab)
}

// Switches nature on, and says whether a press in the middle of the picture switches it off.
fn press_takes_over(tab: BrowserTab) -> Bool {
  tab.click(nature)
  expect tab.is_checked(nature)
  tab.point_at(css(".stage"), 290.0, 230.0)
  tab.pointer_down()
  tab.pointer_up()
  not tab.is_checked(nature)
}

test "a press on the picture takes over from nature, at every stage" {
  set_time_limit(12m)
  tab = open_exhibit()
  tab.click("Sand")
  expect press_takes_over(tab)
  bury(tab)
  expect press_takes_over(tab)
  tab.click("Dig it up")
  wait(200ms)
  for heading in ["Saw it open", "Polish the slice", "Its waters"] {
    tab.press("m")
    expect becomes_true(20s, () => tab.is_visible(heading))
    expect press_takes_over(tab)
  }
}

fn tab_to_picture(tab: BrowserTab) { tab_to(tab, css("canvas")) }

test "the keys can open a spring, at the place that the arrows have gone to" {
  set_time_limit(12m)
  tab = open_exhibit()
  bury(tab)
  hurry(tab, "Copper", 0, 1)
  tab.click("Play")
  tab_to_picture(tab)
  for key in ["left", "left", "left", "up", "up"] { tab.press(key) }
  tab.key_down("space")
  wait(2s)
  look(tab)
  expect color(tab, 61.0, 29.0).g > 200
  expect is_green(color(tab, 70.0, 28.0)) and not is_green(color(tab, 40.0, 28.0))
}

fn hold_space(tab: BrowserTab, time: Duration) {
  tab_to_picture(tab)
  tab.key_down("space")
  wait(time)
  tab.key_up("space")
  wait(200ms)
}

test "the keys can press on the picture at every stage, for as long as they're held" {
  set_time_limit(12m)
  tab = open_exhibit()

  // A second pours 6,600 loads, and the lake holds 81,792.
  hold_space(tab, 1s)
  expect tab.texts(css("#buried")) == ["The lake is 8% filled in"] and not is_pouring(tab)
  expect not tab.is_checked(nature)

  bury(tab)
  tab.press("d")
  wait(2s)
  hold_space(tab, 2s)
  wait(5s)
  expect tab.is_visible("Saw it open")

  hold_space(tab, 10s)
  expect tab.is_visible("Polish the slice")

  // Even the pad's soft rim is done by now, so there's only more to polish somewhere else.
  middle_done = work_done(tab)
  hold_space(tab, 1s)
  expect work_done(tab) == middle_done and middle_done > 0
  for _ in 0..8 { tab.press("left") }
  hold_space(tab, 1s)
  expect work_done(tab) > middle_done
}

// The picture never hears that the key was let go.
test "leaving the picture lets go of a key that's held" {
  set_time_limit(12m)
  tab = open_exhibit()
  tab_to_picture(tab)
  tab.key_down("space")
  expect is_pouring(tab)
  tab.press("tab")
  expect not is_pouring(tab)
}
