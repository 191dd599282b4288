import test_tabs { BrowserTab, becomes_true, css, open_tab, wait }
import ./testing/looks {
  brightness, color, count_along, is_blue, is_chalk, is_clay, is_felt, is_gold, is_gray, is_green,
  is_ivory, is_lake, is_red, is_sand, is_sky, is_violet, look,
}
import ./testing/readings { all_zeros, line_in_ledger, percent_of_stone, read_ledger, work_done }
import ./testing/visitor { bury, finish, hurry, machine, nature, open_exhibit, press_at, tab_to }

with test_tabs

test "sand falls through the lake under the pointer, and heaps up there" {
  set_time_limit(12m)
  tab = open_exhibit()
  look(tab)
  expect is_sky(color(tab, 60.0, -20.0))
  expect is_lake(color(tab, 8.0, 55.0))
  expect is_sand(color(tab, 20.0, 77.0)) and is_clay(color(tab, 60.0, 81.0))

  press_at(tab, 8.0, 30.0)
  wait(1s)
  look(tab)
  expect is_sand(color(tab, 8.0, 10.0)) and is_lake(color(tab, 30.0, 10.0))

  tab.pointer_up()
  wait(1s)
  look(tab)
  expect is_lake(color(tab, 8.0, 10.0))
  expect is_sand(color(tab, 8.0, 55.0)) and is_lake(color(tab, 138.0, 55.0))
}

test "without a GPU, the page says what it needs" {
  tab = open_tab("/")
  wait(100ms)
  expect tab.is_visible("This page needs WebGPU.")
}

test "the bone lies on the lake bed, with pale tissue around its dark marrow" {
  set_time_limit(12m)
  tab = open_exhibit()
  look(tab)
  expect is_ivory(color(tab, 72.0, 60.0)) and brightness(color(tab, 72.0, 50.0)) < 90
  expect is_lake(color(tab, 72.0, 30.0))
}

test "a flood of clay covers the whole bed, and the panel says how full the lake is" {
  set_time_limit(12m)
  tab = open_exhibit()
  expect tab.texts(css("#buried")) == ["The lake is 0% filled in"]
  tab.click("Clay")
  wait(200ms)
  tab.click("Send a flood of clay")
  wait(3s)
  look(tab)
  expect tab.texts(css("#buried")) == ["The lake is 19% filled in"]
  expect is_clay(color(tab, 4.0, 64.0)) and is_clay(color(tab, 141.0, 64.0))
}

test "a shell or a log can take the bone's place" {
  set_time_limit(12m)
  tab = open_exhibit()
  tab.click("Shell")
  look(tab)
  expect is_lake(color(tab, 22.0, 36.0))
  expect is_ivory(color(tab, 72.0, 22.5)) and brightness(color(tab, 98.0, 59.0)) < 90

  tab.click("Log")
  look(tab)
  wood = color(tab, 92.0, 52.0)
  expect wood.r > wood.b + 40 and brightness(color(tab, 68.0, 55.0)) < 90
}

test "each new water comes in from the left, and pushes the last one out to the right" {
  set_time_limit(12m)
  tab = open_exhibit()
  bury(tab)
  expect tab.texts(css(".clock")) == ["0 million years"]
  expect tab.texts(css(".gauges small")) == ["Freshness 100%", "Surface sealed 0%"]

  hurry(tab, "Iron", 6, 10)
  hurry(tab, "Copper", 6, 2)
  look(tab)
  expect is_green(color(tab, 3.0, 28.0)) and is_red(color(tab, 130.0, 28.0))
  expect tab.texts(css(".clock")) == ["12 million years"]
  expect tab.texts(css("#strength")) == ["Strength 6: strong"]
  expect tab.count(css(".history .iron")) == 10 and tab.count(css(".history .copper")) == 2
}

test "pressing on the ground opens a spring there" {
  set_time_limit(12m)
  tab = open_exhibit()
  bury(tab)
  hurry(tab, "Copper", 0, 1)
  tab.click("Play")
  press_at(tab, 60.0, 28.0)
  wait(2s)
  look(tab)
  expect color(tab, 60.0, 28.0).g > 200
  expect is_green(color(tab, 70.0, 28.0)) and not is_green(color(tab, 40.0, 28.0))
}

test "stone spreads through the bone from upstream, and later water fills its marrow with agate" {
  set_time_limit(30m)
  tab = open_exhibit()
  bury(tab)
  hurry(tab, "Iron", 3, 12)
  look(tab)
  expect count_along(tab, 52.0, 24, 40, is_red) >= 8
  expect count_along(tab, 48.0, 106, 122, is_red) <= 2 and brightness(color(tab, 72.0, 47.0)) < 60

  hurry(tab, "Manganese", 4, 30)
  look(tab)
  expect count_along(tab, 52.0, 24, 40, is_red) >= 8
  expect count_along(tab, 45.5, 60, 80, is_violet) == 20
  expect tab.texts(css(".figures span")) == ["98% kept in stone", "1% rotted"]
}

test "brine puts a crust on the log, and the middle rots black" {
  set_time_limit(30m)
  tab = open_exhibit()
  tab.click("Log")
  wait(200ms)
  bury(tab)
  look(tab)
  expect count_along(tab, 52.0, 37, 43, is_chalk) == 0
  expect count_along(tab, 52.0, 78, 94, it => brightness(it) < 50) <= 2

  hurry(tab, "Calcite", 10, 50)
  look(tab)
  expect count_along(tab, 52.0, 37, 43, is_chalk) >= 1
  expect count_along(tab, 52.0, 78, 94, it => brightness(it) < 50) == 16
  expect tab.texts(css(".figures span")) == ["7% kept in stone", "92% rotted"]
  expect tab.texts(css(".gauges small")) == ["Freshness 0%", "Surface sealed 100%"]
  expect tab.texts(css(".advice")) == ["The crust has closed. Nothing more can get inside."]
}

test "the advice follows a bone that's saved after a patch of it has sealed" {
  set_time_limit(12m)
  tab = open_exhibit()
  bury(tab)
  hurry(tab, "Copper", 10, 2)
  hurry(tab, "Iron", 3, 28)
  expect tab.texts(css(".advice")) == ["Rot is close. Copper in the water would hold it back."]

  hurry(tab, "Iron", 3, 20)
  expect tab.texts(css(".advice"))
    == ["The race is run, but the water can still fill hollows with agate."]
}

// What the slider and the line of advice say about a water.
fn verdict_on(tab: BrowserTab, mineral: Str, strength: Int) -> List<Text> {
  tab.click(mineral)
  tab.type("Strength", "{strength}")
  wait(200ms)
  tab.texts(css("#strength")) + tab.texts(css(".advice"))
}

test "the slider and the advice agree on where each mineral's water turns strong" {
  set_time_limit(12m)
  tab = open_exhibit()
  bury(tab)
  for (mineral, gentle) in [
    ("Calcite", 3), ("Copper", 3), ("Iron", 4), ("Manganese", 4), ("Silica", 4),
  ] {
    expect verdict_on(tab, mineral, gentle) == [
      "Strength {gentle}: gentle",
      "Change the water to change the color. Press on the ground to open a spring.",
    ]

    expect verdict_on(tab, mineral, gentle + 1) == [
      "Strength {gentle + 1}: strong",
      "This water will crust the outside. Weaker water would keep the way in open.",
    ]
  }
}

test "the country above follows the water" {
  set_time_limit(12m)
  tab = open_exhibit()
  bury(tab)
  wait(5s)
  look(tab)
  expect brightness(color(tab, 84.0, -7.0)) < 110

  tab.click("Calcite")
  wait(5s)
  look(tab)
  expect brightness(color(tab, 84.0, -9.0)) > 150 and is_lake(color(tab, 84.0, -2.0))
}

test "the saw cuts while it's pushed, and the slice shows its colors where it's rubbed" {
  set_time_limit(30m)
  tab = open_exhibit()
  bury(tab)
  hurry(tab, "Iron", 3, 36)
  tab.click("Dig it up")
  wait(3s)
  look(tab)
  expect tab.is_visible("Saw it open")
  expect count_along(tab, 50.0, 60, 76, is_sand) >= 8 and is_felt(color(tab, 60.0, 20.0))

  press_at(tab, 30.0, 52.0)
  wait(2400ms)
  look(tab)
  expect count_along(tab, 96.0, 65, 105, it => brightness(it) > 100) >= 3
  tab.pointer_up()
  wait(1s)
  look(tab)
  expect count_along(tab, 96.0, 65, 105, is_felt) == 40
  expect count_along(tab, 22.0, 52, 68, is_gray) >= 12 and is_felt(color(tab, 125.0, 20.0))

  press_at(tab, 36.0, 52.0)
  wait(4s)
  tab.pointer_up()
  wait(1s)
  look(tab)
  expect tab.is_visible("Polish the slice") and is_felt(color(tab, 60.0, 20.0))
  expect count_along(tab, 52.0, 32, 42, is_red) >= 5
    and count_along(tab, 52.0, 108, 118, is_gray) >= 9

  tab.click(machine)
  wait(15s)
  look(tab)
  expect count_along(tab, 52.0, 108, 118, is_red) >= 5
  expect tab.texts(css(".bench h2, .grade"))
    == ["Fossil bone, 36 million years", "A fine specimen", "Its waters"]

  expect tab.texts(css("#detail")) == ["66% turned to stone soon enough to keep its finest detail."]

  tab.click("Bury another")
  look(tab)
  expect is_lake(color(tab, 22.0, 36.0)) and is_ivory(color(tab, 72.0, 22.5))
}

// The grade, the figures and the line about detail.
fn label(tab: BrowserTab) -> List<Text> { tab.texts(css(".grade, .figures span, #detail")) }

test "a whole bone that's dug up at once is unfinished, and no ghost" {
  set_time_limit(12m)
  tab = open_exhibit()
  bury(tab)
  racing = tab.texts(css(".figures span"))
  finish(tab)
  expect label(tab) == [
    "Unfinished",
    "0% kept in stone",
    "0% rotted",
    "100% not yet stone",
    "0% turned to stone soon enough to keep its finest detail.",
  ]
  expect racing == tab.texts(css(".figures span"))
  expect tab.texts(css(".hollow")) == ["17% hollow"] and tab.count(css(".minerals li")) == 0
}

test "the label lists the minerals, and the race bar's stone has their colors in proportion" {
  set_time_limit(12m)
  tab = open_exhibit()
  bury(tab)
  hurry(tab, "Silica", 4, 2)
  hurry(tab, "Iron", 3, 14)
  deposits = read_ledger(tab).map(it => it.deposited)
  (silica, iron) = (deposits[0] * 100 / deposits.sum(), deposits[2] * 100 / deposits.sum())
  expect iron > silica > 10 and percent_of_stone(tab, "iron") == iron

  finish(tab)
  expect tab.texts(css(".minerals li")) == ["Iron {iron}%", "Silica {silica}%"]
  expect tab.texts(css(".minerals .iron")) == ["Iron {iron}%"]
  expect (percent_of_stone(tab, "silica"), percent_of_stone(tab, "iron")) == (silica, iron)
}

test "a bone that has had nothing but rain is a ghost, and has no third figure" {
  set_time_limit(12m)
  tab = open_exhibit()
  bury(tab)
  hurry(tab, "Silica", 0, 60)
  finish(tab)
  expect label(tab)[..3] == ["A ghost", "0% kept in stone", "100% rotted"]
  expect tab.count(css(".figures span")) == 2
}

test "a bone with a few rotted cells isn't said to have none" {
  set_time_limit(12m)
  tab = open_exhibit()
  bury(tab)
  hurry(tab, "Silica", 4, 60)
  finish(tab)
  expect label(tab)[..3] == ["A museum piece", "99% kept in stone", "under 1% rotted"]
  expect tab.count(css(".figures span")) == 2
}

// Soaks a bone in thin silica, slices it, and counts the spots of stone at its upstream end.
fn stone_in_slice(tab: BrowserTab, million_years: Int) -> Int {
  bury(tab)
  hurry(tab, "Silica", 1, million_years)
  finish(tab)
  look(tab)
  [35.0, 56.0, 65.0].sum(y => count_along(tab, y, 12, 30, is_blue))
}

test "a slice shows no stone where the tissue was more than half replaced, but not copied" {
  set_time_limit(12m)
  tab = open_exhibit()
  expect stone_in_slice(tab, 8) == 0
  expect tab.texts(css(".figures span")) == ["0% kept in stone", "0% rotted", "100% not yet stone"]
}

test "a slice shows stone in the same place once that has been copied" {
  set_time_limit(12m)
  tab = open_exhibit()
  expect stone_in_slice(tab, 14) >= 8
  expect tab.texts(css(".figures span")) == ["8% kept in stone", "0% rotted", "91% not yet stone"]
}

// How much the brightness changes from one pixel to the next, on average, down a patch of the
// canvas that's 100 pixels wide and 60 high.
fn roughness(tab: BrowserTab, left: Int, top: Int) -> F64 {
  var steps = List<Int>()
  for x in left..left + 100 by 10 {
    column = List.filled_by(61, k => brightness(tab.color_at(css("canvas"), F64(x), F64(top + k))))
    for k in 1..column.size { steps.push((column[k] - column[k - 1]).abs()) }
  }

  F64(steps.sum()) / F64(steps.size)
}

// Leaves a log in rain for a time before iron copies it, and zooms in on the slice. The patch
// that's measured is where the rings run down the canvas, so it's mostly the wood's cells that are
// rough.
fn detail_after_rain(tab: BrowserTab, million_years: Int) -> F64 {
  tab.click("Log")
  wait(200ms)
  bury(tab)
  hurry(tab, "Iron", 0, million_years)
  hurry(tab, "Iron", 4, 14)
  finish(tab)
  tab.click("Zoom in")
  wait(1s)
  look(tab)
  expect [20.0, 50.0, 80.0].all(x => is_red(tab.color_at(css("canvas"), x, 250.0)))
  roughness(tab, 10, 230)
}

test "a log that's copied while it's fresh shows the cells of its wood" {
  set_time_limit(12m)
  tab = open_exhibit()
  expect detail_after_rain(tab, 1) > 14.0
  expect tab.texts(css("#detail")) == ["51% turned to stone soon enough to keep its finest detail."]
}

test "a log that's copied just before it would have rotted is much less sharp" {
  set_time_limit(12m)
  tab = open_exhibit()
  expect detail_after_rain(tab, 21) < 7.0
  expect tab.texts(css("#detail"))
    == ["under 1% turned to stone soon enough to keep its finest detail."]
}

// Goes from the dark middle of the marrow toward its wall, a quarter of a cell at a time. It gives
// the number of steps to the first blue stone, and `toward` is -1 for up or 1 for down.
fn steps_to_stone(tab: BrowserTab, x: F64, toward: Int) -> Int {
  for steps in 0..40 {
    if is_blue(color(tab, x, 51.0 + F64(steps * toward) / 4.0)) { return steps }
  }

  panic("the marrow's wall is stone here")
}

// The marrow widens from its upstream end, and the agate alone has a smooth edge. Only a crystal
// juts out from that by half a cell at once.
test "crystals grow along the edge of the agate in a marrow that has begun to fill" {
  set_time_limit(30m)
  tab = open_exhibit()
  bury(tab)
  hurry(tab, "Silica", 4, 20)
  finish(tab)
  look(tab)
  expect tab.is_visible("Fossil bone, 20 million years")
  for toward in [-1, 1] {
    gaps = List.filled_by(36, k => steps_to_stone(tab, 50.0 + F64(k) / 2.0, toward))
    crystals = List.filled_by(gaps.size - 1, k => gaps[k] - gaps[k + 1]).count(jut => jut >= 2)
    expect crystals >= 2
  }

  expect count_along(tab, 51.0, 56, 92, is_blue) == 0
}

test "the finished slice can be zoomed in on, and the next specimen is seen whole again" {
  set_time_limit(30m)
  tab = open_exhibit()
  bury(tab)
  finish(tab)
  look(tab)
  expect tab.texts(css(".grade")) == ["Unfinished"] and is_felt(color(tab, 72.0, 70.0))

  // At twice the size, the lower wall of the shaft is twice as far below the middle.
  tab.click("Zoom in")
  wait(1s)
  look(tab)
  expect is_ivory(color(tab, 72.0, 70.0))

  tab.click("Bury another")
  wait(4s)
  look(tab)
  expect is_ivory(color(tab, 72.0, 22.5)) and is_lake(color(tab, 22.0, 36.0))
  expect is_sky(color(tab, 60.0, -20.0))
}

test "the advice is clear of the zoom buttons, in a window of any shape" {
  set_time_limit(12m)
  tab = open_exhibit()
  bury(tab)
  finish(tab)
  expect tab.texts(css(".advice")) == ["Zoom in to see how much detail the stone has kept."]

  var covered = List<(Int, Int, Str)>()
  for width in [320, 390, 480, 568, 640, 720, 844, 920, 1024, 1920] {
    for height in [240, 320, 390, 640, 800, 1200] {
      tab.resize(width, height)
      line = tab.bounding_box(css(".advice"))
      for name in ["Zoom in", "Zoom out", "Show all"] {
        button = tab.bounding_box(name)
        is_clear = line.x + line.width <= button.x or line.y + line.height <= button.y
        is_in_view = line.x >= 0.0 and line.y >= 0.0 and button.x >= 0.0
        if not (is_clear and is_in_view) { covered.push((width, height, name)) }
      }
    }
  }

  expect covered == []
}

test "the ledger accounts for every microgram, and has none of a mineral that wasn't chosen" {
  set_time_limit(12m)
  tab = open_exhibit()
  tab.click("Ledger")
  expect tab.is_visible("No groundwater has come yet.")
  tab.click("Close")
  bury(tab)
  hurry(tab, "Copper", 4, 10)
  tab.click("Ledger")
  expect tab.texts(css("thead th"))
    == ["Mineral", "Brought", "Dissolved", "Deposited", "Carried away"]
  expect line_in_ledger(tab, :iron) == all_zeros

  copper = line_in_ledger(tab, :copper)
  expect copper.supplied == copper.dissolved + copper.deposited + copper.carried_away

  // So far, most of it is still on its way through the ground, and little has come out.
  expect copper.dissolved > copper.deposited > copper.carried_away > 0
}

test "nature buries the bone if nobody comes, and stops when somebody does" {
  set_time_limit(12m)
  tab = open_exhibit()
  wait(5s)
  expect tab.texts(css("#buried")) == ["The lake is 0% filled in"]
  wait(2500ms)
  expect tab.is_checked(nature)
  tab.click("Clay")
  wait(5s)
  expect not tab.is_checked(nature)
  expect tab.texts(css("#buried")) == ["The lake is 39% filled in"]

  tab.click(nature)
  wait(12s)
  expect tab.is_visible("Choose the water")
}

test "the fossil is still there after the GPU has been lost, and no time has passed" {
  set_time_limit(12m)
  tab = open_exhibit()
  bury(tab)
  hurry(tab, "Iron", 3, 12)
  tab.click("Play")
  tab.lose_gpu(missing_for: 20s)
  wait(10s)
  expect tab.is_visible("This page needs WebGPU.")
  tab.click("Pause")
  wait(15s)
  look(tab)
  expect tab.texts(css(".clock")) == ["12 million years"]
  expect count_along(tab, 52.0, 24, 40, is_red) >= 8 and is_clay(color(tab, 130.0, 2.0))
}

test "the keys bury the bone and choose its water, and Help lists them" {
  set_time_limit(12m)
  tab = open_exhibit()
  tab.click("Help")
  expect tab.has_text(css("dialog"), "Send a flood")
  tab.click("Close")
  for _ in 0..6 { tab.press("f") }
  wait(7s)
  for key in ["4", "s", "s", "w", "p"] {
    tab.press(key)
    wait(200ms)
  }

  expect tab.texts(css("[aria-pressed=true] b")) == ["Copper"]
  expect tab.texts(css("#strength")) == ["Strength 5: strong"]
  expect tab.attribute("Pause", "aria-pressed") == "true"
}

test "the picture comes back if the GPU was replaced while the tab was hidden" {
  set_time_limit(12m)
  tab = open_exhibit()
  tab.hide()
  tab.lose_gpu(missing_for: 1s)
  wait(10s)
  tab.show()
  wait(300ms)
  look(tab)
  expect is_ivory(color(tab, 72.0, 60.0)) and is_lake(color(tab, 72.0, 30.0))
}

// How many of the pixels along a row of sand have changed a lot after a moment.
fn twinkles(tab: BrowserTab) -> Int {
  look(tab)
  before = List.filled_by(140, x => color(tab, F64(x), 22.0))
  look(tab)
  List
    .filled_by(140, x => color(tab, F64(x), 22.0).b - before[x].b)
    .count(change => change.abs() > 20)
}

test "motes ride along in the sand while the ages pass, and stand still when they're paused" {
  set_time_limit(30m)
  tab = open_exhibit()
  bury(tab)
  hurry(tab, "Silica", 0, 10)
  expect twinkles(tab) == 0
  tab.click("Play")
  expect twinkles(tab) >= 4
}

test "each mineral leaves its own color, and the tissue that's still waiting turns brown" {
  set_time_limit(12m)
  tab = open_exhibit()
  bury(tab)
  look(tab)
  fresh = color(tab, 112.0, 40.0)

  hurry(tab, "Silica", 3, 6)
  hurry(tab, "Calcite", 3, 8)
  look(tab)
  waiting = color(tab, 112.0, 40.0)
  expect waiting.r > waiting.g > waiting.b and waiting.b < fresh.b * 85 / 100

  hurry(tab, "Copper", 4, 28)
  look(tab)
  expect count_along(tab, 52.0, 22, 32, is_blue) >= 6
  expect count_along(tab, 59.0, 46, 62, is_gold) >= 8
  expect count_along(tab, 52.0, 106, 120, is_green) >= 7
}

test "pressing the specimen that's already chosen keeps its layers" {
  set_time_limit(12m)
  tab = open_exhibit()
  tab.click("Send a flood of sand")
  wait(2s)
  tab.click("Bone")
  wait(300ms)
  expect tab.texts(css("#buried")) == ["The lake is 19% filled in"]
}

// Presses each button that's shown as chosen, and returns how many there were.
fn choose_again(tab: BrowserTab) -> Int {
  (before, chosen) = (tab.screen(), tab.texts(css("[aria-pressed=true]")))
  for text in chosen {
    tab.click(css("[aria-pressed=true]", text: text))
    wait(300ms)
    expect tab.screen() == before
  }

  chosen.size
}

test "choosing anything that's already chosen changes nothing" {
  set_time_limit(12m)
  tab = open_exhibit()
  for name in ["Shell", "Log", "Bone"] {
    tab.click(name)
    tab.click("Send a flood of sand")
    wait(2s)
    expect choose_again(tab) == 2
  }

  bury(tab)
  hurry(tab, "Iron", 3, 4)
  expect choose_again(tab) == 2
}

fn is_pouring(tab: BrowserTab) -> Bool {
  wait(200ms)
  before = tab.texts(css("#buried"))
  wait(300ms)
  tab.texts(css("#buried")) != before
}

test "a finger goes on pouring when another one has touched the picture and left" {
  set_time_limit(12m)
  tab = open_exhibit()
  tab.finger_down(css("canvas"), 100.0, 150.0, finger: 1)
  tab.finger_down(css("canvas"), 400.0, 150.0, finger: 2)
  tab.finger_up(finger: 2)
  expect is_pouring(tab)
}

// A browser opens its menu for that button, and then may never say that it was let go.
test "the right button doesn't press on the picture" {
  set_time_limit(12m)
  tab = open_exhibit()
  tab.right_click(css("canvas"))
  expect tab.is_checked(nature)
}

// Each step puts one of three fingers down, or lifts it. Between them, the steps take every way
// from each set of fingers to the next.
test "the picture is pressed for just as long as any finger is on it" {
  set_time_limit(12m)
  tab = open_exhibit()
  var down = Set<Int>()
  for finger in [1, 1, 2, 1, 1, 2, 3, 1, 1, 2, 1, 2, 2, 3, 2, 3, 3, 2, 3, 1, 3, 3, 2, 3] {
    if down.has(finger) {
      tab.finger_up(finger: finger)
      _ = down.swap_remove(finger)
    } else {
      tab.finger_down(css("canvas"), F64(finger) * 140.0, 150.0, finger: finger)
      _ = down.add(finger)
    }

    expect is_pouring(tab) == (down.size > 0)
  }
}

test "a finger that's lifted behind a dialog has let go" {
  set_time_limit(12m)
  tab = open_exhibit()
  tab.finger_down(css("canvas"), 20.0, 150.0)
  tab.click("Help")
  tab.finger_move(css("dialog"), 30.0, 30.0)
  tab.finger_up()
  tab.click("Close")
  expect not is_pouring(tab)
}

// Switches nature on, and says whether a press in the middle of the picture switches it off.
fn press_takes_over(tab: BrowserTab) -> Bool {
  tab.click(nature)
  expect tab.is_checked(nature)
  tab.point_at(css(".stage"), 290.0, 230.0)
  tab.pointer_down()
  tab.pointer_up()
  not tab.is_checked(nature)
}

test "a press on the picture takes over from nature, at every stage" {
  set_time_limit(12m)
  tab = open_exhibit()
  tab.click("Sand")
  expect press_takes_over(tab)
  bury(tab)
  expect press_takes_over(tab)
  tab.click("Dig it up")
  wait(200ms)
  for heading in ["Saw it open", "Polish the slice", "Its waters"] {
    tab.press("m")
    expect becomes_true(20s, () => tab.is_visible(heading))
    expect press_takes_over(tab)
  }
}

fn tab_to_picture(tab: BrowserTab) { tab_to(tab, css("canvas")) }

test "the keys can open a spring, at the place that the arrows have gone to" {
  set_time_limit(12m)
  tab = open_exhibit()
  bury(tab)
  hurry(tab, "Copper", 0, 1)
  tab.click("Play")
  tab_to_picture(tab)
  for key in ["left", "left", "left", "up", "up"] { tab.press(key) }
  tab.key_down("space")
  wait(2s)
  look(tab)
  expect color(tab, 61.0, 29.0).g > 200
  expect is_green(color(tab, 70.0, 28.0)) and not is_green(color(tab, 40.0, 28.0))
}

fn hold_space(tab: BrowserTab, time: Duration) {
  tab_to_picture(tab)
  tab.key_down("space")
  wait(time)
  tab.key_up("space")
  wait(200ms)
}

test "the keys can press on the picture at every stage, for as long as they're held" {
  set_time_limit(12m)
  tab = open_exhibit()

  // A second pours 6,600 loads, and the lake holds 81,792.
  hold_space(tab, 1s)
  expect tab.texts(css("#buried")) == ["The lake is 8% filled in"] and not is_pouring(tab)
  expect not tab.is_checked(nature)

  bury(tab)
  tab.press("d")
  wait(2s)
  hold_space(tab, 2s)
  wait(5s)
  expect tab.is_visible("Saw it open")

  hold_space(tab, 10s)
  expect tab.is_visible("Polish the slice")

  // Even the pad's soft rim is done by now, so there's only more to polish somewhere else.
  middle_done = work_done(tab)
  hold_space(tab, 1s)
  expect work_done(tab) == middle_done and middle_done > 0
  for _ in 0..8 { tab.press("left") }
  hold_space(tab, 1s)
  expect work_done(tab) > middle_done
}

// The picture never hears that the key was let go.
test "leaving the picture lets go of a key that's held" {
  set_time_limit(12m)
  tab = open_exhibit()
  tab_to_picture(tab)
  tab.key_down("space")
  expect is_pouring(tab)
  tab.press("tab")
  expect not is_pouring(tab)
}

// How bright the bone's two ends are, with the pointer resting at `x` pixels across the canvas.
fn ends_lit_from(tab: BrowserTab, x: F64) -> (Int, Int) {
  tab.point_at(css(".lens"), x, 232.0)
  wait(2s)
  look(tab)
  (left, right) = (List.filled_by(9, k => F64(26 + k)), List.filled_by(9, k => F64(110 + k)))
  (left.sum(it => color(tab, it, 52.0).b) / 9, right.sum(it => color(tab, it, 52.0).b) / 9)
}

test "the lamp's reflection follows the pointer across the polished slice" {
  set_time_limit(12m)
  tab = open_exhibit()
  bury(tab)
  hurry(tab, "Iron", 3, 36)
  finish(tab)
  (from_left, from_right) = (ends_lit_from(tab, 116.0), ends_lit_from(tab, 464.0))
  expect from_left.0 > from_right.0 + 15 and from_right.1 > from_left.1 + 15
}
