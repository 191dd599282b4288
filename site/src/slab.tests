// The picture of the fossil on the bench, as it's sawn, polished and zoomed in on.
import test_tabs { BrowserTab, css, wait }
import ./testing/looks {
  brightness, color, count_along, is_blue, is_felt, is_gray, is_ivory, is_lake, is_red, is_sand,
  is_sky, look,
}
import ./testing/visitor { bury, finish, hurry, machine, open_exhibit, press_at }

with test_tabs

test "the saw cuts while it's pushed, and the slice shows its colors where it's rubbed" {
  set_time_limit(30m)
  tab = open_exhibit()
  bury(tab)
  hurry(tab, "Iron", 3, 36)
  tab.click("Dig it up")
  wait(3s)
  look(tab)
  expect tab.is_visible("Saw it open")
  expect count_along(tab, 50.0, 60, 76, is_sand) >= 8 and is_felt(color(tab, 60.0, 20.0))

  press_at(tab, 30.0, 52.0)
  wait(2400ms)
  look(tab)
  expect count_along(tab, 96.0, 65, 105, it => brightness(it) > 100) >= 3
  tab.pointer_up()
  wait(1s)
  look(tab)
  expect count_along(tab, 96.0, 65, 105, is_felt) == 40
  expect count_along(tab, 22.0, 52, 68, is_gray) >= 12 and is_felt(color(tab, 125.0, 20.0))

  press_at(tab, 36.0, 52.0)
  wait(4s)
  tab.pointer_up()
  wait(1s)
  look(tab)
  expect tab.is_visible("Polish the slice") and is_felt(color(tab, 60.0, 20.0))
  expect count_along(tab, 52.0, 32, 42, is_red) >= 5
    and count_along(tab, 52.0, 108, 118, is_gray) >= 9

  tab.click(machine)
  wait(15s)
  look(tab)
  expect count_along(tab, 52.0, 108, 118, is_red) >= 5
  expect tab.texts(css(".bench h2, .grade"))
    == ["Fossil bone, 36 million years", "A fine specimen", "Its waters"]

  expect tab.texts(css(".detail")) == ["66% turned to stone soon enough to keep its finest detail."]

  tab.click("Bury another")
  look(tab)
  expect is_lake(color(tab, 22.0, 36.0)) and is_ivory(color(tab, 72.0, 22.5))
}

// Soaks a bone in thin silica, slices it, and counts the spots of stone at its upstream end.
fn stone_in_slice(tab: BrowserTab, million_years: Int) -> Int {
  bury(tab)
  hurry(tab, "Silica", 1, million_years)
  finish(tab)
  look(tab)
  [35.0, 56.0, 65.0].sum(y => count_along(tab, y, 12, 30, is_blue))
}

test "a slice shows no stone where the tissue was more than half replaced, but not copied" {
  set_time_limit(12m)
  tab = open_exhibit()
  expect stone_in_slice(tab, 8) == 0
  expect tab.texts(css(".figures span")) == ["0% kept in stone", "0% rotted", "100% not yet stone"]
}

test "a slice shows stone in the same place once that has been copied" {
  set_time_limit(12m)
  tab = open_exhibit()
  expect stone_in_slice(tab, 14) >= 8
  expect tab.texts(css(".figures span")) == ["8% kept in stone", "0% rotted", "91% not yet stone"]
}

// How much the brightness changes from one pixel to the next, on average, down a patch of the
// canvas that's 100 pixels wide and 60 high.
fn roughness(tab: BrowserTab, left: Int, top: Int) -> F64 {
  var steps = List<Int>()
  for x in left..left + 100 by 10 {
    column = List.filled_by(61, k => brightness(tab.color_at(css("canvas"), F64(x), F64(top + k))))
    for k in 1..column.size { steps.push((column[k] - column[k - 1]).abs()) }
  }

  F64(steps.sum()) / F64(steps.size)
}

// Leaves a log in rain for a time before iron copies it, and zooms in on the slice. The patch
// that's measured is where the rings run down the canvas, so it's mostly the wood's cells that are
// rough.
fn detail_after_rain(tab: BrowserTab, million_years: Int) -> F64 {
  tab.click("Log")
  wait(200ms)
  bury(tab)
  hurry(tab, "Iron", 0, million_years)
  hurry(tab, "Iron", 4, 14)
  finish(tab)
  tab.click("Zoom in")
  wait(1s)
  look(tab)
  expect [20.0, 50.0, 80.0].all(x => is_red(tab.color_at(css("canvas"), x, 250.0)))
  roughness(tab, 10, 230)
}

test "a log that's copied while it's fresh shows the cells of its wood" {
  set_time_limit(12m)
  tab = open_exhibit()
  expect detail_after_rain(tab, 1) > 14.0
  expect tab.texts(css(".detail")) == ["51% turned to stone soon enough to keep its finest detail."]
}

test "a log that's copied just before it would have rotted is much less sharp" {
  set_time_limit(12m)
  tab = open_exhibit()
  expect detail_after_rain(tab, 21) < 7.0
  expect tab.texts(css(".detail"))
    == ["under 1% turned to stone soon enough to keep its finest detail."]
}

// Goes from the dark middle of the marrow toward its wall, a quarter of a cell at a time. It gives
// the number of steps to the first blue stone, and `toward` is -1 for up or 1 for down.
fn steps_to_stone(tab: BrowserTab, x: F64, toward: Int) -> Int {
  for steps in 0..40 {
    if is_blue(color(tab, x, 51.0 + F64(steps * toward) / 4.0)) { return steps }
  }

  panic("the marrow's wall is stone here")
}

// The marrow widens from its upstream end, and the agate alone has a smooth edge. Only a crystal
// juts out from that by half a cell at once.
test "crystals grow along the edge of the agate in a marrow that has begun to fill" {
  set_time_limit(30m)
  tab = open_exhibit()
  bury(tab)
  hurry(tab, "Silica", 4, 20)
  finish(tab)
  look(tab)
  expect tab.is_visible("Fossil bone, 20 million years")
  for toward in [-1, 1] {
    gaps = List.filled_by(36, k => steps_to_stone(tab, 50.0 + F64(k) / 2.0, toward))
    crystals = List.filled_by(gaps.size - 1, k => gaps[k] - gaps[k + 1]).count(jut => jut >= 2)
    expect crystals >= 2
  }

  expect count_along(tab, 51.0, 56, 92, is_blue) == 0
}

test "the finished slice can be zoomed in on, and the next specimen is seen whole again" {
  set_time_limit(30m)
  tab = open_exhibit()
  bury(tab)
  finish(tab)
  look(tab)
  expect tab.texts(css(".grade")) == ["Unfinished"] and is_felt(color(tab, 72.0, 70.0))

  // At twice the size, the lower wall of the shaft is twice as far below the middle.
  tab.click("Zoom in")
  wait(1s)
  look(tab)
  expect is_ivory(color(tab, 72.0, 70.0))

  tab.click("Bury another")
  wait(4s)
  look(tab)
  expect is_ivory(color(tab, 72.0, 22.5)) and is_lake(color(tab, 22.0, 36.0))
  expect is_sky(color(tab, 60.0, -20.0))
}

// How bright the bone's two ends are, with the pointer resting at `x` pixels across the canvas.
fn ends_lit_from(tab: BrowserTab, x: F64) -> (Int, Int) {
  tab.point_at(css(".lens"), x, 232.0)
  wait(2s)
  look(tab)
  (left, right) = (List.filled_by(9, k => F64(26 + k)), List.filled_by(9, k => F64(110 + k)))
  (left.sum(it => color(tab, it, 52.0).b) / 9, right.sum(it => color(tab, it, 52.0).b) / 9)
}

test "the lamp's reflection follows the pointer across the polished slice" {
  set_time_limit(12m)
  tab = open_exhibit()
  bury(tab)
  hurry(tab, "Iron", 3, 36)
  finish(tab)
  (from_left, from_right) = (ends_lit_from(tab, 116.0), ends_lit_from(tab, 464.0))
  expect from_left.0 > from_right.0 + 15 and from_right.1 > from_left.1 + 15
}
