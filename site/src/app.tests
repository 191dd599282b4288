import test_tabs { BrowserTab, TestColor, becomes_true, css, open_blank_tab, open_tab, wait }

with test_tabs

// The GPU is drawn in software, so these tabs only draw when they're looked at.
fn open_exhibit() -> BrowserTab {
  tab = open_blank_tab()
  tab.add_gpu()
  tab.resize(900, 464)
  tab.set_frame_rate(10)
  tab.set_gpu_drawing(false)
  tab.visit("/")
  wait(300ms)
  tab
}

fn look(tab: BrowserTab) {
  tab.set_gpu_drawing(true)
  wait(200ms)
  tab.set_gpu_drawing(false)
}

// Where a place in the grid is on the canvas, which shows 116 cells from top to bottom.
fn pixel(tab: BrowserTab, x: F64, y: F64) -> (F64, F64) {
  canvas = tab.bounding_box(css("canvas"))
  scale = canvas.height / 116.0
  (canvas.width / 2.0 + (x - 72.0) * scale, (y + 23.0) * scale)
}

fn color(tab: BrowserTab, x: F64, y: F64) -> TestColor {
  (left, top) = pixel(tab, x, y)
  tab.color_at(css("canvas"), left, top)
}

fn press_at(tab: BrowserTab, x: F64, y: F64) {
  (left, top) = pixel(tab, x, y)
  tab.point_at(css("canvas"), left, top)
  tab.pointer_down()
}

fn brightness(color: TestColor) -> Int { (color.r + color.g + color.b) / 3 }

fn is_ivory(color: TestColor) -> Bool { color.r > color.b and brightness(color) > 165 }

fn is_lake(color: TestColor) -> Bool { color.b > color.r + 40 and color.g > color.r + 30 }

fn is_sand(color: TestColor) -> Bool { color.r > color.g > color.b and color.r > color.b + 35 }

fn is_clay(color: TestColor) -> Bool { 40 < color.g < 120 and (color.r - color.b).abs() < 20 }

test "sand falls through the lake under the pointer, and heaps up there" {
  set_time_limit(3m)
  tab = open_exhibit()
  look(tab)
  expect color(tab, 60.0, -20.0).b > 170
  expect is_lake(color(tab, 8.0, 55.0))
  expect is_sand(color(tab, 20.0, 77.0)) and is_clay(color(tab, 60.0, 81.0))

  press_at(tab, 8.0, 30.0)
  wait(1s)
  look(tab)
  expect is_sand(color(tab, 8.0, 10.0)) and is_lake(color(tab, 30.0, 10.0))

  tab.pointer_up()
  wait(1s)
  look(tab)
  expect is_lake(color(tab, 8.0, 10.0))
  expect is_sand(color(tab, 8.0, 55.0)) and is_lake(color(tab, 138.0, 55.0))
}

test "without a GPU, the page says what it needs" {
  tab = open_tab("/")
  wait(100ms)
  expect tab.is_visible("This page needs WebGPU.")
}

test "the bone lies on the lake bed, with pale tissue around its dark marrow" {
  set_time_limit(3m)
  tab = open_exhibit()
  look(tab)
  expect is_ivory(color(tab, 72.0, 60.0)) and brightness(color(tab, 72.0, 50.0)) < 90
  expect is_lake(color(tab, 72.0, 30.0))
}

test "a flood of clay covers the whole bed, and the panel says how full the lake is" {
  set_time_limit(3m)
  tab = open_exhibit()
  expect tab.texts(css("#buried")) == ["The lake is 0% filled in"]
  tab.click("Clay")
  wait(200ms)
  tab.click("Send a flood of clay")
  wait(3s)
  look(tab)
  expect tab.texts(css("#buried")) == ["The lake is 19% filled in"]
  expect is_clay(color(tab, 4.0, 64.0)) and is_clay(color(tab, 141.0, 64.0))
}

test "a shell or a log can take the bone's place" {
  set_time_limit(3m)
  tab = open_exhibit()
  tab.click("Shell")
  look(tab)
  expect is_lake(color(tab, 22.0, 36.0))
  expect is_ivory(color(tab, 72.0, 22.5)) and brightness(color(tab, 98.0, 59.0)) < 90

  tab.click("Log")
  look(tab)
  wood = color(tab, 92.0, 52.0)
  expect wood.r > wood.b + 40 and brightness(color(tab, 68.0, 55.0)) < 90
}

// Buries the specimen in sand under a lid of clay, and pauses as the ages begin.
fn bury(tab: BrowserTab) {
  for _ in 0..4 { tab.click("Send a flood of sand") }
  tab.click("Clay")
  wait(200ms)
  for _ in 0..2 { tab.click("Send a flood of clay") }
  expect becomes_true(10s, () => tab.is_visible("Pause"))
  tab.click("Pause")
  wait(200ms)
}

fn hurry(tab: BrowserTab, mineral: Str, strength: Int, million_years: Int) {
  tab.click(mineral)
  tab.type("Strength", "{strength}")
  tab.click("Hurry")
  wait(50s * million_years / 120)
  tab.click("Pause")
  wait(200ms)
}

fn is_red(color: TestColor) -> Bool { color.r > color.g + 45 and color.r > color.b + 45 }

fn is_green(color: TestColor) -> Bool { color.g > color.r + 25 }

// How many of the pixels along a row of the grid look a certain way.
fn count_along(tab: BrowserTab, y: F64, from: Int, to: Int, looks: fn(TestColor) -> Bool) -> Int {
  List.filled_by(to - from, k => color(tab, F64(from + k), y)).count(looks)
}

test "each new water comes in from the left, and pushes the last one out to the right" {
  set_time_limit(3m)
  tab = open_exhibit()
  bury(tab)
  expect tab.texts(css(".clock")) == ["0 million years"]

  hurry(tab, "Iron", 6, 10)
  hurry(tab, "Copper", 6, 2)
  look(tab)
  expect is_green(color(tab, 3.0, 28.0)) and is_red(color(tab, 130.0, 28.0))
  expect tab.texts(css(".clock")) == ["12 million years"]
  expect tab.texts(css("#strength")) == ["Strength 6: strong"]
  expect tab.count(css(".history .iron")) == 10 and tab.count(css(".history .copper")) == 2
}

test "pressing on the ground opens a spring there" {
  set_time_limit(3m)
  tab = open_exhibit()
  bury(tab)
  hurry(tab, "Copper", 0, 1)
  tab.click("Play")
  press_at(tab, 60.0, 28.0)
  wait(2s)
  tab.pointer_up()
  look(tab)
  expect is_green(color(tab, 68.0, 28.0)) and not is_green(color(tab, 40.0, 28.0))
}

fn is_chalk(color: TestColor) -> Bool { brightness(color) > 150 and color.r - color.b < 60 }

fn is_violet(color: TestColor) -> Bool { color.b > color.g + 25 and color.r > color.g + 15 }

test "stone spreads through the bone from upstream, and later water fills its marrow with agate" {
  set_time_limit(3m)
  tab = open_exhibit()
  bury(tab)
  hurry(tab, "Iron", 3, 12)
  look(tab)
  expect count_along(tab, 52.0, 24, 40, is_red) >= 8
  expect count_along(tab, 48.0, 106, 122, is_red) <= 2 and brightness(color(tab, 72.0, 47.0)) < 60

  hurry(tab, "Manganese", 4, 30)
  look(tab)
  expect count_along(tab, 52.0, 24, 40, is_red) >= 8
  expect count_along(tab, 45.5, 60, 80, is_violet) >= 14
  expect tab.texts(css(".figures span")) == ["98% kept in stone", "1% rotted"]
}

test "brine puts a crust on the log, and the middle rots black" {
  set_time_limit(3m)
  tab = open_exhibit()
  tab.click("Log")
  wait(200ms)
  bury(tab)
  look(tab)
  expect count_along(tab, 52.0, 37, 43, is_chalk) == 0
  expect count_along(tab, 52.0, 78, 94, it => brightness(it) < 50) <= 2

  hurry(tab, "Calcite", 10, 50)
  look(tab)
  expect count_along(tab, 52.0, 37, 43, is_chalk) >= 1
  expect count_along(tab, 52.0, 78, 94, it => brightness(it) < 50) == 16
  expect tab.texts(css(".figures span")) == ["16% kept in stone", "83% rotted"]
}

test "the country above follows the water" {
  set_time_limit(3m)
  tab = open_exhibit()
  bury(tab)
  wait(5s)
  look(tab)
  expect brightness(color(tab, 84.0, -7.0)) < 110

  tab.click("Calcite")
  wait(5s)
  look(tab)
  expect brightness(color(tab, 84.0, -9.0)) > 150 and is_lake(color(tab, 84.0, -2.0))
}
