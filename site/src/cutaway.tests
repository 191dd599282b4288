// The picture of the ground, during the burial and the ages.
import test_tabs { BrowserTab, css, wait }
import ./testing/looks {
  brightness, color, count_along, is_blue, is_chalk, is_clay, is_gold, is_green, is_ivory, is_lake,
  is_red, is_sand, is_sky, is_violet, look,
}
import ./testing/visitor { bury, hurry, open_exhibit, press_at }

with test_tabs

test "the bone lies on the lake bed, with pale tissue around its dark marrow" {
  set_time_limit(12m)
  tab = open_exhibit()
  look(tab)
  expect is_ivory(color(tab, 72.0, 60.0)) and brightness(color(tab, 72.0, 50.0)) < 90
  expect is_lake(color(tab, 72.0, 30.0))
}

test "a shell or a log can take the bone's place" {
  set_time_limit(12m)
  tab = open_exhibit()
  tab.click("Shell")
  look(tab)
  expect is_lake(color(tab, 22.0, 36.0))
  expect is_ivory(color(tab, 72.0, 22.5)) and brightness(color(tab, 98.0, 59.0)) < 90

  tab.click("Log")
  look(tab)
  wood = color(tab, 92.0, 52.0)
  expect wood.r > wood.b + 40 and brightness(color(tab, 68.0, 55.0)) < 90
}

test "sand falls through the lake under the pointer, and heaps up there" {
  set_time_limit(12m)
  tab = open_exhibit()
  look(tab)
  expect is_sky(color(tab, 60.0, -20.0))
  expect is_lake(color(tab, 8.0, 55.0))
  expect is_sand(color(tab, 20.0, 77.0)) and is_clay(color(tab, 60.0, 81.0))

  press_at(tab, 8.0, 30.0)
  wait(1s)
  look(tab)
  expect is_sand(color(tab, 8.0, 10.0)) and is_lake(color(tab, 30.0, 10.0))

  tab.pointer_up()
  wait(1s)
  look(tab)
  expect is_lake(color(tab, 8.0, 10.0))
  expect is_sand(color(tab, 8.0, 55.0)) and is_lake(color(tab, 138.0, 55.0))
}

test "a flood of clay covers the whole bed, and the panel says how full the lake is" {
  set_time_limit(12m)
  tab = open_exhibit()
  expect tab.texts(css("#buried")) == ["The lake is 0% filled in"]
  tab.click("Clay")
  wait(200ms)
  tab.click("Send a flood of clay")
  wait(3s)
  look(tab)
  expect tab.texts(css("#buried")) == ["The lake is 19% filled in"]
  expect is_clay(color(tab, 4.0, 64.0)) and is_clay(color(tab, 141.0, 64.0))
}

test "each new water comes in from the left, and pushes the last one out to the right" {
  set_time_limit(12m)
  tab = open_exhibit()
  bury(tab)
  expect tab.texts(css(".clock")) == ["0 million years"]
  expect tab.texts(css(".gauges small")) == ["Freshness 100%", "Surface sealed 0%"]

  hurry(tab, "Iron", 6, 10)
  hurry(tab, "Copper", 6, 2)
  look(tab)
  expect is_green(color(tab, 3.0, 28.0)) and is_red(color(tab, 130.0, 28.0))
  expect tab.texts(css(".clock")) == ["12 million years"]
  expect tab.texts(css("#strength")) == ["Strength 6: strong"]
  expect tab.count(css(".history .iron")) == 10 and tab.count(css(".history .copper")) == 2
}

test "pressing on the ground opens a spring there" {
  set_time_limit(12m)
  tab = open_exhibit()
  bury(tab)
  hurry(tab, "Copper", 0, 1)
  tab.click("Play")
  press_at(tab, 60.0, 28.0)
  wait(2s)
  look(tab)
  expect color(tab, 60.0, 28.0).g > 200
  expect is_green(color(tab, 70.0, 28.0)) and not is_green(color(tab, 40.0, 28.0))
}

test "the country above follows the water" {
  set_time_limit(12m)
  tab = open_exhibit()
  bury(tab)
  wait(5s)
  look(tab)
  expect brightness(color(tab, 84.0, -7.0)) < 110

  tab.click("Calcite")
  wait(5s)
  look(tab)
  expect brightness(color(tab, 84.0, -9.0)) > 150 and is_lake(color(tab, 84.0, -2.0))
}

// How many of the pixels along a row of sand have changed a lot after a moment.
fn twinkles(tab: BrowserTab) -> Int {
  look(tab)
  before = List.filled_by(140, x => color(tab, F64(x), 22.0))
  look(tab)
  List
    .filled_by(140, x => color(tab, F64(x), 22.0).b - before[x].b)
    .count(change => change.abs() > 20)
}

test "motes ride along in the sand while the ages pass, and stand still when they're paused" {
  set_time_limit(30m)
  tab = open_exhibit()
  bury(tab)
  hurry(tab, "Silica", 0, 10)
  expect twinkles(tab) == 0
  tab.click("Play")
  expect twinkles(tab) >= 4
}

test "stone spreads through the bone from upstream, and later water fills its marrow with agate" {
  set_time_limit(30m)
  tab = open_exhibit()
  bury(tab)
  hurry(tab, "Iron", 3, 12)
  look(tab)
  expect count_along(tab, 52.0, 24, 40, is_red) >= 8
  expect count_along(tab, 48.0, 106, 122, is_red) <= 2 and brightness(color(tab, 72.0, 47.0)) < 60

  hurry(tab, "Manganese", 4, 30)
  look(tab)
  expect count_along(tab, 52.0, 24, 40, is_red) >= 8
  expect count_along(tab, 45.5, 60, 80, is_violet) == 20
  expect tab.texts(css(".figures span")) == ["98% kept in stone", "1% rotted"]
}

test "each mineral leaves its own color, and the tissue that's still waiting turns brown" {
  set_time_limit(12m)
  tab = open_exhibit()
  bury(tab)
  look(tab)
  fresh = color(tab, 112.0, 40.0)

  hurry(tab, "Silica", 3, 6)
  hurry(tab, "Calcite", 3, 8)
  look(tab)
  waiting = color(tab, 112.0, 40.0)
  expect waiting.r > waiting.g > waiting.b and waiting.b < fresh.b * 85 / 100

  hurry(tab, "Copper", 4, 28)
  look(tab)
  expect count_along(tab, 52.0, 22, 32, is_blue) >= 6
  expect count_along(tab, 59.0, 46, 62, is_gold) >= 8
  expect count_along(tab, 52.0, 106, 120, is_green) >= 7
}

test "brine puts a crust on the log, and the middle rots black" {
  set_time_limit(30m)
  tab = open_exhibit()
  tab.click("Log")
  wait(200ms)
  bury(tab)
  look(tab)
  expect count_along(tab, 52.0, 37, 43, is_chalk) == 0
  expect count_along(tab, 52.0, 78, 94, it => brightness(it) < 50) <= 2

  hurry(tab, "Calcite", 10, 50)
  look(tab)
  expect count_along(tab, 52.0, 37, 43, is_chalk) >= 1
  expect count_along(tab, 52.0, 78, 94, it => brightness(it) < 50) == 16
  expect tab.texts(css(".figures span")) == ["7% kept in stone", "92% rotted"]
  expect tab.texts(css(".gauges small")) == ["Freshness 0%", "Surface sealed 100%"]
  expect tab.texts(css(".advice")) == ["The crust has closed. Nothing more can get inside."]
}
