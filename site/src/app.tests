// The frame loop: it lets nature play, and waits for a GPU.
import test_tabs { css, open_tab, wait }
import ./testing/looks { color, count_along, is_clay, is_ivory, is_lake, is_red, look }
import ./testing/visitor { bury, hurry, nature, open_exhibit }

with test_tabs

test "nature buries the bone if nobody comes, and stops when somebody does" {
  set_time_limit(12m)
  tab = open_exhibit()
  wait(5s)
  expect tab.texts(css("#buried")) == ["The lake is 0% filled in"]
  wait(2500ms)
  expect tab.is_checked(nature)
  tab.click("Clay")
  wait(5s)
  expect not tab.is_checked(nature)
  expect tab.texts(css("#buried")) == ["The lake is 39% filled in"]

  tab.click(nature)
  wait(12s)
  expect tab.is_visible("Choose the water")
}

test "without a GPU, the page says what it needs" {
  tab = open_tab("/")
  wait(100ms)
  expect tab.is_visible("This page needs WebGPU.")
}

test "the fossil is still there after the GPU has been lost, and no time has passed" {
  set_time_limit(12m)
  tab = open_exhibit()
  bury(tab)
  hurry(tab, "Iron", 3, 12)
  tab.click("Play")
  tab.lose_gpu(missing_for: 20s)
  wait(10s)
  expect tab.is_visible("This page needs WebGPU.")
  tab.click("Pause")
  wait(15s)
  look(tab)
  expect tab.texts(css(".clock")) == ["12 million years"]
  expect count_along(tab, 52.0, 24, 40, is_red) >= 8 and is_clay(color(tab, 130.0, 2.0))
}

test "the picture comes back if the GPU was replaced while the tab was hidden" {
  set_time_limit(12m)
  tab = open_exhibit()
  tab.hide()
  tab.lose_gpu(missing_for: 1s)
  wait(10s)
  tab.show()
  wait(300ms)
  look(tab)
  expect is_ivory(color(tab, 72.0, 60.0)) and is_lake(color(tab, 72.0, 30.0))
}
