// The choices that the panel offers.
import test_tabs { BrowserTab, becomes_true, css, wait }
import ./testing/readings { choices }
import ./testing/visitor { bury, fill_lake, hurry, open_exhibit }

with test_tabs

test "pressing the specimen that's already chosen keeps its layers" {
  set_time_limit(12m)
  tab = open_exhibit()
  tab.click("Send a flood of sand")
  wait(2s)
  tab.click("Bone")
  wait(300ms)
  expect tab.texts(css("#buried")) == ["The lake is 19% filled in"]
}

// Presses each button that's shown as chosen, and returns how many there were.
fn choose_again(tab: BrowserTab) -> Int {
  (before, chosen) = (tab.screen(), tab.texts(css("[aria-pressed=true]")))
  for text in chosen {
    tab.click(css("[aria-pressed=true]", text: text))
    wait(300ms)
    expect tab.screen() == before
  }

  chosen.size
}

test "choosing anything that's already chosen changes nothing" {
  set_time_limit(12m)
  tab = open_exhibit()
  for name in ["Shell", "Log", "Bone"] {
    tab.click(name)
    tab.click("Send a flood of sand")
    wait(2s)
    expect choose_again(tab) == 2
  }

  bury(tab)
  hurry(tab, "Iron", 3, 4)
  expect choose_again(tab) == 2
}

test "Start over keeps the specimen, and forgets the layers, the water and the pace" {
  set_time_limit(12m)
  tab = open_exhibit()
  fill_lake(tab)
  tab.click("Iron")
  tab.type("Strength", "7")
  tab.click("Hurry")
  expect choices(tab) == ["Iron", "Strength 7: strong", "Hurry"]

  tab.click("Start over")
  wait(200ms)
  expect tab.texts(css(".segmented [aria-pressed=true], [aria-pressed=true] b, #buried"))
    == ["Bone", "Sand", "The lake is 0% filled in"]

  fill_lake(tab)
  expect choices(tab) == ["Silica", "Strength 4: gentle", "Play"]
  expect becomes_true(3s, () => tab.is_visible("1 million years"))
}
