// The ledger, as the page shows it.
import test_tabs { becomes_true, css, wait }
import ./mineral { Mineral }
import ./testing/readings { all_zeros, line_in_ledger, read_ledger }
import ./testing/visitor { bury, fill_lake, hurry, open_exhibit, press_at }

with test_tabs

test "the ledger accounts for every microgram, and has none of a mineral that wasn't chosen" {
  set_time_limit(12m)
  tab = open_exhibit()
  tab.click("Ledger")
  expect tab.is_visible("No groundwater has come yet.")
  tab.click("Close")
  bury(tab)
  hurry(tab, "Copper", 4, 10)
  tab.click("Ledger")
  expect tab.texts(css("thead th"))
    == ["Mineral", "Brought", "Dissolved", "Deposited", "Carried away"]
  expect line_in_ledger(tab, :iron) == all_zeros

  copper = line_in_ledger(tab, :copper)
  expect copper.brought == copper.dissolved + copper.deposited + copper.carried_away

  // So far, most of it is still on its way through the ground, and little has come out.
  expect copper.dissolved > copper.deposited > copper.carried_away > 0
}

test "the ages go on behind the ledger and Help, and a spring brings nothing at a pause" {
  set_time_limit(12m)
  tab = open_exhibit()
  fill_lake(tab)
  expect becomes_true(5s, () => tab.is_visible("2 million years"))
  tab.click("Ledger")
  before = line_in_ledger(tab, :silica)
  wait(5s)
  expect tab.texts(css(".clock")) == ["4 million years"]
  expect line_in_ledger(tab, :silica).brought > before.brought
  tab.click("Close")

  tab.click("Help")
  wait(5s)
  expect tab.texts(css(".clock")) == ["6 million years"]
  tab.click("Close")

  tab.click("Pause")
  tab.click("Copper")
  press_at(tab, 60.0, 28.0)
  wait(3s)
  tab.pointer_up()
  expect read_ledger(tab)[Int(Mineral.copper)] == all_zeros
}
