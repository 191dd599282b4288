// The ledger, as the page shows it.
import test_tabs { css }
import ./testing/readings { all_zeros, line_in_ledger }
import ./testing/visitor { bury, hurry, open_exhibit }

with test_tabs

test "the ledger accounts for every microgram, and has none of a mineral that wasn't chosen" {
  set_time_limit(12m)
  tab = open_exhibit()
  tab.click("Ledger")
  expect tab.is_visible("No groundwater has come yet.")
  tab.click("Close")
  bury(tab)
  hurry(tab, "Copper", 4, 10)
  tab.click("Ledger")
  expect tab.texts(css("thead th"))
    == ["Mineral", "Brought", "Dissolved", "Deposited", "Carried away"]
  expect line_in_ledger(tab, :iron) == all_zeros

  copper = line_in_ledger(tab, :copper)
  expect copper.supplied == copper.dissolved + copper.deposited + copper.carried_away

  // So far, most of it is still on its way through the ground, and little has come out.
  expect copper.dissolved > copper.deposited > copper.carried_away > 0
}
