// The label that a finished fossil gets.
import test_tabs { BrowserTab, css }
import ./testing/readings { percent_of_stone, read_ledger }
import ./testing/visitor { bury, finish, hurry, open_exhibit }

with test_tabs

// The grade, the figures and the line about detail.
fn label(tab: BrowserTab) -> List<Text> { tab.texts(css(".grade, .figures span, .detail")) }

test "a whole bone that's dug up at once is unfinished, and no ghost" {
  set_time_limit(12m)
  tab = open_exhibit()
  bury(tab)
  racing = tab.texts(css(".figures span"))
  finish(tab)
  expect label(tab) == [
    "Unfinished",
    "0% kept in stone",
    "0% rotted",
    "100% not yet stone",
    "0% turned to stone soon enough to keep its finest detail.",
  ]
  expect racing == tab.texts(css(".figures span"))
  expect tab.texts(css(".hollow")) == ["17% hollow"] and tab.count(css(".minerals li")) == 0
}

test "the label lists the minerals, and the race bar's stone has their colors in proportion" {
  set_time_limit(12m)
  tab = open_exhibit()
  bury(tab)
  hurry(tab, "Silica", 4, 2)
  hurry(tab, "Iron", 3, 14)
  deposits = read_ledger(tab).map(it => it.deposited)
  (silica, iron) = (deposits[0] * 100 / deposits.sum(), deposits[2] * 100 / deposits.sum())
  expect iron > silica > 10 and percent_of_stone(tab, "iron") == iron

  finish(tab)
  expect tab.texts(css(".minerals li")) == ["Iron {iron}%", "Silica {silica}%"]
  expect tab.texts(css(".minerals .iron")) == ["Iron {iron}%"]
  expect (percent_of_stone(tab, "silica"), percent_of_stone(tab, "iron")) == (silica, iron)
}

test "a bone that has had nothing but rain is a ghost, and has no third figure" {
  set_time_limit(12m)
  tab = open_exhibit()
  bury(tab)
  hurry(tab, "Silica", 0, 60)
  finish(tab)
  expect label(tab)[..3] == ["A ghost", "0% kept in stone", "100% rotted"]
  expect tab.count(css(".figures span")) == 2
}

test "a bone with a few rotted cells isn't said to have none" {
  set_time_limit(12m)
  tab = open_exhibit()
  bury(tab)
  hurry(tab, "Silica", 4, 60)
  finish(tab)
  expect label(tab)[..3] == ["A museum piece", "99% kept in stone", "under 1% rotted"]
  expect tab.count(css(".figures span")) == 2
}
