import test_tabs { BrowserTab, becomes_true, css, wait }
import ./ground { Account }
import ./testing/looks { color, look }
import ./testing/readings { all_zeros, read_ledger }
import ./testing/visitor { bury, hurry, nature, open_exhibit }

with test_tabs

// What the slider and the line of advice say about a water.
fn verdict_on(tab: BrowserTab, mineral: Str, strength: Int) -> List<Text> {
  tab.click(mineral)
  tab.type("Strength", "{strength}")
  wait(200ms)
  tab.texts(css("#strength")) + tab.texts(css(".advice"))
}

test "the slider and the advice agree on where each mineral's water turns strong" {
  set_time_limit(12m)
  tab = open_exhibit()
  bury(tab)
  for (mineral, gentle) in [
    ("Calcite", 3), ("Copper", 3), ("Iron", 4), ("Manganese", 4), ("Silica", 4),
  ] {
    expect verdict_on(tab, mineral, gentle) == [
      "Strength {gentle}: gentle",
      "Change the water to change the color. Press on the ground to open a spring.",
    ]

    expect verdict_on(tab, mineral, gentle + 1) == [
      "Strength {gentle + 1}: strong",
      "This water will crust the outside. Weaker water would keep the way in open.",
    ]
  }
}

test "the advice follows a bone that's saved after a patch of it has sealed" {
  set_time_limit(12m)
  tab = open_exhibit()
  bury(tab)
  hurry(tab, "Copper", 10, 2)
  hurry(tab, "Iron", 3, 28)
  expect tab.texts(css(".advice")) == ["Rot is close. Copper in the water would hold it back."]

  hurry(tab, "Iron", 3, 20)
  expect tab.texts(css(".advice"))
    == ["The race is run, but the water can still fill hollows with agate."]
}

// ## Rinsing

fn account(tab: BrowserTab, mineral: Mineral) -> Account { read_ledger(tab)[Int(mineral)] }

test "at a pause, Rinse changes the ledger right away, and leaves the clock and the race alone" {
  set_time_limit(12m)
  tab = open_exhibit()
  bury(tab)
  hurry(tab, "Iron", 3, 10)
  tab.click("Copper")
  (iron, shown) = (account(tab, :iron), tab.screen())
  expect iron.dissolved > 55_000_000 and account(tab, :copper) == all_zeros
  expect tab.is_visible("Swaps the old water for the chosen one now")

  for _ in 0..2 {
    tab.click("Rinse")
    expect account(tab, :iron)
      == Account { ..iron, dissolved: 0, carried_away: iron.carried_away + iron.dissolved }
    copper = account(tab, :copper)
    expect copper == Account { ..all_zeros, brought: copper.brought, dissolved: copper.brought }
    expect 55_000_000 < copper.brought <= iron.dissolved
    expect tab.screen() == shown and tab.is_visible("10 million years")
  }
}

// How much more red than green the sand is, on average, just upstream of the bone. A gentle water
// only tints it, so single pixels vary too much.
fn redness(tab: BrowserTab) -> Int {
  look(tab)
  List.filled_by(20, k => color(tab, 4.0, F64(30 + k))).sum(it => it.r - it.g) / 20
}

test "at a pause, the water in the sand changes color with each rinse" {
  set_time_limit(12m)
  tab = open_exhibit()
  bury(tab)
  hurry(tab, "Iron", 3, 10)
  tab.click("Copper")
  in_iron = redness(tab)
  tab.click("Rinse")
  expect in_iron > 40 and redness(tab) < -10

  // The key works from the slider too.
  tab.click("Iron")
  tab.press_in("Strength", "r")
  expect redness(tab) == in_iron and tab.is_visible("10 million years")
}

test "R takes over from nature with a rinse, and the ages go on at the same pace" {
  set_time_limit(12m)
  tab = open_exhibit()
  expect becomes_true(60s, () => tab.is_visible("5 million years"))
  wait(200ms)
  expect tab.is_checked(nature) and read_ledger(tab).count(it => it.dissolved > 0) == 2

  tab.press("r")
  expect read_ledger(tab).count(it => it.dissolved > 0) == 1
  expect not tab.is_checked(nature) and tab.attribute("Play", "aria-pressed") == "true"
  expect becomes_true(4s, () => tab.is_visible("7 million years"))
}

// Whether Help lists the key, and whether pressing it switches nature off.
fn offers_key(tab: BrowserTab) -> (Bool, Bool) {
  tab.click("Help")
  is_listed = tab.has_text(css("dialog dl"), "Rinse")
  tab.click("Close")
  if not tab.is_checked(nature) { tab.click(nature) }
  tab.press("r")
  takes_over = not tab.is_checked(nature)
  if not takes_over { tab.click(nature) }
  (is_listed, takes_over)
}

test "a rinse is only offered while the ages last" {
  set_time_limit(12m)
  tab = open_exhibit()
  expect offers_key(tab) == (false, false) and not tab.is_visible("Rinse")
  bury(tab)
  expect offers_key(tab) == (true, true) and not tab.is_disabled("Rinse")

  // The button has the focus as it's disabled, and the other keys must still be heard.
  tab.click("Hurry")
  tab.click("Rinse")
  expect becomes_true(30s, () => tab.is_visible("60 million years"))
  expect tab.is_disabled("Rinse")
  tab.press("3")
  silica = account(tab, :silica)
  expect tab.attribute("Iron", "aria-pressed") == "true" and silica.dissolved > 0
  expect offers_key(tab) == (false, false) and account(tab, :silica) == silica

  tab.click("Dig it up")
  wait(200ms)
  expect offers_key(tab) == (false, false) and not tab.is_visible("Rinse")
  expect account(tab, :silica) == silica
}
