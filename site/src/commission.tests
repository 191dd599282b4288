import test_tabs { BrowserTab, becomes_true, css, open_tab, wait }
import ./request { Request }
import ./testing/readings { all_zeros, read_ledger, verdict }
import ./testing/visitor {
  bury, fill_lake, finish, hurry, leave_for, nature, open_exhibit, take_on,
}

with test_tabs

fn request_shown(tab: BrowserTab) -> List<Text> {
  wait(200ms)
  tab.texts(css(".request h2"))
}

fn places_filled(tab: BrowserTab) -> List<Text> {
  tab.click("Cabinet")
  tab.texts(css(".cabinet hgroup p"))
}

test "a request shows from the burial on, until something ends it" {
  tab = open_tab("/")
  expect request_shown(tab) == []
  take_on(tab, "Geode bone")
  expect tab.texts(css(".request p")) == ["{Request.geode_bone.hint()}"]
  for keeps in ["Start over", "Bone"] {
    tab.click(keeps)
    expect request_shown(tab) == ["Geode bone"]
  }

  for ends in ["Give it up", "Shell", nature] {
    take_on(tab, "Geode bone")
    take_on(tab, "Flawless bone")
    expect request_shown(tab) == ["Flawless bone"]
    tab.click(ends)
    expect request_shown(tab) == []
  }
}

test "giving a request up leaves the specimen as it is, and burying another ends one" {
  set_time_limit(30m)
  tab = open_exhibit()
  take_on(tab, "Agate log")
  bury(tab)
  hurry(tab, "Iron", 3, 2)
  before = tab.texts(css(".clock, aside section"))
  tab.click("Give it up")
  expect request_shown(tab) == [] and tab.texts(css(".clock, aside section")) == before

  take_on(tab, "Geode bone")
  bury(tab)
  finish(tab)
  expect verdict(tab)
    == ["Not quite", "Kept 0% (wanted at least 80%)", "Crust 0% sealed (wanted closed)"]
  tab.press("n")
  expect request_shown(tab) == [] and tab.attribute("Shell", "aria-pressed") == "true"
}

// The clock, the pace that's chosen and the advice.
fn time_shown(tab: BrowserTab) -> List<Text> {
  wait(200ms)
  tab.texts(css(".clock, [aria-label=Time] [aria-pressed=true], .advice"))
}

fn is_waiting(tab: BrowserTab) -> Bool {
  time_shown(tab) == ["0 million years", "Choose the first water, then press Play.", "Pause"]
}

fn is_ledger_all_zeros(tab: BrowserTab) -> Bool { read_ledger(tab).all(it => it == all_zeros) }

test "a visitor who takes their time over Agate log's hint still has it accepted" {
  set_time_limit(30m)
  tab = open_exhibit()
  take_on(tab, "Agate log")
  fill_lake(tab, lid: "Sand")
  leave_for(tab, 30s)
  expect is_waiting(tab) and is_ledger_all_zeros(tab)
  tab.type("Strength", "1")
  wait(5s)
  expect is_waiting(tab)

  tab.click("Play")
  expect time_shown(tab)
    == ["0 million years", "This water is too thin to keep ahead of the rot.", "Play"]
  expect becomes_true(26s, () => tab.is_visible("12 million years"))
  hurry(tab, "Silica", 4, 48)
  finish(tab)
  expect verdict(tab) == ["The curator accepts it"]
  expect tab.texts(css(".request b")) == ["Rotted 80%", "Hollow 16%"]
}

// This is the first fossil in README.md, so keep the two in step.
test "a green shell that waited for its copper has no silica, and waits again after Start over" {
  set_time_limit(40m)
  tab = open_exhibit()
  take_on(tab, "Green shell")
  fill_lake(tab)
  wait(10s)
  tab.click("Copper")
  tab.type("Strength", "3")
  tab.press("h")
  expect becomes_true(26s, () => tab.is_visible("60 million years"))
  finish(tab)
  expect tab.texts(css(".bench :is(h2, p:not(.figures), .figures span, li)")) == [
    "Fossil shell, 60 million years",
    "A museum piece",
    "The curator accepts it",
    "98% kept in stone",
    "1% rotted",
    "73% turned to stone soon enough to keep its finest detail.",
    "under 1% hollow",
    "Copper 100%",
    "Its waters",
  ]

  tab.click("Start over")
  wait(200ms)
  fill_lake(tab)
  wait(5s)
  expect is_waiting(tab)

  // Of these, only P starts them.
  for control in ["Iron", "Rinse", "Pause", "Give it up", css("canvas")] {
    tab.click(control)
    wait(3s)
    expect is_waiting(tab)
  }

  expect is_ledger_all_zeros(tab)
  tab.press("p")
  expect becomes_true(3s, () => tab.is_visible("1 million years"))
}

test "a bone that's dug up while the ages wait is unfinished, and they wait again on the next try" {
  set_time_limit(30m)
  tab = open_exhibit()
  take_on(tab, "Flawless bone")
  fill_lake(tab)
  expect is_waiting(tab)
  finish(tab)
  expect tab.texts(css(".bench h2, .grade"))
    == ["Fossil bone, 0 million years", "Unfinished", "Its waters"]
  expect verdict(tab) == ["Not quite", "Finest detail 0% (wanted at least 82%)"]
  expect tab.count(css(".minerals li")) == 0 and tab.count(css(".history i")) == 0

  tab.click("Try again")
  wait(200ms)
  fill_lake(tab)
  wait(3s)
  expect is_waiting(tab)
}

test "the ages start by themselves once a request is given up, and nature starts ones that wait" {
  set_time_limit(30m)
  tab = open_exhibit()
  take_on(tab, "Geode bone")
  tab.click("Give it up")
  fill_lake(tab)
  expect becomes_true(3s, () => tab.is_visible("1 million years"))

  take_on(tab, "Geode bone")
  fill_lake(tab)
  leave_for(tab, 170s)
  expect is_waiting(tab) and request_shown(tab) == ["Geode bone"]
  expect becomes_true(10s, () => tab.is_checked(nature)) and request_shown(tab) == []
  expect becomes_true(3s, () => tab.is_visible("1 million years"))
  expect not tab.is_visible("Choose the first water, then press Play.")
}

// A green shell that's paused at 40 million years, with both of its conditions met.
fn open_on_green_shell() -> BrowserTab {
  tab = open_exhibit()
  take_on(tab, "Green shell")
  bury(tab)
  hurry(tab, "Copper", 3, 40)
  expect tab.count(css(".request .met")) == 2
  tab
}

test "nature ends a request if it takes over a fossil that's still buried" {
  set_time_limit(30m)
  tab = open_on_green_shell()
  leave_for(tab, 181s)
  expect tab.is_checked(nature) and request_shown(tab) == []
  expect becomes_true(90s, () => tab.is_visible("Its waters"))
  expect verdict(tab) == [] and places_filled(tab) == ["0 of 6 places filled"]
}

test "nature saws and polishes a fossil that was dug up, and the curator accepts that" {
  set_time_limit(30m)
  tab = open_on_green_shell()
  tab.click("Dig it up")
  leave_for(tab, 181s)
  expect tab.is_checked(nature) and request_shown(tab) == ["Green shell"] and verdict(tab) == []
  expect becomes_true(20s, () => verdict(tab) == ["The curator accepts it"])
  expect tab.is_visible("Fossil shell, 40 million years") and not tab.is_visible("Try again")

  wait(21s)
  expect request_shown(tab) == [] and tab.attribute("Log", "aria-pressed") == "true"
  expect places_filled(tab) == ["1 of 6 places filled"]
}
