// Reads the page's words and figures back.
import test_tabs { BrowserTab, css, wait }
import ../ground { Account }
import ../mineral { Mineral }

pub const notice = "Nature takes over soon. Touch anything to carry on."

// The mineral, the strength and the pace.
pub fn choices(tab: BrowserTab) -> List<Text> {
  wait(200ms)
  tab.texts(css("[aria-pressed=true] b, #strength, [aria-label=Time] [aria-pressed=true]"))
}

pub fn conditions(tab: BrowserTab) -> List<Text> { tab.texts(css(".request b, .request small")) }

pub fn verdict(tab: BrowserTab) -> List<Text> { tab.texts(css(".verdict p, .verdict li")) }

// How far the sawing or the polishing has got, in percent.
pub fn work_done(tab: BrowserTab) -> Int {
  tab.attribute(css(".bench progress"), "value")?.to_int() else panic("the bar has a number")
}

// How much of the race bar's stone has a mineral's color, rounded down.
pub fn percent_of_stone(tab: BrowserTab, mineral: Str) -> Int {
  (part, stone) =
    (tab.bounding_box(css(".race .{mineral}")), tab.bounding_box(css(".race .copied")))
  (part.width / stone.width * 100.0).floor().to_int_clamped(0, 100)
}

// ## The ledger

pub const all_zeros = Account { brought: 0, dissolved: 0, deposited: 0, carried_away: 0 }

// A mineral's line in a ledger that's open.
pub fn line_in_ledger(tab: BrowserTab, mineral: Mineral) -> Account {
  line = tab.texts(css("tbody tr:nth-child({Int(mineral) + 1}) td"))
  expect line.size == 5 and line[0] == mineral.title
  figures = line[1..].map(text => text.replace(",", "").to_int() else panic("not a number"))
  expect figures.map(it => it.with_commas()) == line[1..]
  Account {
    brought: figures[0],
    dissolved: figures[1],
    deposited: figures[2],
    carried_away: figures[3],
  }
}

// Opens the ledger from a panel, once any order has shown, and closes it again. Its lines are in
// the order of `Mineral.all`.
pub fn read_ledger(tab: BrowserTab, panel: Str = "main > aside") -> List<Account> {
  wait(200ms)
  tab.click(css("{panel} button", text: "Ledger"))
  expect tab.count(css("tbody tr")) == Mineral.all.size
  lines = Mineral.all.map(mineral => line_in_ledger(tab, mineral))
  tab.click(css(".ledger button", text: "Close"))
  lines
}
