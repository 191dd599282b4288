import test_tabs { BrowserTab, TestColor, becomes_true, css, open_tab, wait }
import ./ground { Account }
import ./testing/looks { is_felt, is_green, look }
import ./testing/readings { conditions, notice, percent_of_stone, read_ledger, verdict }
import ./testing/visitor { bury, finish, hurry, leave_for, nature, open_exhibit, tab_to, take_on }
import ./testing/windows { opens_at_top, windows_hiding }

with test_tabs

test "a fresh page invites visitors to six empty places, and the keys can take a request on" {
  tab = open_tab("/")
  wait(200ms)
  tab.click("See the requests")
  expect tab.texts(css(".place h4")) == Request.all.map(it => "{it.title}")
  expect tab.texts(css(".place p")) == Request.all.map(it => "{it.hint()}")
  expect tab.texts(css(".place:nth-child(5) li")) == ["Rotted at least 75%", "Hollow under 25%"]
  expect tab.count(css(".vacant")) == 6 and tab.is_checked(nature)

  tab_to(tab, "Take it on: Agate log")
  tab.press("enter")
  wait(200ms)
  expect tab.count(css("dialog")) == 0 and not tab.is_checked(nature)
  expect tab.attribute("Log", "aria-pressed") == "true"
}

// All that the page says about the present specimen.
fn present(tab: BrowserTab) -> List<Text?> {
  work_done = if tab.count(css(".bench progress")) > 0 {
    tab.attribute(css(".bench progress"), "value")
  } else {
    none
  }

  tab.texts(css(".clock, .advice, main > aside section")).map(it => some(it)) + [work_done]
}

// Looks in the cabinet and presses every key that the exhibit has, and then sees it go on.
fn expect_to_wait_for_cabinet(tab: BrowserTab, then_changes_within: Duration) {
  tab.click("Cabinet")
  wait(200ms)
  before = present(tab)
  for key in ["f", "c", "3", "w", "p", "d", "m", "n"] { tab.press(key) }
  leave_for(tab, 30s)
  expect present(tab) == before and tab.is_checked(nature)

  tab.press("escape")
  expect tab.count(css("dialog")) == 0 and tab.is_focused("Cabinet")
  expect becomes_true(then_changes_within, () => present(tab) != before)
}

test "the specimen stands still behind the cabinet at every stage, even under nature" {
  set_time_limit(12m)
  tab = open_exhibit()
  expect_to_wait_for_cabinet(tab, 7s)
  expect_to_wait_for_cabinet(tab, 500ms)
  expect becomes_true(20s, () => tab.is_visible("Choose the water"))
  expect_to_wait_for_cabinet(tab, 1s)
  expect tab.texts(css(".clock")) == ["0 million years"]

  tab.click("Dig it up")
  tab.click(nature)
  wait(2s)
  for heading in ["Saw it open", "Polish the slice"] {
    expect becomes_true(20s, () => tab.is_visible(heading))
    expect_to_wait_for_cabinet(tab, 500ms)
  }

  expect becomes_true(20s, () => tab.is_visible("Its waters"))
  expect_to_wait_for_cabinet(tab, 21s)
}

test "a cabinet that's left open while nature is on closes after the notice" {
  tab = open_tab("/")
  tab.set_frame_rate(1)
  wait(2s)
  tab.click("Cabinet")
  wait(170s)
  expect tab.is_visible(notice) and tab.count(css(".place")) == 6
  wait(11s)
  expect tab.count(css("dialog")) == 0 and tab.is_checked(nature)
}

// The colors of a canvas at 100 places, in a square around its middle that a shell just fills.
fn samples(tab: BrowserTab, canvas: Str) -> List<TestColor> {
  look(tab)
  box = tab.bounding_box(css(canvas))
  step = min(box.width, box.height) / 16.0
  List.filled_by(100, k => {
    (across, down) = (F64(k % 10) - 4.5, F64(k / 10) - 4.5)
    tab.color_at(css(canvas), box.width / 2.0 + across * step, box.height / 2.0 + down * step)
  })
}

// The cabinet's one picture, and the minerals on its label.
fn on_show(tab: BrowserTab) -> (List<TestColor>, List<Text>) {
  tab.click("Cabinet")
  expect tab.count(css(".vacant")) == 5
  colors = samples(tab, ".place:first-child canvas")
  tab.click("Look closer: Green shell")
  minerals = tab.texts(css(".close-up .minerals li"))
  tab.click("Back to the cabinet")
  tab.click("Close")
  (colors, minerals)
}

test "a green shell goes on show, and stays there until another try replaces it" {
  set_time_limit(40m)
  tab = open_exhibit()
  take_on(tab, "Green shell")
  bury(tab)
  hurry(tab, "Copper", 3, 30)
  expect conditions(tab)
    == ["Kept 81%", "Not met: at least 90%", "Copper 100%", "Met: at least 70%"]
  hurry(tab, "Copper", 3, 10)
  expect conditions(tab) == ["Kept 96%", "Met: at least 90%", "Copper 100%", "Met: at least 70%"]
  hurry(tab, "Copper", 3, 20)
  finish(tab)
  expect verdict(tab) == ["The curator accepts it"] and tab.is_visible("98% kept in stone")
  expect tab.texts(css(".minerals li")) == ["Copper 100%"]
    and percent_of_stone(tab, "copper") == 100
  first = on_show(tab)
  expect first.0.count(is_green) > 60 and first.1 == ["Copper 100%"]

  take_on(tab, "Green shell")
  bury(tab)
  hurry(tab, "Silica", 4, 60)
  finish(tab)
  expect verdict(tab) == ["Not quite", "Copper 0% (wanted at least 70%)"]
  expect tab.is_visible("A museum piece") and on_show(tab) == first

  tab.click("Try again")
  make_mixed_shell(tab)
  expect tab.texts(css(".minerals li")) == ["Copper 86%", "Silica 13%"]
  second = on_show(tab)
  expect second.1 == ["Copper 86%", "Silica 13%"]

  // Its silica is in thin bands, so it's still green, but bluer than the first.
  expect second.0.count(is_green) > 60
  expect second.0.sum(it => it.b - it.g) > first.0.sum(it => it.b - it.g)
}

fn make_mixed_shell(tab: BrowserTab) {
  wait(200ms)
  bury(tab)
  hurry(tab, "Silica", 4, 2)
  hurry(tab, "Copper", 3, 58)
  finish(tab)
  expect verdict(tab) == ["The curator accepts it"]
}

// The verdict, the share that's kept and the minerals, on the label of a fossil in the open
// cabinet.
fn label_on_show(tab: BrowserTab, request: Str) -> List<Text> {
  tab.click("Look closer: {request}")
  label = tab.texts(css(".close-up :is(.verdict p, .figures span:first-child, .minerals li)"))
  tab.click("Back to the cabinet")
  label
}

test "two fossils on show have their own labels, though one's request was given up afterward" {
  set_time_limit(40m)
  tab = open_exhibit()
  take_on(tab, "Geode bone")
  bury(tab)
  hurry(tab, "Silica", 6, 60)
  finish(tab)
  expect verdict(tab) == ["The curator accepts it"]
  tab.click("Give it up")
  wait(200ms)
  expect verdict(tab) == [] and tab.is_visible("A fine specimen")

  take_on(tab, "Green shell")
  bury(tab)
  hurry(tab, "Copper", 3, 40)
  finish(tab)
  tab.click("Cabinet")
  expect tab.is_visible("2 of 6 places filled")
  expect label_on_show(tab, "Geode bone")
    == ["The curator accepts it", "88% kept in stone", "Silica 100%"]
  expect label_on_show(tab, "Green shell")
    == ["The curator accepts it", "96% kept in stone", "Copper 100%"]
}

// What a label says, its waters, and the ledger that goes with it.
fn papers(tab: BrowserTab, panel: Str) -> (List<Text>, Int, List<Account>) {
  label = tab.texts(css("{panel} .bench :is(h2, p, li)"))
  waters = tab.count(css("{panel} .history .copper"))
  expect label.size > 8
  (label, waters, read_ledger(tab, panel: panel))
}

const close_up = ".close-up canvas"

test "a fossil on show is as it was on the bench, and looking at it leaves the next one alone" {
  set_time_limit(40m)
  tab = open_exhibit()
  take_on(tab, "Green shell")
  make_mixed_shell(tab)
  on_bench = papers(tab, "main > aside")
  tab.click("Bury another")
  wait(200ms)
  bury(tab)
  hurry(tab, "Silica", 4, 10)
  tab.click("Hurry")
  wait(100ms)
  tab.click("Cabinet")
  before = present(tab)
  tab_to(tab, "Look closer: Green shell")
  tab.press("enter")
  expect papers(tab, ".close-up") == on_bench
  whole = samples(tab, close_up)
  expect whole.count(is_green) > 40

  // Zoomed in, the shell reaches the top of the picture.
  expect is_felt(tab.color_at(css(close_up), 280.0, 5.0))
  tab.click("Zoom in")
  wait(1s)
  look(tab)
  expect [240.0, 260.0, 280.0, 300.0].any(x => is_green(tab.color_at(css(close_up), x, 5.0)))
  tab.click("Show all")
  tab.lose_gpu(missing_for: 1s)
  for key in ["d", "3"] { tab.press(key) }
  leave_for(tab, 60s)
  expect samples(tab, close_up).count(is_green) > 40

  tab.press("escape")
  expect tab.is_focused("Look closer: Green shell")
  expect samples(tab, ".place canvas").count(is_green) > 40
  tab.click("Close")
  expect present(tab) == before and tab.texts(css(".clock")) == ["10 million years"]
  wait(1s)
  expect tab.texts(css(".clock, .choice[aria-pressed=true] b")) == ["12 million years", "Silica"]

  tab.click("Cabinet")
  tab.click("Look closer: Green shell")
  leave_for(tab, 170s)
  expect tab.is_visible(notice) and tab.count(css(".close-up")) == 1
  expect windows_hiding(tab, "dialog") == []
  leave_for(tab, 15s)
  expect tab.count(css("dialog")) == 0 and tab.is_checked(nature)
  expect tab.is_visible("Choose the water") and tab.attribute("Play", "aria-pressed") == "true"

  // Zooming in on it doesn't switch nature off, and a phone has room for it.
  tab.resize(320, 568)
  tab.click("Cabinet")
  expect not tab.overflows_horizontally(css(".cabinet"))
  tab.click("Look closer: Green shell")
  tab.click("Zoom in")
  expect tab.is_checked(nature) and not tab.overflows_horizontally(css(".close-up aside"))
  tab.click("Back to the cabinet")
  expect tab.count(css("dialog")) == 1

  // It opens at its top, and so does its ledger, however little room there is.
  for (width, height) in [(320, 240), (568, 240), (375, 667)] {
    tab.resize(width, height)
    expect opens_at_top(tab, "Look closer: Green shell", ".close-up aside")
  }

  tab.click("Look closer: Green shell")
  tab.resize(320, 240)
  expect opens_at_top(tab, css(".close-up button", text: "Ledger"), ".ledger")
}
