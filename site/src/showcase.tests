import test_tabs { BrowserTab, becomes_true, css, open_tab, wait }
import ./attendant { leave_for, nature, notice }
import ./visitor { open_exhibit, tab_to }

with test_tabs

test "a fresh page invites visitors to six empty places, and the keys can take a request on" {
  tab = open_tab("/")
  wait(200ms)
  tab.click("See the requests")
  expect tab.texts(css(".place h4")) == Request.all.map(it => "{it.title}")
  expect tab.texts(css(".place p")) == Request.all.map(it => "{it.hint()}")
  expect tab.texts(css(".place:nth-child(5) li")) == ["Rotted at least 75%", "Hollow under 25%"]
  expect tab.count(css(".vacant")) == 6 and tab.is_checked(nature)

  tab_to(tab, "Take it on: Agate log")
  tab.press("enter")
  wait(200ms)
  expect tab.count(css("dialog")) == 0 and not tab.is_checked(nature)
  expect tab.attribute("Log", "aria-pressed") == "true"
}

// All that the page says about the present specimen.
fn present(tab: BrowserTab) -> List<Text?> {
  work_done = if tab.count(css(".bench progress")) > 0 {
    tab.attribute(css(".bench progress"), "value")
  } else {
    none
  }

  tab.texts(css(".clock, .advice, main > aside section")).map(it => some(it)) + [work_done]
}

// Looks in the cabinet and presses every key that the exhibit has, and then sees it go on.
fn expect_to_wait_for_cabinet(tab: BrowserTab, then_changes_within: Duration) {
  tab.click("Cabinet")
  wait(200ms)
  before = present(tab)
  for key in ["f", "c", "3", "w", "p", "d", "m", "n"] { tab.press(key) }
  leave_for(tab, 30s)
  expect present(tab) == before and tab.is_checked(nature)

  tab.press("escape")
  expect tab.count(css("dialog")) == 0 and tab.is_focused("Cabinet")
  expect becomes_true(then_changes_within, () => present(tab) != before)
}

test "the specimen stands still behind the cabinet at every stage, even under nature" {
  set_time_limit(12m)
  tab = open_exhibit()
  expect_to_wait_for_cabinet(tab, 7s)
  expect_to_wait_for_cabinet(tab, 500ms)
  expect becomes_true(20s, () => tab.is_visible("Choose the water"))
  expect_to_wait_for_cabinet(tab, 1s)
  expect tab.texts(css(".clock")) == ["0 million years"]

  tab.click("Dig it up")
  tab.click(nature)
  wait(2s)
  for heading in ["Saw it open", "Polish the slice"] {
    expect becomes_true(20s, () => tab.is_visible(heading))
    expect_to_wait_for_cabinet(tab, 500ms)
  }

  expect becomes_true(20s, () => tab.is_visible("Its waters"))
  expect_to_wait_for_cabinet(tab, 21s)
}

test "a cabinet that's left open while nature is on closes after the notice" {
  tab = open_tab("/")
  tab.set_frame_rate(1)
  wait(2s)
  tab.click("Cabinet")
  wait(170s)
  expect tab.is_visible(notice) and tab.count(css(".place")) == 6
  wait(11s)
  expect tab.count(css("dialog")) == 0 and tab.is_checked(nature)
}
