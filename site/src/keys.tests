import test_tabs { BrowserTab, css, wait }
import ./visitor { bury, open_exhibit }

with test_tabs

// The mineral, the strength and the pace.
fn choices(tab: BrowserTab) -> List<Text> {
  wait(200ms)
  tab.texts(css("[aria-pressed=true] b, #strength, [aria-label=Time] [aria-pressed=true]"))
}

// The choices once a key has gone down, and after each of its repeats.
fn while_holding(tab: BrowserTab, key: Str, repeats: Int) -> List<List<Text>> {
  tab.key_down(key)
  var seen: List<List<Text>> = [choices(tab)]
  for _ in 0..repeats {
    tab.key_repeat(key)
    seen.push(choices(tab))
  }

  tab.key_up(key)
  seen
}

test "holding P switches once, and holding S or W goes on stepping the strength" {
  set_time_limit(12m)
  tab = open_exhibit()
  bury(tab)
  tab.click("Play")
  wait(200ms)
  expect while_holding(tab, "p", 5).map(it => it[2]) == List.filled(6, "Pause")
  expect while_holding(tab, "p", 0)[0][2] == "Play"
  expect while_holding(tab, "s", 3)[3][1] == "Strength 8: brine"
  expect while_holding(tab, "w", 1)[1][1] == "Strength 6: strong"
}
