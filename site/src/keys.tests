import test_tabs { BrowserTab, css, wait }
import ./exhibit
import ./testing/readings { choices }
import ./testing/visitor { bury, open_exhibit }

with test_tabs

test "the keys bury the bone and choose its water, and Help lists them" {
  set_time_limit(12m)
  tab = open_exhibit()
  tab.click("Help")
  expect tab.has_text(css("dialog"), "Send a flood")
  tab.click("Close")
  for _ in 0..6 { tab.press("f") }
  wait(7s)
  for key in ["4", "s", "s", "w", "p"] {
    tab.press(key)
    wait(200ms)
  }

  expect tab.texts(css("[aria-pressed=true] b")) == ["Copper"]
  expect tab.texts(css("#strength")) == ["Strength 5: strong"]
  expect tab.attribute("Pause", "aria-pressed") == "true"
}

test "C and S choose the sediment, and the button and the advice follow" {
  set_time_limit(12m)
  tab = open_exhibit()
  for (key, title, name) in [("c", "Clay", "clay"), ("s", "Sand", "sand")] {
    tab.press(key)
    wait(200ms)
    expect tab.texts(css(".choice[aria-pressed=true] b, aside .primary"))
      == [title, "Send a flood of {name}"]
    expect tab.texts(css(".advice")) == ["Press on the lake to pour {name} there, or send a flood."]
  }
}

test "S and W step the strength, and stop at brine and at pure rain" {
  set_time_limit(12m)
  tab = open_exhibit()
  bury(tab)
  for (key, presses, strength) in [
    ("s", 7, "10: brine"), ("w", 8, "2: thin"), ("w", 3, "0: pure rain"),
  ] {
    for _ in 0..presses {
      tab.press(key)
      wait(200ms)
    }

    expect tab.texts(css("#strength")) == ["Strength {strength}"]
  }
}

// The choices once a key has gone down, and after each of its repeats.
fn while_holding(tab: BrowserTab, key: Str, repeats: Int) -> List<List<Text>> {
  tab.key_down(key)
  var seen: List<List<Text>> = [choices(tab)]
  for _ in 0..repeats {
    tab.key_repeat(key)
    seen.push(choices(tab))
  }

  tab.key_up(key)
  seen
}

test "holding P switches once, and holding S or W goes on stepping the strength" {
  set_time_limit(12m)
  tab = open_exhibit()
  bury(tab)
  tab.click("Play")
  wait(200ms)
  expect while_holding(tab, "p", 5).map(it => it[2]) == List.filled(6, "Pause")
  expect while_holding(tab, "p", 0)[0][2] == "Play"
  expect while_holding(tab, "s", 3)[3][1] == "Strength 8: brine"
  expect while_holding(tab, "w", 1)[1][1] == "Strength 6: strong"
}

test "no key but W and S changes a choice as it repeats, and each press of P counts" {
  set_time_limit(12m)
  tab = open_exhibit()
  bury(tab)
  soaking = Report { ..Report.of(exhibit.Exhibit(:bone)), stage: :soaking }
  for pace in exhibit.Pace.all {
    for it in commands(soaking) {
      // Digging it up leaves no choices to look at.
      if it.id is :choose_strength(_) | :dig_up { continue }
      tab.click(pace.title)
      wait(100ms)
      seen = while_holding(tab, it.keys, 1)
      expect (it.label, seen[1]) == (it.label, seen[0])
    }
  }

  // These come within one frame, as they may on a slow computer.
  for (presses, pace) in [(1, "Pause"), (2, "Pause"), (3, "Play"), (2, "Play")] {
    for _ in 0..presses { tab.press("p") }
    expect choices(tab)[2] == pace
  }
}
