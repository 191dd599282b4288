// What all of the dialogs have in common.
import test_tabs { becomes_true, css }
import ./testing/visitor { bury, open_exhibit, open_touch_screen_without_gpu, tab_to }
import ./testing/windows { is_in_view, opens_at_top }

with test_tabs

test "on a phone, Help and the ledger open with their titles and first paragraphs showing" {
  set_time_limit(12m)
  tab = open_exhibit(is_touch_screen: true)
  tab.resize(375, 667)
  bury(tab)
  for name in ["Help", "Help", "Ledger"] {
    tab.click(name)
    expect is_in_view(tab, "h3") and is_in_view(tab, "h3 + p")
    tab.scroll_by(css("dialog h3"), 0.0, 2000.0)
    expect is_in_view(tab, "> footer") and not is_in_view(tab, "h3")
    tab.click("Close")
  }
}

test "each dialog opens at its top every time, in a window of any shape" {
  set_time_limit(20m)
  tab = open_touch_screen_without_gpu()
  var missed = List<(Int, Int, Str)>()
  for width in [320, 568, 1280] {
    for height in [240, 390, 667] {
      tab.resize(width, height)
      for name in ["Help", "Ledger", "Cabinet"] {
        if not opens_at_top(tab, name, "dialog") { missed.push((width, height, name)) }
      }
    }
  }

  expect missed == []
}

test "the keys reach both ends of a dialog that's too long for its window" {
  set_time_limit(12m)
  tab = open_touch_screen_without_gpu()
  tab.resize(320, 240)
  for (name, last) in [
    ("Help", "> footer"),
    ("Ledger", "> footer"),
    ("Cabinet", ".place:last-child p"),
  ] {
    tab.press_in(name, "enter")
    for (key, part) in [("home", "h3"), ("end", last), ("home", "h3")] {
      tab.press(key)
      expect becomes_true(2s, () => is_in_view(tab, part))
    }

    tab_to(tab, "Close")
    tab.press("enter")
    expect tab.count(css("dialog")) == 0 and tab.is_focused(name)
  }
}
