// Each sign comes this long after the one before.
fn visitor_after(signs: [(Duration, Sign)]) -> Visitor {
  var now = Clock.monotonic()
  var lull = Lull(now)
  for (later, sign) in signs {
    now += later
    lull.hear(sign, now)
  }

  lull.visitor()
}

test "a visitor is leaving after 2:45, and gone after 3:00" {
  expect [164_999, 165_000, 179_999, 180_000].map(ms => visitor_after([(1ms * ms, :tick)]))
    == [:here, :leaving, :leaving, :gone]
}

test "any use starts the 3 minutes again, but losing the focus doesn't" {
  expect visitor_after([(170s, :use), (164s, :tick)]) == :here
  expect visitor_after([(170s, :use), (180s, :tick)]) == :gone
  expect visitor_after([(170s, :lose_focus), (10s, :tick)]) == :gone
}

test "the 3 minutes start when the last press is let go, or can't be followed any more" {
  two_down: List<(Duration, Sign)> = [(0s, :hold(:pointer(1))), (0s, :hold(:keyboard))]
  one_down = two_down + [(1s, :release(:pointer(1)))]
  expect visitor_after(one_down + [(1h, :tick)]) == :here
  for sign in [Sign.release(:keyboard), :lose_focus] {
    expect visitor_after(one_down + [(1h, sign), (179s, :tick)]) == :leaving
    expect visitor_after(one_down + [(1h, sign), (180s, :tick)]) == :gone
  }
}

test "the wait stands still in a hidden tab, and then goes on" {
  expect visitor_after([(100s, :hide), (1h, :tick), (1h, :show), (79s, :tick)]) == :leaving
  expect visitor_after([(100s, :hide), (1h, :tick), (1h, :show), (80s, :tick)]) == :gone
}
