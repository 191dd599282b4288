import ./testing/play { in_usual_grave }

test "digging up brings the picture's cells up to date, unless they already are" {
  var shown = in_usual_grave(:bone)
  for tick in 3..6 {
    while shown.ages?.ticks != tick { shown.step(none) }
    var dug_up = copy shown
    dug_up.obey(:dig_up)
    expect (moment(shown), moment(dug_up)) == ((0, some(3)), (0, some(tick)))
  }
}

test "pausing brings the picture's cells up to date" {
  var shown = in_usual_grave(:bone)
  while shown.ages?.ticks != 5 { shown.step(none) }
  shown.obey(:choose_pace(:paused))
  expect moment(shown) == (0, some(5))
}
