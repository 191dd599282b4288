import ./makeup
import ./testing/play { fill_usual_grave, finished, in_usual_grave, soak, taken_on }
import ./wording

// The minerals on the label of each fossil in the cabinet.
fn contents(cabinet: Cabinet) -> List<(Request, List<Text>)> {
  cabinet.labels().map((request, label) => {
    portions = makeup.portions(label.ledger)
    (request, portions.map(it => "{it.mineral.title} {wording.share_of(it)}"))
  })
}

test "an accepted fossil stays in its place until another is accepted for it" {
  set_time_limit(4m)
  var cabinet = Cabinet(), shown = taken_on(:green_shell)
  _ = soak(edit shown, :copper, 3, until: 40)
  cabinet.offer(shown)
  expect contents(cabinet) == []
  cabinet.offer(finished(shown))
  expect contents(cabinet) == [(:green_shell, ["Copper 100%"])]

  shown.obey(:start_over)
  fill_usual_grave(edit shown)
  _ = soak(edit shown, :silica, 4, until: 40)
  cabinet.offer(finished(shown))
  expect contents(cabinet) == [(:green_shell, ["Copper 100%"])]

  shown.obey(:start_over)
  fill_usual_grave(edit shown)
  _ = soak(edit shown, :silica, 4, until: 2)
  _ = soak(edit shown, :copper, 3, until: 60)
  cabinet.offer(finished(shown))
  expect contents(cabinet) == [(:green_shell, ["Copper 86%", "Silica 13%"])]
}

test "a green shell that wasn't asked for, or was given up on the bench, gets no verdict or place" {
  set_time_limit(4m)
  var cabinet = Cabinet(), unasked = in_usual_grave(:shell), given_up = taken_on(:green_shell)
  _ = soak(edit unasked, :copper, 3, until: 40)
  _ = soak(edit given_up, :copper, 3, until: 40)
  given_up.obey(:dig_up)
  given_up.obey(:give_up)
  for fossil in [finished(unasked), finished(given_up)] {
    cabinet.offer(fossil)
    expect Report.of(fossil).verdict() is none and contents(cabinet) == []
  }
}
