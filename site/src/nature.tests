import ./specimen { Specimen }
import ./testing/samples { unfilled_and_cut_off }

// Leaves the exhibit alone until it reaches a stage, and returns how many seconds that took.
fn leave_until(edit shown: Exhibit, stage: Stage) -> Int {
  var nature = Nature(), steps = 0
  while shown.stage() != stage {
    for order in nature.orders(shown) { shown.obey(order) }
    shown.step(none)
    steps += 1
    expect steps < 200 * steps_per_second
  }

  steps / steps_per_second
}

test "left alone, it makes a good fossil of all five minerals, and then starts the next" (
  specimen: Specimen,
) {
  set_time_limit(3m)
  var shown = Exhibit(specimen, visit: Int(specimen))
  expect leave_until(edit shown, :finished) > 90
  past = shown.ages else panic("a finished fossil has had its ages")
  expect past.is_over() and past.survey.percent(past.survey.copied) >= 70
  expect past.ground.ledger().all(account => account.deposited > 1_000_000)

  expect leave_until(edit shown, :burying) == seconds_on_show
  expect shown.specimen == specimen.next() and shown.ages is none
}

test "now and then it shows what brine does" {
  set_time_limit(3m)
  var shown = Exhibit(:bone, visit: 3)
  _ = leave_until(edit shown, :sawing)
  expect unfilled_and_cut_off(shown.ages?.ground.cells else []) > 300
}
