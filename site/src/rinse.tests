// Rinses, played from the burial on. The figures are exact for these layers, and vary by a point or
// two with others.
import ./ages { Strength }
import ./exhibit { Exhibit }
import ./ground { Account }
import ./mineral { Mineral }
import ./report { Report }
import ./request { Measure }
import ./testing/play { fill_usual_grave, finished, in_usual_grave, judged, soak, taken_on }

fn rinse(edit shown: Exhibit, mineral: Mineral, strength: Strength) -> Report {
  shown.obey(:choose_mineral(mineral))
  shown.obey(:choose_strength(strength))
  shown.obey(:rinse)
  Report.of(shown)
}

fn account(report: Report, mineral: Mineral) -> Account { report.ledger[Int(mineral)] }

fn percent(report: Report, measure: Measure) -> Int {
  measure.percent(report.survey, report.ledger)
}

fn millions(micrograms: Int) -> Int { (micrograms + 500_000) / 1_000_000 }

test "a rinse swaps a bone's iron for copper at once, and a second one changes nothing" {
  set_time_limit(4m)
  var shown = in_usual_grave(:bone)
  before = soak(edit shown, :iron, 3, until: 10)
  shown.obey(:choose_pace(:paused))
  after = rinse(edit shown, :copper, 3)

  (iron, copper) = (account(before, :iron), account(after, :copper))
  expect account(after, :iron)
    == Account { ..iron, dissolved: 0, carried_away: iron.carried_away + iron.dissolved }
  expect (copper.dissolved, copper.deposited, copper.carried_away) == (copper.brought, 0, 0)
  expect (millions(iron.dissolved), millions(copper.brought), percent(after, :kept)) == (58, 58, 31)
  expect after == Report { ..before, water: after.water, pace: :paused, ledger: after.ledger }
  expect rinse(edit shown, :copper, 3) == after
}

// Copper's share at 15 and at 60, and how much is kept in the end.
fn bone_turned_to_copper(is_rinsed: Bool) -> (Int, Int, Int) {
  var shown = in_usual_grave(:bone)
  _ = soak(edit shown, :iron, 3, until: 10)
  if is_rinsed { _ = rinse(edit shown, :copper, 3) }
  early = soak(edit shown, :copper, 3, until: 15)
  late = soak(edit shown, :copper, 3, until: 60)
  (percent(early, :share(:copper)), percent(late, :share(:copper)), percent(late, :kept))
}

test "copper shows in the stone much sooner after a rinse" {
  set_time_limit(4m)
  expect [true, false].map(bone_turned_to_copper) == [(26, 67, 98), (1, 50, 98)]
}

test "a shell that's left in silica until 10 is only green enough if it's rinsed" {
  set_time_limit(4m)
  var shown = taken_on(:green_shell)
  _ = soak(edit shown, :silica, 4, until: 10)
  _ = soak(edit shown, :copper, 3, until: 60)
  expect judged(shown) == (some(:not_quite), ["Kept 99%", "Copper 41% missed"])

  shown = finished(shown)
  shown.obey(:start_over)
  fill_usual_grave(edit shown)
  before = soak(edit shown, :silica, 4, until: 10)
  after = rinse(edit shown, :copper, 3)
  gone = account(after, :silica).carried_away - account(before, :silica).carried_away
  expect (millions(gone), millions(account(after, :copper).brought)) == (66, 55)
  _ = soak(edit shown, :copper, 3, until: 60)
  expect judged(shown) == (some(:accepted), ["Kept 99%", "Copper 76%"])
}

test "a rinse with pure rain leaves nothing dissolved, so much more of a shell rots" {
  set_time_limit(4m)
  var plain = in_usual_grave(:shell)
  _ = soak(edit plain, :silica, 4, until: 10)
  var rinsed = copy plain
  after = rinse(edit rinsed, :iron, 0)
  expect after.ledger.all(it => it.dissolved == 0) and account(after, :iron).brought == 0

  ends = [soak(edit rinsed, :iron, 0, until: 60), soak(edit plain, :iron, 0, until: 60)]
  expect ends.map(it => percent(it, :kept)) == [24, 64]
}

test "a rinse doesn't hurry a change of strength, to weaker water or to stronger" (
  is_weaker: Bool,
) {
  set_time_limit(4m)
  strength: Strength = if is_weaker { 1 } else { 9 }
  var plain = in_usual_grave(:log)
  before = soak(edit plain, :silica, 4, until: 10)
  var rinsed = copy plain
  expect rinse(edit rinsed, :silica, strength).ledger == before.ledger
  expect soak(edit rinsed, :silica, strength, until: 12)
    == soak(edit plain, :silica, strength, until: 12)
}

test "a closed geode keeps its old water through a rinse, and never gets any of the new" {
  set_time_limit(4m)
  var shown = in_usual_grave(:bone)
  before = soak(edit shown, :silica, 6, until: 45)
  past = shown.ages else panic("it has been buried")
  inside = past.body.sum(at => past.ground.dissolved_at(at))
  expect before.reach == :nothing and inside > 0

  after = rinse(edit shown, :copper, 3)
  expect account(after, :silica).dissolved == inside and account(after, :copper).brought > 0
  expect account(soak(edit shown, :copper, 3, until: 50), :copper).deposited == 0
}

fn is_changed_by_rinse(take shown: Exhibit) -> Bool {
  before = Report.of(shown)
  rinse(edit shown, :copper, 3).ledger != before.ledger
}

test "a rinse does nothing during the burial, on the bench or once the ages are over" {
  set_time_limit(4m)
  expect not is_changed_by_rinse(Exhibit(:bone))

  var shown = in_usual_grave(:bone)
  _ = soak(edit shown, :iron, 3, until: 59)
  var dug_up = copy shown
  dug_up.obey(:dig_up)
  expect not is_changed_by_rinse(dug_up)

  while shown.ages?.ticks != ages.last_tick - 1 { shown.step(none) }
  expect is_changed_by_rinse(shown)
  _ = soak(edit shown, :iron, 3, until: 60)
  expect not is_changed_by_rinse(shown)
}
