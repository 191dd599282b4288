import shading { vec2 }
import ./ages { Strength }
import ./exhibit { Exhibit, Pointer }
import ./mineral { Mineral }
import ./reach { Reach }
import ./specimen { Specimen }
import ./survey { Survey }
import ./testing/play { in_usual_grave, soak }

const over = "The ages are over. Dig it up and see."
const closed = "The crust has closed. Nothing more can get inside."
const full = "There's nothing left for the water to fill. Dig it up and see."
const agate = "The race is run, but the water can still fill hollows with agate."
const warning = "This water will crust the outside. Weaker water would keep the way in open."
const crusting = "A crust is sealing the outside. Weaker water would keep the way in open."
const thin = "This water is too thin to keep ahead of the rot."
const rotting = "Rot is close. Copper in the water would hold it back."
const coloring = "Change the water to change the color. Press on the ground to open a spring."

const healthy = Survey { fresh: 10, freshness: 9_000_000, surface: 10 }

fn advice(
  survey: Survey,
  strength: Strength = 4,
  reach: Reach = :tissue(900_000),
  is_over: Bool = false,
) -> Text {
  var report = Report { ..Report.of(Exhibit(:bone)), stage: :soaking, survey, reach, is_over }
  report.water.strength = strength
  for_visitor(report)
}

test "the advice names the most urgent danger" {
  expect advice(healthy) == coloring
  expect advice(healthy, strength: 2) == thin
  expect advice(healthy, reach: :tissue(350_000)) == coloring
  expect advice(healthy, reach: :tissue(349_999)) == rotting
  expect advice(healthy, strength: 2, reach: :tissue(1)) == thin
  expect advice(Survey { ..healthy, sealed: 2 }) == coloring
  expect advice(Survey { ..healthy, sealed: 1 }, strength: 5, reach: :tissue(1)) == warning
  expect advice(Survey { ..healthy, sealed: 2 }, strength: 5, reach: :tissue(1)) == crusting
  expect advice(Survey { copied: 10 }, reach: :hollow).starts_with("The race is run")
  expect advice(healthy, reach: :nothing).starts_with("The crust has closed")
  expect advice(healthy, reach: :nothing, is_over: true).starts_with("The ages are over")
}

test "it doesn't suggest copper to someone who has chosen it" {
  var report = Report { ..Report.of(Exhibit(:bone)), stage: :soaking, reach: :tissue(1) }
  report.water = ages.Water { mineral: :copper, strength: 3 }
  expect not for_visitor(report).contains("Copper")
}

test "calcite at strength 4 gets its warning before there's a crust" {
  set_time_limit(3m)
  var shown = in_usual_grave(:log)
  expect for_visitor(soak(edit shown, :calcite, 4, until: 1)) == warning

  later = soak(edit shown, :calcite, 4, until: 20)
  expect 45 <= later.survey.percent_sealed() <= 55 and for_visitor(later) == crusting
}

test "rot is close once any one cell is nearly gone, whatever the gauge says" {
  set_time_limit(3m)
  var shown = in_usual_grave(:bone)
  early = soak(edit shown, :silica, 3, until: 15)
  expect early.reach is :tissue(430_000..=439_999) and for_visitor(early) == coloring

  report = soak(edit shown, :silica, 3, until: 20)
  expect report.reach is :tissue(240_000..=249_999)
  expect (report.survey.percent_fresh(), for_visitor(report)) == (43, rotting)
  expect for_visitor(soak(edit shown, :silica, 2, until: 20)) == thin
  expect for_visitor(soak(edit shown, :copper, 3, until: 20)) == coloring
}

// A heap of clay over one end leaves the other end to rot much sooner.
test "in an uneven grave, the warning comes millions of years before any rot" (specimen: Specimen) {
  set_time_limit(3m)
  var shown = Exhibit(specimen)
  shown.obey(:choose_sediment(:clay))
  for _ in 0..200 {
    shown.step(Pointer { at: vec2(135.0, 0.0), is_pressed: true })
  }

  for _ in 0..6 {
    shown.obey(:choose_sediment(:sand))
    shown.obey(:flood)
  }

  shown.obey(:choose_strength(3))

  var report = Report.of(shown), warned_at: Int? = none
  while report.survey.rotted == 0 {
    expect not report.is_over
    if warned_at is none and for_visitor(report) == rotting { warned_at = report.million_years }
    shown.step(none)
    report = Report.of(shown)
  }

  expect warned_at is some(time) and time + 3 <= report.million_years
}

test "a sealed patch doesn't hide the advice that would save the bone" {
  set_time_limit(3m)
  var shown = in_usual_grave(:bone)
  patched = soak(edit shown, :copper, 10, until: 2)
  expect patched.survey.percent_sealed() == 9
  expect for_visitor(patched) == warning

  expect for_visitor(soak(edit shown, :iron, 3, until: 15)) == coloring
  saving = soak(edit shown, :iron, 3, until: 20)
  expect saving.survey.percent(saving.survey.copied) == 41
  expect for_visitor(saving) == rotting
  expect for_visitor(soak(edit shown, :iron, 3, until: 30)) == rotting
  expect for_visitor(soak(edit shown, :iron, 3, until: 50)) == agate
}

test "the crust has only closed once the whole surface is sealed, and then nothing gets in" {
  set_time_limit(3m)
  var shown = in_usual_grave(:log)
  for (until, percent, line) in [(10, 64, crusting), (20, 89, crusting), (35, 100, closed)] {
    report = soak(edit shown, :calcite, 10, until)
    expect (report.survey.percent_sealed(), for_visitor(report)) == (percent, line)
  }

  later = soak(edit shown, :iron, 3, until: 50)
  expect for_visitor(later) == closed and later.ledger[Int(Mineral.iron)].deposited == 0
  expect for_visitor(soak(edit shown, :iron, 3, until: 60)) == over
}

test "a spring that seals one spot hasn't closed the crust" {
  set_time_limit(3m)
  var shown = in_usual_grave(:bone)
  above_shaft = Pointer { at: vec2(72.0, 34.0), is_pressed: true }
  _ = soak(edit shown, :copper, 4, until: 5, pointer: above_shaft)
  report = soak(edit shown, :copper, 4, until: 10)
  expect (report.survey.percent_sealed(), for_visitor(report)) == (15, warning)
}

test "a log that's solid stone isn't promised agate" {
  set_time_limit(3m)
  var shown = in_usual_grave(:log)
  solid = soak(edit shown, :silica, 4, until: 40)
  expect (solid.survey.percent(solid.survey.copied), for_visitor(solid)) == (100, full)
  expect for_visitor(soak(edit shown, :silica, 4, until: 60)) == over
}

test "a bone whose marrow isn't full yet is promised agate" {
  set_time_limit(3m)
  var shown = in_usual_grave(:bone)
  expect for_visitor(soak(edit shown, :silica, 4, until: 40)) == agate
}

// How much of each mineral is in the specimen, in its water and in its stone.
fn minerals_inside(shown: Exhibit) -> List<Int> {
  past = shown.ages else panic("it has been buried")
  past.ground.stocks.map(stock => past.body.sum(at => stock.dissolved[at] + stock.deposited[at]))
}

test "the line and the panel say that the crust has closed on the same tick, and it stays so" (
  specimen: Specimen,
) {
  set_time_limit(3m)
  var shown = in_usual_grave(specimen)
  var report = soak(edit shown, :calcite, 10, until: 0)
  while report.survey.percent_sealed() < 100 {
    expect for_visitor(report) != closed and not report.is_over
    shown.step(none)
    report = Report.of(shown)
  }

  sealed_in = minerals_inside(shown)
  shown.obey(:choose_mineral(:iron))
  while not report.is_over {
    expect (report.survey.percent_sealed(), for_visitor(report)) == (100, closed)
    shown.step(Pointer { at: vec2(72.0, 30.0), is_pressed: true })
    report = Report.of(shown)
  }

  expect minerals_inside(shown) == sealed_in
}
