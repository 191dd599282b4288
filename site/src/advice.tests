import ./ages { Strength }
import ./exhibit { Exhibit }
import ./survey { Survey }

const healthy = Survey { fresh: 10, freshness: 9_000_000, surface: 10 }

fn advice(survey: Survey, strength: Strength = 4, is_over: Bool = false) -> Text {
  var report = Report { ..Report.of(Exhibit(:bone)), stage: :soaking, survey, is_over }
  report.water.strength = strength
  for_visitor(report)
}

test "the advice names the most urgent danger" {
  expect advice(healthy).starts_with("Change the water")
  expect advice(healthy, strength: 2).starts_with("This water is too thin")
  expect advice(Survey { ..healthy, freshness: 3_000_000 }, strength: 2).starts_with("Rot is close")
  expect advice(Survey { ..healthy, sealed: 2 }).starts_with("Change the water")
  expect advice(Survey { ..healthy, sealed: 2 }, strength: 5).starts_with("A crust is sealing")
  expect advice(Survey { copied: 10 }).starts_with("The race is run")
  expect advice(Survey { ..healthy, cut_off: 1 }).starts_with("The crust has closed")
  expect advice(Survey { ..healthy, cut_off: 1 }, is_over: true).starts_with("The ages are over")
}

test "it doesn't suggest copper to someone who has chosen it" {
  var report = Report { ..Report.of(Exhibit(:bone)), stage: :soaking, survey: Survey { fresh: 10 } }
  report.water.mineral = :copper
  expect not for_visitor(report).contains("Copper")
}
