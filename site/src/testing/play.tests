// Plays an exhibit by its orders alone, for the tests that need no page.
import ../ages { Strength, ticks_per_million_years }
import ../exhibit { Exhibit, Pointer }
import ../mineral { Mineral }
import ../report { Report, Verdict }
import ../request { Request }
import ../specimen { Specimen }

// Four floods of sand, and then two of clay.
pub fn fill_usual_grave(edit shown: Exhibit) {
  for _ in 0..4 { shown.obey(:flood) }
  shown.obey(:choose_sediment(:clay))
  for _ in 0..2 { shown.obey(:flood) }
  while shown.stage() == :burying { shown.step(none) }
}

pub fn in_usual_grave(specimen: Specimen) -> Exhibit {
  var shown = Exhibit(specimen)
  fill_usual_grave(edit shown)
  shown
}

pub fn taken_on(request: Request) -> Exhibit {
  var shown = Exhibit(:bone)
  shown.obey(:take_on(request))
  fill_usual_grave(edit shown)
  shown
}

// Lets one water seep until the clock says `until` million years.
pub fn soak(
  edit shown: Exhibit,
  mineral: Mineral,
  strength: Strength,
  until: Int,
  pointer: Pointer? = none,
) -> Report {
  shown.obey(:choose_mineral(mineral))
  shown.obey(:choose_strength(strength))
  shown.obey(:choose_pace(:steady))
  while shown.ages?.ticks != until * ticks_per_million_years { shown.step(pointer) }
  Report.of(shown)
}

// Digs the fossil up, and has the machine saw and polish it. There's no verdict until that's done.
pub fn finished(take shown: Exhibit) -> Exhibit {
  shown.obey(:dig_up)
  shown.obey(:leave_to_machine)
  while shown.stage() != :finished {
    expect Report.of(shown).verdict() is none
    shown.step(none)
  }

  shown
}

// Each of the request's conditions, as "Kept 96%" if it's met, or "Kept 81% missed".
pub fn standing(report: Report) -> List<Text> {
  conditions = report.request?.conditions() else []
  conditions.map(it => {
    mark = if report.meets(it) { "" } else { " missed" }
    "{it.subject()} {it.figure(report.survey, report.ledger)}{mark}"
  })
}

// The verdict and the standing that the fossil would have if it were dug up now.
pub fn judged(shown: Exhibit) -> (Verdict?, List<Text>) {
  report = Report.of(finished(shown))
  (report.verdict(), standing(report))
}
