// What the page promises a visitor about the ground as it is now. Only claims use this file.
import ./advice
import ./ages { Ages, Water }
import ./cell { Cell, full_freshness }
import ./exhibit { Exhibit }
import ./grid
import ./ground { Account, Ground }
import ./mineral { mineral_count }
import ./pocket {
  is_closed, reaches_hollow, reaches_tissue, reaches_tissue_under, sealed_count, surface_count,
}
import ./report { Report }
import ./request { Condition, Measure }
import ./standards { answers, earns_place, part, reaches, whole }
import ./survey { Survey }
import ./wording { reads_as }

// ## The advice

// What a visitor takes each line to mean during the ages. Any tip about the water tells them that
// there's still tissue to save.
spec fn is_true(line: Str, is_waiting: Bool, past: Ages) -> Bool {
  cells = past.ground.cells
  is_passing = not is_waiting and not past.is_over()
  is_open = is_passing and not is_closed(cells)
  match line {
    "Choose the first water, then press Play." => is_waiting
    "The ages are over. Dig it up and see." => not is_waiting and past.is_over()
    "The crust has closed. Nothing more can get inside." => is_passing and is_closed(cells)
    "There's nothing left for the water to fill. Dig it up and see." =>
      is_open and not reaches_tissue(cells) and not reaches_hollow(cells)
    "The race is run, but the water can still fill hollows with agate." =>
      is_open and not reaches_tissue(cells) and reaches_hollow(cells)
    else => is_open and reaches_tissue(cells)
  }
}

pub proof fn advice_is_true(shown: Exhibit) {
  claim if Report.of(shown) returns report {
    if advice.for_visitor(report) returns line {
      if shown.stage() == :soaking and shown.ages is some(past) {
        is_true(line, shown.is_waiting, past)
      }
    }
  }
}

spec fn will_crust(water: Water) -> Bool {
  water.strength >= if water.mineral is :calcite | :copper { 4 } else { 5 }
}

spec fn tip_for(water: Water, cells: [Cell]) -> Str {
  percent_sealed = sealed_count(cells, grid.count) * 100 / max(surface_count(cells, grid.count), 1)
  if will_crust(water) and percent_sealed < 20 {
    "This water will crust the outside. Weaker water would keep the way in open."
  } else if will_crust(water) {
    "A crust is sealing the outside. Weaker water would keep the way in open."
  } else if water.strength < 3 {
    "This water is too thin to keep ahead of the rot."
  } else if water.mineral != :copper and reaches_tissue_under(cells, full_freshness * 35 / 100) {
    "Rot is close. Copper in the water would hold it back."
  } else {
    "Change the water to change the color. Press on the ground to open a spring."
  }
}

// Once the ages have started, and while there's tissue to save, the tip goes by the water and the
// cells as they are on this very tick.
pub proof fn tip_is_timely(shown: Exhibit) {
  claim if Report.of(shown) returns report {
    if advice.for_visitor(report) returns line {
      if shown.stage() == :soaking and shown.ages is some(past) and not past.is_over() {
        if not shown.is_waiting and reaches_tissue(past.ground.cells) {
          line == tip_for(shown.water, past.ground.cells)
        }
      }
    }
  }
}

// ## The ledger and the figures

// It has a line for each mineral, which is this ground's as it is on this very tick.
spec fn is_ledger_of(ground: Ground, ledger: [Account]) -> Bool {
  ledger.size == mineral_count
    and every k in 0..mineral_count { ledger[k].describes(ground.stocks[k]) }
}

pub proof fn ledger_is_true(shown: Exhibit) {
  claim if Report.of(shown) returns report {
    if shown.ages is some(past) {
      is_ledger_of(past.ground, report.ledger)
    } else {
      report.ledger.is_empty()
    }
  }
}

// The panel's figures, and the finished fossil's label, are worked out from the cells as they are.
pub proof fn figures_are_true(shown: Exhibit) {
  claim if Report.of(shown) returns report {
    if report.stage != :burying {
      shown.ages is some(past) and report.survey.counts(past.ground.cells)
    }
  }
}

// The panel says "Surface sealed 100%" just when the advice says that the crust has closed.
pub proof fn seal_is_true(past: Ages) {
  claim if past.survey.surface > 0 {
    if past.survey.percent_sealed() returns percent { (percent == 100) == (past.reach == :nothing) }
  }
}

// ## The curator's requests

// A true survey and a true ledger give each measure just as standards.stet defines it.
proof fn measure_is_true(measure: Measure, survey: Survey, ledger: [Account], ground: Ground) {
  require survey.counts(ground.cells) and is_ledger_of(ground, ledger)
  claim part(measure, ground) >= 0 and whole(measure, ground) >= 0
  claim if measure.percent(survey, ledger) returns percent {
    percent == part(measure, ground) * 100 / max(whole(measure, ground), 1)
  }

  // Every mineral's share is of the same whole, which is all of the stone.
  prove ledger.sum(it => it.deposited) == ground.stocks.sum(stock => stock.deposited.sum())
}

// Rounding a share down never changes whether it reaches a target.
proof fn target_is_true(
  measure: Measure,
  target: Int,
  survey: Survey,
  ledger: [Account],
  ground: Ground,
) {
  require survey.counts(ground.cells) and is_ledger_of(ground, ledger) and 1 <= target <= 100
  claim if measure.percent(survey, ledger) returns percent {
    (percent >= target) == reaches(ground, measure, target)
  }

  measure_is_true(measure, survey, ledger, ground)
}

// The figure beside a condition is that share on this very tick, in the label's words.
pub proof fn figure_is_true(shown: Exhibit, condition: Condition) {
  claim if Report.of(shown) returns report {
    if shown.ages is some(past) and condition is :at_least(measure, _) | :under(measure, _) {
      if condition.figure(report.survey, report.ledger) returns figure {
        reads_as(figure, part(measure, past.ground), whole(measure, past.ground))
      }
    }
  }

  if Report.of(shown) returns report {
    if shown.ages is some(past) and condition is :at_least(measure, _) | :under(measure, _) {
      measure_is_true(measure, report.survey, report.ledger, past.ground)
    }
  }
}

// A condition shows as met just when the specimen meets it on this very tick.
pub proof fn conditions_are_true(shown: Exhibit) {
  claim if Report.of(shown) returns report {
    if report.request is some(request) and shown.ages is some(past) {
      (conditions, truth) = (request.conditions(), answers(request, past.ground))
      conditions.size == truth.size and every k in 0..truth.size {
        if report.meets(conditions[k]) returns is_met { is_met == truth[k] }
      }
    }
  }

  if Report.of(shown) returns report {
    if shown.ages is some(past) {
      prove every measure: Measure {
        every target in 1..=100 {
          if measure.percent(report.survey, report.ledger) returns percent {
            (percent >= target) == reaches(past.ground, measure, target)
          }
        }
      } by {
        target_is_true(measure, target, report.survey, report.ledger, past.ground)
      }
    }
  }
}

// A finished fossil has a verdict just when it's on a request, and is accepted just when it meets
// all of that.
pub proof fn verdict_is_true(shown: Exhibit) {
  claim if Report.of(shown) returns report {
    if report.verdict() returns verdict {
      if shown.request is some(request) and shown.stage() == :finished {
        verdict == if earns_place(shown, request) { some(:accepted) } else { some(:not_quite) }
      } else {
        verdict is none
      }
    }
  }

  conditions_are_true(shown)
}
