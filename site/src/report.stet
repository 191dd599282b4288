// What the page's text says about the exhibit at one moment.
import ./ages { Water }
import ./bed { Sediment }
import ./cell { full_freshness }
import ./exhibit { Exhibit, Pace, Stage }
import ./ground { Account }
import ./reach { Reach }
import ./request { Condition, Request }
import ./specimen { Specimen }
import ./survey { Survey }

// `buried` is how far the lake has been filled in, in percent, and `work_done` is the same
// for the sawing or the polishing.
pub data Report {
  stage: Stage,
  specimen: Specimen,
  request: Request?,
  sediment: Sediment,
  buried: Int,
  water: Water,
  pace: Pace,
  is_waiting: Bool,
  million_years: Int,
  is_over: Bool,
  survey: Survey,
  reach: Reach,
  ledger: List<Account>,
  history: List<Water>,
  work_done: Int,
  is_machine_running: Bool,
}

pub fn Report.of(shown: Exhibit) -> Report {
  Report {
    stage: shown.stage(),
    specimen: shown.specimen,
    request: shown.request,
    sediment: shown.sediment,
    buried: shown.burial.percent(),
    water: shown.water,
    pace: shown.pace,
    is_waiting: shown.is_waiting,
    million_years: (shown.ages?.ticks else 0) / ages.ticks_per_million_years,
    is_over: shown.ages?.is_over() == true,
    survey: shown.ages?.survey else Survey {},
    reach: shown.ages?.reach else :tissue(full_freshness),
    ledger: shown.ages?.ground.ledger() else [],
    history: shown.ages?.history else [],
    work_done: shown.bench.map(bench => bench.percent()) else 0,
    is_machine_running: shown.bench?.is_machine_running == true,
  }
}

pub fn Report.meets(self, condition: Condition) -> Bool { condition.is_met(@survey, @ledger) }

pub type Verdict = accepted | not_quite

// Time stands still on the bench, so this goes by the fossil as it was dug up.
pub fn Report.verdict(self) -> Verdict? {
  request = try @request
  if @stage != :finished { return none }
  if request.conditions().all(it => @meets(it)) { :accepted } else { :not_quite }
}
