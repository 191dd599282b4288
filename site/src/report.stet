// What the page's text says about the exhibit at one moment.
import ./ages { Water }
import ./bed { Sediment }
import ./exhibit { Exhibit, Pace }
import ./specimen { Specimen }
import ./survey { Survey }

pub type Stage = burying | soaking

// `buried` is how far the lake has been filled in, in percent.
pub data Report {
  stage: Stage,
  specimen: Specimen,
  sediment: Sediment,
  buried: Int,
  water: Water,
  pace: Pace,
  million_years: Int,
  survey: Survey,
  history: List<Water>,
}

pub fn Report.of(shown: Exhibit) -> Report {
  Report {
    stage: if shown.ages is none { :burying } else { :soaking },
    specimen: shown.specimen,
    sediment: shown.sediment,
    buried: shown.burial.percent(),
    water: shown.water,
    pace: shown.pace,
    million_years: (shown.ages?.ticks else 0) / ages.ticks_per_million_years,
    survey: shown.ages?.survey else Survey {},
    history: shown.ages?.history else [],
  }
}
