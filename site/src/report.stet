// What the page's text says about the exhibit at one moment.
import ./bed { Sediment }
import ./exhibit { Exhibit }
import ./specimen { Specimen }

// `buried` is how far the lake has been filled in, in percent.
pub data Report { specimen: Specimen = :bone, sediment: Sediment = :sand, buried: Int = 0 }

pub fn Report.of(shown: Exhibit) -> Report {
  Report { specimen: shown.specimen, sediment: shown.sediment, buried: shown.burial.percent() }
}
