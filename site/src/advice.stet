// The line under the picture, which says what's happening and what the visitor might do.
import ./cell { Freshness, full_freshness }
import ./report { Report }

const nearly_rotted = full_freshness * 35 / 100

pub fn for_visitor(report: Report) -> Text {
  match report.stage {
    :burying => "Press on the lake to pour {report.sediment.name} there, or send a flood."
    :soaking => while_soaking(report)
    :sawing => "Press and hold to push the saw through."
    :polishing => "Press and rub to polish."
    :finished => "Zoom in to see how much detail the stone has kept."
  }
}

fn while_soaking(report: Report) -> Str {
  if report.is_waiting { return "Choose the first water, then press Play." }
  if report.is_over { return "The ages are over. Dig it up and see." }
  match report.reach {
    :tissue(least_fresh) => to_save_tissue(report, least_fresh)
    :hollow => "The race is run, but the water can still fill hollows with agate."
    :stone => "There's nothing left for the water to fill. Dig it up and see."
    :nothing => "The crust has closed. Nothing more can get inside."
  }
}

// The most urgent thing comes first.
fn to_save_tissue(report: Report, least_fresh: Freshness) -> Str {
  water = report.water
  if water.is_too_strong() {
    if report.survey.percent_sealed() < 20 {
      return "This water will crust the outside. Weaker water would keep the way in open."
    }

    return "A crust is sealing the outside. Weaker water would keep the way in open."
  }

  if water.strength < 3 { return "This water is too thin to keep ahead of the rot." }
  if water.mineral != :copper and least_fresh < nearly_rotted {
    return "Rot is close. Copper in the water would hold it back."
  }

  "Change the water to change the color. Press on the ground to open a spring."
}
