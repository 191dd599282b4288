// How the race and the label put a survey into words.
import ./cell { body_size }
import ./makeup { Portion }
import ./survey { Survey }

// Each figure is a share of all that began as tissue, such as "12%". Only `hollow` is a share of
// the whole specimen.
pub data Wording {
  grade: Text,
  kept: Text,
  rotted: Text,
  not_yet_stone: Text?,
  finest_detail: Text,
  hollow: Text,
}

pub fn Wording.of(survey: Survey) -> Wording {
  spec tissue = survey.fresh + survey.copied + survey.rotted

  claim reads_as(result.kept, survey.copied, tissue)
  claim reads_as(result.rotted, survey.rotted, tissue)
  claim reads_as(result.finest_detail, survey.crisp, tissue)
  claim reads_as(result.hollow, survey.hollow, (tissue + survey.cavities) * body_size)
  claim if result.not_yet_stone is some(figure) {
    survey.fresh > 0 and reads_as(figure, survey.fresh, tissue)
  } else {
    survey.fresh == 0
  }

  claim if tissue > 0 {
    (result.grade == "Unfinished")
      == (survey.copied * 100 < tissue * 80 and survey.fresh > survey.rotted)
  }

  // A specimen is never called lost unless over a quarter of it has rotted.
  claim if tissue > 0 and result.grade is "A ghost" | "Mostly lost" { survey.rotted * 4 > tissue }

  Wording {
    grade: grade(survey.percent(survey.copied), survey.fresh > survey.rotted),
    kept: share(survey, survey.copied),
    rotted: share(survey, survey.rotted),
    not_yet_stone: if survey.fresh > 0 { share(survey, survey.fresh) } else { none },
    finest_detail: share(survey, survey.crisp),
    hollow: in_words(survey.percent_hollow(), survey.hollow),
  }
}

pub fn share_of(portion: Portion) -> Text {
  claim if portion.amount == 0 and portion.percent == 0 { result == "0%" }

  in_words(portion.percent, portion.amount)
}

// A figure is rounded down, but something is never shown as nothing.
pub spec fn reads_as(figure: Str, part: Int, whole: Int) -> Bool {
  if whole > 0 {
    if 0 < part * 100 < whole { figure == "under 1%" } else { figure == "{part * 100 / whole}%" }
  }
}

fn share(survey: Survey, cells: Int) -> Text { in_words(survey.percent(cells), cells) }

fn in_words(percent: Int, amount: Int) -> Text {
  if percent == 0 and amount > 0 { "under 1%" } else { "{percent}%" }
}

table grade(percent_kept: Int, is_more_fresh_than_rotted: Bool) -> Str {
  97..=100 | _     => "A museum piece"
  80..=96  | _     => "A fine specimen"
  _        | true  => "Unfinished"
  50..=79  | false => "Worth keeping"
  15..=49  | false => "Mostly lost"
  _        | false => "A ghost"
}
