// What the curator asks for, and how a specimen measures up to that.
import ./ground { Account }
import ./makeup { Portion }
import ./mineral { Mineral }
import ./specimen { Specimen }
import ./survey { Survey }
import ./wording { Wording }

pub table Request | title: Str        | specimen: Specimen {
  green_shell     | "Green shell"     | :shell
  three_color_log | "Three-color log" | :log
  rainbow_shell   | "Rainbow shell"   | :shell
  geode_bone      | "Geode bone"      | :bone
  agate_log       | "Agate log"       | :log
  flawless_bone   | "Flawless bone"   | :bone
}

pub fn Request.hint(self) -> Str {
  match self {
    :green_shell =>
      "Copper is slow but poisons rot, so start it early, keep it gentle and give it time."
    :three_color_log => "Wood fills fast, so leave silica after 4 million years for iron at strength 3, and let copper take over at 10."
    :rainbow_shell => "Keep the strength at 3 and change the mineral every 5 million years, while there's still room."
    :geode_bone => "Silica at strength 6 copies the bone, and in time seals its marrow in."
    :agate_log => "Bury it in sand alone, let it rot in silica at strength 1 for 12 million years, and then fill it at strength 4."
    :flawless_bone => "Use manganese at strength 4, and for 20 million years hold a spring open in the sand just above the middle of the shaft."
  }
}

pub type Measure = kept | rotted | finest_detail | hollow | share(Mineral)

// The numbers are in percent.
pub type Condition = at_least(Measure, Int) | under(Measure, Int) | crust_closed

pub fn Request.conditions(self) -> List<Condition> {
  match self {
    :green_shell => [:at_least(:kept, 90), :at_least(:share(:copper), 70)]
    :three_color_log => [
      :at_least(:kept, 90),
      :at_least(:share(:silica), 20),
      :at_least(:share(:iron), 20),
      :at_least(:share(:copper), 20),
    ]
    :rainbow_shell => [
      :at_least(:kept, 90),
      :at_least(:share(:silica), 10),
      :at_least(:share(:calcite), 10),
      :at_least(:share(:iron), 10),
      :at_least(:share(:copper), 10),
      :at_least(:share(:manganese), 10),
    ]
    :geode_bone => [:at_least(:kept, 80), :at_least(:hollow, 10), :crust_closed]
    :agate_log => [:at_least(:rotted, 75), :under(:hollow, 25)]
    :flawless_bone => [:at_least(:finest_detail, 82)]
  }
}

// It goes by the same rounded figure that's shown, so the two can't disagree.
pub fn Condition.is_met(self, survey: Survey, ledger: [Account]) -> Bool {
  match self {
    :at_least(measure, target) => measure.percent(survey, ledger) >= target
    :under(measure, target) => measure.percent(survey, ledger) < target
    :crust_closed => survey.sealed == survey.surface
  }
}

pub fn Measure.percent(self, survey: Survey, ledger: [Account]) -> Int {
  match self {
    :kept => survey.percent(survey.copied)
    :rotted => survey.percent(survey.rotted)
    :finest_detail => survey.percent(survey.crisp)
    :hollow => survey.percent_hollow()
    :share(mineral) => Portion.of(ledger, mineral).percent
  }
}

// ## In words

pub fn Condition.subject(self) -> Str {
  :at_least(measure, _) | :under(measure, _) = self else return "Crust"
  match measure {
    :kept => "Kept"
    :rotted => "Rotted"
    :finest_detail => "Finest detail"
    :hollow => "Hollow"
    :share(mineral) => mineral.title
  }
}

pub fn Condition.target(self) -> Text {
  match self {
    :at_least(_, target) => "at least {target}%"
    :under(_, target) => "under {target}%"
    :crust_closed => "closed"
  }
}

// Where the specimen stands now, in the label's own words.
pub fn Condition.figure(self, survey: Survey, ledger: [Account]) -> Text {
  :at_least(measure, _) | :under(measure, _) = self else return "{survey.percent_sealed()}% sealed"
  match measure {
    :kept => Wording.of(survey).kept
    :rotted => Wording.of(survey).rotted
    :finest_detail => Wording.of(survey).finest_detail
    :hollow => Wording.of(survey).hollow
    :share(mineral) => wording.share_of(Portion.of(ledger, mineral))
  }
}
