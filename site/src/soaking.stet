// The panel while the ages pass: the choice of water, and how the race is going.
import icons { Icon }
import ./ages
import ./desk { send }
import ./exhibit { Pace }
import ./makeup { Portion }
import ./mineral { Mineral }
import ./report { Report }
import ./wording { Wording }

table mineral_hint(mineral: Mineral) -> Str {
  :silica    => "Slow, but seldom seals"
  :calcite   => "Fast, and quick to seal"
  :iron      => "Brisk and even"
  :copper    => "Slow, but poisons rot"
  :manganese => "Holds rot back a little"
}

table strength_name(strength: ages.Strength, is_too_strong: Bool) -> Str {
  0      | _     => "pure rain"
  1..=2  | _     => "thin"
  8..=10 | _     => "brine"
  _      | true  => "strong"
  _      | false => "gentle"
}

pub view Soaking(report: Report) {
  <section class="soaking">
    <h2>"Choose the water"</h2>
    <div class="choices" role="group" aria-label="Mineral">
      for choice in Mineral.all {
        <button
          class="plain choice {choice.name}"
          aria-label={choice.title}
          aria-pressed={choice == report.water.mineral}
          on.click={send(:choose_mineral(choice))}
        >
          <i class="swatch"></i><b>{choice.title}</b><small>{mineral_hint(choice)}</small>
        </button>
      }
    </div>
    <label>
      <span id="strength">
        water = report.water
        "Strength {water.strength}: {strength_name(water.strength, water.is_too_strong())}"
      </span>
      <input
        type="range"
        aria-label="Strength"
        min="0"
        max={ages.strongest}
        value={report.water.strength}
        on.input={send(:choose_strength(value))}
      />
    </label>
    <div class="rinse">
      <button aria-describedby="rinsing" disabled={report.is_over} on.click={send(:rinse)}>
        <Icon name={icons.droplets}/>"Rinse"
      </button>
      <small id="rinsing">"Swaps the old water for the chosen one now"</small>
    </div>
    <h2>"The race"</h2>
    <Race report={report}/>
    <div class="gauges">
      <Gauge name="Freshness" percent={report.survey.percent_fresh()}/>
      <Gauge name="Surface sealed" percent={report.survey.percent_sealed()}/>
    </div>
    <History waters={report.history}/>
    <div class="segmented" role="group" aria-label="Time">
      for choice in Pace.all {
        <button aria-pressed={choice == report.pace} on.click={send(:choose_pace(choice))}>
          <Icon name={pace_icon(choice)}/>{choice.title}
        </button>
      }
    </div>
    <button class="primary" on.click={send(:dig_up)}>
      <Icon name={icons.pickaxe}/>"Dig it up"
    </button>
  </section>
}

view Gauge(name: Str, percent: Int) {
  <label><small>"{name} {percent}%"</small><progress max="100" value={percent}></progress></label>
}

fn pace_icon(pace: Pace) -> icons.Drawing {
  match pace {
    :paused => icons.pause
    :steady => icons.play
    :fast => icons.fast_forward
  }
}

// Stone advances from the left of the bar, and rot from the right.
pub view Race(report: Report) {
  live words = Wording.of(report.survey)

  <div class="race" aria-hidden="true">
    <i class="copied" style.flex-grow={report.survey.copied}>
      for mineral in Mineral.all {
        <i class={mineral.name} style.flex-grow={Portion.of(report.ledger, mineral).amount}></i>
      }
    </i>
    <i class="fresh" style.flex-grow={report.survey.fresh}></i>
    <i class="rotted" style.flex-grow={report.survey.rotted}></i>
  </div>
  <p class="figures">
    <span>"{@words.kept} kept in stone"</span>
    <span>"{@words.rotted} rotted"</span>
    if @words.not_yet_stone is some(figure) { <span>"{figure} not yet stone"</span> }
  </p>
}

// A bar for each million years, in the color of its water and as tall as that was strong.
pub view History(waters: [ages.Water]) {
  <div class="history" role="img" aria-label="The waters so far">
    for age, water in waters key age {
      <i class={water.mineral.name} style.height="{10 + water.strength * 9}%"></i>
    }
  </div>
}
