// The panel while the fossil is on the bench, and the label that it gets when it's finished.
import icons { Icon }
import ./commission { Judgment }
import ./desk { send }
import ./makeup
import ./report { Report }
import ./soaking { History, Race }
import ./wording { Wording }

pub view Finishing(report: Report) {
  <section class="bench">
    <h2>
      if report.stage == :sawing { "Saw it open" } else { "Polish the slice" }
    </h2>
    <progress max="100" value={report.work_done} aria-label="Work done"></progress>
    <button disabled={report.is_machine_running} on.click={send(:leave_to_machine)}>
      <Icon name={icons.cog}/>"Let the machine do it"
    </button>
  </section>
}

// The same label goes with a fossil into the cabinet.
pub view Label(report: Report, is_on_bench: Bool = true) {
  live words = Wording.of(report.survey)

  <section class="bench">
    <h2>"Fossil {report.specimen.name}, {report.million_years} million years"</h2>
    <p class="grade">{@words.grade}</p>
    <Judgment report={report}/>
    <Race report={report}/>
    <p class="detail">
      "{@words.finest_detail} turned to stone soon enough to keep its finest detail."
    </p>
    <p class="hollow">"{@words.hollow} hollow"</p>
    <Minerals portions={makeup.portions(report.ledger)}/>
    <h2>"Its waters"</h2>
    <History waters={report.history}/>
    if is_on_bench { <WhatNext report={report}/> }
  </section>
}

view Minerals(portions: [makeup.Portion]) {
  if portions.is_empty() { return }
  <ul class="minerals" aria-label="Its minerals">
    for portion in portions key portion.mineral {
      <li class={portion.mineral.name}>
        <i class="swatch"></i>"{portion.mineral.title} {wording.share_of(portion)}"
      </li>
    }
  </ul>
}

view WhatNext(report: Report) {
  live has_missed = report.verdict() == :not_quite

  <div class="next">
    if @has_missed {
      <button class="primary" on.click={send(:start_over)}>
        <Icon name={icons.rotate_ccw}/>"Try again"
      </button>
    }
    <button class.primary={not @has_missed} on.click={send(:start(report.specimen.next()))}>
      <Icon name={icons.shovel}/>"Bury another"
    </button>
  </div>
}
