// The request that's been taken on, under the picture, and the curator's verdict on the label.
import icons { Icon }
import ./desk { send }
import ./report { Report }
import ./request { Condition }

pub view Commission(report: Report) {
  request = report.request else return

  <section class="request" aria-label="The curator's request">
    <h2>{request.title}</h2>
    <p>{request.hint()}</p>
    <button class="small" on.click={send(:give_up)}>"Give it up"</button>
    <ul aria-label="Conditions">
      for k, condition in request.conditions() key k {
        if report.stage == :burying {
          <li><b>{condition.subject()}</b><small>{condition.target()}</small></li>
        } else {
          <Standing report={report} condition={condition}/>
        }
      }
    </ul>
  </section>
}

view Standing(report: Report, condition: Condition) {
  live is_met = report.meets(condition)

  <li class.met={@is_met}>
    <b>{present_figure(report, condition)}</b>
    <small>
      <Icon name={if @is_met { icons.check } else { icons.x }}/>
      <span class="answer">
        if @is_met { "Met: " } else { "Not met: " }
      </span>
      {condition.target()}
    </small>
  </li>
}

fn present_figure(report: Report, condition: Condition) -> Text {
  "{condition.subject()} {condition.figure(report.survey, report.ledger)}"
}

pub view Judgment(report: Report) {
  verdict = report.verdict() else return

  <div class="verdict" class.met={verdict == :accepted} role="status">
    if verdict == :accepted {
      <p><Icon name={icons.award}/>"The curator accepts it"</p>
    } else {
      <p>"Not quite"</p>
      <ul aria-label="What was missed">
        for k, condition in report.request?.conditions() else [] key k {
          if report.meets(condition) { continue }
          <li>"{present_figure(report, condition)} (wanted {condition.target()})"</li>
        }
      </ul>
    }
  </div>
}
