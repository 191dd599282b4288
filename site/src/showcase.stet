// The cabinet as a visitor sees it: a lit case, with a place for each request.
import icons { Icon }
import widgets/dialog
import ./desk
import ./finishing { Label }
import ./heading { Heading }
import ./ledger { Ledger }
import ./report { Report }
import ./request { Request }
import ./slice { FullSlice, SmallSlice }
import ./specimen { Specimen }

pub view Showcase(on.close) {
  fn take_on(request: Request) {
    desk.send(:take_on(request))
    on.close()
  }

  <dialog.Dialog class="cabinet" aria-label="The curator's cabinet" on.close={on.close()}>
    <header>
      <hgroup>
        <Heading title="The curator's cabinet"/>
        <p>"{desk.labels.size} of {Request.all.size} places filled"</p>
      </hgroup>
      <button on.click={on.close()}>"Close"</button>
    </header>
    <ul class="places">
      for request in Request.all {
        <li class="place">
          if desk.labels.has(request) {
            <button
              class="plain niche"
              aria-label="Look closer: {request.title}"
              on.click={desk.open_dialog(:fossil(request))}
            >
              <SmallSlice request={request}/>
              <Icon name={icons.zoom_in}/>
            </button>
          } else {
            <div class="niche vacant"><Icon name={outline(request.specimen)}/>"Empty"</div>
          }
          <Card request={request} on.take_on={take_on(request)}/>
        </li>
      }
    </ul>
  </dialog.Dialog>
  if desk.dialog is some(:fossil(request)) and desk.labels.get(request) is some(report) {
    <CloseUp title={request.title} report={report} on.close={desk.open_dialog(:cabinet)}/>
  }
}

fn outline(wanted: Specimen) -> icons.Drawing {
  match wanted {
    :bone => icons.bone
    :shell => icons.shell
    :log => icons.target
  }
}

view Card(request: Request, on.take_on) {
  <div class="placard">
    <h4>{request.title}</h4>
    <ul class="wants" aria-label="Conditions">
      for k, condition in request.conditions() key k {
        <li>"{condition.subject()} {condition.target()}"</li>
      }
    </ul>
    <p>{request.hint()}</p>
    <button class="primary small" aria-label="Take it on: {request.title}" on.click={on.take_on()}>
      "Take it on"
    </button>
  </div>
}

// A fossil at full size, with its label.
view CloseUp(title: Str, report: Report, on.close) {
  var is_ledger_open = false

  <dialog.Dialog class="close-up" aria-label={title} on.close={on.close()}>
    <FullSlice/>
    <aside>
      <Heading title={title}/>
      <div class="next">
        <button on.click={on.close()}>
          <Icon name={icons.arrow_left}/>"Back to the cabinet"
        </button>
        <button on.click={@is_ledger_open = true}><Icon name={icons.scale}/>"Ledger"</button>
      </div>
      <Label report={report} is_on_bench={false}/>
    </aside>
  </dialog.Dialog>
  if @is_ledger_open {
    <Ledger accounts={report.ledger} on.close={@is_ledger_open = false}/>
  }
}
