// The cabinet as a visitor sees it: a lit case, with a place for each request.
import icons { Icon }
import shading { Vec2 }
import extra/zoomable { Zoom }
import widgets/dialog
import ./desk
import ./exhibit { Exhibit }
import ./finishing { Label }
import ./ledger { Ledger }
import ./report { Report }
import ./request { Request }
import ./slice { Slice }
import ./specimen { Specimen }
import ./stage { Lens }

pub view Showcase(on.close) {
  var opened: Request? = none

  fn take_on(request: Request) {
    desk.send(:take_on(request))
    on.close()
  }

  <dialog.Dialog class="cabinet" aria-label="The curator's cabinet" on.close={on.close()}>
    <header>
      <hgroup>
        <h3>"The curator's cabinet"</h3>
        <p>"{desk.cabinet.fossils.size} of {Request.all.size} places filled"</p>
      </hgroup>
      <button on.click={on.close()}>"Close"</button>
    </header>
    <ul class="places">
      for request in Request.all {
        <li class="place">
          if desk.cabinet.fossils.get(request) is some(fossil) {
            <button
              class="plain niche"
              aria-label="Look closer: {request.title}"
              on.click={@opened = request}
            >
              <Slice fossil={fossil} is_covered={@opened is not none}/>
              <Icon name={icons.zoom_in}/>
            </button>
          } else {
            <div class="niche vacant"><Icon name={outline(request.specimen)}/>"Empty"</div>
          }
          <Card request={request} on.take_on={take_on(request)}/>
        </li>
      }
    </ul>
  </dialog.Dialog>
  if @opened is some(request) and desk.cabinet.fossils.get(request) is some(fossil) {
    <CloseUp title={request.title} fossil={fossil} on.close={@opened = none}/>
  }
}

fn outline(wanted: Specimen) -> icons.Drawing {
  match wanted {
    :bone => icons.bone
    :shell => icons.shell
    :log => icons.target
  }
}

view Card(request: Request, on.take_on) {
  <div class="placard">
    <h4>{request.title}</h4>
    <ul class="wants" aria-label="Conditions">
      for k, condition in request.conditions() key k {
        <li>"{condition.subject()} {condition.target()}"</li>
      }
    </ul>
    <p>{request.hint()}</p>
    <button class="primary small" aria-label="Take it on: {request.title}" on.click={on.take_on()}>
      "Take it on"
    </button>
  </div>
}

// A fossil at full size. Its zoom is its own, so looking leaves the present specimen and nature
// alone.
view CloseUp(title: Str, fossil: Frozen<Exhibit>, on.close) {
  var zoom = Zoom.new()
  var hover: Vec2? = none
  var is_ledger_open = false
  live report = Report.of(fossil.value)

  <dialog.Dialog class="close-up" aria-label={title} on.close={on.close()}>
    <div class="stage">
      <Slice fossil={fossil} zoom={@zoom} hover={@hover}/>
      <Lens seen={edit @zoom} pointer_at={edit @hover}/>
    </div>
    <aside>
      <div class="next">
        <button autofocus on.click={on.close()}>
          <Icon name={icons.arrow_left}/>"Back to the cabinet"
        </button>
        <button on.click={@is_ledger_open = true}><Icon name={icons.scale}/>"Ledger"</button>
      </div>
      <h3>{title}</h3>
      <Label report={@report} is_on_bench={false}/>
    </aside>
  </dialog.Dialog>
  if @is_ledger_open {
    <Ledger accounts={@report.ledger} on.close={@is_ledger_open = false}/>
  }
}
