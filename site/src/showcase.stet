// The cabinet as a visitor sees it: a lit case, with a place for each request.
import icons { Icon }
import widgets/dialog
import ./desk
import ./request { Request }
import ./specimen { Specimen }

pub view Showcase(on.close) {
  fn take_on(request: Request) {
    desk.send(:take_on(request))
    on.close()
  }

  <dialog.Dialog class="cabinet" aria-label="The curator's cabinet" on.close={on.close()}>
    <header>
      <hgroup>
        <h3>"The curator's cabinet"</h3>
        <p>"{desk.cabinet.fossils.size} of {Request.all.size} places filled"</p>
      </hgroup>
      <button on.click={on.close()}>"Close"</button>
    </header>
    <ul class="places">
      for request in Request.all {
        <li class="place">
          <div class="niche vacant"><Icon name={outline(request.specimen)}/>"Empty"</div>
          <Card request={request} on.take_on={take_on(request)}/>
        </li>
      }
    </ul>
  </dialog.Dialog>
}

fn outline(wanted: Specimen) -> icons.Drawing {
  match wanted {
    :bone => icons.bone
    :shell => icons.shell
    :log => icons.target
  }
}

view Card(request: Request, on.take_on) {
  <div class="placard">
    <h4>{request.title}</h4>
    <ul class="wants" aria-label="Conditions">
      for k, condition in request.conditions() key k {
        <li>"{condition.subject()} {condition.target()}"</li>
      }
    </ul>
    <p>{request.hint()}</p>
    <button class="primary small" aria-label="Take it on: {request.title}" on.click={on.take_on()}>
      "Take it on"
    </button>
  </div>
}
