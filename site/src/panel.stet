// The label beside the picture, which has the controls for the stage that the exhibit is at.
import icons { Icon }
import ./bed { Sediment }
import ./desk { send }
import ./finishing { Finishing, Label }
import ./keys { Help }
import ./ledger { Ledger }
import ./report { Report }
import ./showcase { Showcase }
import ./soaking { Soaking }
import ./specimen { Specimen }

pub view Panel(report: Report) {
  <aside>
    <h1>"Bone Turning to Stone"</h1>
    match report.stage {
      :burying => <Burying report={report}/>
      :soaking => <Soaking report={report}/>
      :sawing | :polishing => <Finishing report={report}/>
      :finished => <Label report={report}/>
    }
    <footer>
      <button class="to-cabinet" on.click={desk.open_dialog(:cabinet)}>
        <Icon name={icons.gem}/>"Cabinet"
      </button>
      <label>
        <input
          type="checkbox"
          role="switch"
          checked={desk.is_left_to_nature}
          on.change={if checked { desk.hand_to_nature() } else { desk.take_over() }}
        />
        "Let nature take its course"
      </label>
      <button class="ghost small" on.click={desk.open_dialog(:ledger)}>
        <Icon name={icons.scale}/>"Ledger"
      </button>
      <button class="ghost small" on.click={send(:start_over)}>
        <Icon name={icons.rotate_ccw}/>"Start over"
      </button>
      <button class="ghost small" on.click={desk.open_dialog(:help)}>
        <Icon name={icons.info}/>"Help"
      </button>
    </footer>
  </aside>
  if desk.dialog == :help { <Help report={report} on.close={desk.close_dialog()}/> }
  if desk.is_cabinet_open { <Showcase on.close={desk.close_dialog()}/> }
  if desk.dialog == :ledger {
    <Ledger accounts={report.ledger} on.close={desk.close_dialog()}/>
  }
}

table sediment_hint(sediment: Sediment) -> Str {
  :sand => "Lets the water in"
  :clay => "Keeps the air out"
}

view Burying(report: Report) {
  <section>
    if report.request is none {
      <p class="invitation">
        "The curator wants six fossils for the cabinet. "
        <button class="link" on.click={desk.open_dialog(:cabinet)}>"See the requests"</button>
      </p>
    }
    <h2>"Choose something to bury"</h2>
    <div class="segmented" role="group" aria-label="Specimen">
      for choice in Specimen.all {
        <button aria-pressed={choice == report.specimen} on.click={send(:choose_specimen(choice))}>
          {choice.title}
        </button>
      }
    </div>
    <h2>"Cover it in layers"</h2>
    <div class="choices" role="group" aria-label="Sediment">
      for choice in Sediment.all {
        <button
          class="plain choice {choice.name}"
          aria-label={choice.title}
          aria-pressed={choice == report.sediment}
          on.click={send(:choose_sediment(choice))}
        >
          <i class="swatch"></i><b>{choice.title}</b><small>{sediment_hint(choice)}</small>
        </button>
      }
    </div>
    <button class="primary" on.click={send(:flood)}>
      <Icon name={icons.waves}/>"Send a flood of {report.sediment.name}"
    </button>
    <label>
      <span id="buried">"The lake is {report.buried}% filled in"</span>
      <progress max="100" value={report.buried}></progress>
    </label>
    <p class="muted">
      "Minerals come with the groundwater, and rot comes with the air. The best grave has sand all around, and a lid of clay above."
    </p>
  </section>
}
