// The fossils that the curator has accepted. Each is kept as the whole exhibit was when its
// polishing was finished, so its slice, its label and its ledger come from where the bench's did.
import ./exhibit { Exhibit }
import ./promises { verdict_is_true }
import ./report { Report }
import ./request { Request }
import ./standards { earns_place }

pub type Cabinet { pub readonly fossils: Map<Request, Frozen<Exhibit>> = Map() }
  // It only holds fossils that met their whole request.
  claim every request, fossil in @fossils { earns_place(fossil.value, request) }
  // A place is never emptied.
  claim every method {
    every request, _ in old @fossils { @fossils.has(request) }
  }

pub fn Cabinet.new() -> Cabinet {
  claim result.fossils.size == 0

  Cabinet {}
}

// A fossil that earns a place takes it, and every other place stays as it was.
pub fn Cabinet.offer(edit self, shown: Exhibit) {
  claim every request: Request {
    if earns_place(shown, request) {
      @fossils.get(request) is some(fossil) and identical(fossil.value, shown)
    } else {
      identical(@fossils.get(request), old @fossils.get(request))
    }
  }

  proof verdict_is_true(shown)
  request = shown.request else return
  if Report.of(shown).verdict() == :accepted { @fossils[request] = Frozen.of(shown) }
}

pub fn Cabinet.labels(self) -> Map<Request, Report> {
  var labels = Map<Request, Report>()
  for request, fossil in @fossils { labels[request] = Report.of(fossil.value) }
  labels
}
