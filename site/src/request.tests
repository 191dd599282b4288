import ./cell
import ./makeup { ledger_of }

// Each condition as "Kept 81%, at least 90%: no".
pub fn standing(request: Request, survey: Survey, ledger: [Account]) -> List<Text> {
  request.conditions().map(it => {
    answer = if it.is_met(survey, ledger) { "yes" } else { "no" }
    "{it.subject()} {it.figure(survey, ledger)}, {it.target()}: {answer}"
  })
}

test "the six requests ask for what the curator wants" {
  asked = Request.all.map(request => {
    conditions = request.conditions().map(it => "{it.subject()} {it.target()}")
    "{request.title} ({request.specimen.name}): {conditions.join(", ")}".replace(" at least", "")
  })

  expect asked == [
    "Green shell (shell): Kept 90%, Copper 70%",
    "Three-color log (log): Kept 90%, Silica 20%, Iron 20%, Copper 20%",
    "Rainbow shell (shell): Kept 90%, Silica 10%, Calcite 10%, Iron 10%, Copper 10%, Manganese 10%",
    "Geode bone (bone): Kept 80%, Hollow 10%, Crust closed",
    "Agate log (log): Rotted 75%, Hollow under 25%",
    "Flawless bone (bone): Finest detail 82%",
  ]

  expect Request.flawless_bone.hint().contains("spring")
}

test "a condition is met right on its target, and not a hair short of it" {
  expect standing(:green_shell, Survey { copied: 900, fresh: 100 }, ledger_of([300, 0, 0, 700, 0]))
    == ["Kept 90%, at least 90%: yes", "Copper 70%, at least 70%: yes"]
  expect standing(:green_shell, Survey { copied: 899, fresh: 101 }, ledger_of([301, 0, 0, 699, 0]))
    == ["Kept 89%, at least 90%: no", "Copper 69%, at least 70%: no"]
}

test "a quarter hollow isn't under 25%" {
  log = Survey { rotted: 75, copied: 25, hollow: 25 * cell.body_size }
  expect standing(:agate_log, log, [])
    == ["Rotted 75%, at least 75%: yes", "Hollow 25%, under 25%: no"]
  expect standing(:agate_log, Survey { ..log, hollow: log.hollow - 1 }, [])[1]
    == "Hollow 24%, under 25%: yes"
}

test "one open cell keeps the crust from being closed" {
  expect standing(:geode_bone, Survey { surface: 400, sealed: 399 }, [])[2]
    == "Crust 99% sealed, closed: no"
  expect standing(:geode_bone, Survey { surface: 400, sealed: 400 }, [])[2]
    == "Crust 100% sealed, closed: yes"
}
