import ./cell
import ./exhibit { Exhibit }
import ./report { Report }
import ./testing/play { standing }
import ./testing/samples { ledger_of }

fn report_on(request: Request, survey: Survey, deposits: [Int] = []) -> Report {
  Report { ..Report.of(Exhibit(request.specimen)), request, survey, ledger: ledger_of(deposits) }
}

test "the six requests ask for what the curator wants" {
  asked = Request.all.map(request => {
    conditions = request.conditions().map(it => "{it.subject()} {it.target()}")
    "{request.title} ({request.specimen.name}): {conditions.join(", ")}".replace(" at least", "")
  })

  expect asked == [
    "Green shell (shell): Kept 90%, Copper 70%",
    "Three-color log (log): Kept 90%, Silica 20%, Iron 20%, Copper 20%",
    "Rainbow shell (shell): Kept 90%, Silica 10%, Calcite 10%, Iron 10%, Copper 10%, Manganese 10%",
    "Geode bone (bone): Kept 80%, Hollow 10%, Crust closed",
    "Agate log (log): Rotted 75%, Hollow under 25%",
    "Flawless bone (bone): Finest detail 82%",
  ]

  expect Request.green_shell.conditions().map(it => it.target()) == ["at least 90%", "at least 70%"]
  expect Request.agate_log.conditions().map(it => it.target()) == ["at least 75%", "under 25%"]
  expect Request.flawless_bone.hint().contains("spring")
}

test "a condition is met right on its target, and not a hair short of it" {
  just = report_on(:green_shell, Survey { copied: 900, fresh: 100 }, deposits: [300, 0, 0, 700, 0])
  expect standing(just) == ["Kept 90%", "Copper 70%"]

  short = report_on(:green_shell, Survey { copied: 899, fresh: 101 }, deposits: [301, 0, 0, 699, 0])
  expect standing(short) == ["Kept 89% missed", "Copper 69% missed"]
}

test "a quarter hollow isn't under 25%" {
  log = Survey { rotted: 75, copied: 25, hollow: 25 * cell.body_size }
  expect standing(report_on(:agate_log, log)) == ["Rotted 75%", "Hollow 25% missed"]
  expect standing(report_on(:agate_log, Survey { ..log, hollow: log.hollow - 1 }))[1]
    == "Hollow 24%"
}

test "one open cell keeps the crust from being closed" {
  expect standing(report_on(:geode_bone, Survey { surface: 400, sealed: 399 }))[2]
    == "Crust 99% sealed missed"
  expect standing(report_on(:geode_bone, Survey { surface: 400, sealed: 400 }))[2]
    == "Crust 100% sealed"
}
