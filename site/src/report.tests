import ./mineral { Mineral }
import ./testing/play { in_usual_grave }

test "the ledger has this very tick's figures, wherever a visitor pauses" {
  set_time_limit(3m)
  var shown = in_usual_grave(:bone)
  shown.obey(:choose_mineral(:iron))
  while shown.ages?.ticks != 400 {
    shown.step(none)
    stock = shown.ages?.ground.stocks[Int(Mineral.iron)] else panic("it has been buried")
    expect Report.of(shown).ledger[Int(Mineral.iron)] == Account {
      brought: stock.brought,
      dissolved: stock.dissolved.sum(),
      deposited: stock.deposited.sum(),
      carried_away: stock.carried_away,
    }
  }

  iron = Report.of(shown).ledger[Int(Mineral.iron)]
  expect iron.dissolved > 0 and iron.deposited > 0 and iron.carried_away > 0
}

test "the race's figures don't change when a visitor pauses and then digs the fossil up" {
  set_time_limit(3m)
  var shown = in_usual_grave(:bone)
  shown.obey(:choose_mineral(:iron))
  while shown.ages?.ticks != 409 { shown.step(none) }
  shown.obey(:choose_pace(:paused))
  paused = Report.of(shown).survey
  shown.obey(:dig_up)
  dug_up = Report.of(shown).survey
  expect paused.percent(paused.copied) == dug_up.percent(dug_up.copied)
  expect paused == dug_up
}
