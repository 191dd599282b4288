// What the stone is made of: each mineral's share of all that the ledger gives as deposited.
import ./ground { Account }
import ./mineral { Mineral }
import ./survey { is_percent }

// `amount` is in micrograms.
pub data Portion { mineral: Mineral, amount: Int, percent: Int }

// The ledger is in the order of `Mineral.all`, and is empty until the ages begin.
pub fn Portion.of(ledger: [Account], mineral: Mineral) -> Portion {
  claim result.mineral == mineral and result.amount == (ledger.get(Int(mineral))?.deposited else 0)
  claim is_percent(result.percent, result.amount, ledger.sum(account => account.deposited))
  claim if result.amount == 0 { result.percent == 0 }

  amount = ledger.get(Int(mineral))?.deposited else 0
  all = ledger.sum(account => account.deposited)
  Portion { mineral, amount, percent: amount * 100 / max(all, 1) }
}

// The minerals that have been deposited, with the largest share first. Shares that read the same
// are in the panel's order.
pub fn portions(ledger: [Account]) -> List<Portion> {
  claim every it in result { it.amount > 0 and it == Portion.of(ledger, it.mineral) }
  claim every mineral: Mineral {
    result.count(it => it.mineral == mineral)
      == if Portion.of(ledger, mineral).amount > 0 { 1 } else { 0 }
  }

  claim every k in 1..result.size {
    (first, second) = (result[k - 1], result[k])
    first.percent > second.percent
      or (first.percent == second.percent and Int(first.mineral) <= Int(second.mineral))
  }

  var found = List<Portion>()
  for done, mineral in Mineral.all {
    invariant every other: Mineral {
      is_listed = Int(other) < done and (ledger.get(Int(other))?.deposited else 0) > 0
      found.count(it => it.mineral == other) == if is_listed { 1 } else { 0 }
    }

    portion = Portion.of(ledger, mineral)
    if portion.amount > 0 { found.push(portion) }
  }

  found.sorted_by(it => (-it.percent, Int(it.mineral)))
}
