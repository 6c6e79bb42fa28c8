import ./histories {
  buy, coins_from, give_coins, grant, item_from, ledger_of, plan_for, purchase, reasons, repayment,
  reversal, run_up, spend, totals, trade, waiver,
}
import ./plans { Reopening }
import ./policy { Policy }

test "each reversal's debt adds to what its payer owes, and only once" {
  var ledger = ledger_of(run_up("ann", "p1", 30) + [reversal("p1"), purchase("p2", "ann", 50)])
  ledger.record(give_coins("ann", "bob", 50))
  _ = plan_for(edit ledger, "p2", Policy { gifts: :leave, max_debt: 45 })
  expect ledger.statement("ann") == Statement {
    standing: Standing { player: "ann", owes: 75, holds: 0 },
    entries: [
      Entry { event: 3, kind: :debt, coins: 30, purchase: "p1" },
      Entry { event: 6, kind: :debt, coins: 45, purchase: "p2" },
    ],
  }

  expect ledger.standing("bob") == Standing { player: "bob", owes: 0, holds: 50 }
  expect ledger.statement("cy") fails :unknown_player("cy")
}

test "a debt blocks no event, and neither a spend nor a reversal collects it" {
  ledger = ledger_of(
    run_up("ann", "p1", 30)
      + [grant("ann", 50), spend("ann", 9), purchase("p2", "ann", 5), reversal("p2")]
  )
  expect ledger.standing("ann") == Standing { player: "ann", owes: 30, holds: 41 }
  expect ledger.statement("ann").entries.size == 1
}

test "the largest debt is listed first, and equal ones by name" {
  ledger = ledger_of(
    run_up("cy", "p1", 3) + run_up("bob", "p2", 9) + run_up("ann", "p3", 3) + run_up("Zed", "p4", 3)
  )
  expect ledger.debts().standings.map(each => each.player) == ["bob", "Zed", "ann", "cy"]
  expect ledger.debts().total == 18
}

test "every coin that can be issued can be owed" {
  ledger = ledger_of(run_up("ann", "p1", Int.max_value() - 1) + run_up("bob", "p2", 1))
  expect ledger.debts().total == Int.max_value()
}

test "a waiver lowers a debt as far as 0, and takes no coins" {
  var ledger = ledger_of(run_up("ann", "p1", 30) + [grant("ann", 50), waiver("ann", 10)])
  expect ledger.record(waiver("ann", 21)) fails :more_than_owed("ann", 20)
  expect ledger.record(waiver("bob", 1)) fails :more_than_owed("bob", 0)
  ledger.record(waiver("ann", 20))
  expect ledger.standing("ann") == Standing { player: "ann", owes: 0, holds: 50 }
  expect ledger.debts() == Debtors { standings: [], total: 0 }
}

test "a repayment is refused if it's more than the player owes or holds" {
  var ledger = ledger_of(run_up("ann", "p1", 30) + [grant("ann", 20)])
  expect ledger.record(repayment("ann", 21)) fails :not_enough_coins("ann", 20, 21)
  ledger.record(grant("ann", 20))
  expect ledger.record(repayment("ann", 31)) fails :more_than_owed("ann", 30)
  ledger.record(repayment("ann", 30))
  expect ledger.standing("ann") == Standing { player: "ann", owes: 0, holds: 10 }
}

test "a debt that's repaid by small purchases comes back with them, whatever the policy" (
  policy: Policy,
) {
  var ledger = ledger_of(run_up("ann", "p0", 240))
  for at in 1..=12 {
    ledger.record(purchase("p{at}", "ann", 20))
    ledger.record(repayment("ann", 20))
  }

  for at in 1..=12 {
    expect ledger.standing("ann").owes == 20 * (at - 1)
    expect plan_for(edit ledger, "p{at}", policy).totals == totals(0, 20, 0, 0)
  }

  expect ledger.standing("ann").owes == 240
}

test "a repayment with a gift is reopened, unless the policy leaves that player's gifts alone" {
  history = run_up("bob", "p0", 50)
    + [purchase("p1", "ann", 60), give_coins("ann", "bob", 60), repayment("bob", 45)]
  var lenient = ledger_of(history), named = ledger_of(history)
  expect reasons(plan_for(edit lenient, "p1", Policy { gifts: :leave })) == [(:gift_kept, 60)]
  expect lenient.standing("bob") == Standing { player: "bob", owes: 5, holds: 15 }

  expect plan_for(edit named, "p1", Policy { gifts: :leave }, bad_faith: ["bob"]).reopened
    == [Reopening { player: "bob", coins: 45 }]
  expect named.standing("bob") == Standing { player: "bob", owes: 50, holds: 0 }
}

test "collecting takes as much as is both owed and held, even coins from an honest trade" {
  var ledger = ledger_of(run_up("ann", "p1", 30) + [buy("ann", "stick", 0), grant("bob", 25)])
  expect ledger.collect("ann").coins == 0 and ledger.events.size == 5

  ledger.record(trade(item_from("ann", "stick"), coins_from("bob", 25)))
  expect ledger.collect("ann")
    == Settlement { coins: 25, standing: Standing { player: "ann", owes: 5, holds: 0 } }
  ledger.record(grant("ann", 9))
  expect ledger.collect("ann")
    == Settlement { coins: 5, standing: Standing { player: "ann", owes: 0, holds: 4 } }
  expect ledger.collect("ann").coins == 0 and ledger.events.last() == repayment("ann", 5)
  expect ledger.collect("cy") fails :unknown_player("cy")
}

test "waiving records a waiver, for a player who is known and owes that much" {
  var ledger = ledger_of(run_up("ann", "p1", 30) + [grant("ann", 9)])
  expect ledger.waive("ann", 31) fails :more_than_owed("ann", 30)
  expect ledger.waive("cy", 1) fails :unknown_player("cy")
  expect ledger.waive("ann", 20)
    == Settlement { coins: 20, standing: Standing { player: "ann", owes: 10, holds: 9 } }
  expect ledger.events[4..] == [waiver("ann", 20)]
}
