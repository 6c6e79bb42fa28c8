import ./histories { give_coins, grant, ledger_of, plan_for, purchase, spend, totals }
import ./policy { Policy }

test "unspent coins are removed, and spent ones become a debt" {
  var ledger = ledger_of([purchase("p1", "ann", 100), grant("ann", 50), spend("ann", 30)])
  plan = plan_for(edit ledger, "p1")
  expect plan.totals == totals(70, 0, 30, 0)
  expect plan.removals == [Removal { player: "ann", coins: 70 }]
  expect plan.shortfalls
    == [Shortfall { coins: 30, cause: Cause { reason: :spent, player: "ann" } }]
  expect ledger.balance("ann") == 50
}

test "older coins are spent first" {
  var ledger = ledger_of([grant("ann", 50), purchase("p1", "ann", 100), spend("ann", 60)])
  expect plan_for(edit ledger, "p1").totals == totals(90, 0, 10, 0)
}

test "coins are followed through a chain of gifts" {
  var ledger = ledger_of([
    purchase("p1", "ann", 100),
    grant("cy", 7),
    give_coins("ann", "bob", 100),
    give_coins("bob", "cy", 40),
  ])
  expect plan_for(edit ledger, "p1").removals
    == [Removal { player: "bob", coins: 60 }, Removal { player: "cy", coins: 40 }]
  expect ledger.balance("bob") == 0 and ledger.balance("cy") == 7
}

test "the policy can leave gifts alone, and cap the debt" {
  var ledger = ledger_of([purchase("p1", "ann", 100), give_coins("ann", "bob", 60)])
  plan = plan_for(edit ledger, "p1", Policy { gifts: :leave, max_debt: 45 })
  expect plan.totals == totals(40, 0, 45, 15)
  expect ledger.balance("bob") == 60
}
