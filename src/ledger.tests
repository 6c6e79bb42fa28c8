import ./histories { give_coins, grant, ledger_of, purchase, spend }

test "balances follow purchases, grants, spending and gifts" {
  ledger = ledger_of([
    purchase("p1", "ann", 100),
    grant("ann", 50),
    spend("ann", 30),
    give_coins("ann", "bob", 90),
  ])
  expect ["ann", "bob", "cy"].map(player => ledger.balance(player)) == [30, 90, 0]
}

test "coin events that can't have happened are refused" {
  var ledger = ledger_of([purchase("p1", "ann", 100)])
  expect ledger.record(purchase("p1", "bob", 5)) fails :purchase_exists("p1")
  expect ledger.record(spend("ann", 101)) fails :not_enough_coins("ann", 100, 101)
  expect ledger.record(give_coins("bob", "ann", 1)) fails :not_enough_coins("bob", 0, 1)
  expect ledger.record(give_coins("ann", "ann", 1)) fails :same_player("ann")
  expect ledger.record(give_coins("ann", "bob", 0)) fails :nothing_given("ann")
  expect ledger.events.size == 1 and ledger.balance("ann") == 100
}

test "coins can be issued until their total would overflow" {
  var ledger = ledger_of([purchase("p1", "ann", Int.max_value() - 1), grant("bob", 1)])
  expect ledger.record(grant("cy", 1)) fails :too_many_coins
  ledger.record(give_coins("bob", "ann", 1))
  expect ledger.balance("ann") == Int.max_value()
}
