import ./circulations { circulation }
import ./events { Gift }
import ./histories {
  buy, consume, give_coins, give_item, grant, ledger_of, plan_for, purchase, spend,
}
import ./policy { Percent, Policy }

test "balances follow purchases, grants, spending and gifts" {
  ledger = ledger_of([
    purchase("p1", "ann", 100),
    grant("ann", 50),
    spend("ann", 30),
    give_coins("ann", "bob", 90),
  ])
  expect ["ann", "bob", "cy"].map(player => ledger.balance(player)) == [30, 90, 0]
}

test "coin events that can't have happened are refused" {
  var ledger = ledger_of([purchase("p1", "ann", 100)])
  expect ledger.record(purchase("p1", "bob", 5)) fails :purchase_exists("p1")
  expect ledger.record(spend("ann", 101)) fails :not_enough_coins("ann", 100, 101)
  expect ledger.record(give_coins("bob", "ann", 1)) fails :not_enough_coins("bob", 0, 1)
  expect ledger.record(give_coins("ann", "ann", 1)) fails :same_player("ann")
  expect ledger.record(give_coins("ann", "bob", 0)) fails :nothing_given("ann")
  expect ledger.events.size == 1 and ledger.balance("ann") == 100
}

test "item events that can't have happened are refused" {
  var ledger = ledger_of([grant("ann", 9), buy("ann", "hat", 4), buy("ann", "pie", 0)])
  ledger.record(consume("ann", "pie"))
  expect ledger.record(buy("ann", "pie", 1)) fails :item_exists("pie")
  expect ledger.record(buy("ann", "axe", 6)) fails :not_enough_coins("ann", 5, 6)
  expect ledger.record(consume("ann", "pie")) fails :item_not_held("ann", "pie")
  expect ledger.record(consume("ann", "axe")) fails :item_not_held("ann", "axe")
  expect ledger.record(give_item("bob", "cy", "hat")) fails :item_not_held("bob", "hat")
  expect ledger.record(:gift(Gift {
    from: "ann",
    to: "bob",
    items: ["hat", "hat"],
  })) fails :item_repeated("hat")

  expect ledger.holder_of("hat") == "ann"
}

test "coins can be issued until their total would overflow" {
  var ledger = ledger_of([purchase("p1", "ann", Int.max_value() - 1), grant("bob", 1)])
  expect ledger.record(grant("cy", 1)) fails :too_many_coins
  ledger.record(give_coins("bob", "ann", 1))
  expect ledger.balance("ann") == Int.max_value()
}

test "a second reversal takes nothing more, even under a harsher policy" {
  var ledger = ledger_of([purchase("p1", "ann", 100), give_coins("ann", "bob", 60)])
  first = plan_for(edit ledger, "p1", Policy { gifts: :leave })
  ledger.record(purchase("p2", "ann", 100))
  expect ledger.preview(Reversal { purchase: "p1" }) == :already_reversed
  expect ledger.reverse(Reversal { purchase: "p1" }) == :already_reversed
  expect ledger.balance("ann") == 100 and ledger.balance("bob") == 60
  expect ledger.plan_of("p1") == first
}

test "a reversal in the history counts as the first" {
  var ledger = ledger_of([purchase("p1", "ann", 100), :reversal(Reversal { purchase: "p1" })])
  expect ledger.balance("ann") == 0 and ledger.events.size == 2
  expect ledger.reverse(Reversal { purchase: "p1" }) == :already_reversed
}

test "a preview gives the same plan, and changes nothing" {
  var ledger = ledger_of([purchase("p1", "ann", 100), spend("ann", 1)])
  preview = ledger.preview(Reversal { purchase: "p1" })
  expect ledger.balance("ann") == 99
  expect ledger.reverse(Reversal { purchase: "p1" }) == preview
  expect ledger.reverse(Reversal { purchase: "p2" }) fails :unknown_purchase("p2")
}

test "removed coins can't be spent, and the others still can" {
  var ledger = ledger_of([purchase("p1", "ann", 100), purchase("p2", "ann", 20)])
  _ = plan_for(edit ledger, "p1")
  expect ledger.record(spend("ann", 21)) fails :not_enough_coins("ann", 20, 21)
  ledger.record(spend("ann", 15))
  expect plan_for(edit ledger, "p2").totals.debt == 15
}

// How many entries the ledger keeps about where coins are and have been.
fn Ledger.coin_records(self) -> Int {
  @economy.mint.sources.sum(source => {
    legs = source.routes.sales.values() + [source.routes.unsold]
    source.parcels.size + legs.sum(leg => 1 + leg.events.size + leg.stays.size)
  })
}

test "gifts back and forth take memory in step with their number" {
  var ledger = ledger_of([purchase("p1", "ann", 100_000)])
  for k in 1..=2000 {
    (from, to) = if k % 2 == 1 { ("ann", "bob") } else { ("bob", "ann") }
    ledger.record(give_coins(from, to, 1 + k * k * 7919 % ledger.balance(from)))
  }

  expect ledger.coin_records() <= 3 * ledger.events.size

  // So a gift has only a few parcels to move, however many came before it.
  expect ledger.economy.mint.sources[0].parcels.count(parcel => parcel.coins > 0) <= 20
}

test "however a few players pass their coins round, memory grows in step with the events" (
  seed: u64,
  is_three: Bool,
  trade_percent: Percent,
) {
  set_time_limit(120s)
  ledger = ledger_of(circulation(seed, if is_three { 3 } else { 2 }, 100_000, 800, trade_percent))

  // Three purchases' coins can differ in 48 ways: by their purchase, and by whom they were sold to,
  // in what order. An event should need at most one entry for each, and a few more for its cuts.
  expect ledger.coin_records() <= 50 * ledger.events.size
}
