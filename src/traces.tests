import ./events { Craft, Event, Gift, Id, Reversal, Side }
import ./games { play, players }
import ./histories {
  buy, coins_from, craft, give_coins, give_item, grant, item_from, ledger_of, plan_for, purchase,
  reasons, spend, totals, trade,
}
import ./policy { Policy }

// Ann's sword is tainted, and she swaps it for Bob's clean shield, which is worth less.
fn swap_history() -> List<Event> {
  [
    purchase("p1", "ann", 100),
    buy("ann", "sword", 100),
    grant("bob", 70),
    buy("bob", "shield", 70),
    trade(item_from("ann", "sword"), item_from("bob", "shield")),
  ]
}

test "players in good faith keep what they traded for, and the payer owes its value" {
  var ledger = ledger_of(swap_history())
  plan = plan_for(edit ledger, "p1")
  expect plan.totals == totals(0, 0, 100, 0)
  expect reasons(plan).sorted_by(each => each.1) == [(:traded_away, 30), (:traded_for, 70)]
  expect ledger.holder_of("sword") == "bob" and ledger.holder_of("shield") == "ann"
}

test "a payer in bad faith loses what they got, and the other player still keeps theirs" {
  var ledger = ledger_of(swap_history())
  expect plan_for(edit ledger, "p1", bad_faith: ["ann"]).totals == totals(0, 70, 30, 0)
  expect ledger.holder_of("sword") == "bob" and ledger.holder_of("shield") is none
}

test "an accomplice loses the item, and gets back the value that they paid" {
  var ledger = ledger_of(swap_history())
  plan = plan_for(edit ledger, "p1", Policy { gifts: :leave }, bad_faith: ["ann", "bob"])
  expect plan.totals == totals(0, 100, 0, 0)
  expect ledger.holder_of("sword") is none and ledger.balance("bob") == 70
}

test "coins from selling a tainted item are removed" {
  var ledger = ledger_of([
    purchase("p1", "ann", 100),
    buy("ann", "sword", 100),
    grant("bob", 120),
    trade(item_from("ann", "sword"), coins_from("bob", 120)),
  ])
  expect plan_for(edit ledger, "p1").totals == totals(100, 0, 0, 0)
  expect ledger.balance("ann") == 20 and ledger.holder_of("sword") == "bob"
}

test "a seller in good faith keeps the price, and what they buy or give with it" {
  var ledger = ledger_of([
    purchase("p1", "ann", 100),
    buy("bob", "relic", 0),
    trade(coins_from("ann", 100), item_from("bob", "relic")),
    buy("bob", "hat", 60),
    give_coins("bob", "cy", 10),
  ])
  expect reasons(plan_for(edit ledger, "p1", bad_faith: ["ann"])) == [(:traded_away, 100)]
  expect ledger.holder_of("hat") == "bob"
  expect ledger.balance("bob") == 30 and ledger.balance("cy") == 10
}

test "coins that come back to the payer in a trade aren't protected" {
  var ledger = ledger_of([
    purchase("p1", "ann", 100),
    give_coins("ann", "bob", 100),
    buy("ann", "twig", 0),
    trade(coins_from("bob", 100), item_from("ann", "twig")),
  ])
  expect plan_for(edit ledger, "p1").totals == totals(100, 0, 0, 0)
}

test "an item that was traded for comes back whole out of a revoked one" {
  var ledger =
    ledger_of(swap_history() + [purchase("p2", "bob", 5), craft("bob", "blade", ["sword"], fee: 5)])
  expect plan_for(edit ledger, "p2").revocations.map(each => each.returned) == [["sword"]]
  expect plan_for(edit ledger, "p1").revocations.is_empty()
  expect ledger.holder_of("sword") == "bob"
}

test "lending an item doesn't cost its trader their protection" {
  var ledger =
    ledger_of(swap_history() + [give_item("ann", "cy", "shield"), give_item("cy", "ann", "shield")])
  expect plan_for(edit ledger, "p1").revocations.is_empty()
}

test "trades that can't have happened, and unknown accomplices, are refused" {
  var ledger = ledger_of(swap_history())
  shield = item_from("ann", "shield")
  expect ledger.record(trade(shield, shield)) fails :same_player("ann")
  expect ledger.record(trade(shield, coins_from("bob", 0))) fails :nothing_given("bob")
  expect ledger.record(trade(shield, coins_from("bob", 1))) fails :not_enough_coins("bob", 0, 1)
  expect ledger.record(trade(shield, item_from("cy", "sword"))) fails :item_not_held("cy", "sword")
  expect ledger.reverse(Reversal { purchase: "p1", bad_faith: ["anne"] }) fails :unknown_player(
    "anne"
  )
}

test "the trail has the events that touched the coins, and no others" {
  var ledger = ledger_of([
    buy("ann", "ore", 0),
    purchase("p1", "ann", 10),  // 2
    buy("ann", "gem", 10),      // 3
    give_item("ann", "bob", "ore"),
    give_item("ann", "bob", "gem"),        // 5
    craft("bob", "ring", ["ore", "gem"]),  // 6
    give_item("bob", "cy", "ring"),        // 7
    grant("ann", 10),
    trade(item_from("cy", "ring"), coins_from("ann", 10)),  // 9
    give_item("ann", "bob", "ring"),
    give_coins("cy", "bob", 4),  // 11
  ])
  expect plan_for(edit ledger, "p1").trail == [2, 3, 5, 6, 7, 9, 11]
}

test "the trail follows coins that were traded into an ingredient" {
  var ledger = ledger_of([
    grant("bob", 10),
    buy("bob", "gem", 10),
    craft("bob", "ring", ["gem"]),
    purchase("p1", "ann", 10),                               // 4
    trade(coins_from("ann", 10), item_from("bob", "ring")),  // 5
    give_item("ann", "cy", "ring"),                          // 6
  ])
  expect plan_for(edit ledger, "p1").trail == [4, 5, 6]
}

test "the trail ends at a player who traded in good faith" {
  var ledger = ledger_of(swap_history() + [give_item("bob", "cy", "sword")])
  expect ledger.preview(Reversal { purchase: "p1" }) is :planned(plan) and plan.trail == [1, 2, 5]
  expect plan_for(edit ledger, "p1", bad_faith: ["bob"]).trail == [1, 2, 5, 6]
}

// In `play`, an item is seldom taken apart and its ingredients crafted into something else, with
// coins in them all along. Here a few items are, over and over, by purchases that pay just the fee.
test "a trail follows its coins through items that are built up, resold and taken apart" (
  seed: u64,
) {
  set_time_limit(120s)
  var game = play(seed, 0)
  for player in players { game.record(spend(player, 3)) }
  for turn in 0..40 {
    (player, other) = (players[game.rng.below(2)], players[game.rng.below(3)])
    Side { items, .. } = game.random_side(player)
    id: Id = "n{turn}"
    coins = 1 + game.rng.below(3)
    match game.rng.below(8) {
      0..=3 => {
        game.take_turn(purchase(id, player, coins))
        game.take_turn(:craft(Craft { player, item: id, kind: id, ingredients: items, coins }))
      }
      4 => game.take_turn(:gift(Gift { from: player, to: other, items }))
      5 => {
        game.take_turn(grant(other, coins))
        game.take_turn(trade(Side { player, items }, coins_from(other, coins)))
      }
      else => if items.first() is some(item) {
        game.take_turn(:reversal(Reversal { purchase: item, bad_faith: players }))
      }
    }
  }

  for id in copy game.purchases {
    game.take_turn(:reversal(Reversal { purchase: id, bad_faith: players }))
  }
}
