// Makes histories in which coins go round and round without being spent, and reverses them.
import random
import ./events { Event, Id, Reversal }
import ./games { in_order }
import ./histories { buy, coins_from, give_coins, item_from, ledger_of, purchase, trade }
import ./model { Model }
import ./policy { Percent }

// Player un buys `coins` as purchase pn. Then each turn passes some of a player's coins to another,
// as a gift, or at `trade_percent` of the turns in a trade for loot.
pub fn circulation(
  seed: u64,
  players: Int,
  coins: Int,
  turns: Int,
  trade_percent: Int,
) -> List<Event> {
  var rng = random.new(seed), balances = List.filled(players, coins)
  var history = List.filled_by(players, at => purchase("p{at}", "u{at}", coins))
  for turn in 0..turns {
    from = rng.below(players)
    to = (from + 1 + rng.below(players - 1)) % players
    if balances[from] == 0 { continue }
    amount = 1 + rng.below(balances[from])
    balances[from] -= amount
    balances[to] += amount
    if rng.below(100) < trade_percent {
      history.push(buy("u{to}", "loot{turn}", 0))
      history.push(trade(coins_from("u{from}", amount), item_from("u{to}", "loot{turn}")))
    } else {
      history.push(give_coins("u{from}", "u{to}", amount))
    }
  }

  history
}

test "coins that circulate stay with their purchase, and with a trader in good faith" (
  seed: u64,
  trade_percent: Percent,
) {
  set_time_limit(120s)
  var rng = random.new(seed), model = Model.new()

  // With 30 players, some coins come back to a seller after more sales than the ledger looks over.
  count = [2, 3, 5, 30][rng.below(4)]
  history = circulation(seed, count, 120 / count, 40 + 12 * count, trade_percent)
  var ledger = ledger_of(history)
  for event in history { _ = model.apply(event) }

  for at in 0..2 {
    names = List.filled_by(count, player => Id("u{player}"))
    var bad_faith = List<Id>()
    for name in names {
      if rng.below(count) > 1 - at { bad_faith.push(name) }
    }

    reversal = Reversal { purchase: "p{at}", bad_faith }
    expect ledger.reverse(reversal) is :planned(plan)
      and in_order(plan) == model.apply(:reversal(reversal)).map(each => in_order(each))
    for name in names { expect ledger.balance(name) == model.balance(name) }
  }
}
