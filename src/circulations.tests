// Makes histories in which coins go round and round without being spent.
import random
import ./events { Event }
import ./histories { buy, coins_from, give_coins, item_from, purchase, trade }

// Player un buys `coins` as purchase pn. Then each turn passes some of a player's coins to another,
// as a gift, or at `trade_percent` of the turns in a trade for loot.
pub fn circulation(
  seed: u64,
  players: Int,
  coins: Int,
  turns: Int,
  trade_percent: Int,
) -> List<Event> {
  var rng = random.new(seed), balances = List.filled(players, coins)
  var history = List.filled_by(players, at => purchase("p{at}", "u{at}", coins))
  for turn in 0..turns {
    from = rng.below(players)
    to = (from + 1 + rng.below(players - 1)) % players
    if balances[from] == 0 { continue }
    amount = 1 + rng.below(balances[from])
    balances[from] -= amount
    balances[to] += amount
    if rng.below(100) < trade_percent {
      history.push(buy("u{to}", "loot{turn}", 0))
      history.push(trade(coins_from("u{from}", amount), item_from("u{to}", "loot{turn}")))
    } else {
      history.push(give_coins("u{from}", "u{to}", amount))
    }
  }

  history
}
