// Short ways to write a history in a test.
import ./events { Event, Gift, Grant, Purchase, Spend }
import ./ledger { Ledger }

pub fn ledger_of(history: [Event]) -> Ledger {
  var ledger = Ledger.new()
  for event in history { ledger.record(event) }
  ledger
}

pub fn purchase(id: Str, player: Str, coins: Int) -> Event {
  :purchase(Purchase { purchase: id, player, coins })
}

pub fn grant(player: Str, coins: Int) -> Event { :grant(Grant { player, coins }) }

pub fn spend(player: Str, coins: Int) -> Event { :spend(Spend { player, coins }) }

pub fn give_coins(from: Str, to: Str, coins: Int) -> Event { :gift(Gift { from, to, coins }) }
