// Short ways to write a history in a test.
import ./events {
  Buy, Consume, Craft, Event, Gift, Grant, Id, Purchase, Repayment, Reversal, Side, Spend, Trade,
  Waiver,
}
import ./ledger { Ledger }
import ./plans { Plan, Reason, Totals }
import ./policy { Policy }

pub fn ledger_of(history: [Event]) -> Ledger {
  var ledger = Ledger.new()
  for event in history { ledger.record(event) }
  ledger
}

// Reverses a purchase for the first time.
pub fn plan_for(
  edit ledger: Ledger,
  id: Str,
  policy: Policy = Policy {},
  bad_faith: List<Id> = [],
) -> Plan {
  :planned(plan) =
    ledger.reverse(Reversal { purchase: id, policy, bad_faith }) else panic("already reversed")
  plan
}

pub fn purchase(id: Str, player: Str, coins: Int) -> Event {
  :purchase(Purchase { purchase: id, player, coins })
}

pub fn grant(player: Str, coins: Int) -> Event { :grant(Grant { player, coins }) }

pub fn spend(player: Str, coins: Int) -> Event { :spend(Spend { player, coins }) }

pub fn give_coins(from: Str, to: Str, coins: Int) -> Event { :gift(Gift { from, to, coins }) }

pub fn give_item(from: Str, to: Str, item: Str) -> Event { :gift(Gift { from, to, items: [item] }) }

// Each item is the only one of its kind.
pub fn buy(player: Str, item: Str, coins: Int) -> Event {
  :buy(Buy { player, item, kind: item, coins })
}

pub fn craft(player: Str, item: Str, ingredients: [Str], fee: Int = 0) -> Event {
  :craft(Craft { player, item, kind: item, ingredients: ingredients.map(id => Id(id)), coins: fee })
}

pub fn consume(player: Str, item: Str) -> Event { :consume(Consume { player, item }) }

pub fn trade(first: Side, second: Side) -> Event { :trade(Trade { first, second }) }

pub fn reversal(id: Str) -> Event { :reversal(Reversal { purchase: id }) }

pub fn repayment(player: Str, coins: Int) -> Event { :repayment(Repayment { player, coins }) }

pub fn waiver(player: Str, coins: Int) -> Event { :waiver(Waiver { player, coins }) }

// The player spends a purchase, which is then reversed. That's three events.
pub fn run_up(player: Str, id: Str, coins: Int) -> List<Event> {
  [purchase(id, player, coins), spend(player, coins), reversal(id)]
}

pub fn coins_from(player: Str, coins: Int) -> Side { Side { player, coins } }

pub fn item_from(player: Str, item: Str) -> Side { Side { player, items: [item] } }

pub fn totals(coins_removed: Int, value_revoked: Int, debt: Int, written_off: Int) -> Totals {
  Totals { coins_removed, value_revoked, debt, written_off }
}

pub fn reasons(plan: Plan) -> List<(Reason, Int)> {
  plan.shortfalls.map(shortfall => (shortfall.cause.reason, shortfall.coins))
}
