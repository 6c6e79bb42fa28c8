// The library's entry point. Record a game's events in a Ledger in the order that they happened,
// and then ask it to reverse a purchase.
import ./economy { Economy }
import ./events { Event, Refusal }

// `source` is the position of the purchase's coins in the mint.
data Payment { payer: Text, source: Size }

pub type Ledger {
  // Events are numbered from 1, so event n is `events[n - 1]`.
  pub readonly events: List<Event>,
  economy: Economy,
  payments: Map<Text, Payment>,
}

pub fn Ledger.new() -> Ledger {
  Ledger { events: [], economy: Economy.new(), payments: Map() }
}

pub fn Ledger.balance(self, player: Str) -> Int { @economy.balance(player) }

// Adds the next event of the history, or refuses it if it can't have happened.
pub fn Ledger.record(edit self, take event: Event) {
  claim if fails { identical(self, old self) }

  number = @events.size + 1
  match event {
    :purchase(purchase) => {
      if @payments.has(purchase.purchase) { fail Refusal.purchase_exists(purchase.purchase) }
      source = @economy.issue(purchase.player, purchase.coins, number)
      @payments[purchase.purchase] = Payment { payer: purchase.player, source }
    }
    :grant(grant) => _ = @economy.issue(grant.player, grant.coins, number)
    :spend(spend) => @economy.spend(spend, number)
    :gift(gift) => @economy.gift(gift, number)
  }

  @events.push(event)
}
