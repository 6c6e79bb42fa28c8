// What each player owes, and how that came about.
import json { Json }
import ./events { Refusal, SomeCoins }
import ./plans { Plan }
import ./promises { reopened_for }

pub table EntryKind | raises_debt: Bool | words: Str {
  debt              | true              | "debt from"
  reopened          | true              | "reopened by"
  repaid            | false             | "repaid"
  waived            | false             | "waived"
}

// One change to a player's debt. `purchase` is the one that was reversed, if a reversal made it.
pub data Entry { event: Int, kind: EntryKind, coins: SomeCoins, purchase: Text? = none }

pub Entry is Json

// `holds` is the coins in the player's wallet.
pub data Standing { player: Text, owes: Int, holds: Int }

// Everyone who owes, largest debt first and then by name.
pub data Debtors { debts: List<Standing>, total: Int }

pub Debtors is Json

// The entries are oldest first.
pub data Statement { standing: Standing, entries: List<Entry> }

// How many coins were just collected or waived, and the player's standing after that.
pub data Settlement { coins: Int, standing: Standing }

// What each player owes who has ever owed anything. A purchase adds no more debt than it granted
// coins, so even the total can't overflow.
pub type Debts { pub readonly owed: Map<Text, Int> }
  claim every _, coins in @owed { coins >= 0 }

pub fn Debts.new() -> Debts { Debts { owed: Map() } }

pub fn Debts.owed_by(self, player: Str) -> Int { @owed.get(player) else 0 }

// What a reversal adds to this player's debt.
pub spec fn charged_to(plan: Plan, player: Text) -> Int {
  reopened_for(plan.reopened, player) + if player == plan.payer { plan.totals.debt } else { 0 }
}

pub fn Debts.charge(edit self, plan: Plan) {
  proved require plan.totals.debt >= 0 and every each in plan.reopened { each.coins > 0 }
  claim every player: Text {
    @owed_by(player) == (old self).owed_by(player) + charged_to(plan, player)
  }

  for at, each in plan.reopened {
    invariant every player: Text {
      @owed_by(player) == (old self).owed_by(player) + reopened_for(plan.reopened[..at], player)
    }

    @owed.get_or_insert(each.player, 0) += each.coins
  }

  if plan.totals.debt > 0 { @owed.get_or_insert(plan.payer, 0) += plan.totals.debt }
}

pub fn Debts.check_owed(self, player: Str, coins: Int) {
  owes = @owed_by(player)
  if coins > owes { fail Refusal.more_than_owed(player, owes) }
}

pub fn Debts.settle(edit self, player: Str, coins: SomeCoins) {
  proved require coins <= @owed_by(player)
  claim every other: Text {
    @owed_by(other) == (old self).owed_by(other) - if other == player { Int(coins) } else { 0 }
  }

  @owed[player] -= coins
}
