// A ledger's running count of what each player owes.
import ./events { Refusal, SomeCoins }
import ./plans { Plan }
import ./promises { reopened_for }

// What each player owes who has ever owed anything. A purchase adds no more debt than it granted
// coins, so even the total can't overflow.
pub type DebtBook { pub readonly owed: Map<Text, Int> }
  claim every _, coins in @owed { coins >= 0 }

pub fn DebtBook.new() -> DebtBook { DebtBook { owed: Map() } }

pub fn DebtBook.owed_by(self, player: Str) -> Int { @owed.get(player) else 0 }

// What a reversal adds to this player's debt.
pub spec fn charged_to(plan: Plan, player: Text) -> Int {
  reopened_for(plan.reopened, player) + if player == plan.payer { plan.totals.debt } else { 0 }
}

pub fn DebtBook.charge(edit self, plan: Plan) {
  proved require plan.totals.debt >= 0 and every each in plan.reopened { each.coins > 0 }
  claim every player: Text {
    @owed_by(player) == (old self).owed_by(player) + charged_to(plan, player)
  }

  for at, each in plan.reopened {
    invariant every player: Text {
      @owed_by(player) == (old self).owed_by(player) + reopened_for(plan.reopened[..at], player)
    }

    @owed.get_or_insert(each.player, 0) += each.coins
  }

  if plan.totals.debt > 0 { @owed.get_or_insert(plan.payer, 0) += plan.totals.debt }
}

pub fn DebtBook.check_owed(self, player: Str, coins: Int) {
  owes = @owed_by(player)
  if coins > owes { fail Refusal.more_than_owed(player, owes) }
}

pub fn DebtBook.settle(edit self, player: Str, coins: SomeCoins) {
  proved require coins <= @owed_by(player)
  claim every other: Text {
    @owed_by(other) == (old self).owed_by(other) - if other == player { Int(coins) } else { 0 }
  }

  @owed[player] -= coins
}
