// What a ledger says about the players' debts.
part of ledger

pub fn Ledger.standing(self, player: Str) -> Standing {
  claim succeeds == @economy.has_player(player)
  claim if succeeds { @is_standing_of(player, result) }

  if not @economy.has_player(player) { fail Refusal.unknown_player(player) }
  Standing { player, owes: @book.owed_by(player), holds: @balance(player) }
}

spec fn Ledger.is_standing_of(self, player: Text, standing: Standing) -> Bool {
  standing.player == player
    and standing.owes == @owed_by_history(player)
    and standing.holds == @economy.balance_of(player)
}

pub fn Ledger.statement(self, player: Str) -> Statement {
  claim succeeds == @economy.has_player(player)
  claim if succeeds {
    @is_standing_of(player, result.standing)
      and result.entries.sum(entry => entry.change()) == result.standing.owes
      and every entry in result.entries { entry.coins > 0 }
  }

  Statement { standing: @standing(player), entries: @book.entries_of(player) }
}

pub fn Ledger.debts(self) -> Debtors {
  claim every each in result.debts { each.owes > 0 and @is_standing_of(each.player, each) }
  claim result.total == result.debts.sum(each => each.owes)

  var debts = @book.accounts
    .map((player, account) => Standing { player, owes: account.owes, holds: @balance(player) })
    .filter(each => each.owes > 0)
  debts.sort_by(each => (-each.owes, each.player[..]))
  Debtors { total: debts.sum(each => each.owes), debts }
}

// What a player should owe, going by the reversals' plans and the other events.
spec fn Ledger.owed_by_history(self, player: Text) -> Int {
  @plans.values().sum(plan => charged_to(plan, player))
    - @events.sum(event => settled_by(event, player))
}

spec fn settled_by(event: Event, player: Text) -> Int {
  match event {
    :repayment(e) if e.player == player => e.coins
    :waiver(e) if e.player == player => e.coins
    else => 0
  }
}
