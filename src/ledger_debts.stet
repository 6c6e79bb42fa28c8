// The ledger's methods that report, collect and waive the players' debts.
part of ledger

import ./debt_books

pub fn Ledger.standing(self, player: Str) -> Standing {
  claim succeeds == @economy.has_player(player)
  claim if succeeds { @is_standing_of(player, result) and result.owes >= 0 }

  @check_player(player)
  @standing_of(player)
}

fn Ledger.standing_of(self, player: Str) -> Standing {
  Standing { player, owes: @debt_book.owed_by(player), holds: @balance(player) }
}

spec fn Ledger.is_standing_of(self, player: Text, standing: Standing) -> Bool {
  standing.player == player
    and standing.owes == @owed_by_history(player)
    and standing.holds == @economy.balance_of(player)
}

// The entries are looked for in the events, since keeping them would slow every reversal down.
pub fn Ledger.statement(self, player: Str) -> Statement {
  claim succeeds == @economy.has_player(player)
  claim if succeeds { @is_standing_of(player, result.standing) }

  standing = @standing(player)
  var entries = List<Entry>()
  for at, happened in @events {
    event = at + 1
    match happened {
      :reversal(e) => entries += charges(@plans[e.purchase], player, event)
      :repayment(e) if e.player == player =>
        entries.push(Entry { event, kind: :repaid, coins: e.coins })
      :waiver(e) if e.player == player =>
        entries.push(Entry { event, kind: :waived, coins: e.coins })
      else => {}
    }
  }

  Statement { standing, entries }
}

// The entries that a reversal makes in a player's statement.
fn charges(plan: Plan, player: Str, event: Int) -> List<Entry> {
  var entries = List<Entry>()
  if plan.reopened.first_where(each => each.player == player) is some(reopening) {
    entries.push(Entry { event, kind: :reopened, coins: reopening.coins, purchase: plan.purchase })
  }

  if plan.payer == player and plan.totals.debt > 0 {
    entries.push(Entry { event, kind: :debt, coins: plan.totals.debt, purchase: plan.purchase })
  }

  entries
}

pub fn Ledger.debts(self) -> Debtors {
  claim every each in result.standings { each.owes > 0 and @is_standing_of(each.player, each) }
  claim every player: Text {
    @owed_by_history(player) == 0 or any each in result.standings { each.player == player }
  }

  claim result.standings.all_distinct(each => each.player[..])
  claim result.total == result.standings.sum(each => each.owes)

  var standings =
    @debt_book.owed.map((player, _) => @standing_of(player)).filter(each => each.owes > 0)
  standings.sort_by(each => (-each.owes, each.player[..]))
  Debtors { total: standings.sum(each => each.owes), standings }
}

// Records a repayment of as much as the player both owes and holds, unless that's 0. The caller
// then has to remove those coins in the game.
pub fn Ledger.collect(edit self, player: Id) -> Settlement {
  claim succeeds == (old self).economy.has_player(player)
  claim if fails or result.coins == 0 { identical(self, old self) }
  claim if succeeds {
    result.coins == min((old self).owed_by_history(player), (old @economy).balance_of(player))
      and @is_standing_of(player, result.standing)
      and result.standing.owes == (old self).owed_by_history(player) - result.coins
      and result.standing.holds == (old @economy).balance_of(player) - result.coins
  }

  claim if succeeds and result.coins > 0 {
    @events == old @events + [:repayment(Repayment { player, coins: result.coins })]
  }

  before = @standing(player)
  coins = min(before.owes, before.holds)
  if coins > 0 { @record(:repayment(Repayment { player, coins })) }
  Settlement { coins, standing: @standing_of(player) }
}

pub fn Ledger.waive(edit self, player: Id, coins: SomeCoins) -> Settlement {
  claim succeeds
    == ((old self).economy.has_player(player) and coins <= (old self).owed_by_history(player))
  claim if fails { identical(self, old self) }
  claim if succeeds {
    @events == old @events + [:waiver(Waiver { player, coins })]
      and identical(@economy, old @economy)
      and result.coins == coins
      and @is_standing_of(player, result.standing)
      and result.standing.owes == (old self).owed_by_history(player) - coins
  }

  @check_player(player)
  @record(:waiver(Waiver { player, coins }))
  Settlement { coins, standing: @standing_of(player) }
}

// The payer owes again every tainted coin that they had repaid, on top of what they owed before.
spec fn Ledger.owes_again(self, earlier: Ledger, source: Size, case: Case) -> Bool {
  coins = earlier.economy.mint.sources.get(source) else return false
  @debt_book.owed_by(case.payer)
    >= earlier.debt_book.owed_by(case.payer) + tainted_in(coins, case, :repaid(case.payer))
}

// What a player should owe, going by the reversals' plans and the other events.
spec fn Ledger.owed_by_history(self, player: Text) -> Int {
  @plans.values().sum(plan => charged_to(plan, player))
    - @events.sum(event => settled_by(event, player))
}

spec fn settled_by(event: Event, player: Text) -> Int {
  match event {
    :repayment(e) if e.player == player => e.coins
    :waiver(e) if e.player == player => e.coins
    else => 0
  }
}
