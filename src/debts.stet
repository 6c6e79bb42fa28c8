// What each player owes, and how that came about.
import json { Json }
import ./events { Refusal, SomeCoins }
import ./plans { Plan }
import ./promises { reopened_for }

pub table EntryKind | raises_debt: Bool | words: Str {
  debt              | true              | "debt from"
  reopened          | true              | "reopened by"
  repaid            | false             | "repaid"
  waived            | false             | "waived"
}

// One change to a player's debt. `purchase` is the one that was reversed, if a reversal made it.
pub data Entry { event: Int, kind: EntryKind, coins: SomeCoins, purchase: Text? = none }

pub Entry is Json

pub fn Entry.change(self) -> Int {
  if @kind.raises_debt { @coins } else { -@coins }
}

// `holds` is the coins in the player's wallet.
pub data Standing { player: Text, owes: Int, holds: Int }

// Everyone who owes, largest debt first and then by name.
pub data Debtors { debts: List<Standing>, total: Int }

pub Debtors is Json

// The entries are oldest first.
pub data Statement { standing: Standing, entries: List<Entry> }

// How many coins were just collected or waived, and the player's standing after that.
pub data Settlement { coins: Int, standing: Standing }

pub type Account { pub readonly owes: Int = 0, pub readonly entries: List<Entry> = [] }
  claim @owes >= 0 and @owes == @entries.sum(entry => entry.change())

fn Account.add(edit self, take entry: Entry) {
  proved require @owes + entry.change() >= 0

  @owes += entry.change()
  @entries.push(entry)
}

// Only a player who has ever owed anything has an account. A purchase adds no more debt than it
// granted coins, so even the total can't overflow.
pub type Debts { pub readonly accounts: Map<Text, Account> }

pub fn Debts.new() -> Debts { Debts { accounts: Map() } }

pub fn Debts.owed_by(self, player: Str) -> Int { @accounts.get(player)?.owes else 0 }

pub fn Debts.entries_of(self, player: Str) -> [Entry] {
  (@accounts.get(player) else return []).entries
}

// What a reversal adds to this player's debt.
pub spec fn charged_to(plan: Plan, player: Text) -> Int {
  reopened_for(plan.reopened, player) + if player == plan.payer { plan.totals.debt } else { 0 }
}

// `event` is the reversal's number.
pub fn Debts.charge(edit self, plan: Plan, event: Int) {
  proved require plan.totals.debt >= 0 and every each in plan.reopened { each.coins > 0 }
  claim every player: Text {
    @owed_by(player) == (old self).owed_by(player) + charged_to(plan, player)
  }

  for at, each in plan.reopened {
    invariant every player: Text {
      @owed_by(player) == (old self).owed_by(player) + reopened_for(plan.reopened[..at], player)
    }

    @add(each.player, Entry { event, kind: :reopened, coins: each.coins, purchase: plan.purchase })
  }

  if plan.totals.debt > 0 {
    @add(plan.payer, Entry { event, kind: :debt, coins: plan.totals.debt, purchase: plan.purchase })
  }
}

pub fn Debts.check_owed(self, player: Str, coins: Int) {
  owes = @owed_by(player)
  if coins > owes { fail Refusal.more_than_owed(player, owes) }
}

pub fn Debts.settle(edit self, player: Str, coins: SomeCoins, kind: EntryKind, event: Int) {
  proved require coins <= @owed_by(player) and not kind.raises_debt
  claim every other: Text {
    @owed_by(other) == (old self).owed_by(other) - if other == player { Int(coins) } else { 0 }
  }

  @add(player, Entry { event, kind, coins })
}

fn Debts.add(edit self, player: Str, take entry: Entry) {
  proved require @owed_by(player) + entry.change() >= 0

  @accounts.get_or_insert(player, Account {}).add(entry)
}
