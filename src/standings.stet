// What a ledger answers when it's asked about debts. The answers are made of players' standings.
import json { Json }
import ./events { SomeCoins }

pub table EntryKind | raises_debt: Bool | words: Str {
  debt              | true              | "debt from"
  reopened          | true              | "reopened by"
  repaid            | false             | "repaid"
  waived            | false             | "waived"
}

// One change to a player's debt. `purchase` is the one that was reversed, if a reversal made it.
pub data Entry { event: Int, kind: EntryKind, coins: SomeCoins, purchase: Text? = none }

pub Entry is Json

// `holds` is the coins in the player's wallet.
pub data Standing { player: Text, owes: Int, holds: Int }

// Everyone who owes, largest debt first and then by name.
pub data Debtors { standings: List<Standing>, total: Int }

pub Debtors is Json { standings as "debts" }

// The entries are oldest first.
pub data Statement { standing: Standing, entries: List<Entry> }

// How many coins were just collected or waived, and the player's standing after that.
pub data Settlement { coins: Int, standing: Standing }
