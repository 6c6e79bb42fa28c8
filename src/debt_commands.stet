// The commands about what players owe.
part of main

fn list_debts(history: Path) -> DebtReport { :debtors(read_ledger(history).debts()) }

fn statement(history: Path, player: Id) -> DebtReport {
  :statement(read_ledger(history).statement(player))
}

// Runs take turns, so each collects only what the ones before it left owing.
fn collect(history: Path, player: Id) -> DebtReport {
  claim if succeeds and result is :collected(settlement) and settlement.coins > 0 {
    Turn.add_last_event returned _
  }

  var turn = Turn.begin(history)
  settlement = turn.ledger.collect(player)
  if settlement.coins > 0 { turn.add_last_event() } else { turn.finish_earlier_write() }
  :collected(settlement)
}

// It's kept as text, since a number that's too large for an Int is just more than is owed.
type Amount = Text where is_positive_whole_number(it), "must be a positive whole number"

fn is_positive_whole_number(text: Str) -> Bool {
  digits = text.trim_prefix("+").bytes
  digits.all(byte => byte.is_digit()) and digits.any(byte => byte != '0')
}

fn waive(history: Path, player: Id, amount: Amount) -> DebtReport {
  claim if succeeds { Turn.add_last_event returned _ }

  var turn = Turn.begin(history)
  coins =
    amount.to_int() else fail Refusal.more_than_owed(player, turn.ledger.standing(player).owes)
  settlement = turn.ledger.waive(player, coins)
  turn.add_last_event()
  :waived(settlement)
}
