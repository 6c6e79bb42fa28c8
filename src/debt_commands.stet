// The commands about what players owe.
part of main

fn list_debts(history: Path) -> DebtReport { :debtors(replay(read_history(history)).debts()) }

fn statement(history: Path, player: Id) -> DebtReport {
  :statement(replay(read_history(history)).statement(player))
}
