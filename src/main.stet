// The command that drives the library, on a history that's kept in a file.
part debt_commands, live_histories

import cli
import io
import json
import system
import unix { FileControl }
import ./debt_reports { DebtReport }
import ./events { Id, Refusal, Reversal }
import ./history_files { BadLine, ends_mid_line, is_cut_short, line_after, record_lines, replay }
import ./ledger { Ledger }
import ./policy { Policy }
import ./reports { Report }

// Works out what to take back when the payment for some game coins is reversed, and keeps the
// debts.
data Options {
  json: Bool,  // print JSON in place of words
  command: Command,
}

type Command =
  | preview(history: cli.File, purchase: Id, Terms)  // print the plan, and record nothing
  // add the reversal to the history, and print the plan
  | reverse(history: cli.File, purchase: Id, Terms)
  | show(history: cli.File, purchase: Id)     // print the plan of an earlier reversal again
  | debts(history: cli.File)                  // list everyone who owes
  | statement(history: cli.File, player: Id)  // print each change to a player's debt
  // add a repayment of as much as the player both owes and holds
  | collect(history: cli.File, player: Id)
  | waive(history: cli.File, player: Id, coins: Amount)  // add a waiver of some of a player's debt

// What a run that adds to the history does, to say that it wasn't done.
fn Command.deed(self) -> Str {
  match self {
    :collect(_, _) => "collected"
    :waive(_, _, _) => "waived"
    else => "reversed"
  }
}

data Terms {
  policy: cli.File?,    // the recovery policy, as JSON
  bad_faith: List<Id>,  // a player who was in on a fraud
}

Options is cli.Cli { command as "COMMAND" }
Terms is cli.Cli { policy as "--policy FILE", bad_faith as "--bad-faith PLAYER" }

data BadPolicy { problem: Text }

fn read_reversal(purchase: Id, terms: Terms) -> Reversal {
  var reversal = Reversal { purchase, bad_faith: terms.bad_faith }
  if terms.policy is some(file) {
    contents = io.read(file.path())
    reversal.policy = json.decode_strict<Policy>(contents) catch e {
      fail BadPolicy { problem: "{e}" }
    }
  }

  reversal
}

fn preview(history: Path, reversal: Reversal) -> Report {
  ledger = read_ledger(history)
  Report.of_outcome(ledger, ledger.preview(reversal), :preview)
}

// Runs take turns, so of two for one purchase only one gets a plan. It's printed only once the
// reversal is safely in the file.
fn reverse(history: Path, reversal: Reversal) -> Report {
  var turn = Turn.begin(history)
  outcome = turn.ledger.reverse(reversal)
  match outcome {
    :planned(_) => turn.add_last_event()
    :already_reversed => turn.finish_earlier_write()
  }

  Report.of_outcome(turn.ledger, outcome, :reversed)
}

fn show(history: Path, purchase: Id) -> Report {
  ledger = read_ledger(history)
  plan = ledger.plan_of(purchase) else fail NotReversed { purchase }
  Report.of_plan(ledger, plan, :earlier)
}

data NotReversed { purchase: Text }

type Answer = plan(Report) | debts(DebtReport)

fn Answer.render(self, as_json: Bool) -> Text {
  match self {
    :plan(report) => report.render(as_json)
    :debts(report) => report.render(as_json)
  }
}

// What to add to the message that the output was lost.
fn Answer.advice(self) -> Str {
  match self {
    :plan(report) if report.status is :reversed =>
      " The reversal is recorded, and `show` prints its plan."
    :debts(:collected(settlement)) if settlement.coins > 0 =>
      " The repayment is recorded, and `statement` shows how many coins to remove."
    :debts(:waived(_)) => " The waiver is recorded, so don't make it again."
    else => ""
  }
}

fn run(command: Command) -> Answer {
  // No file is ever replaced, cut or removed, and only `withdraw` writes over anything.
  claim never uses files except [
    files.read,
    io.open_to_write,
    io.File.lock,
    io.File.sync,
    FileControl.open_append,
    FileControl.append,
    Turn.withdraw,
  ]

  match command {
    :preview(history, purchase, terms) =>
      :plan(preview(history.path(), read_reversal(purchase, terms)))
    :reverse(history, purchase, terms) =>
      :plan(reverse(history.path(), read_reversal(purchase, terms)))
    :show(history, purchase) => :plan(show(history.path(), purchase))
    :debts(history) => :debts(list_debts(history.path()))
    :statement(history, player) => :debts(statement(history.path(), player))
    :collect(history, player) => :debts(collect(history.path(), player))
    :waive(history, player, coins) => :debts(waive(history.path(), player, coins))
  }
}

fn report_error(exit_code: u8, message: Str) -> u8 {
  io.report(exit_code, "unwind: {system.unquoted_line(message)}")
}

fn main() -> u8 {
  options = cli.read<Options>("unwind") catch e { return cli.report(e) }
  answer = run(options.command) catch failure {
    return match failure {
      BadLine(e) => report_error(1, "the history's {e}")
      BadPolicy(e) => report_error(1, "the policy: {e.problem}")
      Refusal(e) => report_error(1, "{e}")
      NotReversed(e) => report_error(1, "no purchase {e.purchase} has been reversed")
      Overtaken(_) =>
        report_error(2, "the history changed, so nothing was {options.command.deed()}. Try again")
      io.Error(e) => report_error(2, "{e}")
    }
  }

  io.write_stdout(answer.render(options.json)) catch e {
    return report_error(3, "the output was lost: {e}.{answer.advice()}")
  }

  0
}
