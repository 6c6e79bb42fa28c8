// A game adds to the history, or replaces it, while a command runs.
import io
import json
import sim
import tasks
import server/scenarios { CommandResult, read_file, run_command, write_file }
import ../reports { Report }
import ./helpers {
  GameLog, bought, bystander_line, contents, granted, in_debt, refused_at, report_from, spent,
  with_history,
}

// The lines of the history, apart from reversals and blank ones.
fn logged_events() -> List<Text> {
  contents()
    .lines()
    .filter(line => not line.is_blank() and not line.contains("reversal"))
    .map(line => Text(line))
}

// Some of the file operations of a run that adds a line, counting from 1. They move whenever `Turn`
// uses the file differently. The test below finds each one again, by its effect, and shows the new
// number as it fails.
const catch_up = 7           // `Turn.begin` starts to read what was added during the replay.
const first_name_check = 10  // `Turn.append` checks the history's name.
const size_check = 13        // `Turn.append` checks the size, and adds the line next.
const last_name_check = 17   // `Turn.confirm` checks the name again.
const last_read = 19         // `Turn.confirm` finds the history's end.
const last_operation = 21

// Returns the last operation before which this interruption of a `reverse` has this effect.
fn last_operation_where(
  interruption: concurrent fn(),
  has_effect: fn(CommandResult) -> Bool,
) -> Int {
  var operation = 1, last = 0
  loop {
    write_file("game", "{bought}\n")
    (run, interrupted) = sim.pause_at_file_operation(
      operation,
      1m,
      () => run_command("reverse game p1"),
      _ => interruption(),
    )
    if interrupted is none { return last }
    if has_effect(run) { last = operation }
    operation += 1
  }
}

test "the numbered file operations are the ones that their names say" with scenarios {
  with_history("", () => {
    // Catching up takes two operations, and an event that comes before either is in the plan.
    expect catch_up + 1 == last_operation_where(
      () => GameLog.open().add("{spent}\n"),
      run => run.stdout.contains("ann spent"),
    )

    // A history that's moved away is left as it is, with no file in its place.
    expect first_name_check == last_operation_where(
      () => io.rename("game", "old"),
      _ => read_file("game") is none and read_file("old") == "{bought}\n",
    )

    // Nothing is added after a piece of a line.
    expect size_check
      == last_operation_where(() => GameLog.open().add("\{"), _ => contents() == "{bought}\n\{")

    expect last_name_check
      == last_operation_where(() => io.rename("game", "old"), run => run == overtaken)
    expect last_read
      == last_operation_where(() => GameLog.open().add("\{"), run => run == overtaken)
    expect last_operation == last_operation_where(() => {}, _ => true)
  })
}

// Runs a command that adds a line, and interrupts it before one of its file operations.
fn run_despite(command: Str, operation: Int, interruption: concurrent fn()) -> CommandResult {
  (run, interrupted) =
    sim.pause_at_file_operation(operation, 1m, () => run_command(command), _ => interruption())

  expect (interrupted is none) == (operation > last_operation)
  run
}

fn reverse_despite(operation: Int, interruption: concurrent fn()) -> CommandResult {
  run_despite("reverse game p1 --json", operation, interruption)
}

const overtaken = CommandResult {
  exit_code: 2,
  stderr: "unwind: the history changed, so nothing was reversed. Try again\n",
}

// What the game may log during a reversal of p1, the debt if that comes first, and whether it can
// come after.
table News    | line: Str                                     | debt: Int | can_follow: Bool {
  unrelated   | `{"type":"grant","player":"bob","coins":5}`   | 0         | true
  small_spend | `{"type":"spend","player":"ann","coins":30}`  | 30        | true
  large_spend | `{"type":"spend","player":"ann","coins":120}` | 100       | false
  gift        | `{"type":"gift","from":"ann","to":"bob","coins":100}` | 0 | false
}

test "whenever the game adds an event, it stays, and any plan agrees with the history"
    with scenarios {
  (news, operation) = (each(News.all), each(1..=last_operation + 1))
  with_history("", () => {
    game = GameLog.open()
    game.add("{bought}\n{granted}\n")
    run = reverse_despite(operation, () => game.add("{news.line}\n"))
    if operation > last_operation { return }
    game.add("{granted}\n")
    expect logged_events() == [bought, granted, news.line, granted]

    if run.exit_code != 0 {
      expect run == overtaken
      retry = report_from("reverse game p1")
      expect retry.status is :reversed and retry.plan?.totals.debt == news.debt
    } else if operation > last_read and not news.can_follow {
      // The run is over, and the game has used what its plan takes.
      expect run_command("show game p1").stderr.starts_with("unwind: the history's line 4: ")
    } else {
      report = json.decode_strict<Report>(run.stdout)
      expect report.status is :reversed
      expect report_from("show game p1") == Report { ..report, status: :earlier }
    }
  })
}

test "an event that comes while the history is being read doesn't hold a reversal up"
    with scenarios {
  with_history("", () => {
    game = GameLog.open()
    game.add("{bought}\n")
    run = reverse_despite(each(1..=catch_up), () => game.add("{News.small_spend.line}\n"))
    expect json.decode_strict<Report>(run.stdout).plan?.totals.debt == 30
  })
}

test "a line that the game is halfway through is left for it to finish" with scenarios {
  with_history("", () => {
    game = GameLog.open()
    game.add("{bought}\n")
    expect reverse_despite(each(catch_up + 1..=size_check), () => game.add(granted[..9]))
      == overtaken
    game.add("{granted[9..]}\n")
    expect read_file("game") == "{bought}\n{granted}\n"
  })
}

test "a run doesn't succeed over an event that comes meanwhile without its newline" with scenarios {
  with_history("", () => {
    game = GameLog.open()
    game.add("{bought}\n")
    expect reverse_despite(each(catch_up + 2..=last_read), () => game.add(granted)) == overtaken
    expect report_from("reverse game p1").status is :reversed
    game.add("{granted}\n")
    expect logged_events().map(line => Text(line.trim())) == [bought, granted, granted]
  })
}

test "a history that's replaced during the run has any reversal whose plan is printed"
    with scenarios {
  with_history("", () => {
    write_file("game", "{bought}\n")
    run = reverse_despite(each(1..=last_name_check), () => io.save("game", "{bought}\n{granted}\n"))
    expect logged_events() == [bought, granted]
    if run.exit_code != 0 { expect run.exit_code == 2 and run.stdout.is_empty() }
    expect (run_command("show game p1").exit_code == 0) == (run.exit_code == 0)
  })
}

test "a history that's moved away while it's read gets nothing in its place" with scenarios {
  with_history("", () => {
    write_file("game", "{bought}\n")
    expect reverse_despite(each(2..=first_name_check), () => io.rename("game", "old")) == overtaken
    expect read_file("game") is none and read_file("old") == "{bought}\n"
  })
}

const repaid = `{"type":"repayment","player":"ann","coins":50}`
const waived = `{"type":"waiver","player":"ann","coins":50}`

test "whatever the game adds while a debt is settled stays in its place, even the run's own event"
    with scenarios {
  (command, own) = each(("collect game ann", repaid), ("waive game ann 50", waived))
  other = News.unrelated.line
  news = each(other, spent, own, "{own}\n{other}", "{other}\n{own}")
  operation = each(1..=last_read)
  with_history("", () => {
    game = GameLog.open()
    game.add(in_debt)
    run = run_despite(command, operation, () => game.add("{news}\n"))
    added = contents().trim_prefix(in_debt)
    expect added.contains("{news}\n")

    // Apart from that, there's one line if the run says that it added one, and otherwise none.
    is_settled = run.stdout.starts_with("Collected.") or run.stdout.starts_with("Waived")
    lines = added.lines().count(line => not line.is_blank())
    expect lines == news.lines().size + if is_settled { 1 } else { 0 }
    expect run_command("debts game").exit_code == 0

    // Catching up takes two operations. News that it reads may leave too little to waive.
    if operation <= catch_up + 1 {
      expect run.exit_code == if own == waived and news.contains(own) { 1 } else { 0 }
    } else if not is_settled {
      deed = if own == waived { "waived" } else { "collected" }
      expect run
        == CommandResult { ..overtaken, stderr: overtaken.stderr.replace("reversed", deed) }
    }
  })
}

// Runs a command while the game is partway through one write, of which `seen` bytes show at first.
fn run_during_write(command: Str, seen: Int, stall: Duration) -> CommandResult {
  write_file("game", in_debt)
  game = GameLog.open()
  game.add(bystander_line[..seen])
  (run, _) = tasks.all(
    () => run_command(command),
    () => {
      expect tasks.sleep(stall) is :woke
      game.add(bystander_line[seen..])
    },
  )
  run
}

test "a line that the game is still writing isn't called damaged" with scenarios {
  with_history(in_debt, () => {
    expect run_during_write("debts game", 20, 50ms)
      == CommandResult { stdout: "ann owes 80 coins and holds 50.\nTotal owed: 80 coins.\n" }
  })
}

const commands: List<Text> = [
  "preview game p1",
  "show game p0",
  "debts game",
  "statement game ann",
  "reverse game p1",
  "collect game ann",
  "waive game ann 30",
]

test "whatever part of the game's write a command sees, it answers for whole lines" with scenarios {
  (command, stall) = (commands[each(0..commands.size)], each(20ms, 900ms))
  with_history(in_debt, () => {
    GameLog.open().add(bystander_line)
    expected = run_command(command)
    expect expected.exit_code == 0
    for seen in 0..bystander_line.size { expect run_during_write(command, seen, stall) == expected }
  })
}

test "a last line that stays cut short is refused, and so is one that an event then joins"
    with scenarios {
  command = commands[each(0..commands.size)]
  piece = `{"type":"grant","player":"zed","coi`
  with_history(in_debt, () => {
    GameLog.open().add(piece)
    expect run_command(command) == refused_at(5, "must be JSON, but ends too soon")
    expect contents() == in_debt + piece

    GameLog.open().add(bystander_line + piece)
    expect run_command(command).stderr.starts_with("unwind: the history's line 5: must be JSON")
    expect run_during_write(command, 20, 2s) == refused_at(5, "must be JSON, but ends too soon")
  })
}
