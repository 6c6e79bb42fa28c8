// Runs that are cut short by a crash, a power cut, a full or failing disk or lost output, and the
// repair of the line that they leave.
import io
import server/scenarios {
  CommandResult, check_all_or_nothing, main_host, power_loss, read_file_bytes, run_command,
  set_disk_fault, start_command, write_file,
}
import ./helpers {
  GameLog, bystander_line, contents, in_debt, refused_at, sword_explanation, sword_history,
  with_history,
}

// The number of the line at which a run refused the history, and why.
fn refusal_in(run: CommandResult) -> (Int, Text)? {
  (number, problem) = (try run.stderr.strip_prefix("unwind: the history's line ")).cut_text(": ")
  (try number.to_int(), Text(try problem))
}

// The repair that docs/live-histories.md gives for an unfinished write.
fn mend_unfinished_write() {
  write_file(
    "game",
    contents().replace(bystander_line, "\n{bystander_line}").replace("\u{0}", "\n"),
  )
  (number, problem) = refusal_in(run_command("debts game")) else return
  expect problem.starts_with("must be JSON")
  var lines = contents().lines().map(line => "{line}\n")
  lines.remove(number - 1)
  write_file("game", lines.join(""))
}

test "a plan whose output is lost can still be shown" with scenarios {
  with_history(sword_history, () => {
    process = start_command("reverse game p1")
    process.close_output()
    expect process.wait_for_exit(1m) == 3
    expect run_command("show game p1").stdout.ends_with(sword_explanation)
  })
}

test "a repayment or a waiver whose output is lost is in the statement" with scenarios {
  (command, entry) = each(("collect game ann", "-50, repaid"), ("waive game ann 5", "-5, waived"))
  with_history(in_debt, () => {
    process = start_command(command)
    process.close_output()
    expect process.wait_for_exit(1m) == 3
    expect run_command("statement game ann").stdout.contains("Event 5: {entry}\n")
  })
}

// The faults that are left out can tear a line, and the next test has them.
test "after a kill or a clean power cut, a reversal is recorded whole or not at all"
    with scenarios {
  with_history(sword_history, () => check_all_or_nothing("reverse game p1", except: [
    :error,
    :torn_power_loss,
  ]))
}

test "after a kill or a clean power cut, a repayment or a waiver is recorded whole or not at all"
    with scenarios {
  command = each("collect game ann", "waive game ann 80")
  with_history(in_debt, () => check_all_or_nothing(command, except: [:error, :torn_power_loss]))
}

test "whatever fails, the game's lines stay, and only a plan that was never printed is left in part"
    with scenarios {
  with_history(sword_history, () => {
    run = simulate(() => run_command("reverse game p1"))
    power_loss()
    expect read_file_bytes("game") is some(bytes) and bytes.starts_with(sword_history)

    retry = run_command("reverse game p1")
    if run.stdout.contains("Reversed.") { expect retry.stdout.starts_with("Already reversed.") }
    if retry.exit_code != 0 {
      expect retry.exit_code == 1 and retry.stderr.starts_with("unwind: the history's line 5: ")
      mend_unfinished_write()
      expect run_command("reverse game p1").stdout.starts_with("Reversed.")
    }

    expect run_command("show game p1").stdout.ends_with(sword_explanation)
  })
}

test "whatever fails, the game's lines stay, and so does a repayment or a waiver that was printed"
    with scenarios {
  command = each("collect game ann", "waive game ann 50")
  with_history(in_debt, () => {
    run = simulate(() => run_command(command))
    power_loss()
    expect read_file_bytes("game") is some(bytes) and bytes.starts_with(in_debt)

    after = run_command("debts game")
    if not run.stdout.is_empty() {
      expect after.stdout.ends_with("Total owed: 30 coins.\n")
    } else if after.exit_code != 0 {
      expect after.exit_code == 1 and after.stderr.starts_with("unwind: the history's line 5: ")
    } else {
      expect after.stdout.lines().last() is some("Total owed: 30 coins." | "Total owed: 80 coins.")
    }
  })
}

test "a whole last line counts without its newline, and a piece after it is refused"
    with scenarios {
  lines: List<Str> = [
    `{"type":"purchase","purchase":"p1","player":"ann","coins":100}`,
    `{"type":"spend","player":"ann","coins":100}`,
    `{"type":"grant","player":"ann","coins":40}`,
    `{"type":"reversal","purchase":"p1"}`,
  ]

  with_history(in_debt, () => {
    write_file("game", lines.join("\n"))
    expect run_command("reverse game p1").stdout.starts_with("Already reversed.")
    expect run_command("collect game ann") == CommandResult {
      stdout: "Collected. Remove 40 coins from ann.\nann owes 60 coins and holds 0.\n",
    }

    write_file("game", lines.join("\n") + "\n" + `{"type":"grant","player":"zed","coi`)
    expect run_command("statement game ann") == refused_at(5, "must be JSON, but ends too soon")
  })
}

// Returns the line that a command adds to `in_debt`.
fn line_from(command: Str) -> Text {
  write_file("game", in_debt)
  expect run_command(command).exit_code == 0
  line: Text = contents().trim_prefix(in_debt)
  write_file("game", in_debt)
  line
}

// Runs a command on a disk that has room for only so many more bytes.
fn run_with_room(command: Str, bytes: Int) -> CommandResult {
  main_host().edit_disk(disk => { disk.free_bytes = bytes })
  run = run_command(command)
  main_host().edit_disk(disk => { disk.free_bytes = 1_000_000 })
  run
}

test "a line that lost only its newline counts, and the next run ends it" with scenarios {
  (command, again) = each(
    (
      "reverse game p1",
      "Already reversed. Nothing more is taken. Use show to see the earlier plan.\n",
    ),
    ("collect game ann", "Nothing to collect.\nann owes 30 coins and holds 0.\n"),
  )
  with_history(in_debt, () => {
    line = line_from(command)
    expect run_with_room(command, line.size - 1) is CommandResult { exit_code: 2, stdout: "", .. }
    expect contents() == in_debt + line[..line.size - 1]

    expect run_command(command) == CommandResult { stdout: again }
    GameLog.open().add(bystander_line)
    expect run_command(command) == CommandResult { stdout: again }
    expect contents() == in_debt + line + bystander_line
  })
}

// What a command prints as it records its event, and what `look` prints if that's recorded.
table Job | command: Str        | done: Str    | look: Str            | found: Str {
  reverse | "reverse game p1"   | "Reversed."  | "show game p1"       | "Remove 50 coins"
  collect | "collect game ann"  | "Collected." | "statement game ann" | "-50, repaid"
  waive   | "waive game ann 30" | "Waived 30 " | "statement game ann" | "-30, waived"
}

// Someone who sees a job through by docs/live-histories.md. `is_reported` once any command has said
// that its event is recorded.
data Agent { job: Job, is_reported: Bool = false }

fn Agent.run(edit self, command: Str) -> CommandResult {
  var run = run_command(command)
  if refusal_in(run) is not none {
    mend_unfinished_write()
    run = run_command(command)
  }

  if run.stdout.starts_with(@job.done) {
    expect not @is_reported
    @is_reported = true
  }

  if run.stdout.contains(@job.found) { @is_reported = true }
  run
}

// Runs a command that may add to the history.
fn Agent.write(edit self, command: Str) {
  expect @run(command).exit_code == 0 and contents().ends_with("\n")
}

fn Agent.try_again(edit self) {
  if @job is :reverse or not @run(@job.look).stdout.contains(@job.found) { @write(@job.command) }
}

type Step = game_appends | look | try_again | other_run | still_full
type Steps = List<Step> where it.size <= 5

fn expect_done_once(job: Job, line: Str, room: Int, steps: [Step]) {
  write_file("game", in_debt + bystander_line)
  expect run_with_room(job.command, room) is CommandResult { exit_code: 2, stdout: "", .. }

  var agent = Agent { job }
  for step in steps {
    match step {
      :game_appends => GameLog.open().add(bystander_line)
      :look => _ = agent.run(job.look)
      :try_again => agent.try_again()
      :other_run => agent.write("collect game zed")
      :still_full => if run_with_room("collect game zed", 0).exit_code == 0 {
        expect contents().ends_with("\n")
      }
    }
  }

  agent.try_again()
  GameLog.open().add(bystander_line)
  expect agent.run(job.look).stdout.count(job.found) == 1
  expect contents().count(line.trim()) == 1
  expect contents().count(bystander_line) == 2 + steps.count(step => step is :game_appends)
}

test "wherever a write stops, its coins are taken or waived once" with scenarios {
  set_time_limit(120s)
  job = each(Job.all)
  with_history(in_debt, () => {
    line = line_from(job.command)
    for room in 0..line.size {
      expect_done_once(job, line, room, [:look, :game_appends])
      expect_done_once(job, line, room, [:try_again, :game_appends])
    }
  })
}

// A line is whole without its newline, and a repayment's or a waiver's without the tab before that.
test "whatever follows a write that stops near its end, its coins are taken or waived once" (
  job: Job,
  steps: Steps,
) with scenarios {
  set_time_limit(120s)
  with_history(in_debt, () => {
    line = line_from(job.command)
    for missing in 1..=3 { expect_done_once(job, line, line.size - missing, steps) }
  })
}

fn expect_done_for_good(job: Job, first_run: CommandResult) {
  var agent = Agent { job, is_reported: first_run.stdout.starts_with(job.done) }
  if each(false, true) { GameLog.open().add(bystander_line) }
  io.sync("game")
  agent.try_again()
  power_loss()
  expect run_command(job.look).stdout.count(job.found) == 1
}

// A full disk is tried above, and a failing one below.
test "after a crash or a power cut, the coins are taken or waived once" with scenarios {
  job = each(Job.all)
  with_history(in_debt, () => {
    run = simulate(except: [:error], () => run_command(job.command))
    if each(false, true) { power_loss() }
    expect_done_for_good(job, run)
  })
}

test "after a failed disk, the coins are taken or waived once in a copy of the history"
    with scenarios {
  job = each(Job.all)
  with_history(in_debt, () => {
    // The scene's own next run wouldn't make the copy that docs/live-histories.md asks for.
    set_disk_fault(:error, checks_next_run: false)
    run = run_command(job.command)
    expect run.exit_code == 2
    set_disk_fault(:ok)
    if each(false, true) { power_loss() }
    io.save("game", contents())
    expect_done_for_good(job, run)
  })
}
