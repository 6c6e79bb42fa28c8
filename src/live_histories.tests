// These tests run the real main on a history that a game is adding to.
import tasks
import server/scenarios {
  CommandResult, main_host, power_loss, run_command, set_disk_fault, write_file,
}
import ./command_tests/helpers { GameLog, contents, in_debt, refused_at, with_history }

const news = `{"type":"grant","player":"zed","coins":1}` + "\n"

// Returns the line that a command adds to `in_debt`.
fn line_from(command: Str) -> Text {
  write_file("game", in_debt)
  expect run_command(command).exit_code == 0
  line: Text = contents().trim_prefix(in_debt)
  write_file("game", in_debt)
  line
}

// Runs a command on a disk that has room for only so many more bytes.
fn run_with_room(command: Str, bytes: Int) -> CommandResult {
  main_host().edit_disk(disk => { disk.free_bytes = bytes })
  run = run_command(command)
  main_host().edit_disk(disk => { disk.free_bytes = 1_000_000 })
  run
}

test "a line that lost only its newline counts, and the next run ends it" with scenarios {
  (command, again) = each(
    (
      "reverse game p1",
      "Already reversed. Nothing more is taken. Use show to see the earlier plan.\n",
    ),
    ("collect game ann", "Nothing to collect.\nann owes 30 coins and holds 0.\n"),
  )
  with_history(in_debt, () => {
    line = line_from(command)
    expect run_with_room(command, line.size - 1) is CommandResult { exit_code: 2, stdout: "", .. }
    expect contents() == in_debt + line[..line.size - 1]

    expect run_command(command) == CommandResult { stdout: again }
    GameLog.open().add(news)
    expect run_command(command) == CommandResult { stdout: again }
    expect contents() == in_debt + line + news
  })
}

// What a command prints as it records its event, and what `look` prints if that's recorded.
table Job | command: Str        | done: Str    | look: Str            | found: Str {
  reverse | "reverse game p1"   | "Reversed."  | "show game p1"       | "Remove 50 coins"
  collect | "collect game ann"  | "Collected." | "statement game ann" | "-50, repaid"
  waive   | "waive game ann 30" | "Waived 30 " | "statement game ann" | "-30, waived"
}

// The number of the line at which a run refused the history, and why.
fn refusal_in(run: CommandResult) -> (Int, Text)? {
  (number, problem) = (try run.stderr.strip_prefix("unwind: the history's line ")).cut_text(": ")
  (try number.to_int(), Text(try problem))
}

// README.md's repair for an unfinished write.
fn mend_unfinished_write() {
  write_file("game", contents().replace(news, "\n{news}").replace("\u{0}", "\n"))
  (number, problem) = refusal_in(run_command("debts game")) else return
  expect problem.starts_with("must be JSON")
  var lines = contents().lines().map(line => "{line}\n")
  lines.remove(number - 1)
  write_file("game", lines.join(""))
}

// Someone who sees a job through by README.md. `is_reported` once any command has said that its
// event is recorded.
data Agent { job: Job, is_reported: Bool = false }

fn Agent.run(edit self, command: Str) -> CommandResult {
  var run = run_command(command)
  if refusal_in(run) is not none {
    mend_unfinished_write()
    run = run_command(command)
  }

  if run.stdout.starts_with(@job.done) {
    expect not @is_reported
    @is_reported = true
  }

  if run.stdout.contains(@job.found) { @is_reported = true }
  run
}

// Runs a command that may add to the history.
fn Agent.write(edit self, command: Str) {
  expect @run(command).exit_code == 0 and contents().ends_with("\n")
}

fn Agent.try_again(edit self) {
  if @job is :reverse or not @run(@job.look).stdout.contains(@job.found) { @write(@job.command) }
}

type Step = game_appends | look | try_again | other_run | still_full
type Steps = List<Step> where it.size <= 5

fn expect_done_once(job: Job, line: Str, room: Int, steps: [Step]) {
  write_file("game", in_debt + news)
  expect run_with_room(job.command, room) is CommandResult { exit_code: 2, stdout: "", .. }

  var agent = Agent { job }
  for step in steps {
    match step {
      :game_appends => GameLog.open().add(news)
      :look => _ = agent.run(job.look)
      :try_again => agent.try_again()
      :other_run => agent.write("collect game zed")
      :still_full => if run_with_room("collect game zed", 0).exit_code == 0 {
        expect contents().ends_with("\n")
      }
    }
  }

  agent.try_again()
  GameLog.open().add(news)
  expect agent.run(job.look).stdout.count(job.found) == 1
  expect contents().count(line.trim()) == 1
  expect contents().count(news) == 2 + steps.count(step => step is :game_appends)
}

test "wherever a write stops, its coins are taken or waived once" with scenarios {
  set_time_limit(120s)
  job = each(Job.all)
  with_history(in_debt, () => {
    line = line_from(job.command)
    for room in 0..line.size {
      expect_done_once(job, line, room, [:look, :game_appends])
      expect_done_once(job, line, room, [:try_again, :game_appends])
    }
  })
}

// A line is whole without its newline, and a repayment's or a waiver's without the tab before that.
test "whatever follows a write that stops near its end, its coins are taken or waived once" (
  job: Job,
  steps: Steps,
) with scenarios {
  set_time_limit(120s)
  with_history(in_debt, () => {
    line = line_from(job.command)
    for missing in 1..=3 { expect_done_once(job, line, line.size - missing, steps) }
  })
}

fn expect_done_for_good(job: Job, first_run: CommandResult) {
  var agent = Agent { job, is_reported: first_run.stdout.starts_with(job.done) }
  if each(false, true) { GameLog.open().add(news) }
  io.sync("game")
  agent.try_again()
  power_loss()
  expect run_command(job.look).stdout.count(job.found) == 1
}

// A full disk is tried above, and a failing one below.
test "after a crash or a power cut, the coins are taken or waived once" with scenarios {
  job = each(Job.all)
  with_history(in_debt, () => {
    run = simulate(except: [:error], () => run_command(job.command))
    if each(false, true) { power_loss() }
    expect_done_for_good(job, run)
  })
}

test "after a failed disk, the coins are taken or waived once in a copy of the history"
    with scenarios {
  job = each(Job.all)
  with_history(in_debt, () => {
    // The scene's own next run wouldn't make the copy that README.md asks for.
    set_disk_fault(:error, checks_next_run: false)
    run = run_command(job.command)
    expect run.exit_code == 2
    set_disk_fault(:ok)
    if each(false, true) { power_loss() }
    io.save("game", contents())
    expect_done_for_good(job, run)
  })
}

const example: [u8] = embed "../example/game.jsonl"

test "a late use of a revoked item or ingredient names the reversal that took it" with scenarios {
  lines: List<Str> = [
    `{"type":"purchase","purchase":"p1","player":"ann","coins":50}`,
    `{"type":"buy","player":"ann","item":"c1","kind":"Cape","coins":50}`,
    `{"type":"purchase","purchase":"p2","player":"ann","coins":80}`,
    `{"type":"buy","player":"ann","item":"s1","kind":"Sword","coins":80}`,
    `{"type":"craft","player":"ann","item":"f1","kind":"Flame Sword","ingredients":["s1"],"coins":0}`,
    `{"type":"purchase","purchase":"p3","player":"ann","coins":5}`,
    `{"type":"reversal","purchase":"p1"}`,
    `{"type":"reversal","purchase":"p2"}`,
    `{"type":"reversal","purchase":"p3"}`,
    `{"type":"gift","from":"ann","to":"bob","items":["s1"]}`,
  ]

  with_history(in_debt, () => {
    write_file("game", example)
    expect run_command("reverse game p1").exit_code == 0
    GameLog.open().add(`{"type":"consume","player":"bob","item":"f1"}` + "\n")
    expect run_command("debts game")
      == refused_at(13, "bob doesn't hold f1, which the reversal of p1 revoked")

    write_file("game", lines.join("\n"))
    expect run_command("show game p1")
      == refused_at(10, "ann doesn't hold s1, which the reversal of p2 revoked")
  })
}

test "README.md's repairs of a late item, spend and waiver leave the plan as it was given"
    with scenarios {
  used = `{"type":"consume","player":"bob","item":"f1"}`
  spent = `{"type":"spend","player":"ann","coins":120}`
  waived = `{"type":"waiver","player":"ann","coins":280}` + "\n"
  with_history(in_debt, () => {
    write_file("game", example)
    expect run_command("reverse game p1").exit_code == 0
    expect run_command("waive game ann 280").exit_code == 0
    shown = run_command("show game p1")
    GameLog.open().add("{used}\n{spent}\n{waived}")

    expect run_command("debts game")
      == refused_at(14, "bob doesn't hold f1, which the reversal of p1 revoked")
    loot = `{"type":"buy","player":"bob","item":"f1-late","kind":"Flame Sword","coins":0}`
    write_file("game", contents().replace(used, "{loot}\n{used.replace("f1", "f1-late")}"))

    expect run_command("debts game") == refused_at(16, "ann needs 120 coins, but has 0")
    granted = `{"type":"grant","player":"ann","coins":120}`
    write_file("game", contents().replace(spent, "{granted}\n{spent}"))

    expect run_command("debts game") == refused_at(18, "that's more than the 0 coins that ann owes")
    write_file("game", contents().trim_suffix(waived))

    expect run_command("show game p1") == shown
    expect run_command("reverse game p1").stdout.starts_with("Already reversed.")
    expect run_command("statement game ann").stdout
      == "Event 12: +280, debt from p1\nEvent 13: -280, waived\nann owes 0 coins and holds 0.\n"
  })
}

// Runs a command while the game is partway through one write, of which `seen` bytes show at first.
fn run_during_write(command: Str, seen: Int, stall: Duration) -> CommandResult {
  write_file("game", in_debt)
  game = GameLog.open()
  game.add(news[..seen])
  (run, _) = tasks.all(
    () => run_command(command),
    () => {
      expect tasks.sleep(stall) is :woke
      game.add(news[seen..])
    },
  )
  run
}

test "a line that the game is still writing isn't called damaged" with scenarios {
  with_history(in_debt, () => {
    expect run_during_write("debts game", 20, 50ms)
      == CommandResult { stdout: "ann owes 80 coins and holds 50.\nTotal owed: 80 coins.\n" }
  })
}

const commands: List<Text> = [
  "preview game p1",
  "show game p0",
  "debts game",
  "statement game ann",
  "reverse game p1",
  "collect game ann",
  "waive game ann 30",
]

test "whatever part of the game's write a command sees, it answers for whole lines" with scenarios {
  (command, stall) = (commands[each(0..commands.size)], each(20ms, 900ms))
  with_history(in_debt, () => {
    GameLog.open().add(news)
    expected = run_command(command)
    expect expected.exit_code == 0
    for seen in 0..news.size { expect run_during_write(command, seen, stall) == expected }
  })
}

test "a last line that stays cut short is refused, and so is one that an event then joins"
    with scenarios {
  command = commands[each(0..commands.size)]
  piece = `{"type":"grant","player":"zed","coi`
  with_history(in_debt, () => {
    GameLog.open().add(piece)
    expect run_command(command) == refused_at(5, "must be JSON, but ends too soon")
    expect contents() == in_debt + piece

    GameLog.open().add(news + piece)
    expect run_command(command).stderr.starts_with("unwind: the history's line 5: must be JSON")
    expect run_during_write(command, 20, 2s) == refused_at(5, "must be JSON, but ends too soon")
  })
}

test "a whole last line counts without its newline, and a piece after it is refused"
    with scenarios {
  lines: List<Str> = [
    `{"type":"purchase","purchase":"p1","player":"ann","coins":100}`,
    `{"type":"spend","player":"ann","coins":100}`,
    `{"type":"grant","player":"ann","coins":40}`,
    `{"type":"reversal","purchase":"p1"}`,
  ]

  with_history(in_debt, () => {
    write_file("game", lines.join("\n"))
    expect run_command("reverse game p1").stdout.starts_with("Already reversed.")
    expect run_command("collect game ann") == CommandResult {
      stdout: "Collected. Remove 40 coins from ann.\nann owes 60 coins and holds 0.\n",
    }

    write_file("game", lines.join("\n") + "\n" + `{"type":"grant","player":"zed","coi`)
    expect run_command("statement game ann") == refused_at(5, "must be JSON, but ends too soon")
  })
}
