// These tests run the real main on a history that a game is adding to.
import tasks
import server/scenarios { CommandResult, run_command, write_file }
import ./command_tests/helpers {
  GameLog, bystander_line, contents, in_debt, refused_at, with_history,
}

const example: [u8] = embed "../example/game.jsonl"

test "a late use of a revoked item or ingredient names the reversal that took it" with scenarios {
  lines: List<Str> = [
    `{"type":"purchase","purchase":"p1","player":"ann","coins":50}`,
    `{"type":"buy","player":"ann","item":"c1","kind":"Cape","coins":50}`,
    `{"type":"purchase","purchase":"p2","player":"ann","coins":80}`,
    `{"type":"buy","player":"ann","item":"s1","kind":"Sword","coins":80}`,
    `{"type":"craft","player":"ann","item":"f1","kind":"Flame Sword","ingredients":["s1"],"coins":0}`,
    `{"type":"purchase","purchase":"p3","player":"ann","coins":5}`,
    `{"type":"reversal","purchase":"p1"}`,
    `{"type":"reversal","purchase":"p2"}`,
    `{"type":"reversal","purchase":"p3"}`,
    `{"type":"gift","from":"ann","to":"bob","items":["s1"]}`,
  ]

  with_history(in_debt, () => {
    write_file("game", example)
    expect run_command("reverse game p1").exit_code == 0
    GameLog.open().add(`{"type":"consume","player":"bob","item":"f1"}` + "\n")
    expect run_command("debts game")
      == refused_at(13, "bob doesn't hold f1, which the reversal of p1 revoked")

    write_file("game", lines.join("\n"))
    expect run_command("show game p1")
      == refused_at(10, "ann doesn't hold s1, which the reversal of p2 revoked")
  })
}

test "README.md's repairs of a late item, spend and waiver leave the plan as it was given"
    with scenarios {
  used = `{"type":"consume","player":"bob","item":"f1"}`
  spent = `{"type":"spend","player":"ann","coins":120}`
  waived = `{"type":"waiver","player":"ann","coins":280}` + "\n"
  with_history(in_debt, () => {
    write_file("game", example)
    expect run_command("reverse game p1").exit_code == 0
    expect run_command("waive game ann 280").exit_code == 0
    shown = run_command("show game p1")
    GameLog.open().add("{used}\n{spent}\n{waived}")

    expect run_command("debts game")
      == refused_at(14, "bob doesn't hold f1, which the reversal of p1 revoked")
    loot = `{"type":"buy","player":"bob","item":"f1-late","kind":"Flame Sword","coins":0}`
    write_file("game", contents().replace(used, "{loot}\n{used.replace("f1", "f1-late")}"))

    expect run_command("debts game") == refused_at(16, "ann needs 120 coins, but has 0")
    granted = `{"type":"grant","player":"ann","coins":120}`
    write_file("game", contents().replace(spent, "{granted}\n{spent}"))

    expect run_command("debts game") == refused_at(18, "that's more than the 0 coins that ann owes")
    write_file("game", contents().trim_suffix(waived))

    expect run_command("show game p1") == shown
    expect run_command("reverse game p1").stdout.starts_with("Already reversed.")
    expect run_command("statement game ann").stdout
      == "Event 12: +280, debt from p1\nEvent 13: -280, waived\nann owes 0 coins and holds 0.\n"
  })
}

// Runs a command while the game is partway through one write, of which `seen` bytes show at first.
fn run_during_write(command: Str, seen: Int, stall: Duration) -> CommandResult {
  write_file("game", in_debt)
  game = GameLog.open()
  game.add(bystander_line[..seen])
  (run, _) = tasks.all(
    () => run_command(command),
    () => {
      expect tasks.sleep(stall) is :woke
      game.add(bystander_line[seen..])
    },
  )
  run
}

test "a line that the game is still writing isn't called damaged" with scenarios {
  with_history(in_debt, () => {
    expect run_during_write("debts game", 20, 50ms)
      == CommandResult { stdout: "ann owes 80 coins and holds 50.\nTotal owed: 80 coins.\n" }
  })
}

const commands: List<Text> = [
  "preview game p1",
  "show game p0",
  "debts game",
  "statement game ann",
  "reverse game p1",
  "collect game ann",
  "waive game ann 30",
]

test "whatever part of the game's write a command sees, it answers for whole lines" with scenarios {
  (command, stall) = (commands[each(0..commands.size)], each(20ms, 900ms))
  with_history(in_debt, () => {
    GameLog.open().add(bystander_line)
    expected = run_command(command)
    expect expected.exit_code == 0
    for seen in 0..bystander_line.size { expect run_during_write(command, seen, stall) == expected }
  })
}

test "a last line that stays cut short is refused, and so is one that an event then joins"
    with scenarios {
  command = commands[each(0..commands.size)]
  piece = `{"type":"grant","player":"zed","coi`
  with_history(in_debt, () => {
    GameLog.open().add(piece)
    expect run_command(command) == refused_at(5, "must be JSON, but ends too soon")
    expect contents() == in_debt + piece

    GameLog.open().add(bystander_line + piece)
    expect run_command(command).stderr.starts_with("unwind: the history's line 5: must be JSON")
    expect run_during_write(command, 20, 2s) == refused_at(5, "must be JSON, but ends too soon")
  })
}
