// The game logs a use of something that a run has already taken. src/late_events.tests tries the
// repairs on random games.
import server/scenarios { run_command, write_file }
import ./helpers { GameLog, contents, in_debt, refused_at, with_history }

const example: [u8] = embed "../../example/game.jsonl"

test "a late use of a revoked item or ingredient names the reversal that took it" with scenarios {
  lines: List<Str> = [
    `{"type":"purchase","purchase":"p1","player":"ann","coins":50}`,
    `{"type":"buy","player":"ann","item":"c1","kind":"Cape","coins":50}`,
    `{"type":"purchase","purchase":"p2","player":"ann","coins":80}`,
    `{"type":"buy","player":"ann","item":"s1","kind":"Sword","coins":80}`,
    `{"type":"craft","player":"ann","item":"f1","kind":"Flame Sword","ingredients":["s1"],"coins":0}`,
    `{"type":"purchase","purchase":"p3","player":"ann","coins":5}`,
    `{"type":"reversal","purchase":"p1"}`,
    `{"type":"reversal","purchase":"p2"}`,
    `{"type":"reversal","purchase":"p3"}`,
    `{"type":"gift","from":"ann","to":"bob","items":["s1"]}`,
  ]

  with_history(in_debt, () => {
    write_file("game", example)
    expect run_command("reverse game p1").exit_code == 0
    GameLog.open().add(`{"type":"consume","player":"bob","item":"f1"}` + "\n")
    expect run_command("debts game")
      == refused_at(13, "bob doesn't hold f1, which the reversal of p1 revoked")

    write_file("game", lines.join("\n"))
    expect run_command("show game p1")
      == refused_at(10, "ann doesn't hold s1, which the reversal of p2 revoked")
  })
}

test "the documented repairs of a late item, spend and waiver leave the plan as it was given"
    with scenarios {
  used = `{"type":"consume","player":"bob","item":"f1"}`
  spent = `{"type":"spend","player":"ann","coins":120}`
  waived = `{"type":"waiver","player":"ann","coins":280}` + "\n"
  with_history(in_debt, () => {
    write_file("game", example)
    expect run_command("reverse game p1").exit_code == 0
    expect run_command("waive game ann 280").exit_code == 0
    shown = run_command("show game p1")
    GameLog.open().add("{used}\n{spent}\n{waived}")

    expect run_command("debts game")
      == refused_at(14, "bob doesn't hold f1, which the reversal of p1 revoked")
    loot = `{"type":"buy","player":"bob","item":"f1-late","kind":"Flame Sword","coins":0}`
    write_file("game", contents().replace(used, "{loot}\n{used.replace("f1", "f1-late")}"))

    expect run_command("debts game") == refused_at(16, "ann needs 120 coins, but has 0")
    granted = `{"type":"grant","player":"ann","coins":120}`
    write_file("game", contents().replace(spent, "{granted}\n{spent}"))

    expect run_command("debts game") == refused_at(18, "that's more than the 0 coins that ann owes")
    write_file("game", contents().trim_suffix(waived))

    expect run_command("show game p1") == shown
    expect run_command("reverse game p1").stdout.starts_with("Already reversed.")
    expect run_command("statement game ann").stdout
      == "Event 12: +280, debt from p1\nEvent 13: -280, waived\nann owes 0 coins and holds 0.\n"
  })
}
