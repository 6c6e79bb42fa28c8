// These tests run the real main on a simulated machine.
import file_details
import json
import random
import server/scenarios {
  CommandResult, check_all_or_nothing, check_concurrent, read_file, run_command, start_command,
  write_file,
}
import sim
import unix { FileControl }
import ./games { play }

const history = """
  \{"type":"purchase","purchase":"p1","player":"ann","coins":60}
  \{"type":"purchase","purchase":"p2","player":"ann","coins":40}
  \{"type":"buy","player":"ann","item":"s1","kind":"Sword","coins":100}
  \{"type":"gift","from":"ann","to":"bob","items":["s1"]}

  """

const explanation = """
  Purchase p1 gave ann 60 coins.

  Where the coins went
    Event 1: ann bought 60 coins.
    Event 3: ann bought Sword (s1) for 100 coins.
    Event 4: ann gave Sword (s1) to bob.

  What to do
    Remove Sword (s1) from bob. The purchase paid 60 coins toward it.
      Give bob back 40 coins.

  The account
    0 removed + 60 revoked + 0 debt + 0 written off = 60 coins

  """

fn with_tool(scene: fn()) {
  files: [(Str, [u8])] = [("game", history), ("lenient", `{"gifts":"leave"}`)]
  scenarios.run(main, autostart: false, files: files, scene)
}

test "a preview prints the plan, and leaves the history alone" with scenarios {
  with_tool(() => {
    expect run_command("preview game p1") == CommandResult {
      stdout: "Preview only. Nothing has been recorded, so don't act on this plan.\n\n{explanation}",
    }

    expect read_file("game") == history
  })
}

test "a purchase is reversed once, and its plan can be shown again" with scenarios {
  with_tool(() => {
    expect run_command("reverse game p1")
      == CommandResult { stdout: "Reversed. Carry out this plan.\n\n{explanation}" }
    recorded = read_file("game")
    expect run_command("reverse game p1 --bad-faith bob") == CommandResult {
      stdout: "Already reversed. Nothing more is taken. Use show to see the earlier plan.\n",
    }

    expect run_command("reverse game p1 --json").stdout
      == "\{\n  \"status\": \"already_reversed\"\n}\n"
    expect read_file("game") == recorded

    expect run_command("reverse game p2").stdout.contains("Remove 40 coins from bob.")
    expect run_command("show game p1") == CommandResult {
      stdout: "This is the plan of an earlier reversal. Don't carry it out twice.\n\n{explanation}",
    }
  })
}

test "the policy and the accomplices are used, and are kept with the reversal" with scenarios {
  with_tool(() => {
    expect run_command("reverse game p1 --policy lenient").stdout.contains("a debt of 60 coins")
    expect run_command("reverse game p2 --policy lenient --bad-faith bob").stdout
      .contains("40 revoked")
    expect run_command("show game p1").stdout.contains("a debt of 60 coins")
    expect run_command("show game p2").stdout.contains("40 revoked")
  })
}

test "JSON has the whole plan" with scenarios {
  with_tool(() => {
    report = json.parse(run_command("reverse game p1 --json").stdout)
    expect report.at("status").text() == "reversed"
    expect report.at("explanation").text() == explanation
    plan = report.at("plan")
    expect plan.at("totals").at("value_revoked").int() == 60
    expect plan.at("revocations").item(0).at("player").text() == "bob"
    expect plan.at("revocations").item(0).at("coins_refunded").int() == 40
  })
}

fn report_from(command: Str) -> Report {
  json.decode_strict<Report>(run_command("{command} --json").stdout)
}

test "as a history grows, each plan is shown as it was given" with scenarios {
  game = play(each(u64(1), 2, 3), 250)
  expect game.plans.size >= 8
  with_tool(() => {
    write_file("game", "")
    var given = 0
    for event in game.ledger.events {
      :reversal(reversal) = event else {
        write_file("game", with_event(read_file("game") else panic("it was written"), event))
        continue
      }

      write_file("policy", json.encode(reversal.policy))
      names = reversal.bad_faith.map(player => " --bad-faith {player}").join("")
      command = "reverse game {reversal.purchase} --policy policy{names}"
      expect report_from(command) == Report {
        status: :reversed,
        plan: game.plans[given],
        explanation: game.explanations[given],
      }

      given += 1
    }

    for at, plan in game.plans {
      expect report_from("show game {plan.purchase}")
        == Report { status: :earlier, plan, explanation: game.explanations[at] }
    }
  })
}

table Mistake      | arguments: Str                    | exit_code: u8 | message: Str {
  unknown_purchase | "reverse game p9"                 | 1             | "there's no purchase p9"
  unknown_player   | "reverse game p1 --bad-faith rob" | 1             | "there's no player rob"
  not_reversed     | "show game p1"                    | 1             | "no purchase p1 has been reversed"
  bad_history      | "reverse broken p1"               | 1             | "the history's line 5: ann doesn't hold s1"
  bad_policy       | "reverse game p1 --policy typo"   | 1             | "the policy: line 1: gift isn't allowed here. Did you mean gifts?"
  missing_history  | "reverse nothing p1"              | 2             | "\"nothing\": no such file or folder"
}

test "a mistake is reported, and records nothing" (mistake: Mistake) with scenarios {
  with_tool(() => {
    write_file("broken", history + `{"type":"consume","player":"ann","item":"s1"}`)
    write_file("typo", `{"gift":"leave"}`)
    expect run_command(mistake.arguments)
      == CommandResult { exit_code: mistake.exit_code, stderr: "unwind: {mistake.message}\n" }
    expect read_file("game") == history and read_file("nothing") is none
  })
}

test "a history with a hard link is refused, or its other name could reverse it again"
    with scenarios {
  with_tool(() => {
    file_details.make_hard_link("game", "other")
    expect run_command("reverse game p1") == CommandResult {
      exit_code: 2,
      stderr: "unwind: the history has a hard link, which wouldn't get the reversal. Use a symbolic link\n",
    }

    expect read_file("game") == history
    expect run_command("preview other p1").stdout.ends_with(explanation)
  })
}

// A way to give a file one more name.
type Alias = spelling | symbolic_link | linked_folder | hard_link
type Aliases = List<Alias> where it.size <= 3

// Returns the history's names. Each alias is of the name before it.
fn make_names(aliases: Aliases) -> List<Text> {
  var names: List<Text> = ["game"]
  for at, alias in aliases {
    known = system.any_path(names[at])
    match alias {
      :spelling => names.push("./{names[at]}")
      :symbolic_link => {
        file_details.make_symlink(known, "./link{at}")
        names.push("link{at}")
      }
      :linked_folder => {
        file_details.make_symlink(".", "./link{at}")
        names.push("link{at}/{names[at]}")
      }
      :hard_link => {
        file_details.make_hard_link(known, "./link{at}")
        names.push("link{at}")
      }
    }
  }

  names
}

test "by whatever names a history is reached, a purchase is reversed once for all" (
  aliases: Aliases,
  seed: u64,
) with scenarios {
  with_tool(() => {
    var names = make_names(aliases), rng = random.new(seed), plans_given = 0
    rng.shuffle(edit names)
    for name in names {
      if run_command("reverse {name} p1").stdout.starts_with("Reversed.") { plans_given += 1 }
      for other in names {
        expect run_command("show {other} p1").stdout.ends_with(explanation) == (plans_given > 0)
      }
    }

    expect plans_given == 1 or (plans_given == 0 and aliases.has(:hard_link))
  })
}

test "a plan whose output is lost can still be shown" with scenarios {
  with_tool(() => {
    process = start_command("reverse game p1")
    process.close_output()
    expect process.wait_for_exit(1m) == 3
    expect run_command("show game p1").stdout.ends_with(explanation)
  })
}

test "two commands at once act as if one ran after the other" with scenarios {
  second = each("reverse game p1", "reverse game p2", "preview game p2")
  with_tool(() => check_concurrent("reverse game p1", second))
}

test "whatever fails, a reversal is recorded whole or not at all" with scenarios {
  with_tool(() => check_all_or_nothing("reverse game p1"))
}

// A game, which keeps the history "live" open for appending.
data GameLog { handle: system.OpenFile }

fn GameLog.open() -> GameLog {
  :ok(handle) = FileControl.open_append(:path("live"), 0o644) else panic("the disk is working")
  GameLog { handle }
}

fn GameLog.add(self, text: Str) { expect FileControl.append(@handle, text) is :done }

// The lines of that history, apart from reversals and blank ones.
fn logged_events() -> List<Text> {
  contents = read_file("live") else panic("the game made it")
  contents.lines()
    .filter(line => not line.is_blank() and not line.contains("reversal"))
    .map(line => Text(line))
}

const bought = `{"type":"purchase","purchase":"p1","player":"ann","coins":100}`
const granted = `{"type":"grant","player":"ann","coins":50}`

// More file operations than any command makes.
const most_operations = 40

// What the game may log during a reversal of p1, and the debt if that comes first.
table News    | line: Str                                     | debt: Int {
  unrelated   | `{"type":"grant","player":"bob","coins":5}`   | 0
  small_spend | `{"type":"spend","player":"ann","coins":30}`  | 30
  large_spend | `{"type":"spend","player":"ann","coins":120}` | 100
  gift        | `{"type":"gift","from":"ann","to":"bob","coins":100}` | 0
}

test "whenever the game adds an event, it stays, and any plan agrees with the history"
    with scenarios {
  (news, operation) = (each(News.all), each(1..=most_operations))
  with_tool(() => {
    game = GameLog.open()
    game.add("{bought}\n{granted}\n")
    (run, added) = sim.pause_at_file_operation(
      operation,
      1m,
      () => run_command("reverse live p1 --json"),
      _ => game.add("{news.line}\n"),
    )

    if operation == most_operations { expect added is none }
    if added is none { return }
    game.add("{granted}\n")
    expect logged_events() == [bought, granted, news.line, granted]

    if run.exit_code != 0 {
      expect run.exit_code == 2 and run.stdout.is_empty()
      retry = report_from("reverse live p1")
      expect retry.status is :reversed and retry.plan?.totals.debt == news.debt
      return
    }

    report = json.decode_strict<Report>(run.stdout)
    expect report.status is :reversed
    expect report_from("show live p1") == Report { ..report, status: :earlier }
  })
}
