// What the command's tests share. They run the real main on a simulated machine, where the history
// is the file "game".
import json
import system
import unix { FileControl }
import server/scenarios { CommandResult, read_file, run_command, write_file }
import ../histories { run_up }
import ../main { with_files }
import ../reports { Report, Status }

pub const sword_history = """
  \{"type":"purchase","purchase":"p1","player":"ann","coins":60}
  \{"type":"purchase","purchase":"p2","player":"ann","coins":40}
  \{"type":"buy","player":"ann","item":"s1","kind":"Sword","coins":100}
  \{"type":"gift","from":"ann","to":"bob","items":["s1"]}

  """

// The words of p1's plan in that history.
pub const sword_explanation = """
  Purchase p1 gave ann 60 coins.

  Where the coins went
    Event 1: ann bought 60 coins.
    Event 3: ann bought Sword (s1) for 100 coins.
    Event 4: ann gave Sword (s1) to bob.

  What to do
    Remove Sword (s1) from bob. The purchase paid 60 coins toward it.
      Give bob back 40 coins.

  The account
    0 removed + 60 revoked + 0 debt + 0 written off = 60 coins

  """

// Ann owes 80 coins, and holds the 50 of p1.
pub const in_debt = """
  \{"type":"purchase","purchase":"p0","player":"ann","coins":80}
  \{"type":"spend","player":"ann","coins":80}
  \{"type":"reversal","purchase":"p0"}
  \{"type":"purchase","purchase":"p1","player":"ann","coins":50}

  """

pub const bought = `{"type":"purchase","purchase":"p1","player":"ann","coins":100}`
pub const granted = `{"type":"grant","player":"ann","coins":50}`
pub const spent = `{"type":"spend","player":"ann","coins":30}`

// An event that can follow any history. Unlike those above, it has its newline.
pub const bystander_line = `{"type":"grant","player":"zed","coins":1}` + "\n"

// The player spends a purchase, which is then reversed. That's three lines.
pub fn debt_lines(player: Str, id: Str, coins: Int) -> List<Text> {
  run_up(player, id, coins).map(event => json.encode(event))
}

pub fn with_history(history: Str, scene: fn()) {
  with_files([("game", history), ("lenient", `{"gifts":"leave"}`)], scene)
}

pub fn contents() -> Text { read_file("game") else panic("the scene began with it") }

// A game, which keeps the history open for appending.
pub data GameLog { handle: system.OpenFile }

pub fn GameLog.open() -> GameLog {
  :ok(handle) = FileControl.open_append(:path("game"), 0o644) else panic("the disk is working")
  GameLog { handle }
}

pub fn GameLog.add(self, text: Str) { expect FileControl.append(@handle, text) is :done }

// Runs a command on a history of these lines.
pub fn run_on(lines: [Str], command: Str) -> CommandResult {
  write_file("game", lines.map(line => "{line}\n").join(""))
  run_command(command)
}

pub fn report_from(command: Str) -> Report {
  json.decode_strict<Report>(run_command("{command} --json").stdout)
}

// What a command prints with --json, on one line.
pub fn json_from(command: Str) -> Text { json.parse(run_command("{command} --json").stdout).json() }

pub fn printed(status: Status, words: Str) -> CommandResult {
  CommandResult { stdout: "{status.headline}\n\n{words}" }
}

pub fn refused_at(line: Int, problem: Str) -> CommandResult {
  CommandResult { exit_code: 1, stderr: "unwind: the history's line {line}: {problem}\n" }
}
