// These tests run the real main on a history that a game is adding to.
import server/scenarios { CommandResult, main_host, read_file, run_command, write_file }

// Ann owes 80 coins, and holds the 50 of p1.
const start = """
  \{"type":"purchase","purchase":"p0","player":"ann","coins":80}
  \{"type":"spend","player":"ann","coins":80}
  \{"type":"reversal","purchase":"p0"}
  \{"type":"purchase","purchase":"p1","player":"ann","coins":50}

  """

const news = `{"type":"grant","player":"zed","coins":1}` + "\n"

fn with_history(scene: fn()) {
  files: [(Str, [u8])] = [("live", start)]
  scenarios.run(main, autostart: false, files: files, scene)
}

fn contents() -> Text { read_file("live") else panic("the scene began with it") }

fn game_adds(text: Str) { write_file("live", contents() + text) }

// Returns the line that a command adds to `start`.
fn line_from(command: Str) -> Text {
  write_file("live", start)
  expect run_command(command).exit_code == 0
  line: Text = contents().trim_prefix(start)
  write_file("live", start)
  line
}

// Runs a command on a disk that has room for only so many more bytes.
fn run_with_room(command: Str, bytes: Int) -> CommandResult {
  main_host().edit_disk(disk => { disk.free_bytes = bytes })
  run = run_command(command)
  main_host().edit_disk(disk => { disk.free_bytes = 1_000_000 })
  run
}

test "a line that lost only its newline counts, and the next run ends it" with scenarios {
  (command, again) = each(
    (
      "reverse live p1",
      "Already reversed. Nothing more is taken. Use show to see the earlier plan.\n",
    ),
    ("collect live ann", "Nothing to collect.\nann owes 30 coins and holds 0.\n"),
  )
  with_history(() => {
    line = line_from(command)
    expect run_with_room(command, line.size - 1) is CommandResult { exit_code: 2, stdout: "", .. }
    expect contents() == start + line[..line.size - 1]

    expect run_command(command) == CommandResult { stdout: again }
    game_adds(news)
    expect run_command(command) == CommandResult { stdout: again }
    expect contents() == start + line + news
  })
}
