// The command's tests are in command_tests/, by topic. They reach main, which is private, from
// here.
import server/scenarios

// Runs a scene on a machine that has these files, and whose `run_command` runs main.
pub fn with_files(files: [(Str, [u8])], scene: fn()) {
  scenarios.run(main, autostart: false, files: files, scene)
}
