// Requests, policies and files that the command refuses.
import server/scenarios { CommandResult, read_file, run_command, write_file }
import ./helpers { sword_history, with_history }

table Mistake      | arguments: Str                       | exit_code: u8 | message: Str {
  unknown_purchase | "reverse game p9"                    | 1             | "there's no purchase p9"
  unknown_player   | "reverse game p1 --bad-faith rob"    | 1             | "there's no player rob"
  not_reversed     | "show game p1"                       | 1             | "no purchase p1 has been reversed"
  no_statement     | "statement game rob"                 | 1             | "there's no player rob"
  no_collection    | "collect game rob"                   | 1             | "there's no player rob"
  no_waiver        | "waive game rob 1"                   | 1             | "there's no player rob"
  not_owed         | "waive game ann 1"                   | 1             | "that's more than the 0 coins that ann owes"
  never_owed       | "waive game ann 9223372036854775808" | 1             | "that's more than the 0 coins that ann owes"
  no_debts_file    | "collect nothing ann"                | 2             | "\"nothing\": no such file or folder"
  bad_history      | "reverse broken p1"                  | 1             | "the history's line 5: ann doesn't hold s1"
  bad_policy       | "reverse game p1 --policy typo"      | 1             | "the policy: line 1: gift isn't allowed here. Did you mean gifts?"
  missing_history  | "reverse nothing p1"                 | 2             | "\"nothing\": no such file or folder"
}

test "a mistake is reported, and records nothing" (mistake: Mistake) with scenarios {
  with_history(sword_history, () => {
    write_file("broken", sword_history + `{"type":"consume","player":"ann","item":"s1"}`)
    write_file("typo", `{"gift":"leave"}`)
    expect run_command(mistake.arguments)
      == CommandResult { exit_code: mistake.exit_code, stderr: "unwind: {mistake.message}\n" }
    expect read_file("game") == sword_history and read_file("nothing") is none
  })
}

test "the kinds that are always revoked have to be a list of strings" with scenarios {
  kinds = each(`"Ranked Blade"`, "null", "true", "1", `{}`, "[1]", `["Bow",null]`, `[["Bow"]]`)
  with_history(sword_history, () => {
    write_file("policy", `{"always_revoke_kinds":` + kinds + "}")
    run = run_command("reverse game p1 --policy policy")
    expect run.exit_code == 1 and run.stdout.is_empty()
    expect run.stderr.starts_with("unwind: the policy: ")
    expect run.stderr.contains("always_revoke_kinds") and read_file("game") == sword_history
  })
}
