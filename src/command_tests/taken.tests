// A reversal's line says what it took, and a history that no longer gives that is refused.
import json
import server/scenarios { run_command, write_file }
import ./helpers {
  bought, contents, debt_lines, json_from, printed, refused_at, run_on, spent, sword_history,
  with_history,
}

test "the line that's added has what was taken, as --json prints it" with scenarios {
  with_history(sword_history, () => {
    plan = json.parse(run_command("reverse game p1 --json").stdout).at("plan")
    added = contents().lines()[4]
    taken = json.parse(added).at("taken")
    for field in ["totals", "removals", "revocations"] {
      expect taken.at(field).equals(plan.at(field))
    }
  })
}

test "a plan that reopens nothing is written without that list, and with its other empty ones"
    with scenarios {
  with_history(sword_history, () => {
    plan = json_from("reverse game p1")
    for written in [plan, contents()] {
      expect not written.contains("reopened")
      expect written.contains(`"removals":[]`) and written.contains(`"returned":[]`)
    }

    expect plan.contains(`"bad_faith":[]`) and plan.contains(`"shortfalls":[]`)
  })
}

test "an event that's put above a reversal can't rewrite what was taken" with scenarios {
  with_history("", () => {
    write_file("game", "{bought}\n")
    expect run_command("reverse game p1").stdout.contains("Remove 100 coins from ann.")
    recorded = contents()
    write_file("game", recorded.replace(bought, "{bought}\n{spent}"))

    shown = run_command("show game p1")
    expect shown.exit_code == 1 and shown.stdout.is_empty()
    expect shown.stderr.contains("line 3") and shown.stderr.contains("no longer matches")
  })
}

const mismatch = "what the reversal of p1 took no longer matches the events before it"

test "a reversal that took other coins than the events give is refused" with scenarios {
  lines: List<Str> = [
    bought,
    spent,
    `{"type":"reversal","purchase":"p1","taken":{"totals":{"coins_removed":100,"value_revoked":0,"debt":0,"written_off":0},"removals":[{"player":"ann","coins":100}],"revocations":[]}}`,
  ]

  with_history("", () => {
    expect run_on(lines, "show game p1") == refused_at(3, mismatch)
  })
}

test "a reversal whose item had been given away is refused" with scenarios {
  lines: List<Str> = [
    bought,
    `{"type":"buy","player":"ann","item":"s1","kind":"Sword","coins":60}`,
    `{"type":"gift","from":"ann","to":"bob","items":["s1"]}`,
    `{"type":"reversal","purchase":"p1","taken":{"totals":{"coins_removed":40,"value_revoked":60,"debt":0,"written_off":0},"removals":[{"player":"ann","coins":40}],"revocations":[{"player":"ann","item":"s1","kind":"Sword","value_revoked":60,"coins_refunded":0,"returned":[]}]}}`,
    `{"type":"purchase","purchase":"p2","player":"cy","coins":10}`,
  ]

  with_history("", () => {
    expect run_on(lines, "reverse game p2") == refused_at(4, mismatch)
  })
}

test "an event that changes only the trail is accepted, and a repeated reversal is ignored"
    with scenarios {
  lines: List<Str> = [
    `{"type":"grant","player":"cy","coins":5}`,
    bought,
    `{"type":"buy","player":"ann","item":"s1","kind":"Sword","coins":60}`,
    `{"type":"reversal","purchase":"p1","taken":{"totals":{"coins_removed":40,"value_revoked":60,"debt":0,"written_off":0},"removals":[{"player":"ann","coins":40}],"revocations":[{"player":"ann","item":"s1","kind":"Sword","value_revoked":60,"coins_refunded":0,"returned":[]}]}}`,
    `{"type":"reversal","purchase":"p1","taken":{"totals":{"coins_removed":100,"value_revoked":0,"debt":0,"written_off":0},"removals":[{"player":"ann","coins":100}],"revocations":[]}}`,
  ]

  words = """
    Purchase p1 gave ann 100 coins.

    Where the coins went
      Event 2: ann bought 100 coins.
      Event 3: ann bought Sword (s1) for 60 coins.

    What to do
      Remove 40 coins from ann.
      Remove Sword (s1) from ann. The purchase paid 60 coins toward it.

    The account
      40 removed + 60 revoked + 0 debt + 0 written off = 100 coins

    """

  with_history("", () => {
    expect run_on(lines, "show game p1") == printed(:earlier, words)
  })
}

test "a reversal that doesn't say what it took is worked out from the events" with scenarios {
  lines: List<Str> = [bought, spent, `{"type":"reversal","purchase":"p1"}`]

  words = """
    Purchase p1 gave ann 100 coins.

    Where the coins went
      Event 1: ann bought 100 coins.
      Event 2: ann spent 30 coins.

    What to do
      Remove 70 coins from ann.
      Record a debt of 30 coins for ann.

    What isn't taken back
      30 coins: ann spent this on something that can't be taken back.

    The account
      70 removed + 0 revoked + 30 debt + 0 written off = 100 coins

    """

  with_history("", () => {
    expect run_on(lines, "show game p1") == printed(:earlier, words)
  })
}

test "the order of what was taken doesn't matter" with scenarios {
  lines: List<Str> = [
    bought,
    `{"type":"gift","from":"ann","to":"bob","coins":30}`,
    `{"type":"reversal","purchase":"p1","taken":{"totals":{"coins_removed":100,"value_revoked":0,"debt":0,"written_off":0},"removals":[{"player":"bob","coins":30},{"player":"ann","coins":70}],"revocations":[]}}`,
    `{"type":"purchase","purchase":"p2","player":"cy","coins":10}`,
  ]

  words = """
    Purchase p2 gave cy 10 coins.

    Where the coins went
      Event 4: cy bought 10 coins.

    What to do
      Remove 10 coins from cy.

    The account
      10 removed + 0 revoked + 0 debt + 0 written off = 10 coins

    """

  with_history("", () => {
    expect run_on(lines, "preview game p2") == printed(:preview, words)
  })
}

test "what was reopened is in the plan and its line by name, and is checked in any order"
    with scenarios {
  lines = debt_lines("bob", "b", 9) + debt_lines("ann", "a", 9) + [
    bought,
    `{"type":"gift","from":"ann","to":"bob","coins":5}`,
    `{"type":"repayment","player":"bob","coins":5}`,
    `{"type":"repayment","player":"ann","coins":1}`,
  ]

  (ann, bob) = (`{"player":"ann","coins":1}`, `{"player":"bob","coins":5}`)
  reopened = `,"reopened":` + "[{ann},{bob}]"
  with_history("", () => {
    write_file("game", lines.join("\n"))
    expect json_from("reverse game p1").contains(reopened)
    recorded = contents()
    write_file("game", recorded.replace("{ann},{bob}", "{bob},{ann}"))
    expect run_command("show game p1").stdout.contains("  Reopen 1 coin of ann's debt, which")

    for changed in [recorded.replace(reopened, ""), recorded.replace(bob, ann)] {
      write_file("game", changed)
      expect run_command("show game p1") == refused_at(11, mismatch)
    }
  })
}
