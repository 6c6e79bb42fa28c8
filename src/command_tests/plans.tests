// What `preview`, `reverse` and `show` print and record.
import json
import server/scenarios { CommandResult, read_file, run_command, write_file }
import ../games { play }
import ../history_files { line_after }
import ../reports { Report }
import ./helpers {
  bought, contents, granted, printed, report_from, run_on, sword_explanation, sword_history,
  with_history,
}

test "a preview prints the plan, and leaves the history alone" with scenarios {
  with_history(sword_history, () => {
    expect run_command("preview game p1") == CommandResult {
      stdout: "Preview only. Nothing has been recorded, so don't act on this plan.\n\n{sword_explanation}",
    }

    expect read_file("game") == sword_history
  })
}

test "a purchase is reversed once, and its plan can be shown again" with scenarios {
  with_history(sword_history, () => {
    expect run_command("reverse game p1")
      == CommandResult { stdout: "Reversed. Carry out this plan.\n\n{sword_explanation}" }
    recorded = read_file("game")
    expect run_command("reverse game p1 --bad-faith bob") == CommandResult {
      stdout: "Already reversed. Nothing more is taken. Use show to see the earlier plan.\n",
    }

    expect run_command("reverse game p1 --json").stdout
      == "\{\n  \"status\": \"already_reversed\"\n}\n"
    expect read_file("game") == recorded

    expect run_command("reverse game p2").stdout.contains("Remove 40 coins from bob.")
    expect run_command("show game p1") == CommandResult {
      stdout: "This is the plan of an earlier reversal. Don't carry it out twice.\n\n{sword_explanation}",
    }
  })
}

test "the policy and the accomplices are used, and are kept with the reversal" with scenarios {
  with_history(sword_history, () => {
    expect run_command("reverse game p1 --policy lenient").stdout.contains("a debt of 60 coins")
    expect run_command("reverse game p2 --policy lenient --bad-faith bob").stdout
      .contains("40 revoked")
    expect run_command("show game p1").stdout.contains("a debt of 60 coins")
    expect run_command("show game p2").stdout.contains("40 revoked")
  })
}

test "JSON has the whole plan" with scenarios {
  with_history(sword_history, () => {
    report = json.parse(run_command("reverse game p1 --json").stdout)
    expect report.at("status").text() == "reversed"
    expect report.at("explanation").text() == sword_explanation
    plan = report.at("plan")
    expect plan.at("totals").at("value_revoked").int() == 60
    expect plan.at("revocations").item(0).at("player").text() == "bob"
    expect plan.at("revocations").item(0).at("coins_refunded").int() == 40
  })
}

test "as a history grows, each plan is shown as it was given" with scenarios {
  game = play(each(u64(1), 2, 3), 400)
  expect game.plans.size >= 8
  with_history("", () => {
    var given = 0
    for event in game.ledger.events {
      :reversal(reversal) = event else {
        so_far = contents()
        write_file("game", concat([so_far, line_after(so_far, event)]))
        continue
      }

      write_file("policy", json.encode(reversal.policy))
      names = reversal.bad_faith.map(player => " --bad-faith {player}").join("")
      command = "reverse game {reversal.purchase} --policy policy{names}"
      expect report_from(command) == Report {
        status: :reversed,
        plan: game.plans[given],
        explanation: game.explanations[given],
      }

      given += 1
    }

    for at, plan in game.plans {
      expect report_from("show game {plan.purchase}")
        == Report { status: :earlier, plan, explanation: game.explanations[at] }
    }
  })
}

test "coins that a trader got in good faith stay out of reach among others that circulate"
    with scenarios {
  lines: List<Str> = [
    bought,
    granted,
    `{"type":"buy","player":"bob","item":"k1","kind":"Stick","coins":0}`,
    `{"type":"trade","first":{"player":"ann","coins":30},"second":{"player":"bob","items":["k1"]}}`,
    `{"type":"gift","from":"ann","to":"bob","coins":40}`,
    `{"type":"gift","from":"bob","to":"ann","coins":20}`,
    `{"type":"gift","from":"bob","to":"ann","coins":50}`,
    `{"type":"gift","from":"ann","to":"bob","coins":60}`,
    `{"type":"gift","from":"bob","to":"ann","coins":60}`,
  ]

  words = """
    Purchase p1 gave ann 100 coins.

    Where the coins went
      Event 1: ann bought 100 coins.
      Event 4: ann traded 30 coins to bob for Stick (k1).
      Event 5: ann gave 40 coins to bob.
      Event 7: bob gave 50 coins to ann.
      Event 8: ann gave 60 coins to bob.
      Event 9: bob gave 60 coins to ann.

    What to do
      Remove 70 coins from ann.
      Record a debt of 30 coins for ann.

    What isn't taken back
      30 coins: this value passed to bob, who traded in good faith.

    The account
      70 removed + 0 revoked + 30 debt + 0 written off = 100 coins

    """

  with_history("", () => {
    expect run_on(lines, "reverse game p1") == printed(:reversed, words)
    expect run_command("show game p1") == printed(:earlier, words)
  })
}

test "the trail of a deep ingredient has each upgrade, sale and gift" with scenarios {
  lines: List<Str> = [
    `{"type":"purchase","purchase":"p1","player":"ann","coins":10}`,
    `{"type":"craft","player":"ann","item":"i1","kind":"Sword","ingredients":[],"coins":10}`,
    `{"type":"purchase","purchase":"p2","player":"ann","coins":10}`,
    `{"type":"craft","player":"ann","item":"i2","kind":"Sword","ingredients":["i1"],"coins":10}`,
    `{"type":"purchase","purchase":"p3","player":"ann","coins":10}`,
    `{"type":"craft","player":"ann","item":"i3","kind":"Sword","ingredients":["i2"],"coins":10}`,
    `{"type":"grant","player":"bob","coins":30}`,
    `{"type":"trade","first":{"player":"ann","items":["i3"]},"second":{"player":"bob","coins":30}}`,
    `{"type":"trade","first":{"player":"bob","items":["i3"]},"second":{"player":"ann","coins":30}}`,
    `{"type":"trade","first":{"player":"ann","items":["i3"]},"second":{"player":"bob","coins":30}}`,
    `{"type":"trade","first":{"player":"bob","items":["i3"]},"second":{"player":"ann","coins":30}}`,
    `{"type":"gift","from":"ann","to":"cy","items":["i3"]}`,
    `{"type":"reversal","purchase":"p1","policy":{"min_percent":50}}`,
    `{"type":"reversal","purchase":"p2"}`,
    `{"type":"reversal","purchase":"p3"}`,
  ]

  words = """
    Purchase p1 gave ann 10 coins.

    Where the coins went
      Event 1: ann bought 10 coins.
      Event 2: ann crafted Sword (i1) from 10 coins.
      Event 4: ann crafted Sword (i2) from Sword (i1) and 10 coins.
      Event 6: ann crafted Sword (i3) from Sword (i2) and 10 coins.
      Event 8: ann traded Sword (i3) to bob for 30 coins.
      Event 9: bob traded Sword (i3) to ann for 30 coins.
      Event 10: ann traded Sword (i3) to bob for 30 coins.
      Event 11: bob traded Sword (i3) to ann for 30 coins.
      Event 12: ann gave Sword (i3) to cy.

    What to do
      Record a debt of 10 coins for ann.

    What isn't taken back
      10 coins in Sword (i3): cy keeps the item, as this is too small a share of its value.

    The account
      0 removed + 0 revoked + 10 debt + 0 written off = 10 coins

    """

  with_history("", () => {
    expect run_on(lines, "show game p1") == printed(:earlier, words)
  })
}

test "coins are followed through sales back and forth at changing prices" with scenarios {
  lines: List<Str> = [
    `{"type":"purchase","purchase":"p1","player":"ann","coins":200}`,
    `{"type":"purchase","purchase":"p2","player":"bob","coins":100}`,
    `{"type":"craft","player":"ann","item":"i1","kind":"Sword","ingredients":[],"coins":100}`,
    `{"type":"trade","first":{"player":"ann","items":["i1"]},"second":{"player":"bob","coins":30}}`,
    `{"type":"trade","first":{"player":"bob","items":["i1"]},"second":{"player":"ann","coins":120}}`,
    `{"type":"trade","first":{"player":"ann","items":["i1"]},"second":{"player":"bob","coins":150}}`,
  ]

  words = """
    Purchase p2 gave bob 100 coins.
    The publisher found bad faith by ann and bob.

    Where the coins went
      Event 2: bob bought 100 coins.
      Event 4: ann traded Sword (i1) to bob for 30 coins.
      Event 5: bob traded Sword (i1) to ann for 120 coins.
      Event 6: ann traded Sword (i1) to bob for 150 coins.

    What to do
      Remove Sword (i1) from bob. The purchase paid 100 coins toward it.

    The account
      0 removed + 100 revoked + 0 debt + 0 written off = 100 coins

    """

  with_history("", () => {
    expect run_on(lines, "preview game p2 --bad-faith ann --bad-faith bob")
      == printed(:preview, words)
  })
}
