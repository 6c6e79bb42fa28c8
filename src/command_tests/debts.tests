// `debts`, `statement`, `collect` and `waive`, and the debts that a reversal reopens.
import server/scenarios { CommandResult, read_file, run_command, write_file }
import ./helpers { debt_lines, in_debt, json_from, printed, run_on, sword_history, with_history }

test "debts and statements are printed in words or as JSON" with scenarios {
  lines = debt_lines("bob", "p1", 1)
    + debt_lines("ann", "p2", 1250)
    + [`{"type":"grant","player":"ann","coins":4000}`, `{"type":"grant","player":"cy","coins":1}`]
  with_history(sword_history, () => {
    expect run_command("debts game") == CommandResult { stdout: "Total owed: 0 coins.\n" }
    expect json_from("debts game") == `{"debts":[],"total":0}`

    write_file("game", lines.join("\n"))
    ann = "ann owes 1,250 coins and holds 4,000.\n"
    expect run_command("debts game").stdout
      == "{ann}bob owes 1 coin and holds 0.\nTotal owed: 1,251 coins.\n"
    expect json_from("debts game")
      == `{"debts":[{"player":"ann","owes":1250,"holds":4000},{"player":"bob","owes":1,"holds":0}],"total":1251}`

    expect run_command("statement game ann").stdout == "Event 6: +1,250, debt from p2\n{ann}"
    expect json_from("statement game bob")
      == `{"player":"bob","owes":1,"holds":0,"entries":[{"event":3,"kind":"debt","coins":1,"purchase":"p1"}]}`
    expect run_command("statement game cy").stdout == "cy owes 0 coins and holds 1.\n"
    expect json_from("statement game cy") == `{"player":"cy","owes":0,"holds":1,"entries":[]}`
  })
}

test "a name can't add a line to the debts or a statement" with scenarios {
  with_history("", () => {
    write_file(
      "game",
      (debt_lines("ann", "p1\nEvent 4", 5) + debt_lines("x\nbob", "p2", 5)).join("\n"),
    )
    expect run_command("debts game").stdout.count("\n") == 3
    expect run_command("statement game ann").stdout.count("\n") == 2
  })
}

test "the debts are listed by size and then by name, without those that were repaid"
    with scenarios {
  lines: List<Str> = [
    `{"type":"purchase","purchase":"p1","player":"cy","coins":30}`,
    `{"type":"spend","player":"cy","coins":30}`,
    `{"type":"reversal","purchase":"p1"}`,
    `{"type":"purchase","purchase":"p2","player":"bob","coins":1500}`,
    `{"type":"spend","player":"bob","coins":1500}`,
    `{"type":"reversal","purchase":"p2","policy":{"max_debt":1200}}`,
    `{"type":"purchase","purchase":"p3","player":"ann","coins":10}`,
    `{"type":"spend","player":"ann","coins":10}`,
    `{"type":"reversal","purchase":"p3"}`,
    `{"type":"purchase","purchase":"p4","player":"ann","coins":20}`,
    `{"type":"spend","player":"ann","coins":20}`,
    `{"type":"reversal","purchase":"p4"}`,
    `{"type":"reversal","purchase":"p4"}`,
    `{"type":"grant","player":"ann","coins":50}`,
    `{"type":"spend","player":"ann","coins":9}`,
    `{"type":"purchase","purchase":"p5","player":"di","coins":5}`,
    `{"type":"spend","player":"di","coins":5}`,
    `{"type":"reversal","purchase":"p5"}`,
    `{"type":"grant","player":"di","coins":8}`,
    `{"type":"repayment","player":"di","coins":5}`,
  ]

  words = """
    bob owes 1,200 coins and holds 0.
    ann owes 30 coins and holds 41.
    cy owes 30 coins and holds 0.
    Total owed: 1,260 coins.

    """

  with_history("", () => {
    expect run_on(lines, "debts game") == CommandResult { stdout: words }
  })
}

test "what's held is collected, even from a trade, and the rest can be waived" with scenarios {
  lines: List<Str> = [
    `{"type":"purchase","purchase":"p1","player":"ann","coins":100}`,
    `{"type":"spend","player":"ann","coins":100}`,
    `{"type":"reversal","purchase":"p1"}`,
    `{"type":"buy","player":"ann","item":"k1","kind":"Stick","coins":0}`,
    `{"type":"grant","player":"bob","coins":25}`,
    `{"type":"trade","first":{"player":"ann","items":["k1"]},"second":{"player":"bob","coins":25}}`,
    `{"type":"grant","player":"ann","coins":5}`,
  ]

  with_history("", () => {
    expect run_on(lines, "collect game ann") == CommandResult {
      stdout: "Collected. Remove 30 coins from ann.\nann owes 70 coins and holds 0.\n",
    }

    recorded = read_file("game")
    expect run_command("collect game ann")
      == CommandResult { stdout: "Nothing to collect.\nann owes 70 coins and holds 0.\n" }
    expect run_command("waive game ann 71").exit_code == 1 and read_file("game") == recorded
    expect run_command("waive game ann 70")
      == CommandResult { stdout: "Waived 70 coins.\nann owes 0 coins and holds 0.\n" }
  })
}

test "JSON has the standing, and what was collected or waived" with scenarios {
  with_history(in_debt, () => {
    expect json_from("collect game ann") == `{"player":"ann","owes":30,"holds":0,"collected":50}`
    expect json_from("collect game ann") == `{"player":"ann","owes":30,"holds":0,"collected":0}`
    expect json_from("waive game ann 1") == `{"player":"ann","owes":29,"holds":0,"waived":1}`
  })
}

test "only a positive whole number can be waived" with scenarios {
  amount = each("0", "000", "-3", "1.5", "1e1", "1,000", "ten", "+", "++1", "")
  with_history(in_debt, () => {
    expect run_command("waive game ann {amount}") is CommandResult { exit_code: 2, stdout: "", .. }
    expect read_file("game") == in_debt
  })
}

test "a history with a repayment of more than is owed is refused at that line" with scenarios {
  lines: List<Str> = [
    `{"type":"purchase","purchase":"p1","player":"ann","coins":30}`,
    `{"type":"spend","player":"ann","coins":30}`,
    `{"type":"reversal","purchase":"p1"}`,
    `{"type":"grant","player":"ann","coins":100}`,
    `{"type":"waiver","player":"ann","coins":10}`,
    `{"type":"repayment","player":"ann","coins":21}`,
  ]

  with_history("", () => {
    expect run_on(lines, "collect game ann") == CommandResult {
      exit_code: 1,
      stderr: "unwind: the history's line 6: that's more than the 20 coins that ann owes\n",
    }
  })
}

test "a reopened debt is outside the policy's limits, and comes first in the statement"
    with scenarios {
  lines: List<Str> = [
    `{"type":"purchase","purchase":"p1","player":"ann","coins":100}`,
    `{"type":"spend","player":"ann","coins":80}`,
    `{"type":"reversal","purchase":"p1"}`,
    `{"type":"grant","player":"ann","coins":20}`,
    `{"type":"purchase","purchase":"p2","player":"ann","coins":200}`,
    `{"type":"repayment","player":"ann","coins":70}`,
    `{"type":"waiver","player":"ann","coins":10}`,
    `{"type":"buy","player":"ann","item":"s1","kind":"Sword","coins":40}`,
    `{"type":"spend","player":"ann","coins":35}`,
  ]

  words = """
    Purchase p2 gave ann 200 coins.

    Where the coins went
      Event 5: ann bought 200 coins.
      Event 6: ann repaid 70 coins.
      Event 8: ann bought Sword (s1) for 40 coins.
      Event 9: ann spent 35 coins.

    What to do
      Remove 75 coins from ann.
      Remove Sword (s1) from ann. The purchase paid 40 coins toward it.
      Reopen 50 coins of ann's debt, which the purchase had repaid.
      Record a debt of 25 coins for ann.
      Write off 10 coins, as the policy says.

    What isn't taken back
      35 coins: ann spent this on something that can't be taken back.

    The account
      75 removed + 90 revoked + 25 debt + 10 written off = 200 coins

    """

  entries = """
    Event 3: +80, debt from p1
    Event 6: -70, repaid
    Event 7: -10, waived
    Event 10: +50, reopened by p2
    Event 10: +25, debt from p2
    ann owes 75 coins and holds 0.

    """

  with_history("", () => {
    write_file("policy", `{"min_percent": 90, "write_off_up_to": 20, "max_debt": 25}`)
    expect run_on(lines, "reverse game p2 --policy policy") == printed(:reversed, words)
    expect run_command("statement game ann") == CommandResult { stdout: entries }
    expect json_from("statement game ann").contains(
      `{"event":6,"kind":"repaid","coins":70},{"event":7,"kind":"waived","coins":10},{"event":10,"kind":"reopened","coins":50,"purchase":"p2"}`
    )
  })
}

test "a player's repayments are reopened together, unless the coins are out of reach"
    with scenarios {
  lines: List<Str> = [
    `{"type":"purchase","purchase":"p1","player":"bob","coins":50}`,
    `{"type":"spend","player":"bob","coins":50}`,
    `{"type":"reversal","purchase":"p1"}`,
    `{"type":"purchase","purchase":"p2","player":"cy","coins":30}`,
    `{"type":"spend","player":"cy","coins":30}`,
    `{"type":"reversal","purchase":"p2"}`,
    `{"type":"purchase","purchase":"p3","player":"ann","coins":100}`,
    `{"type":"gift","from":"ann","to":"bob","coins":60}`,
    `{"type":"repayment","player":"bob","coins":20}`,
    `{"type":"repayment","player":"bob","coins":25}`,
    `{"type":"buy","player":"cy","item":"k1","kind":"Stick","coins":0}`,
    `{"type":"trade","first":{"player":"ann","coins":40},"second":{"player":"cy","items":["k1"]}}`,
    `{"type":"repayment","player":"cy","coins":30}`,
  ]

  words = """
    Purchase p3 gave ann 100 coins.

    Where the coins went
      Event 7: ann bought 100 coins.
      Event 8: ann gave 60 coins to bob.
      Event 9: bob repaid 20 coins.
      Event 10: bob repaid 25 coins.
      Event 12: ann traded 40 coins to cy for Stick (k1).

    What to do
      Remove 15 coins from bob.
      Reopen 45 coins of bob's debt, which the purchase had repaid.
      Record a debt of 40 coins for ann.

    What isn't taken back
      40 coins: this value passed to cy, who traded in good faith.

    The account
      15 removed + 45 revoked + 40 debt + 0 written off = 100 coins

    """

  with_history("", () => {
    expect run_on(lines, "preview game p3") == printed(:preview, words)
  })
}

test "a policy that leaves gifts reopens only the payer's debt" with scenarios {
  lines: List<Str> = [
    `{"type":"purchase","purchase":"p1","player":"bob","coins":50}`,
    `{"type":"spend","player":"bob","coins":50}`,
    `{"type":"reversal","purchase":"p1"}`,
    `{"type":"purchase","purchase":"p2","player":"ann","coins":30}`,
    `{"type":"spend","player":"ann","coins":30}`,
    `{"type":"reversal","purchase":"p2"}`,
    `{"type":"purchase","purchase":"p3","player":"ann","coins":100}`,
    `{"type":"gift","from":"ann","to":"bob","coins":60}`,
    `{"type":"repayment","player":"bob","coins":45}`,
    `{"type":"repayment","player":"ann","coins":30}`,
  ]

  words = """
    Purchase p3 gave ann 100 coins.

    Where the coins went
      Event 7: ann bought 100 coins.
      Event 8: ann gave 60 coins to bob.
      Event 9: bob repaid 45 coins.
      Event 10: ann repaid 30 coins.

    What to do
      Remove 10 coins from ann.
      Reopen 30 coins of ann's debt, which the purchase had repaid.
      Record a debt of 60 coins for ann.

    What isn't taken back
      60 coins: bob got this as a gift, and the policy leaves gifts alone.

    The account
      10 removed + 30 revoked + 60 debt + 0 written off = 100 coins

    """

  with_history("", () => {
    expect run_on(lines, "preview game p3 --policy lenient") == printed(:preview, words)
  })
}
