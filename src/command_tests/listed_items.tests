// The plans that the command prints under a policy that has `always_revoke_kinds`.
import server/scenarios { read_file, run_command, write_file }
import ./helpers { printed, run_on, with_history }

test "a listed gift is taken while another is left, and its plan is shown again" with scenarios {
  lines: List<Str> = [
    `{"type":"purchase","purchase":"p1","player":"ann","coins":1000}`,
    `{"type":"buy","player":"ann","item":"b1","kind":"Ranked Blade","coins":600}`,
    `{"type":"buy","player":"ann","item":"c1","kind":"Cape","coins":300}`,
    `{"type":"gift","from":"ann","to":"bob","items":["b1","c1"]}`,
  ]

  words = """
    Purchase p1 gave ann 1,000 coins.

    Where the coins went
      Event 1: ann bought 1,000 coins.
      Event 2: ann bought Ranked Blade (b1) for 600 coins.
      Event 3: ann bought Cape (c1) for 300 coins.
      Event 4: ann gave Ranked Blade (b1) and Cape (c1) to bob.

    What to do
      Remove 100 coins from ann.
      Remove Ranked Blade (b1) from bob. The purchase paid 600 coins toward it.
      Record a debt of 300 coins for ann.

    What isn't taken back
      300 coins in Cape (c1): bob got this as a gift, and the policy leaves gifts alone.

    The account
      100 removed + 600 revoked + 300 debt + 0 written off = 1,000 coins

    """

  policy = `{"gifts":"leave","always_revoke_kinds":["Ranked Blade","Ranked Bow"]}`
  with_history("", () => {
    write_file("policy", policy)
    expect run_on(lines, "reverse game p1 --policy policy") == printed(:reversed, words)
    recorded = read_file("game")
    expect run_command("show game p1") == printed(:earlier, words)
    expect read_file("game") == recorded
  })
}

fn expect_preview(lines: [Str], policy: Str, words: Str) {
  with_history("", () => {
    write_file("policy", policy)
    expect run_on(lines, "preview game p1 --policy policy") == printed(:preview, words)
  })
}

test "one tainted coin revokes a listed item, and one that's used up is a debt" with scenarios {
  lines: List<Str> = [
    `{"type":"grant","player":"ann","coins":999}`,
    `{"type":"purchase","purchase":"p1","player":"ann","coins":41}`,
    `{"type":"buy","player":"ann","item":"b1","kind":"Ranked Blade","coins":1000}`,
    `{"type":"buy","player":"ann","item":"d1","kind":"Ranked Blade","coins":40}`,
    `{"type":"consume","player":"ann","item":"d1"}`,
  ]

  words = """
    Purchase p1 gave ann 41 coins.

    Where the coins went
      Event 2: ann bought 41 coins.
      Event 3: ann bought Ranked Blade (b1) for 1,000 coins.
      Event 4: ann bought Ranked Blade (d1) for 40 coins.
      Event 5: ann used up Ranked Blade (d1).

    What to do
      Remove Ranked Blade (b1) from ann. The purchase paid 1 coin toward it.
        Give ann back 999 coins.
      Record a debt of 40 coins for ann.

    What isn't taken back
      40 coins in Ranked Blade (d1): ann used the item up.

    The account
      0 removed + 1 revoked + 40 debt + 0 written off = 41 coins

    """

  policy = `{"min_percent":10,"always_revoke_kinds":["Ranked Blade"]}`
  expect_preview(lines, policy, words)
}

test "a listed item's tainted ingredients go with it, except an exempt one" with scenarios {
  lines: List<Str> = [
    `{"type":"grant","player":"ann","coins":90}`,
    `{"type":"purchase","purchase":"p1","player":"ann","coins":210}`,
    `{"type":"buy","player":"ann","item":"r1","kind":"Ruby","coins":100}`,
    `{"type":"buy","player":"ann","item":"s1","kind":"Season Pass","coins":200}`,
    `{"type":"buy","player":"ann","item":"k1","kind":"Stick","coins":0}`,
    `{"type":"craft","player":"ann","item":"h1","kind":"Hilt","ingredients":["r1","k1"],"coins":0}`,
    `{"type":"craft","player":"ann","item":"b1","kind":"Ranked Blade","ingredients":["h1","s1"],"coins":0}`,
    `{"type":"gift","from":"ann","to":"bob","items":["b1"]}`,
  ]

  words = """
    Purchase p1 gave ann 210 coins.

    Where the coins went
      Event 2: ann bought 210 coins.
      Event 3: ann bought Ruby (r1) for 100 coins.
      Event 4: ann bought Season Pass (s1) for 200 coins.
      Event 6: ann crafted Hilt (h1) from Ruby (r1) and Stick (k1).
      Event 7: ann crafted Ranked Blade (b1) from Hilt (h1) and Season Pass (s1).
      Event 8: ann gave Ranked Blade (b1) to bob.

    What to do
      Remove Ranked Blade (b1) from bob. The purchase paid toward its ingredients.
        Give bob back Season Pass (s1).
      Don't give bob back Hilt (h1), an ingredient of Ranked Blade (b1). The purchase paid toward its ingredients.
        Give bob back Stick (k1).
      Don't give bob back Ruby (r1), an ingredient of Hilt (h1). The purchase paid 10 coins toward it.
        Give bob back 90 coins.
      Record a debt of 200 coins for ann.

    What isn't taken back
      200 coins in Season Pass (s1): bob keeps the item, as the policy never revokes its kind.

    The account
      0 removed + 10 revoked + 200 debt + 0 written off = 210 coins

    """

  policy = `{"gifts":"leave","min_percent":50,"exempt_kinds":["Season Pass"],"always_revoke_kinds":["Ranked Blade"]}`
  expect_preview(lines, policy, words)
}

test "a listed item stays in an unlisted gift that's left" with scenarios {
  lines: List<Str> = [
    `{"type":"purchase","purchase":"p1","player":"ann","coins":600}`,
    `{"type":"buy","player":"ann","item":"b1","kind":"Ranked Blade","coins":600}`,
    `{"type":"craft","player":"ann","item":"t1","kind":"Trophy","ingredients":["b1"],"coins":0}`,
    `{"type":"gift","from":"ann","to":"bob","items":["t1"]}`,
  ]

  words = """
    Purchase p1 gave ann 600 coins.

    Where the coins went
      Event 1: ann bought 600 coins.
      Event 2: ann bought Ranked Blade (b1) for 600 coins.
      Event 3: ann crafted Trophy (t1) from Ranked Blade (b1).
      Event 4: ann gave Trophy (t1) to bob.

    What to do
      Record a debt of 600 coins for ann.

    What isn't taken back
      600 coins in Trophy (t1): bob got this as a gift, and the policy leaves gifts alone.

    The account
      0 removed + 0 revoked + 600 debt + 0 written off = 600 coins

    """

  policy = `{"gifts":"leave","always_revoke_kinds":["Ranked Blade"]}`
  expect_preview(lines, policy, words)
}

test "a listed item counts toward the share of the unlisted one that it's in" with scenarios {
  lines: List<Str> = [
    `{"type":"grant","player":"ann","coins":960}`,
    `{"type":"purchase","purchase":"p1","player":"ann","coins":240}`,
    `{"type":"buy","player":"ann","item":"b1","kind":"Ranked Blade","coins":1000}`,
    `{"type":"craft","player":"ann","item":"t1","kind":"Trophy","ingredients":["b1"],"coins":200}`,
  ]

  words = """
    Purchase p1 gave ann 240 coins.

    Where the coins went
      Event 2: ann bought 240 coins.
      Event 3: ann bought Ranked Blade (b1) for 1,000 coins.
      Event 4: ann crafted Trophy (t1) from Ranked Blade (b1) and 200 coins.

    What to do
      Remove Trophy (t1) from ann. The purchase paid 200 coins toward it.
      Don't give ann back Ranked Blade (b1), an ingredient of Trophy (t1). The purchase paid 40 coins toward it.
        Give ann back 960 coins.

    The account
      0 removed + 240 revoked + 0 debt + 0 written off = 240 coins

    """

  policy = `{"min_percent":20,"always_revoke_kinds":["Ranked Blade"]}`
  expect_preview(lines, policy, words)
}

test "a kind that's both exempt and always revoked is exempt" with scenarios {
  lines: List<Str> = [
    `{"type":"purchase","purchase":"p1","player":"ann","coins":600}`,
    `{"type":"buy","player":"ann","item":"b1","kind":"Ranked Blade","coins":600}`,
  ]

  words = """
    Purchase p1 gave ann 600 coins.

    Where the coins went
      Event 1: ann bought 600 coins.
      Event 2: ann bought Ranked Blade (b1) for 600 coins.

    What to do
      Record a debt of 600 coins for ann.

    What isn't taken back
      600 coins in Ranked Blade (b1): ann keeps the item, as the policy never revokes its kind.

    The account
      0 removed + 0 revoked + 600 debt + 0 written off = 600 coins

    """

  policy = `{"exempt_kinds":["Ranked Blade"],"always_revoke_kinds":["Ranked Blade"]}`
  expect_preview(lines, policy, words)
}
