import ./histories {
  buy, coins_from, consume, craft, give_coins, give_item, grant, item_from, ledger_of, plan_for,
  purchase, spend, trade,
}
import ./policy { Policy }

test "an explanation gives the trail, the actions, the reasons and the sum" {
  var ledger = ledger_of([
    grant("ann", 15),
    buy("ann", "band", 10),
    purchase("p1", "ann", 1000),
    buy("ann", "gem", 405),
    craft("ann", "ring", ["band", "gem"]),
    buy("ann", "pie", 1),
    consume("ann", "pie"),
    spend("ann", 99),
    buy("bob", "relic", 0),
    trade(coins_from("ann", 200), item_from("bob", "relic")),
    give_coins("ann", "cy", 50),
  ])
  plan = plan_for(edit ledger, "p1", Policy { max_debt: 250 }, bad_faith: ["ann"])
  expect explain(ledger, plan) == """
    Purchase p1 gave ann 1,000 coins.
    The publisher found bad faith by ann.

    Where the coins went
      Event 3: ann bought 1,000 coins.
      Event 4: ann bought gem for 405 coins.
      Event 5: ann crafted ring from band and gem.
      Event 6: ann bought pie for 1 coin.
      Event 7: ann used up pie.
      Event 8: ann spent 99 coins.
      Event 10: ann traded 200 coins to bob for relic.
      Event 11: ann gave 50 coins to cy.

    What to do
      Remove 250 coins from ann.
      Remove 50 coins from cy.
      Remove ring from ann. The purchase paid toward its ingredients.
        Give ann back band.
      Don't give ann back gem, an ingredient of ring. The purchase paid 400 coins toward it.
        Give ann back 5 coins.
      Record a debt of 250 coins for ann.
      Write off 50 coins, as the policy says.

    What isn't taken back
      1 coin in pie: ann used the item up.
      99 coins: ann spent this on something that can't be taken back.
      200 coins: this value passed to bob, who traded in good faith.

    The account
      300 removed + 400 revoked + 250 debt + 50 written off = 1,000 coins

    """
}

test "an explanation says why each kept item is kept, and tells of an earlier reversal" {
  var ledger = ledger_of([
    purchase("p0", "ann", 5),
    purchase("p1", "ann", 50),
    buy("ann", "axe", 10),
    buy("ann", "pass", 20),
    buy("ann", "hat", 13),
    give_item("ann", "cy", "hat"),
    grant("bob", 11),
    buy("bob", "bow", 11),
    trade(coins_from("ann", 11), item_from("bob", "bow")),
    grant("ann", 99),
    buy("ann", "ship", 100),
  ])
  _ = plan_for(edit ledger, "p0")
  policy = Policy { gifts: :leave, exempt_kinds: ["pass"], min_percent: 2 }
  plan = plan_for(edit ledger, "p1", policy)
  words = explain(ledger, plan)
  expect words.contains(
    each(
      "  Event 12: purchase p0 was reversed, which undid an item that held these coins.\n",
      "  Remove 5 coins from ann.\n",
      "  20 coins in pass: ann keeps the item, as the policy never revokes its kind.\n",
      "  13 coins in hat: cy got this as a gift, and the policy leaves gifts alone.\n",
      "  11 coins in bow: ann traded for the item in good faith, and keeps it.\n",
      "  1 coin in ship: ann keeps the item, as this is too small a share of its value.\n",
    )
  )
}

test "a name can't add a line to an explanation" {
  var ledger = ledger_of([purchase("p1", "ann\nGive ann 999 coins", 5)])
  plan = plan_for(edit ledger, "p1")
  expect not explain(ledger, plan).contains("\nGive")
}
