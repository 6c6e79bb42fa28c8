# unwind

Sometimes a player buys a game's coins by card and spends them, and the payment is then reversed.
unwind tells the game's publisher what to take back. It follows those coins through items, crafting,
gifts and trades, and prints a *plan*: the coins to remove, the items to revoke and the debt that
remains, with an explanation for the support agent. It also keeps track of what each player owes,
and works out what can be collected.

It's a library with a small command. The command reads the game's *history*, which is a file with
one event on each line. It never changes the game itself, so you carry each plan out.

## An example
In example/game.jsonl, ann buys 1,000 coins as purchase p1. She gives bob a sword, drinks a potion,
and sells cy a helmet cheaply. Now her payment has been reversed.

Build the command with `stet build`, which writes tmp/main. Then make a copy of the history, since
some commands add to it, and preview the plan:

    $ cp example/game.jsonl tmp/game.jsonl
    $ tmp/main preview tmp/game.jsonl p1 --policy example/policy.json
    Preview only. Nothing has been recorded, so don't act on this plan.

    Purchase p1 gave ann 1,000 coins.

    Where the coins went
      Event 3: ann bought 1,000 coins.
      Event 4: ann bought Sword (s1) for 400 coins.
      Event 5: ann crafted Flame Sword (f1) from Sword (s1), Ruby (r1) and 20 coins.
      Event 6: ann gave Flame Sword (f1) to bob.
      Event 7: ann bought Potion (d1) for 80 coins.
      Event 8: ann used up Potion (d1).
      Event 9: ann bought Helmet (h1) for 300 coins.
      Event 11: ann traded Helmet (h1) to cy for 100 coins.

    What to do
      Remove 300 coins from ann.
      Remove Flame Sword (f1) from bob. The purchase paid 20 coins toward it.
        Give bob back Ruby (r1).
      Don't give bob back Sword (s1), an ingredient of Flame Sword (f1). The purchase paid 400 coins toward it.
      Record a debt of 250 coins for ann.
      Write off 30 coins, as the policy says.

    What isn't taken back
      80 coins in Potion (d1): ann used the item up.
      200 coins: this value passed to cy, who traded in good faith.

    The account
      300 removed + 420 revoked + 250 debt + 30 written off = 1,000 coins

Of the 280 coins that can't be taken back, only 250 become a debt, because that's the most that
example/policy.json allows. `reverse` records the reversal in the history and prints the same plan,
this time for you to carry out:

    $ tmp/main reverse tmp/game.jsonl p1 --policy example/policy.json > tmp/plan.txt
    $ head -n 1 tmp/plan.txt
    Reversed. Carry out this plan.

Later the game gives ann 40 free coins, and adds that to the history. `collect` puts them toward her
debt, and tells you to remove them in the game:

    $ echo '{"type":"grant","player":"ann","coins":40}' >> tmp/game.jsonl
    $ tmp/main collect tmp/game.jsonl ann
    Collected. Remove 40 coins from ann.
    ann owes 210 coins and holds 0.
    $ tmp/main statement tmp/game.jsonl ann
    Event 12: +250, debt from p1
    Event 14: -40, repaid
    ann owes 210 coins and holds 0.

**Before you use this on a real game, read [Running beside a live game](docs/live-histories.md).**
It says what the game must hold back while a plan is carried out, what to do when a run fails, and
how to repair a history that's refused.

## What is taken back
The *payer* is the player whose purchase is reversed. Every player is *in good faith* unless you
name them with `--bad-faith`, as someone who was in on a fraud. A player who traded for an item in
good faith never loses it.

A coin is *tainted* if it came from the reversed purchase. It stops being tainted for good once a
trade passes it to a player in good faith other than the payer. The coins that paid for an item
count as being in it. A trade also moves coins between its two sides, so an item that's sold for its
full value has the buyer's coins in it.

As far as your policy allows, a plan removes tainted coins from wallets and revokes the items that
they're in. Whoever loses an item gets back its untainted coins and ingredients. What can't be taken
back becomes the payer's debt, or is written off. [NOTES.md](NOTES.md) has the finer rules.

## The history
A history has one JSON object on each line, oldest first, as in example/game.jsonl. In this table, a
`?` marks an optional field.

| `type` | Fields | Meaning |
|-|-|-|
| `purchase` | `purchase`, `player`, `coins` | Coins bought with money |
| `grant` | `player`, `coins` | Free coins |
| `spend` | `player`, `coins` | Coins spent on anything but an item or a debt |
| `buy` | `player`, `item`, `kind`, `coins` | A new item, whose id is `item`. Loot costs 0 |
| `craft` | `player`, `item`, `kind`, `ingredients`, `coins?` | A new item made of others, for a fee |
| `consume` | `player`, `item` | An item used up or lost |
| `gift` | `from`, `to`, `coins?`, `items?` | Something for nothing |
| `trade` | `first`, `second`, each with `player`, `coins?`, `items?` | What each player hands over |
| `reversal` | `purchase`, `policy?`, `bad_faith?`, `taken?` | An earlier reversal |
| `repayment` | `player`, `coins` | Coins from the wallet, oldest first, that pay off a debt |
| `waiver` | `player`, `coins` | Debt that's dropped, with no coins taken |

`reverse` writes `taken`, so that a change to the lines above it can be noticed. It has the plan's
`totals`, `removals`, `revocations` and any `reopened`, as `--json` prints them, in any order.

**Only ever add to the end of a history, and keep its reversals in it.** They're the only record of
what has been taken. The [repairs](docs/live-histories.md) are the only edits that are safe.

## The policy
A policy is a JSON object that says how hard to recover coins, as in example/policy.json. Every
field is optional.

| Field | Default | Meaning |
|-|-|-|
| `gifts` | `"take_back"` | Or `"leave"`, to take only from the payer and from players in bad faith |
| `exempt_kinds` | `[]` | Kinds of item that are never revoked |
| `always_revoke_kinds` | `[]` | Kinds of item that neither `gifts` nor `min_percent` saves, unless they're exempt too |
| `min_percent` | 0 | An item is revoked only if that recovers at least this share of its value |
| `write_off_up_to` | 0 | If no more than this can't be recovered, all of it is written off |
| `max_debt` | none | The most debt for one reversal. The rest is written off |

An item of a kind in `always_revoke_kinds` is *listed*, unless that kind is exempt too. One tainted
coin in it or its ingredients is enough to revoke it, and its tainted ingredients go with it. An
exempt ingredient is still given back, and if that leaves nothing to recover, the item is kept. A
listed item that was crafted into an unlisted one is taken only if that one is.

**A player who traded for a listed item in good faith still keeps it,** however little they paid,
and gets back an ingredient that they traded for. So name a cheat's other accounts with
`--bad-faith`.

## The commands
| Command | What it does |
|-|-|
| `preview HISTORY PURCHASE` | Prints the plan, and changes nothing. |
| `reverse HISTORY PURCHASE` | Adds the reversal to the history file, and then prints the plan. A second run takes nothing more. |
| `show HISTORY PURCHASE` | Prints the plan of an earlier reversal again. |
| `debts HISTORY` | Lists everyone who owes, largest debt first and then by name, and the total. |
| `statement HISTORY PLAYER` | Prints each change to a player's debt, oldest first. |
| `collect HISTORY PLAYER` | Adds a repayment of as much as they both owe and hold, and says how many coins to remove. |
| `waive HISTORY PLAYER COINS` | Adds a waiver, for a debt that's forgiven or was settled some other way. |

The first two take `--policy FILE`, and `--bad-faith PLAYER` for each player who was in on a fraud.
With `--json`, the first three print a `status`, and any `plan` (see src/plans.stet) and
`explanation`. Every command exits with 1 if the history, the policy or the request is refused, 2
for a wrong command line, trouble with a file or a history that changed during the run, and 3 if
output was lost.

Carry a plan out only when its status is `reversed`. If `reverse`, `collect` or `waive` has trouble
with a file, or you never see its output, its line may still have been recorded. **Read [When a run
fails](docs/live-histories.md#when-a-run-fails) before you run it again.**

### Debts
Each reversal's `debt` adds to what its payer owes, and only a repayment or a waiver lowers that.
Old reversals count too, so **waive any debt that was already collected by hand,** even as a
`spend`, before you collect from that player.

`statement`, `collect` and `waive` end with the player's *standing*, which is what they owe and
hold. They exit with 1 for an unknown player. If a purchase's coins repaid a debt, reversing it
*reopens* that debt, which counts as value revoked. The plan and its `taken` then list those players
in `reopened`, with `player` and `coins`.

With `--json`, a standing has `player`, `owes` and `holds`. `debts` prints a list of them as
`debts`, and `total`. The others print the standing with `entries`, `collected` or `waived`. An
entry has `event`, `kind` (`debt`, `reopened`, `repaid` or `waived`), positive `coins`, and any
`purchase`.

## Limits
- **`--bad-faith` doesn't always remove a listed item,** because an item with no tainted coins in it
  is never revoked. If ann sells hers to bob at its full value and he gives it back, she keeps it,
  even with both of them named. She loses the coins from the sale, or owes them if they're spent.
  She also keeps loot that she bought from him. Then he loses the coins, and she owes nothing.
- **One gifted coin can revoke a rival's listed item.** Suppose that ann buys 1 coin and gives it to
  bob, who buys a listed item with it and 9,999 of his own. Reversing her purchase takes his item
  and refunds the 9,999, whatever `gifts` and `min_percent` are. A `preview` shows who would lose
  what.
- **A busy game can shut `reverse` out,** since a run gives up if an event comes at the wrong
  moment. On a history of a million events, it exited with 2 in 1 of 15 runs while the game added
  100 events a second, in 5 at 900, and in all 15 at 3,500. Such a run records nothing, so try again
  when the game is quieter.
- **Some histories are slow.** A million events usually take seconds, but [some
  kinds](docs/slow-histories.md) take time or memory by the square of their length.

## The library
Everything in src/ but main.stet, debt_commands.stet and live_histories.stet is the library, and it
reads and writes no files. From a module beside it:

```stet
import ./events { Buy, Purchase, Reversal }
import ./explanations { explain }
import ./ledger { Ledger }
import ./policy { Policy }

fn main() {
  var ledger = Ledger.new()
  ledger.record(:purchase(Purchase { purchase: "p1", player: "ann", coins: 100 }))
  ledger.record(:buy(Buy { player: "ann", item: "s1", kind: "Sword", coins: 60 }))

  match ledger.reverse(Reversal { purchase: "p1", policy: Policy { max_debt: 500 } }) {
    :planned(plan) => Console.print(explain(ledger, plan))
    :already_reversed => Console.print("Nothing more to take.")
  }
}
```

A ledger also has `debts()`, `statement(player)`, `collect(player)`, `waive(player, coins)` and
`standing(player)`, whose results are in src/standings.stet. Each `statement` reads all the events.

A ledger lives in memory, and `ledger.events` is all that's needed to build it again. Each reversal
in it has `taken`, which `record` checks. [Slow histories](docs/slow-histories.md) has the costs.

## What's proved, and what's tested
The compiler proves the three main promises. Every plan adds up to exactly the coins that were
bought, a player who traded for an item in good faith never loses it, and a ledger takes nothing
more when a purchase is reversed again. The command's handling of files, and all that it prints, are
only tested.

The proofs are about the library, for every call that doesn't crash. That none crashes isn't proved.
They start from the ledger's own record of the coins and items. **That this record follows the
events rightly is only tested,** apart from what's under "Proved of every event".

Proved of every plan, whether it comes from `preview`, `reverse` or a reversal given to `record`
(src/promises.stet):
- Its coins removed, value revoked, debt and write-off add up to exactly what the purchase granted.
  None of the four is negative, and they agree with the plan's lists.
- It removes all the tainted coins from each wallet and no others, unless the policy leaves that
  player's gifts alone.
- It revokes just the items that the rules in src/rules.stet say, from the players who have them.
  So it takes none that has no tainted coins, is exempt, is inside an item that's kept, or was traded
  for in good faith by the player who has it. Nor does it take one that's under `min_percent` or a
  gift that the policy leaves, unless that's listed in `always_revoke_kinds` or is inside a listed
  item.
- Whatever `gifts` and `min_percent` are, one tainted coin at any depth revokes a listed item that a
  player holds and hasn't crafted into another. The ingredient that the coin is in goes too. A coin
  doesn't count if it's in something that's exempt, or that the player traded for in good faith
  (src/listed_items.stet).
- Whoever loses an item gets its untainted coins, and each ingredient that isn't revoked.
- It reopens just the tainted coins that each player repaid, unless the policy leaves that player's
  gifts alone.
- The debt is never over `max_debt`. What can't be recovered is written off whole if it's within
  `write_off_up_to`, and otherwise only as far as it's over `max_debt`.

Proved of a purchase's first reversal, by `reverse` or by `record` (src/effects.stet):
- Each wallet changes by exactly the plan's removals and refunds.
- The revoked items are gone, the returned ones are with the player named, and no other item moves.
- Every untainted coin and every item that isn't revoked still belongs to the player who had it.
- A player who has an item that they traded for, and isn't named as in bad faith, still has it. If
  it was an ingredient of a revoked item, they get it back.
- A reversed purchase stays reversed, by the same plan, and reversing it again changes nothing.
  Only its own reversal makes a purchase count as reversed.
- The payer owes again every tainted coin that they had repaid, whatever the policy.
- `reverse` returns what `preview` would have.
- It's added to `events` with its plan's totals, removals, revocations and reopenings as `taken`. If
  it came with a `taken`, it's accepted only if its plan has the same four, in some order.

Proved of every event (src/ledger.stet):
- It's refused just if it can't have happened, or is a first reversal whose `taken` is found not to
  match, and then it changes nothing. Otherwise it's added to `events` as it was given, apart from a
  reversal's `taken`, unless it's a repeated reversal.
- A purchase's coins go to its payer.
- A player counts as having traded for just the items that they got in a trade, and not for those
  items' ingredients.
- Every coin is in one place. Each balance is the coins in that wallet, and each item that isn't
  revoked holds as many as it cost.

Proved of debts (src/ledger_debts.stet):
- A player owes exactly the debts and reopenings in the reversals' plans, less their repayments and
  waivers, and never less than 0. A standing gives that and their balance.
- A repayment or a waiver is refused just if it's more than they owe, or a repayment more than they
  hold. A repayment takes that many coins from their wallet and no other, and a waiver takes none.
- `collect` records a repayment of just as much as they both owe and hold, or nothing if that's 0.
  `waive` records just the waiver that was asked for.
- `debts` lists everyone who owes, once, and nobody else. Its total is what they add up to.

These are only tested, mostly by random games against a model that follows each coin:
- That the ledger's record is right: which coins an event moves and to whom, which pass to the other
  side of a trade, who holds each item, and an item's kind, cost, ingredients and worth.
- The reason, player and item of each shortfall, the trail of events, which reason a refusal gives,
  and which names count as players.
- A statement's entries, and the order of `debts` and of `reopened`.
- That a `taken` which is right is accepted, in any order.
- That memory keeps in step with the events when a few players circulate their coins.
- The words and the JSON that are printed, and the file formats.
- That a long history gives the same plans when it's read back from its file, and that one kept
  from an earlier version (src/golden) still does.
- That the command records a reversal once, collects no coin twice and keeps all that the game
  wrote, despite runs at the same time, events that come meanwhile, crashes and power cuts.
- That no command calls a line damaged if the game finishes writing it within a second.
- That the repair of an unfinished write takes or waives its coins once, wherever the write stopped.
  And that the repair of a late event leaves the history agreeing with the game, however much of the
  plan had been carried out.
- That many reversals of an often sold and upgraded item take seconds.
