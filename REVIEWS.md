# Reviews

## 2027-01-07, of 980b508
Two bugs, and no wrong plan or lost data.

**Tried,** all through the built command:
- 3,000 random games with 32,477 reversals, against a new coin-by-coin model, with every policy field
  and `--bad-faith`. Removals, revocations, refunds, reopenings, each player's shortfall, trails,
  statements and `show` all agreed.
- Bad policies and amounts, 2^63 - 1 coins, control characters in names, CR LF, a byte-order mark,
  a history cut short or doubled, a link, pipes, and lost output.
- 100 runs at once beside a game that appends. One reversal was recorded, no coin was collected
  twice, and no event was lost.
- 14 shapes of large history, one of them up to a million events.

### Bug 1: two players who sell one item back and forth make every command take minutes
The input is what this prints:

```python
import json
def put(type, **fields): print(json.dumps({"type": type, **fields}))
put("purchase", purchase="p1", player="ann", coins=200000)
put("purchase", purchase="p2", player="bob", coins=100000)
put("purchase", purchase="p3", player="cy", coins=5)
put("craft", player="ann", item="i1", kind="Sword", coins=100000, ingredients=[])
has = {"ann": 100000, "bob": 100000}
for k in range(1, 128001):
    seller, buyer = ("ann", "bob") if k % 2 else ("bob", "ann")
    price = 1 + k * k * 7919 % has[buyer]
    has[buyer] -= price; has[seller] += price
    put("trade", first={"player": seller, "items": ["i1"]}, second={"player": buyer, "coins": price})
```

**Right answer:** `preview HISTORY p3`, of a bystander's 5 coins, takes seconds at most. README.md
gives 1 to 8 seconds for a million events, and this is none of the slow histories that it lists. It
has two traders, coins of two origins between them, no ingredients and no reversals. An earlier
ticket called it a fault that "two players can block every reversal", and asked that the list be
complete.

**What it did:** the right plan, after 252 seconds. 16,000 trades took 3 seconds, and 64,000 took 61.
The same 128,000 trades at a fixed price of 50,000 took 0.16.

### Bug 2: the commands that only read can refuse a good history while the game appends to it
The input is example/game.jsonl with p1 reversed. A game holds it open with `O_APPEND`, and keeps
adding `{"type":"grant","player":"zed","coins":1}` and its newline in one write, as README.md allows.
Meanwhile, run `preview`, `show`, `debts` or `statement`.

**Right answer:** the answer for the whole lines so far, or else exit 2, which README.md gives for
"a history that changed during the run". No line is bad. `reverse` and `collect` only ever exited
with 0 or 2 here, in 6,000 runs each.

**What it did:** exit 1, with `unwind: the history's line N: must be JSON, but ends too soon`. That's
just what a history that was damaged by a crash gives, for which README.md says to stop the game and
edit the file. With the game writing flat out on ext4, each of the four did so in 45 to 70 of 6,000
runs, and succeeded when run again. At 8,500 events a second, `debts` did so in 6 of 1,500.

### For the owner to decide
Each of these was seen, and follows README.md and NOTES.md, but could hurt.

**Ranked gear stays in play** in these ways. Blade is in `always_revoke_kinds`, and ann's purchase
of 600 coins, which paid for one, is reversed.
1. She sells it to bob for 600 of his free coins and spends those, and he gives it back. She keeps
   it and owes 600, **even with both named in `--bad-faith`,** which is README.md's advice. The
   trade moved the tainted coins out of it.
2. The Blade is loot that she buys from bob. He loses the 600 coins. She keeps it and owes nothing,
   again with both named.
3. She sells it to bob for 1 coin, and he isn't named. It stays, even if he gives it back and she's
   named. See the open question in NOTES.md.
4. She buys it from another player, and isn't named herself. She keeps it, and owes 600.
5. Under `"gifts": "leave"`, she gives it to bob, who crafts it into an unlisted Trophy with 1 coin
   that he bought. Her reversal leaves it. Reversing his 1 coin then says "Give bob back Blade".
6. She buys an exempt item and crafts it into a Blade for no fee. She keeps it, and owes 600.

**Others:**

7. A debt can still be turned into a write-off. ann owes 20, buys 20 coins and trades them to bob
   for loot. He gives them back, and she repays. Under `"write_off_up_to": 20`, with bob not named,
   reversing that purchase reopens nothing.
8. Four purchases of 25 pay for a sword. Under `"min_percent": 30` and `"write_off_up_to": 25`,
   reversing one takes nothing and records no debt, and each stands alone.
9. Purchases of 25 and 75 pay for a sword, under that policy. The 25 are written off, and reversing
   the 75 then gives ann those 25 back to spend.
10. A busy game can shut `reverse` out. On a million events, it exited with 2 in 1 of 15 runs at 100
    events a second, in 5 at 900, and in all 15 at 3,500.
11. An ordinary market is among the slow histories. With 1,000 players who buy coins, spend some
    and pay each other for loot at random, a million events took 26 seconds and 2.3 GB.
12. A reversal's line that's dropped from the history isn't noticed, and `reverse` gives the plan
    again. A waiver's line that's repeated counts twice.
