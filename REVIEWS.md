# Reviews

## 2027-01-07, of 980b508
Two bugs, and no wrong plan or lost data.

**Tried,** all through the built command:
- 3,000 random games with 32,477 reversals, against a new coin-by-coin model, with every policy field
  and `--bad-faith`. Removals, revocations, refunds, reopenings, each player's shortfall, trails,
  statements and `show` all agreed.
- Bad policies and amounts, 2^63 - 1 coins, control characters in names, CR LF, a byte-order mark,
  a history cut short or doubled, a link, pipes, and lost output.
- 100 runs at once beside a game that appends. One reversal was recorded, no coin was collected
  twice, and no event was lost.
- 14 shapes of large history, one of them up to a million events.

### Bug 1: two players who sell one item back and forth make every command take minutes
The input is what this prints:

```python
import json
def put(type, **fields): print(json.dumps({"type": type, **fields}))
put("purchase", purchase="p1", player="ann", coins=200000)
put("purchase", purchase="p2", player="bob", coins=100000)
put("purchase", purchase="p3", player="cy", coins=5)
put("craft", player="ann", item="i1", kind="Sword", coins=100000, ingredients=[])
has = {"ann": 100000, "bob": 100000}
for k in range(1, 128001):
    seller, buyer = ("ann", "bob") if k % 2 else ("bob", "ann")
    price = 1 + k * k * 7919 % has[buyer]
    has[buyer] -= price; has[seller] += price
    put("trade", first={"player": seller, "items": ["i1"]}, second={"player": buyer, "coins": price})
```

**Right answer:** `preview HISTORY p3`, of a bystander's 5 coins, takes seconds at most. README.md
gives 1 to 8 seconds for a million events, and this is none of the slow histories that it lists. It
has two traders, coins of two origins between them, no ingredients and no reversals. An earlier
ticket called it a fault that "two players can block every reversal", and asked that the list be
complete.

**What it did:** the right plan, after 252 seconds. 16,000 trades took 3 seconds, and 64,000 took 61.
The same 128,000 trades at a fixed price of 50,000 took 0.16.

### Bug 2: the commands that only read can refuse a good history while the game appends to it
The input is example/game.jsonl with p1 reversed. A game holds it open with `O_APPEND`, and keeps
adding `{"type":"grant","player":"zed","coins":1}` and its newline in one write, as README.md allows.
Meanwhile, run `preview`, `show`, `debts` or `statement`.

**Right answer:** the answer for the whole lines so far, or else exit 2, which README.md gives for
"a history that changed during the run". No line is bad. `reverse` and `collect` only ever exited
with 0 or 2 here, in 6,000 runs each.

**What it did:** exit 1, with `unwind: the history's line N: must be JSON, but ends too soon`. That's
just what a history that was damaged by a crash gives, for which README.md says to stop the game and
edit the file. With the game writing flat out on ext4, each of the four did so in 45 to 70 of 6,000
runs, and succeeded when run again. At 8,500 events a second, `debts` did so in 6 of 1,500.

### For the owner to decide
Each of these was seen, and follows README.md and NOTES.md, but could hurt.

**Ranked gear stays in play** in these ways. Blade is in `always_revoke_kinds`, and ann's purchase
of 600 coins, which paid for one, is reversed.
1. She sells it to bob for 600 of his free coins and spends those, and he gives it back. She keeps
   it and owes 600, **even with both named in `--bad-faith`,** which is README.md's advice. The
   trade moved the tainted coins out of it.
2. The Blade is loot that she buys from bob. He loses the 600 coins. She keeps it and owes nothing,
   again with both named.
3. She sells it to bob for 1 coin, and he isn't named. It stays, even if he gives it back and she's
   named. See the open question in NOTES.md.
4. She buys it from another player, and isn't named herself. She keeps it, and owes 600.
5. Under `"gifts": "leave"`, she gives it to bob, who crafts it into an unlisted Trophy with 1 coin
   that he bought. Her reversal leaves it. Reversing his 1 coin then says "Give bob back Blade".
6. She buys an exempt item and crafts it into a Blade for no fee. She keeps it, and owes 600.

**Others:**

7. A debt can still be turned into a write-off. ann owes 20, buys 20 coins and trades them to bob
   for loot. He gives them back, and she repays. Under `"write_off_up_to": 20`, with bob not named,
   reversing that purchase reopens nothing.
8. Four purchases of 25 pay for a sword. Under `"min_percent": 30` and `"write_off_up_to": 25`,
   reversing one takes nothing and records no debt, and each stands alone.
9. Purchases of 25 and 75 pay for a sword, under that policy. The 25 are written off, and reversing
   the 75 then gives ann those 25 back to spend.
10. A busy game can shut `reverse` out. On a million events, it exited with 2 in 1 of 15 runs at 100
    events a second, in 5 at 900, and in all 15 at 3,500.
11. An ordinary market is among the slow histories. With 1,000 players who buy coins, spend some
    and pay each other for loot at random, a million events took 26 seconds and 2.3 GB.
12. A reversal's line that's dropped from the history isn't noticed, and `reverse` gives the plan
    again. A waiver's line that's repeated counts twice.

## 2027-01-07, a second review, of 1d4dc56
Two more bugs, and no wrong plan. The code is the same as above, so those two bugs still stand.

**Tried,** where the review above didn't look:
- 12,900 random games with 87,700 reversals, each carried out from its words alone, as an agent
  would. Balances and debts then agreed with the program, and each player held the items expected.
- Two thirds of those games were reversed by earlier builds (9271005, 352bba5, b717296, f71d1aa).
  Today's build gave the same plans and words, apart from the order of removals and shortfalls.
- In the rest, one thing was changed at a time. A stricter policy or one more name in `--bad-faith`
  never recovered less. Swapping a trade's sides, or splitting a payment in two, took just the same.
- 3,000 runs of `reverse` that were sent a signal, 152 of them in time to kill it. Running it again
  always left one reversal. And a write that's cut at each byte of the line, for all three commands.
- The library from a caller: README.md's example, copies, a refused event, a ledger built again from
  its events, and 200,000 reversals between other events, which took under 3 seconds.
- Options in any order, names that look like options, closed standard files, a plan of a million
  items, and README.md's slow histories in combination.

### Bug 3: 8,002 events make every command take minutes, and the time grows by the cube
A sword is upgraded with many small purchases and sold back and forth, and the purchases are then
reversed. The input is what this prints:

```python
import json
def put(type, **fields): print(json.dumps({"type": type, **fields}))
def sell(seller, item, buyer, coins):
    put("trade", first={"player": seller, "items": [item]}, second={"player": buyer, "coins": coins})
n = 2000
put("purchase", purchase="z", player="cy", coins=5)
for k in range(n):
    put("purchase", purchase=f"p{k}", player="ann", coins=1)
    put("craft", player="ann", item=f"i{k}", kind="Sword", coins=1, ingredients=[f"i{k-1}"] if k else [])
put("grant", player="bob", coins=n)
for k in range(n // 2):
    sell("ann", f"i{n-1}", "bob", n); sell("bob", f"i{n-1}", "ann", n)
for k in range(n): put("reversal", purchase=f"p{k}")
```

**Right answer:** `preview HISTORY z`, of a bystander's 5 coins, takes seconds. README.md lists both
an item with many ingredients that's traded often and reversals that share a long trail, but says
that such histories cost "at worst by its square". Without the reversals, this one takes 0.9 seconds.

**What it did:** it answered after 205 seconds, and after 240 in a second run. With `n` at 250, 500
and 1,000 it took 0.2, 1.4 and 14, so twice the events take 6 to 17 times as long. The reversals have
to stay in the history, so every later command pays this too.

### Bug 4: after a write that loses only its newline, README.md's steps take the same coins twice
This is rare, since the disk has to fill up at just that byte. A limit on the file's size stood in
for it here: `RLIMIT_FSIZE`, with `SIGXFSZ` ignored. On a copy of example/game.jsonl:
1. Run `reverse HISTORY p1` with a limit of 1,221 bytes. It exits with 2, and prints no plan.
2. Run it again with no limit, as README.md says. It says "Already reversed" and exits with 0, so
   carry out the plan from `show`.
3. The game appends `{"type":"grant","player":"zed","coins":1}` and its newline, in one write.
4. Every command now refuses line 12, which has both the reversal and the grant. README.md says to
   delete what there is of the reversal, keep the game's event, and run `reverse` again.

**Right answer:** a reversal that has been reported as recorded stays so, and "reversing the same
purchase twice takes nothing more". README.md says that an unfinished one is refused, and that its
plan wasn't printed. So step 2 should either refuse the history or leave one that the game can add to.

**What it did:** step 4 printed "Reversed. Carry out this plan.", for the plan of step 2. `collect`
does the same. With p1 reversed, 40 coins granted to ann and a limit of 1,312, it exits with 2, and
`statement` shows the repayment, so README.md says to remove the coins. After the game's next event
and that repair, `collect` says "Remove 40 coins from ann" again, and her debt is only 40 lower.

### For the owner to decide
Each of these was seen, and follows README.md and NOTES.md, but could hurt.

13. **A cheat can strip a rival's ranked gear for 1 coin.** ann buys 1 coin and gives it to bob, who
    buys a listed Blade with it and 9,999 of his own. Reversing her purchase takes his Blade and
    refunds the 9,999, even under `"gifts": "leave"` and `"min_percent": 50`.
14. A listed item can be returned at will. ann buys one with 1 bought coin and 9,999 free ones, and
    uses it for as long as she likes. Reversing the 1 coin gives her the 9,999 back.
15. **One late event stops every command, and README.md gives no repair.** After `reverse` of p1 in
    example/game.jsonl, bob uses up the Flame Sword before it's removed. Even `show` then refuses the
    history. README.md says to stop "spending or trading", but using up an item is neither, and the
    players aren't known for sure until the plan is printed. A waiver that the game logs just after
    `waive` has cleared the debt does the same.
16. `taken` doesn't say whose debt it is. If all of a purchase was spent and an export changes the
    payer's name, the history is accepted, and the other player owes the debt.
17. With two `--policy` options, the first is dropped without a word.
