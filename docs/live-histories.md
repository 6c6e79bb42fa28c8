# Running beside a live game

This page says how the command and a game share one history, and how to repair that history when
it's refused. [README.md](../README.md) explains the commands and the history's format.

## Keeping a history
**Apart from the repairs below, only ever add to the end of a history, and keep its reversals in
it.** They're the only record of what has been taken, and each is worked out again from the lines
above it. If that gives anything but the `taken` that `reverse` put in its line, the history is
refused there, as it "no longer matches". A reversal that's left out can't be noticed, and could be
made again. Nor can a change above one that has no `taken`, or another reversal of the same purchase
that's put above it. Nor can a repayment or a waiver that's left out or repeated, so long as the
history can still have happened.

**The game may keep the history open for appending,** if it adds each line in one write and leaves
the reversals to `reverse`. An event that comes during a run goes into the plan, or else follows the
reversal. If it can do neither, the run exits with 2, prints no plan, and can be tried again. If it
had already added its own line, it leaves that blank. Other runs of this command are safe too, and
so are links. All of this goes for `collect` and `waive` too. The game may log repayments and
waivers of its own, but mustn't end their lines with a tab, which is how a run knows its own line.

A command can see the start of the game's write before its end. So **a last line that's cut short
gets about a second to be finished.** If it is, the command goes on with it, and otherwise exits
with 1. A write that stalls for longer can't be told from a damaged line, so run the command again
before you stop the game for a repair.

## What the game must hold back
The history counts a plan, a collection or a waiver as done from its own line on. Until the game has
caught up, an event that uses what was taken is *late*, and every command then refuses the history.

- **While a plan is carried out,** its players mustn't part with any coin or item. So hold back
  their every `spend`, `buy`, `craft`, `consume`, `gift`, `trade` and `repayment`, even one that the
  game makes by itself, as when an item expires. Purchases and grants can go on.
- **Begin before you run `reverse`, and for everyone,** since the plan may name players that a
  `preview` didn't. Once you've seen the plan, let the others go. If the run fails, keep holding
  until you know whether it was recorded.
- **From before `collect` until its coins are removed,** hold back the same for that player.
- **From before `collect` or `waive` until the game knows the new debt,** log no `waiver` or
  `repayment` for that player. One that's still within the debt isn't refused, and counts as well.

Carry out plans and collections in the order that they were recorded, and log none of their steps.

## When a run fails
If `reverse` fails or is killed, the reversal may be recorded though you never saw its plan. Run it
again, and if it says that it's already reversed, carry out the plan from `show`, unless someone
else has.

**If `collect` or `waive` had trouble with a file, or you never saw its output, don't just run it
again.** Its line may be recorded. A second `collect` wouldn't tell you of those coins, and a second
`waive` would waive more. Run the system's `sync HISTORY`, in case the run stopped before its line
reached the disk, and then `statement`. If the repayment is there, remove its coins in the game,
unless someone else has. If the waiver is there, you're done. If it isn't there, run the command
again.

## After a late event
This is for an event that really happened in the game, below the line that it came too late for. If
the refused line is a run's own, see the next section. **Never delete, move or repeat the reversal,
repayment or waiver above a late event,** even if none of it has been carried out. Stop the game and
any runs. Then repair the refused line as follows, and run `debts` again, until the history is
accepted.

- **An item: "bob doesn't hold f1, which the reversal of p1 revoked".** It becomes loot, under an id
  that has never been used. Just above the refused line, add
  `{"type":"buy","player":"bob","item":"f1-late","kind":"Flame Sword","coins":0}`, and write the new
  id for the old in every line below that. If the item is still in the game, even as an ingredient,
  give it the new id there too, with no ingredients of its own. Skip the plan's step that removes
  it.
- **Coins: "ann needs 120 coins, but has 20".** Just above the refused line, grant the difference:
  `{"type":"grant","player":"ann","coins":100}`. Don't grant it in the game. Take that many fewer
  from ann than the plan or `collect` said, and give back any that were already removed beyond that.
- **A waiver or a repayment: "that's more than the 20 coins that ann owes".** Lower its `coins` to
  20, or delete its line if she owes 0. Leave the debt at 0 in the game, and give back whatever she
  paid for the part that you cut, in coins or in any other way.

Then, before you start the game:
1. Carry out the steps that haven't been, and no others. `show` prints the same plan as before. The
   ingredients and coins that it gives back are due even for an item that was used late.
2. If such an item was only given away, remove it from whoever has it. Leave one that was traded or
   crafted. For each that you remove, or that was removed after its late use, add a `consume` of the
   new id by the player who had it last.
3. Check that each player's coins and debt in the game are what `statement` says.

What a late event used up isn't recovered, and doesn't become a debt, though the plan or the
repayment still counts it as taken.

## After an unfinished write
A crash, a power cut or a full or failing disk may stop a line partway. **A whole last line counts
even without its newline,** so its coins may have been taken already. A `reverse`, `collect` or
`waive` that exits with 0 adds the newline. If the game appends first, or more of the line is
missing, the history is refused there. Then:

1. Stop the game, and any runs.
2. Break the refused line up, so that each event in it is on a line of its own, and put a newline in
   place of any zero bytes. **Never delete a whole event just because another was joined to it.**
3. Run `debts`, and deal with each line that it refuses:
   - If the line "must be JSON", it's only a piece, and was never reported. Delete it. If it was the
     game's, and that event happened, write it out whole instead.
   - If it's a run's own reversal, repayment or waiver, an event overtook it, and it was never
     reported. Delete it. But if a line above it was edited, other than by these repairs, it may
     have been reported. Then keep it, and undo that edit.
   - If it's an event that the game carried out, it came late. Repair it as above.
4. Start the game, and go on as for any run that failed: run `reverse` again, or look at the
   `statement`. Carry out only what nobody has carried out yet.

If the disk failed, rather than filled up, first stop the game and replace the history with a copy
of it, even if it isn't refused. A failed disk may also lose what's added next.
