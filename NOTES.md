# Notes

README.md explains the words that are used here, such as *tainted*, *in good faith* and *listed*.

## Rules that must always hold
1. Coins removed, value revoked, debt recorded and value written off add up to exactly the coins
   that the reversed purchase granted.
2. A player who traded for an item in good faith never loses it. Nor does a reversal take coins
   that a trade passed to a player in good faith other than the payer, however they circulate.
3. Nothing is taken twice. Reversing the same purchase again takes nothing more. Once a command has
   reported a reversal, repayment or waiver as recorded, following README.md and the pages that it
   links to never makes it again.
4. However coins circulate, they stay with the purchase that they came from, and a reversal takes no
   value that came from anywhere else. When an item is revoked, its untainted ingredients and the
   other coins that paid for it come back.
5. Neither `gifts` nor `min_percent` saves a listed item that a player holds by itself.
6. A player owes exactly their debts and reopenings, less their repayments and waivers, and never
   less than 0. No coin is collected that isn't owed, even by runs at the same time.
7. A payer who repaid with tainted coins owes them again once that purchase is reversed, whatever
   the policy.
8. An event that can't have happened is refused, and changes nothing.
9. `reverse`, `collect` and `waive` never remove or overwrite anything that the game wrote, and one
   that exits with 0 leaves a history that the game can add to.
10. Old histories read back the same. Once a plan has been printed as `reversed`, its totals,
    removals, revocations and reopened debts read back the same even if the history is edited, or
    else the history is refused. The one exception, which the owner has accepted, is another
    reversal of the same purchase that's put above it.

## Other rules
### Following coins
- A player spends or repays their oldest coins first, whether those were bought, free or got by an
  honest trade.
- An item is worth the coins that went into it: its price, or its ingredients and its crafting fee.
  A trade doesn't change that. Loot is worth 0, so coins that are traded for loot are followed to
  the seller, and never into the loot.
- In a trade, coins follow their value. As far as the two sides are worth the same, each player's
  coins move into what that player got. The surplus of the more valuable side changes hands. A
  side's coins are counted in order, and the last are the surplus: loose coins, then each item in
  turn, with its own cost before its ingredients.

### Good faith
- Even the payer is in good faith unless they're named. So a payer who isn't named keeps an item
  that they traded for, and owes its value instead. A player who is named loses only tainted value.
  A name that isn't in the history is refused.
- A surplus that passes to a player in good faith, other than the payer, is out of reach for good,
  along with all that it later becomes. That's so even if an accomplice who isn't named gives it
  back, or if it repays a debt.
- Good faith belongs for good to the player and to the item that the trade names. It protects that
  item whenever that player holds it, alone or as an ingredient, even if they sold it and it came
  back as a tainted gift. Someone else who is given it can lose it, if the trader paid for it with
  tainted coins.
- Such an item's ingredients are protected only while they're in it. If one reversal takes it apart,
  because its trader was named or had lent it, a later one can take an ingredient from that trader.

### Plans
- Each reversal stands alone, and an earlier one's coins don't count as tainted. So an item that
  four reversed purchases paid for equally is kept under a `min_percent` of 30. And coins that were
  written off are refunded if a later reversal revokes the item that they're in.
- A revoked item's ingredients and refund go to whoever holds it, who may not be who paid for them.
  Refunded coins count as the newest in the wallet, with the newest item's first, and still belong
  to the purchase or grant that they came from.
- An item is never taken apart unless that recovers something. A tainted ingredient that's exempt,
  traded for or spared by `min_percent` is given back, and stays in an item that's kept.
- Kinds match exactly.
- An exempt ingredient of a listed item is given back with all that's in it, even another listed
  item. Its reason is `exempt` even in a gift that the policy would leave, unless it was traded for.
- What a listed item would recover counts toward the share of an unlisted one that it's in.
- A plan's removals and shortfalls come in a fixed order that means nothing.

### Debts
- Only the payer owes a reversal's `debt`, even for what someone else was given and used up.
- A debt blocks no event, and a reversal never collects one.
- A repayment's tainted coins reopen that much debt for whoever repaid, payer or not. `min_percent`,
  `write_off_up_to` and `max_debt` don't touch that. If the policy leaves that player's gifts alone,
  the coins join their `gift_kept` shortfall instead.
- A statement leaves out changes of 0. Within one reversal, `reopened` comes before `debt`.
- A plan's `reopened` is in order of name. There and in `debts`, names are compared by their bytes,
  so `Zed` comes before `ann`.
- `waive` takes digits, with or without a `+`. A number of any size that's more than is owed exits
  with 1.
- The standing that `collect` or `waive` prints is as of its own line, whatever the game adds next.

### Histories
- Events are numbered from 1, and blank lines don't count. Nor does a repeated reversal, which is
  ignored whatever it says was taken, though its line has to be well formed.
- A history is refused at its first bad line, or once more than 2^63 - 1 coins have been issued.
- An id of a purchase or an item can be used only once. Both sides of a trade have to give
  something.
- The refusal of a revoked item names its reversal, whoever uses it. Making a new item with its id
  isn't a use of it.
- An event above a reversal that changes only its trail or its shortfalls' reasons is accepted.
- A reversal's line has `always_revoke_kinds` only if the list isn't empty.
- A `reverse` or `collect` that has nothing to add exits with 2 if it can't add a missing newline.
