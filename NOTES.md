# Notes

## Open questions about the spec
- Should what a late event used up become a debt? README.md's repair leaves it as the publisher's
  loss, though the plan still counts it as taken. Only a reversal adds to a debt, and one that's
  recorded may never be made again.

## Rules that must always hold
1. Coins removed, value revoked, debt recorded and value written off add up to exactly the coins
   that the reversed purchase granted.
2. A player who traded for an item in good faith never loses it.
3. Reversing the same purchase twice takes nothing more.
4. A reversal takes no value that didn't come from the reversed purchase. When an item is revoked,
   its untainted ingredients and the other coins that paid for it come back.
5. An event that can't have happened is refused, and changes nothing.
6. `reverse`, `collect` and `waive` never remove or overwrite anything that the game wrote.
7. However coins circulate, they stay with the purchase that they came from, and no reversal takes
   them from a trader in good faith.
8. Once a plan has been printed as `reversed`, its totals, removals, revocations and reopened debts
   read back the same, or the history is refused. The one exception, which the owner has accepted,
   is another reversal of the same purchase that's put above it.
9. A player owes exactly their debts and reopenings, less their repayments and waivers, and never
   less than 0.
10. No coin is collected that isn't owed, even by runs at the same time.
11. A payer who repaid with tainted coins owes them again once that purchase is reversed, whatever
    the policy, and the plan still adds up to the grant.
12. Neither `gifts` nor `min_percent` saves a listed item that a player holds by itself.
13. Without `always_revoke_kinds`, every plan is as it was before that field, and old histories read
    back the same.
14. Once a command has reported a reversal, repayment or waiver as recorded, following README.md
    never makes it again.
15. A `reverse`, `collect` or `waive` that exits with 0 leaves a history that the game can add to.

## Other rules
- Coins are *tainted* if they came from the purchase that's being reversed.
- Each reversal stands alone, and an earlier one's coins don't count as tainted. So an item that
  four reversed purchases paid for equally is kept under a `min_percent` of 30. And coins that were
  written off are refunded if a later reversal revokes the item that they're in.
- A player spends their oldest coins first, whether those were bought or free.
- An item is worth the coins that went into it: its price, or its ingredients and its crafting fee.
  A trade doesn't change that. Loot is worth 0, so coins that are traded for loot are followed to
  the seller, and never into the loot.
- Only the payer owes a reversal's `debt`, even for what someone else was given and used up.
- Everyone is in good faith, even the payer, unless the publisher names them when it asks for the
  reversal. So a payer who isn't named keeps an item that they traded for, and owes its value
  instead. And coins that the payer trades to an accomplice who isn't named stay out of reach, even
  once they're given back.
- Good faith belongs to the player and the listed item, for good. Someone who traded for a sword and
  sold it keeps it if it comes back as a tainted gift. Its ingredients are protected only while
  they're in it. If one reversal takes it apart, because its trader was named or had lent it, a
  later one can take an ingredient from that trader.
- In a trade, coins follow their value. As far as the two sides are worth the same, each player's
  coins move into what that player got. The surplus of the more valuable side changes hands.
- For that, a side's coins are counted in order: loose coins, then each item as listed, its own cost
  before its ingredients. The last of them are the surplus.
- A surplus that passes to a player in good faith, other than the payer, is out of reach for good,
  along with all that it later becomes.
- Good faith protects an item while its trader holds it, alone or as an ingredient. Someone who
  then gets it as a gift can lose it, if the trader paid for it with tainted coins.
- A player who is named as in bad faith loses only tainted value. A name that isn't in the history
  is refused.
- A revoked item's ingredients and refund go to whoever holds it, who may not be who paid for them.
- Refunded coins count as the newest in the wallet, with the newest item's first, and still belong
  to the purchase or grant that they came from.
- An item is never taken apart unless that recovers something. A tainted ingredient that's exempt,
  traded for or spared by `min_percent` is given back, and stays in an item that's kept.
- An item is *listed* if its kind is in `always_revoke_kinds` and not in `exempt_kinds`. Kinds match
  exactly. `gifts` and `min_percent` don't apply to a listed item, or to what's in it at any depth.
- An exempt ingredient of a listed item is given back with all that's in it, even another listed
  item. Its reason is `exempt` even in a gift that the policy would leave, unless it was traded for.
- A listed item inside an unlisted one is taken only if that one is revoked, and what it would
  recover counts toward that one's share.
- A reversal's line has `always_revoke_kinds` only if the list isn't empty.
- A debt blocks no event. A reversal never collects one, and a `spend` never lowers one.
- A repayment takes the oldest coins in the wallet, however the player got them, even by an honest
  trade. It's refused if it's more than they owe or hold, and a waiver if it's more than they owe.
- A repayment's tainted coins *reopen* that much debt for whoever repaid, payer or not. That's value
  revoked, so `min_percent`, `write_off_up_to` and `max_debt` don't touch it. If the policy leaves
  that player's gifts alone, the coins join their `gift_kept` shortfall instead. Coins that are out
  of reach stay so.
- A statement leaves out changes of 0. Within one reversal, `reopened` comes before `debt`.
- `debts` breaks ties by name, and a plan's `reopened` is by name. Names are compared by their
  bytes, so `Zed` comes before `ann`.
- `waive` takes digits, with or without a `+`. A number of any size that's more than is owed exits
  with 1.
- The standing that `collect` or `waive` prints is as of its own line, whatever the game adds next.
- The refusal of a revoked item names its reversal, whoever uses it. Making a new item with its id
  isn't a use of it.
- An id of a purchase or an item can be used only once. Both sides of a trade have to give
  something.
- An event above a reversal that changes only its trail or its shortfalls' reasons is accepted.
- A repeated reversal is ignored whatever it says was taken, though its line has to be well formed.
- A plan's removals and shortfalls come in a fixed order that means nothing.
- A `reverse` or `collect` that has nothing to add exits with 2 if it can't add a missing newline.
- Events are numbered from 1, and blank lines don't count. Nor does a repeated reversal.
- A history is refused at its first bad line, or once more than 2^63 - 1 coins have been issued.
