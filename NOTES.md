# Notes

## Open questions about the spec
- **Who is in good faith?** The spec doesn't say, and a history can't show it. Everyone is presumed
  to be, even the payer, unless the publisher names them when it asks for the reversal. So a payer
  who isn't named keeps an item that they traded for, and owes its value instead.
- **Which coins does a player spend first?** The oldest, whether they were bought or free. A game
  that spends free coins first would get other plans.
- **What is an item worth?** The coins that went into it: its price, or its ingredients and its
  crafting fee. A trade doesn't change that. Loot is worth 0, so coins that are traded for loot are
  followed to the seller, and never into the loot.
- **Who owes the debt?** Only the payer, even for what someone else was given and used up.

## Rules that must always hold
1. Coins removed, value revoked, debt recorded and value written off add up to exactly the coins
   that the reversed purchase granted.
2. A player who traded for an item in good faith never loses it.
3. Reversing the same purchase twice takes nothing more.
4. Nobody loses value that didn't come from the reversed purchase. When an item is revoked, its
   untainted ingredients and the other coins that paid for it come back.
5. An event that can't have happened is refused, and changes nothing.
