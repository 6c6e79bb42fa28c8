# Slow histories

Every command reads the whole history into memory. A million events took 1 to 8 seconds and 0.7 to
2.4 GB. Two players who passed 100,000 coins back and forth in 64,000 gifts took 0.1 seconds and
30 MB.

These histories cost more than in step with their length, at worst by its square:
- **Coins of many origins that circulate unspent,** in time and memory. An event costs as much as
  the purchases and grants that its coins came from, and the different orders in which they were
  sold to players. Those 64,000 gifts took 2 seconds and 300 MB when the coins came from 1,000
  purchases. An ordinary market can be such a case. With 1,000 players who bought coins, spent some
  and paid each other for loot at random, a million events took 26 seconds and 2.3 GB.
- **Coins of even two origins that are shuffled among three or more wallets and items,** in time
  alone. They're mixed ever finer, and an event moves each piece. Three players can do that with
  gifts: 16,000 random ones took 0.4 seconds, and 64,000 took 6.
- **Two players who sell one item back and forth at changing prices** are such a case, since the
  item is the third place that holds coins. Nearly every sale adds a piece. With 300,000 coins
  between them, 16,000 sales took 6 seconds, 32,000 took 22, and 64,000 took 90. Every command pays
  that, even for a bystander. At a fixed price, 100,000 sales take under a second.
- **An item with many ingredients that's traded often,** in time and memory, as each trade moves the
  coins in all of them. 1,000 trades of an item that was upgraded 1,000 times took 220 MB.
- **Many reversals that share a long trail,** in time and memory, as when many purchases paid for
  one item that's often given away, sold or upgraded. 2,000 reversals with 2,000 events each took
  35 MB. If the item had 2,000 upgrades and 2,000 sales, they took 3 seconds and 460 MB, and with
  4,000 of each, 13 seconds and 1.8 GB.
- **A long `exempt_kinds` or `always_revoke_kinds`,** in time, as it's searched for each item.
