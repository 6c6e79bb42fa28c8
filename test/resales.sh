#!/bin/sh
# Histories of items that are often resold, which take seconds if their time grows by the square,
# and minutes if by the cube. In most, one-coin purchases upgrade a sword, and are then reversed.
set -eu

size=${SIZE:-2000}
writers=$(cat "$(dirname "$0")/events.awk")

# Writes the history. The program that's given runs once the sword has n upgrades, and `top` is the
# last of them. Ann has it between calls, and it's worth `value`.
history() {
  awk -v n="$size" "$writers"'
    function upgrade() {
      purchase("p" made, "ann", 1)
      craft("ann", "i" made, "Sword", made ? "i" top : "", 1)
      below[made] = top; top = made++; value++
    }
    function resell(coins) { sell("ann", "i" top, "bob", coins); sell("bob", "i" top, "ann", coins) }
    function lend() { gift("ann", "di", one_item("i" top)); gift("di", "ann", one_item("i" top)) }
    function undo_upgrade() { reversal_naming("p" top, named, 1); top = below[top]; value-- }
    BEGIN {
      purchase("z", "cy", 5)
      named[1] = "ann"; made = 0
      while (made < n) upgrade()
      grant("bob", 2 * n)
      '"$1"'
      for (k = 0; k < made; k++) reversal("p" k)
    }' > game.jsonl
}

# Purchase z is a bystander's 5 unspent coins, so the time all goes on reading the history.
expect_quick_preview() {
  timeout 60 "$PROGRAM" preview game.jsonl z > out || { echo "$1: exit $?"; exit 1; }
  grep -Fx '  5 removed + 0 revoked + 0 debt + 0 written off = 5 coins' out
}

history 'for (k = 0; k < n / 2; k++) resell(value)'
expect_quick_preview "sold for its value"

# The same has to hold whatever else happens to the sword between its sales.
history 'for (k = 0; k < n / 2; k++) resell(1)'
expect_quick_preview "sold for a coin"

history 'for (k = 0; k < n / 2; k++) { resell(value); lend() }'
expect_quick_preview "lent"

history 'for (k = 0; k < n / 2; k++) { resell(value); undo_upgrade() }'
expect_quick_preview "taken apart"

history '
  srand(1)
  for (k = 0; k < n; k++) {
    step = int(rand() * 5)
    if (step == 0) upgrade(); else if (step == 1) undo_upgrade(); else if (step == 2) lend()
    else resell(value)
  }'
expect_quick_preview "anything"

# Each of 500 coins is sold to a player of its own, and then they're all resold in one item, 500
# times. A reversal that names a great many players mustn't search them for each coin's every sale.
awk "$writers"'
  function swap(from, goods, to) { buy(to, to, "Loot", 0); trade(from, goods, to, one_item(to)) }
  BEGIN {
    purchase("z", "cy", 5); purchase("p", "ann", 500)
    for (k = 0; k < 200000; k++) { grant("u" k, 1); named[++count] = "u" k }
    for (k = 0; k < 500; k++) { swap("ann", some_coins(1), "a" k); gift("a" k, "b0", some_coins(1)) }
    buy("b0", "s", "Sword", 500)
    for (k = 0; k < 500; k++) swap("b" k, one_item("s"), "b" (k + 1))
    for (k = 0; k < 500; k++) { named[++count] = "a" k; named[++count] = "b" k }
    named[++count] = "ann"
    reversal_naming("p", named, count)
  }' > game.jsonl
expect_quick_preview "many names"
