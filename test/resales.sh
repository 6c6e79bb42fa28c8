#!/bin/sh
# Histories of items that are often resold, which take seconds if their time grows by the square,
# and minutes if by the cube. In most, one-coin purchases upgrade a sword, and are then reversed.
set -eu

size=${SIZE:-2000}

# Writes the history. The program that's given runs once the sword has n upgrades, and `top` is the
# last of them. Ann has it between calls, and it's worth `value`.
history() {
  awk -v n="$size" '
    function upgrade() {
      printf "{\"type\":\"purchase\",\"purchase\":\"p%d\",\"player\":\"ann\",\"coins\":1}\n", made
      printf "{\"type\":\"craft\",\"player\":\"ann\",\"item\":\"i%d\",\"kind\":\"Sword\",", made
      printf "\"ingredients\":[%s],\"coins\":1}\n", made ? "\"i" top "\"" : ""
      below[made] = top; top = made++; value++
    }
    function sell(seller, buyer, coins) {
      printf "{\"type\":\"trade\",\"first\":{\"player\":\"%s\",\"items\":[\"i%d\"]},", seller, top
      printf "\"second\":{\"player\":\"%s\",\"coins\":%d}}\n", buyer, coins
    }
    function resell(coins) { sell("ann", "bob", coins); sell("bob", "ann", coins) }
    function give(from, to) {
      printf "{\"type\":\"gift\",\"from\":\"%s\",\"to\":\"%s\",\"items\":[\"i%d\"]}\n", from, to, top
    }
    function lend() { give("ann", "di"); give("di", "ann") }
    function undo_upgrade() {
      printf "{\"type\":\"reversal\",\"purchase\":\"p%d\",\"bad_faith\":[\"ann\"]}\n", top
      top = below[top]; value--
    }
    function reverse(k) { printf "{\"type\":\"reversal\",\"purchase\":\"p%d\"}\n", k }
    BEGIN {
      print "{\"type\":\"purchase\",\"purchase\":\"z\",\"player\":\"cy\",\"coins\":5}"
      made = 0
      while (made < n) upgrade()
      printf "{\"type\":\"grant\",\"player\":\"bob\",\"coins\":%d}\n", 2 * n
      '"$1"'
      for (k = 0; k < made; k++) reverse(k)
    }' > game.jsonl
}

expect_quick_preview() {
  timeout 60 "$PROGRAM" preview game.jsonl z > out || { echo "$1: exit $?"; exit 1; }
  grep -Fx '  5 removed + 0 revoked + 0 debt + 0 written off = 5 coins' out
}

history 'for (k = 0; k < n / 2; k++) resell(value)'
expect_quick_preview "sold for its value"

# The same has to hold whatever else happens to the sword between its sales.
history 'for (k = 0; k < n / 2; k++) resell(1)'
expect_quick_preview "sold for a coin"

history 'for (k = 0; k < n / 2; k++) { resell(value); lend() }'
expect_quick_preview "lent"

history 'for (k = 0; k < n / 2; k++) { resell(value); undo_upgrade() }'
expect_quick_preview "taken apart"

history '
  srand(1)
  for (k = 0; k < n; k++) {
    step = int(rand() * 5)
    if (step == 0) upgrade(); else if (step == 1) undo_upgrade(); else if (step == 2) lend()
    else resell(value)
  }'
expect_quick_preview "anything"

# Each of 500 coins is sold to a player of its own, and then they're all resold in one item, 500
# times. A reversal that names a great many players mustn't search them for each coin's every sale.
awk 'function swap(from, goods, to) {
    printf "{\"type\":\"buy\",\"player\":\"%s\",\"item\":\"%s\",\"kind\":\"Loot\",\"coins\":0}\n", to, to
    printf "{\"type\":\"trade\",\"first\":{\"player\":\"%s\",%s},", from, goods
    printf "\"second\":{\"player\":\"%s\",\"items\":[\"%s\"]}}\n", to, to
  }
  BEGIN {
    print "{\"type\":\"purchase\",\"purchase\":\"z\",\"player\":\"cy\",\"coins\":5}"
    print "{\"type\":\"purchase\",\"purchase\":\"p\",\"player\":\"ann\",\"coins\":500}"
    for (k = 0; k < 200000; k++) printf "{\"type\":\"grant\",\"player\":\"u%d\",\"coins\":1}\n", k
    for (k = 0; k < 500; k++) {
      swap("ann", "\"coins\":1", "a" k)
      printf "{\"type\":\"gift\",\"from\":\"a%d\",\"to\":\"b0\",\"coins\":1}\n", k
    }
    print "{\"type\":\"buy\",\"player\":\"b0\",\"item\":\"s\",\"kind\":\"Sword\",\"coins\":500}"
    for (k = 0; k < 500; k++) swap("b" k, "\"items\":[\"s\"]", "b" (k + 1))
    printf "{\"type\":\"reversal\",\"purchase\":\"p\",\"bad_faith\":["
    for (k = 0; k < 200000; k++) printf "\"u%d\",", k
    for (k = 0; k < 500; k++) printf "\"a%d\",\"b%d\",", k, k
    print "\"ann\"]}"
  }' > game.jsonl
expect_quick_preview "many names"
