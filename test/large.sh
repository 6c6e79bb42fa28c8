#!/bin/sh
# Runs large histories through the built program: a busy game, and six shapes that would take
# quadratic time or memory, or a deep stack, if they were handled carelessly.
set -eu

events=${EVENTS:-100000}
writers=$(cat "$(dirname "$0")/events.awk")

# Writes the history that an awk program prints. The program can use the functions of events.awk,
# and n for the size, which is $events unless another follows the program.
history() {
  awk -v n="${2:-$events}" "$writers BEGIN { $1 }" > game.jsonl
}

# Reverses p0, with any options that follow the account. Then checks the plan's account, and that a
# second reversal takes nothing.
expect_account() {
  account=$1
  shift
  "$PROGRAM" reverse game.jsonl p0 "$@" > out
  tail -n 1 out | tr -d , | grep -Fx "  $account" || { tail -n 1 out; exit 1; }
  "$PROGRAM" reverse game.jsonl p0 | grep -Fx 'Already reversed. Nothing more is taken. Use show to see the earlier plan.'
}

# Many players buy coins, craft and sell to each other. All 100 coins of p0 end up paying for items
# that u0 gets in trades, so none is taken back.
history '
  for (i = 0; i < n / 4; i++) {
    seller = "u" (i % 5000); buyer = "u" ((i + 1) % 5000)
    purchase("p" i, seller, 100); craft(seller, "i" i, "Gear", "", 60)
    purchase("q" i, buyer, 70); sell(seller, "i" i, buyer, 70)
  }'
expect_account "0 removed + 0 revoked + 100 debt + 0 written off = 100 coins"

# One item is upgraded again and again, for one coin of p0 each time.
history '
  purchase("p0", "ann", n); craft("ann", "i0", "Gear", "", 1)
  for (i = 1; i < n; i++) craft("ann", "i" i, "Gear", "i" (i - 1), 1)'
expect_account "0 removed + $events revoked + 0 debt + 0 written off = $events coins"

# One tainted coin is at the bottom of such an item, which is then made a listed one and given away.
history '
  purchase("p0", "ann", 1); grant("ann", n); craft("ann", "i0", "Gear", "", 1)
  for (i = 1; i < n; i++) craft("ann", "i" i, "Gear", "i" (i - 1), 1)'
cat >> game.jsonl <<END
{"type":"craft","player":"ann","item":"b","kind":"Ranked Blade","ingredients":["i$((events - 1))"]}
{"type":"gift","from":"ann","to":"bob","items":["b"]}
END
echo '{"gifts":"leave","min_percent":100,"always_revoke_kinds":["Ranked Blade"]}' > policy.json
expect_account "0 removed + 1 revoked + 0 debt + 0 written off = 1 coin" --policy policy.json

# One wallet holds many purchases, and all the others have been reversed.
history '
  for (i = 0; i < n / 2; i++) purchase("p" i, "ann", 5)
  for (i = 1; i < n / 2; i++) reversal("p" i)'
expect_account "5 removed + 0 revoked + 0 debt + 0 written off = 5 coins"

# Two players sell one item back and forth. Ann ends up having traded for it, so she keeps it.
history '
  purchase("p0", "ann", 50); craft("ann", "i0", "Gear", "", 50); purchase("q0", "bob", 50)
  for (i = 0; i < n / 2; i++) { sell("ann", "i0", "bob", 50); sell("bob", "i0", "ann", 50) }'
expect_account "0 removed + 0 revoked + 50 debt + 0 written off = 50 coins"

# Many players owe, and each repays a coin of one purchase. Ann's own debt changes again and again.
history '
  purchase("p0", "ann", n / 10)
  for (i = 0; i < n / 10; i++) {
    purchase("q" i, "u" i, 2); spend("u" i, 2); reversal("q" i)
    gift("ann", "u" i, some_coins(1)); repayment("u" i, 1)
  }
  purchase("r", "ann", n); spend("ann", n); reversal("r")
  for (i = 0; i < n / 5; i++) { purchase("r" i, "ann", 1); repayment("ann", 1); reversal("r" i) }'
expect_account "0 removed + $((events / 10)) revoked + 0 debt + 0 written off = $((events / 10)) coins"

# Each of ann's repayments was reopened, so she still owes all of r.
"$PROGRAM" waive game.jsonl ann "$events" | grep -Fx 'ann owes 0 coins and holds 0.'

# The n / 10 other players each owe their 2 coins again, and hold none.
"$PROGRAM" collect game.jsonl u0 | grep -Fx 'Nothing to collect.'
"$PROGRAM" debts game.jsonl | tail -n 1 | tr -d , | grep -Fx "Total owed: $((events / 5)) coins."

# Ann's statement has n / 5 repayments and as many reopenings. Its other 3 lines are the debt from
# r, the waiver and her standing.
test "$("$PROGRAM" statement game.jsonl ann | wc -l)" = $((2 * events / 5 + 3))

# Two players give coins back and forth, in amounts that keep cutting them in new places.
back_and_forth='
  purchase("p0", "ann", 100000); has["ann"] = 100000
  for (k = 1; k <= n; k++) {
    from = k % 2 ? "ann" : "bob"; to = k % 2 ? "bob" : "ann"
    coins = 1 + k * k % has[from] * 7919 % has[from]
    gift(from, to, some_coins(coins)); has[from] -= coins; has[to] += coins
  }'
history "$back_and_forth"
expect_account "100000 removed + 0 revoked + 0 debt + 0 written off = 100000 coins"

# Every coin is from p0, so each player loses their whole balance. The two amounts are what `has`
# comes to after this many gifts. The trail is the purchase and every gift.
gifts=16000
history "$back_and_forth" "$gifts"
"$PROGRAM" preview game.jsonl p0 > out
grep -Fx '  Remove 48,841 coins from ann.' out
grep -Fx '  Remove 51,159 coins from bob.' out
test "$(grep -c '^  Event ' out)" = $((1 + gifts))
