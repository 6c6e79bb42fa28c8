#!/bin/sh
# Reverses one purchase from several processes at once. Only one of them may get a plan. Then does
# the same with collecting and waiving a debt.
set -eu

cat > game.jsonl <<'END'
{"type":"purchase","purchase":"p1","player":"ann","coins":100}
{"type":"buy","player":"ann","item":"s1","kind":"Sword","coins":60}
END

runs=""
for run in 1 2 3 4 5 6; do
  "$PROGRAM" reverse game.jsonl p1 > "out.$run" &
  runs="$runs $!"
done
for run in $runs; do wait "$run"; done

test "$(cat out.* | grep -c '^Reversed\.')" = 1
test "$(cat out.* | grep -c '^Already reversed\.')" = 5
test "$(grep -c '"reversal"' game.jsonl)" = 1
"$PROGRAM" show game.jsonl p1 | grep -F '40 removed + 60 revoked + 0 debt + 0 written off = 100 coins'

# Ann owes 100 and holds 500. However these runs take turns, they settle just 100 between them.
cat >> game.jsonl <<'END'
{"type":"purchase","purchase":"p2","player":"ann","coins":100}
{"type":"spend","player":"ann","coins":100}
{"type":"reversal","purchase":"p2"}
{"type":"grant","player":"ann","coins":500}
END

runs=""
for run in 1 2 3 4 5 6; do
  # This exits with 1 if too little is left.
  { "$PROGRAM" waive game.jsonl ann 30 || test $? = 1; } > "debt.waive.$run" 2> /dev/null &
  runs="$runs $!"
  "$PROGRAM" collect game.jsonl ann > "debt.collect.$run" &
  runs="$runs $!"
done
for run in $runs; do wait "$run"; done

waived=$((30 * $(cat debt.* | grep -cFx 'Waived 30 coins.' || true)))
test "$(grep -h '^Collected' debt.*)" = "Collected. Remove $((100 - waived)) coins from ann."
"$PROGRAM" statement game.jsonl ann | grep -Fx "ann owes 0 coins and holds $((400 + waived))."
