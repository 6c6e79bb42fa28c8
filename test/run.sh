#!/bin/sh
# Reverses one purchase from several processes at once. Only one of them may get a plan.
set -eu

cat > game.jsonl <<'END'
{"type":"purchase","purchase":"p1","player":"ann","coins":100}
{"type":"buy","player":"ann","item":"s1","kind":"Sword","coins":60}
END

runs=""
for run in 1 2 3 4 5 6; do
  "$PROGRAM" reverse game.jsonl p1 > "out.$run" &
  runs="$runs $!"
done
for run in $runs; do wait "$run"; done

test "$(cat out.* | grep -c '^Reversed\.')" = 1
test "$(cat out.* | grep -c '^Already reversed\.')" = 5
test "$(grep -c '"reversal"' game.jsonl)" = 1
"$PROGRAM" show game.jsonl p1 | grep -F '40 removed + 60 revoked + 0 debt + 0 written off = 100 coins'
