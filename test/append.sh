#!/bin/sh
# Keeps the history open for appending, as a game does with its log, while a purchase is reversed.
set -eu

grant='{"type":"grant","player":"bob","coins":5}'

exec 3>> game.jsonl
echo '{"type":"purchase","purchase":"p1","player":"ann","coins":100}' >&3
"$PROGRAM" reverse game.jsonl p1 | grep -Fx 'Reversed. Carry out this plan.'
echo "$grant" >&3

sed -n 2p game.jsonl | grep -F '"type":"reversal"'
test "$(sed -n '3,$p' game.jsonl)" = "$grant"

# Now the game keeps logging, while many purchases are reversed one after another.
for i in $(seq 2 40); do
  echo '{"type":"purchase","purchase":"p'"$i"'","player":"ann","coins":100}' >&3
done

(for i in $(seq 500); do echo "$grant" >&3; sleep 0.001; done) &
game=$!
for i in $(seq 2 40); do
  status=0
  "$PROGRAM" reverse game.jsonl "p$i" > "out.$i" 2> /dev/null || status=$?
  test "$status" = 0 || { test "$status" = 2 && test ! -s "out.$i"; }
done
wait "$game"

test "$(grep -cFx "$grant" game.jsonl)" = 501
for i in $(seq 2 40); do
  test -s "out.$i" || "$PROGRAM" reverse game.jsonl "p$i" > "out.$i"
  test "$(head -n 1 "out.$i")" = 'Reversed. Carry out this plan.'
  test "$("$PROGRAM" show game.jsonl "p$i" | tail -n +2)" = "$(tail -n +2 "out.$i")"
done
