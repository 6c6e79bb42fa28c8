#!/bin/sh
# Keeps the history open for appending, as a game does with its log, while a purchase is reversed.
set -eu

grant='{"type":"grant","player":"bob","coins":5}'

exec 3>> game.jsonl
echo '{"type":"purchase","purchase":"p1","player":"ann","coins":100}' >&3
"$PROGRAM" reverse game.jsonl p1 | grep -Fx 'Reversed. Carry out this plan.'
echo "$grant" >&3

sed -n 2p game.jsonl | grep -F '"type":"reversal"'
test "$(sed -n '3,$p' game.jsonl)" = "$grant"

# Now the game keeps logging, while many purchases are reversed one after another.
for i in $(seq 2 40); do
  echo '{"type":"purchase","purchase":"p'"$i"'","player":"ann","coins":100}' >&3
done

(for i in $(seq 500); do echo "$grant" >&3; sleep 0.001; done) &
game=$!
for i in $(seq 2 40); do
  status=0
  "$PROGRAM" reverse game.jsonl "p$i" > "out.$i" 2> /dev/null || status=$?
  test "$status" = 0 || { test "$status" = 2 && test ! -s "out.$i"; }
done
wait "$game"

test "$(grep -cFx "$grant" game.jsonl)" = 501
for i in $(seq 2 40); do
  test -s "out.$i" || "$PROGRAM" reverse game.jsonl "p$i" > "out.$i"
  test "$(head -n 1 "out.$i")" = 'Reversed. Carry out this plan.'
  test "$("$PROGRAM" show game.jsonl "p$i" | tail -n +2)" = "$(tail -n +2 "out.$i")"
done

# The commands that only read never refuse it. A write that spans pages can be seen in part, so
# these lines are long.
long='{"type":"grant","player":"'$(printf '%05000d' 0)'","coins":1}'
for round in $(seq 25); do
  head -n 2 game.jsonl > busy.jsonl
  awk -v line="$long" 'BEGIN { for (i = 0; i < 2000; i++) print line }' |
    dd of=busy.jsonl oflag=append conv=notrunc iflag=fullblock bs=$((${#long} + 1)) status=none &
  game=$!
  "$PROGRAM" debts busy.jsonl > /dev/null
  "$PROGRAM" show busy.jsonl p1 > /dev/null
  wait "$game"
done

# Nothing more can come through a pipe, so its unfinished line is refused too.
status=0
printf '{"type":"gra' | "$PROGRAM" debts /dev/stdin 2> error || status=$?
test "$status" = 1
grep -F 'line 1: must be JSON' error
