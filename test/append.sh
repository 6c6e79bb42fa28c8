#!/bin/sh
# Keeps the history open for appending, as a game does with its log, while a purchase is reversed.
set -eu

grant='{"type":"grant","player":"bob","coins":5}'

exec 3>> game.jsonl
echo '{"type":"purchase","purchase":"p1","player":"ann","coins":100}' >&3
"$PROGRAM" reverse game.jsonl p1 | grep -Fx 'Reversed. Carry out this plan.'
echo "$grant" >&3

sed -n 2p game.jsonl | grep -F '"type":"reversal"'
test "$(sed -n '3,$p' game.jsonl)" = "$grant"
