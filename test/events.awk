# Prints a history's events, for the scripts that make large ones.

function purchase(id, player, coins) {
  printf "{\"type\":\"purchase\",\"purchase\":\"%s\",\"player\":\"%s\",\"coins\":%d}\n", id, player, coins
}

function grant(player, coins) { player_event("grant", player, coins) }
function spend(player, coins) { player_event("spend", player, coins) }
function repayment(player, coins) { player_event("repayment", player, coins) }

function player_event(type, player, coins) {
  printf "{\"type\":\"%s\",\"player\":\"%s\",\"coins\":%d}\n", type, player, coins
}

function buy(player, item, kind, coins) {
  printf "{\"type\":\"buy\",\"player\":\"%s\",\"item\":\"%s\",\"kind\":\"%s\",", player, item, kind
  printf "\"coins\":%d}\n", coins
}

# `ingredient` is "" for an item that's made from coins alone.
function craft(player, item, kind, ingredient, coins) {
  printf "{\"type\":\"craft\",\"player\":\"%s\",\"item\":\"%s\",\"kind\":\"%s\",", player, item, kind
  printf "\"ingredients\":[%s],\"coins\":%d}\n", ingredient == "" ? "" : "\"" ingredient "\"", coins
}

# These two return the goods for a gift, or for one side of a trade.
function some_coins(coins) { return sprintf("\"coins\":%d", coins) }
function one_item(item) { return "\"items\":[\"" item "\"]" }

function gift(from, to, goods) {
  printf "{\"type\":\"gift\",\"from\":\"%s\",\"to\":\"%s\",%s}\n", from, to, goods
}

function trade(first, first_goods, second, second_goods) {
  printf "{\"type\":\"trade\",\"first\":{\"player\":\"%s\",%s},", first, first_goods
  printf "\"second\":{\"player\":\"%s\",%s}}\n", second, second_goods
}

function sell(seller, item, buyer, coins) { trade(seller, one_item(item), buyer, some_coins(coins)) }

function reversal(id) { printf "{\"type\":\"reversal\",\"purchase\":\"%s\"}\n", id }

# The players in bad faith are names[1] to names[count]. `at` is a local variable.
function reversal_naming(id, names, count,    at) {
  printf "{\"type\":\"reversal\",\"purchase\":\"%s\",\"bad_faith\":[", id
  for (at = 1; at <= count; at++) printf "%s\"%s\"", at == 1 ? "" : ",", names[at]
  print "]}"
}
