// When an event can have happened. Each is proved to be accepted just then. Nothing here is ever
// run.
part of economy

// The player holds each of these, and none is listed twice.
spec fn holds_all(items: Map<Text, Item>, player: Text, ids: [Id]) -> Bool {
  ids.all_distinct(id => id) and every id in ids { holds(items, player, id) }
}

pub spec fn Economy.can_issue(self, coins: Int) -> Bool { @issued + coins <= Int.max_value() }

pub spec fn Economy.has(self, player: Text, coins: Int, items: [Id]) -> Bool {
  @balance_of(player) >= coins and holds_all(@items, player, items)
}

pub spec fn Economy.can_make(self, player: Text, item: Text, fee: Int, ingredients: [Id]) -> Bool {
  not @items.has(item) and @has(player, fee, ingredients)
}

pub spec fn Economy.can_give(self, from: Text, to: Text, coins: Int, items: [Id]) -> Bool {
  from != to and (coins > 0 or items.size > 0) and @has(from, coins, items)
}

pub spec fn Economy.can_trade(self, trade: Trade) -> Bool {
  (first, second) = (trade.first, trade.second)
  @can_give(first.player, second.player, first.coins, first.items)
    and @can_give(second.player, first.player, second.coins, second.items)
}
