// A slow, plain version of the rules, which shares no logic with the library. Every coin is a value
// of its own, and an item holds its coins and its ingredients directly.
import ./events { Event, Reversal, Side }
import ./plans { Totals }

// `purchase` is empty for a free coin. `sellers` are those whom it passed to in uneven trades.
data Coin { purchase: Text, sellers: List<Text> = [] }

data Thing {
  id: Text,
  kind: Text,
  serial: Int,
  coins: List<Coin>,
  parts: List<Thing>,
  traders: List<Text> = [],
}

// What a player has, or hands over.
data Holdings { coins: List<Coin> = [], things: List<Thing> = [] }

pub type Model {
  players: Map<Text, Holdings> = Map(),
  purchases: Map<Text, (Text, Int)> = Map(),  // The payer and the coins.
  reversed: List<Text> = [],
  things_made: Int = 0,
}

pub fn Model.new() -> Model { Model {} }

pub fn Model.balance(self, player: Str) -> Int { @players.get(player)?.coins.size else 0 }

pub fn Model.inventory(self, player: Str) -> List<Text> {
  (@players.get(player) else return []).things.map(thing => thing.id)
}

// A player's coins, and the value of their items.
pub fn Model.wealth(self, player: Str) -> Int { all_coins(@players.get(player) else return 0).size }

// Takes only events that can happen. Returns a first reversal's totals.
pub fn Model.apply(edit self, event: Event) -> Totals? {
  match event {
    :purchase(e) => {
      @purchases[e.purchase] = (e.player, e.coins)
      @give(e.player, Holdings { coins: List.filled(e.coins, Coin { purchase: e.purchase }) })
    }
    :grant(e) => @give(e.player, Holdings { coins: List.filled(e.coins, Coin { purchase: "" }) })
    :spend(e) => _ = @remove(Side { player: e.player, coins: e.coins })
    :consume(e) => _ = @remove(Side { player: e.player, items: [e.item] })
    :buy(e) => @make(e.item, e.kind, Side { player: e.player, coins: e.coins })
    :craft(e) =>
      @make(e.item, e.kind, Side { player: e.player, coins: e.coins, items: e.ingredients })
    :gift(e) => {
      gift = @remove(Side { player: e.from, coins: e.coins, items: e.items })
      @give(e.to, gift)
    }
    :trade(e) => {
      first = @remove(e.first)
      second = @remove(e.second)
      @receive(e.first.player, second, all_coins(first))
      @receive(e.second.player, first, all_coins(second))
    }
    :reversal(e) => return @reverse(e)
  }

  none
}

fn Model.give(edit self, player: Str, gained: Holdings) {
  edit holdings = @players.get_or_insert(player, Holdings {})
  holdings.coins += gained.coins
  holdings.things += gained.things
}

fn Model.remove(edit self, side: Side) -> Holdings {
  edit holdings = @players.get_or_insert(side.player, Holdings {})
  var removed = Holdings {}
  for _ in 0..side.coins { removed.coins.push(holdings.coins.remove(0)) }
  for id in side.items {
    at = holdings.things.find_where(thing => thing.id == id) else panic("not held")
    removed.things.push(holdings.things.remove(at))
  }

  removed
}

fn Model.make(edit self, id: Str, kind: Str, inputs: Side) {
  used = @remove(inputs)
  @things_made += 1
  thing = Thing { id, kind, serial: @things_made, coins: used.coins, parts: used.things }
  @give(inputs.player, Holdings { things: [thing] })
}

fn all_coins(holdings: Holdings) -> List<Coin> {
  holdings.coins + holdings.things.flat_map(coins_in)
}

fn coins_in(thing: Thing) -> List<Coin> { thing.coins + thing.parts.flat_map(coins_in) }

// The nth coin of the goods becomes the nth coin that was paid, if there is one.
fn Model.receive(edit self, player: Str, take goods: Holdings, paid: [Coin]) {
  var next = 0
  swap_coins(edit goods.coins, edit goods.things, edit next, paid, player)
  for edit thing in goods.things { thing.traders.push(player) }
  @give(player, goods)
}

fn swap_coins(
  edit coins: List<Coin>,
  edit things: List<Thing>,
  edit next: Int,
  paid: [Coin],
  player: Str,
) {
  for edit coin in coins {
    if next < paid.size { coin = paid[next] } else { coin.sellers.push(player) }
    next += 1
  }

  for edit thing in things {
    swap_coins(edit thing.coins, edit thing.parts, edit next, paid, player)
  }
}

// A reversal, as it applies to one player.
data Search { reversal: Reversal, payer: Text, player: Text }

fn Search.is_innocent(self, player: Str) -> Bool { not @reversal.bad_faith.has(player) }

fn Search.wants(self, coin: Coin) -> Bool {
  coin.purchase == @reversal.purchase
    and coin.sellers.all(seller => seller == @payer or not @is_innocent(seller))
}

// What revoking this item would recover, or 0 if it's to be kept.
fn Search.gain(self, thing: Thing) -> Int {
  if thing.traders.has(@player) and @is_innocent(@player) { return 0 }
  if @reversal.policy.exempt_kinds.has(thing.kind) { return 0 }
  gain = thing.coins.count(coin => @wants(coin)) + thing.parts.sum(part => @gain(part))
  if gain * 100 < coins_in(thing).size * @reversal.policy.min_percent { 0 } else { gain }
}

fn Search.sift(self, thing: Thing, edit kept: List<Thing>, edit revoked: List<Thing>) {
  if @gain(thing) == 0 { return kept.push(thing) }
  revoked.push(thing)
  for part in thing.parts { @sift(part, edit kept, edit revoked) }
}

fn Model.reverse(edit self, reversal: Reversal) -> Totals? {
  if @reversed.has(reversal.purchase) { return none }
  @reversed.push(reversal.purchase)
  (payer, granted) = @purchases[reversal.purchase]
  policy = reversal.policy

  var coins_removed = 0, value_revoked = 0
  for player in @players.keys() {
    search = Search { reversal, payer, player }
    if policy.gifts is :leave and player != payer and search.is_innocent(player) { continue }
    had = @players[player]
    var kept = Holdings { coins: had.coins.filter(coin => not search.wants(coin)) }
    coins_removed += had.coins.size - kept.coins.size
    value_revoked += had.things.sum(thing => search.gain(thing))
    var revoked = List<Thing>()
    for thing in had.things { search.sift(thing, edit kept.things, edit revoked) }
    for thing in revoked.sorted_by(each => -each.serial) {
      kept.coins += thing.coins.filter(coin => not search.wants(coin))
    }

    @players[player] = kept
  }

  rest = granted - coins_removed - value_revoked
  var debt = if rest > policy.write_off_up_to { rest } else { 0 }
  if policy.max_debt is some(limit) and debt > limit { debt = limit }
  Totals { coins_removed, value_revoked, debt, written_off: rest - debt }
}
