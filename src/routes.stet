// Where one source's coins have been. A reversal only asks whom some coins were sold to, and in
// what order, so all the coins that agree in that share one record, however finely they're cut.

// A trade left some coins with this player, because it wasn't an even one. `previous` is their sale
// before that, as a position in the same source's sales.
pub data Sale { player: Text, previous: Size? }

// Some coins were in an item's cost after event `since`, and before event `until`.
pub data Stay { item: Text, since: Int, until: Int }

// What happened to some coins from one sale until the next: the events that moved them, including
// that next sale, and the items that they left.
pub data Leg {
  events: List<Int> = [],
  last_event: Int = 0,  // Reading this from `events` would wait for memory at every move.
  stays: List<Stay> = [],
}

pub type Routes { pub readonly unsold: Leg, pub readonly sales: Map<Sale, Leg> }
  claim every at in 0..@sales.size { (@sales.key_at(at).previous else -1) < at }

// `event` issued the coins.
pub fn Routes.new(event: Int) -> Routes {
  Routes { unsold: Leg { events: [event], last_event: event }, sales: Map() }
}

// Notes that an event moved some coins, and any stay that it ended. An event moves an item's
// parcels together, so it's enough to leave out a repeat of the last entry.
pub fn Routes.add_move(edit self, last_sale: Size?, event: Int, take ended: Stay?) {
  edit leg = if last_sale is some(at) { @sales.value_at(at) } else { @unsold }
  if leg.last_event != event { leg.events.push(event) }
  leg.last_event = event
  if take ended is some(stay) and leg.stays.last() != stay { leg.stays.push(stay) }
}

// Returns some coins' last sale, once they've been sold to this player. Only a player's first sale
// can put coins out of reach, so coins that go round the same players stay on one leg.
pub fn Routes.add_sale(edit self, last_sale: Size?, player: Str) -> Size? {
  require (last_sale else -1) < @sales.size

  // No seller is forgotten, and none is made up.
  claim every name: Text {
    was_sold_to(@sales, result, name)
      == (was_sold_to(old @sales, last_sale, name) or name == player)
  }

  if @was_lately_sold_to(last_sale, player) { return last_sale }
  @sales.position_or_insert(Sale { player, previous: last_sale }, Leg {})
}

// Looking all the way back would be slow for coins that have passed through a great many players.
// Missing a sale only costs another leg.
const sales_recalled = 16

fn Routes.was_lately_sold_to(self, last_sale: Size?, player: Str) -> Bool {
  claim if result { was_sold_to(@sales, last_sale, player) }

  var next = last_sale
  for _ in 0..sales_recalled {
    sale = @sales.key_at(next else return false)
    if sale.player == player { return true }
    next = sale.previous
  }

  false
}

// This sale, or one before it, left the coins with the player.
spec fn was_sold_to(sales: Map<Sale, Leg>, last_sale: Size?, player: Text) -> Bool {
  decreases (last_sale else -1) + 1

  at = last_sale else return false
  if at >= sales.size { return false }
  sale = sales.key_at(at)
  sale.player == player
    or ((sale.previous else -1) < at and was_sold_to(sales, sale.previous, player))
}
