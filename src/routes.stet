// Where one source's coins have been. A reversal only asks whom some coins were sold to, and in
// what order, so all the coins that agree in that share one record, however finely they're cut.

// A trade left some coins with this player, because it wasn't an even one. `previous` is their sale
// before that, as a position in the same source's sales.
pub data Sale { player: Text, previous: Size? }

// Some coins were in an item's cost after event `since`, and before event `until`.
pub data Stay { item: Text, since: Int, until: Int }

// What happened to some coins from one sale until the next: the events that moved them, including
// that next sale, and the items that they left.
pub data Leg {
  events: List<Int> = [],
  last_event: Int = 0,  // Reading this from `events` would wait for memory at every move.
  stays: List<Stay> = [],
}

pub type Routes { pub readonly unsold: Leg, pub readonly sales: Map<Sale, Leg> }

// `event` issued the coins.
pub fn Routes.new(event: Int) -> Routes {
  Routes { unsold: Leg { events: [event], last_event: event }, sales: Map() }
}

// Notes that an event moved some coins, and any stay that it ended. An event deals with one item at
// a time, so a repeat can only be of the last entry.
pub fn Routes.add_move(edit self, last_sale: Size?, event: Int, take ended: Stay?) {
  edit leg = if last_sale is some(at) { @sales.value_at(at) } else { @unsold }
  if leg.last_event != event { leg.events.push(event) }
  leg.last_event = event
  if take ended is some(stay) and leg.stays.last() != stay { leg.stays.push(stay) }
}

// Returns some coins' last sale, once they've been sold to this player. Only a player's first sale
// can put coins out of reach, so coins that go round the same players stay on one leg.
pub fn Routes.add_sale(edit self, last_sale: Size?, player: Str) -> Size? {
  if @was_lately_sold_to(last_sale, player) { return last_sale }
  @sales.position_or_insert(Sale { player, previous: last_sale }, Leg {})
}

// Looking all the way back would be slow for coins that have passed through a great many players.
// Missing a sale only costs another leg.
const sales_recalled = 16

fn Routes.was_lately_sold_to(self, last_sale: Size?, player: Str) -> Bool {
  var next = last_sale
  for _ in 0..sales_recalled {
    sale = @sales.key_at(next else return false)
    if sale.player == player { return true }
    next = sale.previous
  }

  false
}
