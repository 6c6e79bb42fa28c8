// Keeps track of where every coin is. Each purchase or free grant is a Source, whose coins are cut
// into Parcels as they're spent. A parcel can be split, joined or moved, but never made or lost,
// which is why a reversal can account for every coin.
part spots

import ./routes { Routes, Stay }

pub type Place =
  | wallet(player: Text)
  | item(item: Text)
  | spent(player: Text)   // on something that isn't an item
  | repaid(player: Text)  // toward this player's debt
  | recovered             // by a reversal
  | in_transit            // cut out of a wallet by the event that's under way

// What an event does to some coins.
pub data Move {
  event: Int,
  to: Place,
  // Set if a trade left the coins with the other player, because it wasn't an even one.
  traded_to: Text? = none,
}

// Coins from one source that are next to each other in one place, and were sold to the same
// players. A parcel that has been joined to another stays behind with no coins, so that no position
// changes.
pub type Parcel {
  pub readonly coins: Int,
  pub readonly place: Place,
  pub readonly since: Int,        // The event that put them there.
  pub readonly last_sale: Size?,  // A position in the source's sales.
  spot: ProofOnly<Spot>,
}

// `spot` isn't stored, and would otherwise leave a Ledger without `==`.
Parcel is Equal {
  fn equals(self, other: Parcel) -> Bool {
    @coins == other.coins
      and @place == other.place
      and @since == other.since
      and @last_sale == other.last_sale
  }
}

fn Parcel.item(self) -> Str? {
  if @place is :item(item) { item } else { none }
}

// If the coins are in an item, their stay there up to this event.
pub fn Parcel.stay_until(self, until: Int) -> Stay? {
  Stay { item: try @item(), since: @since, until }
}

// A reversal couldn't tell these two apart, if they went on together. Parcels in one item came at
// the same event, since a trade empties an item before it fills it again.
fn Parcel.is_like(self, other: Parcel) -> Bool {
  @last_sale == other.last_sale and @item() == other.item()
}

pub type Source {
  pub readonly coins: Int,
  pub readonly parcels: List<Parcel>,
  pub readonly routes: Routes,
}
  // Every coin is in exactly one parcel.
  claim @parcels.sum(parcel => parcel.coins) == @coins
  claim every parcel in @parcels { parcel.coins >= 0 }
  claim every parcel in @parcels {
    if parcel.spot is :at(place) { place == parcel.place } else { parcel.place is not :recovered }
  }
  claim every method { @coins == old @coins }

  // Cutting and joining parcels never changes how many coins were sold to whom.
  claim every method except [move] {
    every sale: Size? { @coins_last_sold(sale) == (old self).coins_last_sold(sale) }
  }

fn Source.new(coins: Int, take first: Move) -> Source {
  require coins > 0
  claim result.coins == coins

  Move { event, to, .. } = take first
  spec spot = Spot.at(to)
  parcel = Parcel { coins, place: to, since: event, last_sale: none, spot: proof_only(spot) }
  Source { coins, parcels: [parcel], routes: Routes.new(event) }
}

// Cuts a new parcel out of the one at `at`, picks it up, and returns its position.
fn Source.split(edit self, at: Size, coins: Int, to: ProofOnly<Spot>) -> Size {
  require at < @parcels.size and 0 < coins < @parcels[at].coins
  proved require to is not :at(_) and @parcels[at].place is not :recovered

  edit whole = @parcels[at]
  whole.coins -= coins

  // An item is needed for the trail, but copying a wallet's name would only slow each payment down.
  place: Place = if whole.place is :item(_) { whole.place } else { :in_transit }
  part = Parcel { coins, place, since: whole.since, last_sale: whole.last_sale, spot: to }
  @parcels.push(part)
  @parcels.size - 1
}

// Adds the coins of the parcel at `from` to the one at `at`.
fn Source.join(edit self, at: Size, from: Size) {
  require at != from and @parcels[at].is_like(@parcels[from])

  coins = replace(edit @parcels[from].coins, 0)
  @parcels[at].coins += coins
}

fn Source.move(edit self, at: Size, take move: Move) {
  edit parcel = @parcels[at]
  @routes.add_move(parcel.last_sale, move.event, parcel.stay_until(move.event))
  if move.traded_to is some(player) {
    parcel.last_sale = @routes.add_sale(parcel.last_sale, player)
  }

  parcel.since = move.event
  parcel.spot = proof_only(:at(move.to))
  parcel.place = take move.to
}

fn Source.pick_up(edit self, at: Size, to: ProofOnly<Spot>) {
  proved require to is not :at(_)

  @parcels[at].spot =
    proof_only(if @parcels[at].spot is :at(:recovered) { @parcels[at].spot } else { to })
}

pub data ParcelId { source: Size, at: Size }

// All the coins that were ever issued.
pub type Mint { pub readonly sources: List<Source> }
  claim every method { keeps_grants(old self, self) }

// Every source is still there, with the same number of coins.
pub spec fn keeps_grants(before: Mint, after: Mint) -> Bool {
  before.sources.size <= after.sources.size
    and every at in 0..before.sources.size { after.sources[at].coins == before.sources[at].coins }
}

pub fn Mint.new() -> Mint {
  claim every id: ParcelId { result.spot_of(id) is none }
  claim every spot: Spot { result.coins_at(spot) == 0 }

  Mint { sources: [] }
}

// Starts a new source, and returns its only parcel.
pub fn Mint.issue(edit self, coins: Int, take first: Move) -> ParcelId {
  claim (old self).spot_of(result) is none and @amount_of(result) == coins
  claim result.source == old @sources.size
    and result.source < @sources.size
    and @sources[result.source].coins == coins
  claim every id: ParcelId {
    @spot_of(id) == if id == result { Spot.at(old first.to) } else { (old self).spot_of(id) }
  }

  claim every spot: Spot {
    @coins_at(spot) == (old self).coins_at(spot) + if spot == :at(old first.to) { coins } else { 0 }
  }

  @sources.push(Source.new(coins, first))
  ParcelId { source: @sources.size - 1, at: 0 }
}

pub fn Mint.coins_in(self, id: ParcelId) -> Int {
  claim result == @amount_of(id)

  @sources[id.source].parcels[id.at].coins
}

pub fn Mint.place_of(self, id: ParcelId) -> read Place {
  proved require @spot_of(id) is not none
  claim @spot_of(id) is some(spot)
    and if spot is :at(place) { result == place } else { result is not :recovered }

  @sources[id.source].parcels[id.at].place
}

pub fn Mint.move(edit self, id: ParcelId, take move: Move) {
  proved require @spot_of(id) is not none
  claim relocates(old self, self, id, :at(old move.to))

  @sources[id.source].move(id.at, move)
}

// Notes, just for the proofs, that a parcel is on its way somewhere. A recovered one stays put.
pub fn Mint.pick_up(edit self, id: ParcelId, to: ProofOnly<Spot>) {
  proved require to is not :at(_) and @spot_of(id) is not none
  claim relocates(
    old self,
    self,
    id,
    if (old self).is_recovered(id) { :at(:recovered) } else { to },
  )

  @sources[id.source].pick_up(id.at, to)
}

// Cuts a new parcel out of this one, and picks it up.
fn Mint.split(edit self, id: ParcelId, coins: Int, to: ProofOnly<Spot>) -> ParcelId {
  proved require to is not :at(_) and @spot_of(id) is not none and not @is_recovered(id)
  claim (old self).spot_of(result) is none and @amount_of(result) == coins
  claim every other: ParcelId {
    @spot_of(other) == if other == result { to } else { (old self).spot_of(other) }
  }

  claim (old self).spot_of(id) is some(from) and shifts(old self, self, from, to, coins)

  ParcelId { ..id, at: @sources[id.source].split(id.at, coins, to) }
}

// Joins the second parcel to the first if they're alike, and returns whether it did.
fn Mint.join(edit self, first: ParcelId, second: ParcelId) -> Bool {
  proved require first != second and @spot_of(first) is not none
  proved require @spot_of(first) == @spot_of(second)
  claim every spot: Spot { @coins_at(spot) == (old self).coins_at(spot) }
  claim every id: ParcelId {
    @spot_of(id) == if result and id == second { none } else { (old self).spot_of(id) }
  }

  if first.source != second.source { return false }
  edit source = @sources[first.source]
  if not source.parcels[first.at].is_like(source.parcels[second.at]) { return false }
  source.join(first.at, second.at)
  true
}

// Takes exactly `coins` from the front of a queue that has that many, splitting the last parcel if
// it's too large. A reversal leaves the parcels that it recovers in their queues, so that it
// needn't search them, and they're dropped here. Neighbors that are alike are joined, or coins that
// circulate would be cut ever finer.
pub fn Mint.take_front(
  edit self,
  edit queue: Deque<ParcelId>,
  coins: Int,
  from: ProofOnly<Spot>,
  to: ProofOnly<Spot>,
) -> List<ParcelId> {
  proved require coins >= 0 and from != to and from != :at(:recovered) and to is not :at(_)
  proved require @is_listing(queue.items(), from) and @coins_at(to) == 0
  proved require @coins_at(from) >= coins
  claim @is_listing(queue.items(), from) and @is_listing(result, to)
  claim transfers(old self, self, from, to, coins)

  var taken = List<ParcelId>(), needed = coins
  while needed > 0 {
    invariant @is_listing(queue.items(), from) and @is_listing(taken, to)
    invariant transfers(old self, self, from, to, coins - needed)
    invariant if taken.last() is some(last) { @spot_of(last) == to }

    // So the panic below never happens.
    prove queue.size > 0 by { is_empty_without_coins(self, from) }
    var id = queue.pop_front() else panic("the caller checked that there are enough coins")

    // In a large game, most of this loop's time goes to waiting for memory.
    @sources.prefetch(id.source)
    if queue.first() is some(next) { @sources.prefetch(next.source) }
    if @place_of(id) is :recovered { continue }
    if @coins_in(id) > needed {
      queue.push_front(id)
      id = @split(id, needed, to)
    } else {
      @pick_up(id, to)
    }

    needed -= @coins_in(id)
    is_joined = taken.last() is some(last) and @join(last, id)
    if not is_joined { taken.push(id) }
  }

  taken
}
