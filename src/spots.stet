// Where each parcel is, as the proofs see it. Nothing here is ever run or stored.
part of coins

// Between events, every parcel is at its `place`. During one, it may be on its way.
pub type Spot =
  | at(Place)
  | in_hand                // about to be put somewhere
  | offered(player: Text)  // taken out of this player's side of a trade
  | paid(player: Text)     // the part of that which pays for what the player gets

// This is none for a parcel that doesn't exist yet, or has been joined to another.
pub spec fn Mint.spot_of(self, id: ParcelId) -> Spot? {
  source = try @sources.get(id.source)
  parcel = try source.parcels.get(id.at)
  if parcel.coins > 0 { parcel.spot } else { none }
}

pub spec fn Mint.amount_of(self, id: ParcelId) -> Int {
  source = @sources.get(id.source) else return 0
  source.parcels.get(id.at)?.coins else 0
}

pub spec fn Mint.is_recovered(self, id: ParcelId) -> Bool { @spot_of(id) is some(:at(:recovered)) }

spec fn Source.coins_at(self, spot: Spot) -> Int {
  @parcels.sum(parcel => if parcel.spot == spot { parcel.coins } else { 0 })
}

spec fn Source.coins_last_sold(self, sale: Size?) -> Int {
  @parcels.sum(parcel => if parcel.last_sale == sale { parcel.coins } else { 0 })
}

pub spec fn Mint.coins_at(self, spot: Spot) -> Int { @sources.sum(source => source.coins_at(spot)) }

// The list has each parcel that's in this spot once, and no others but recovered ones.
pub spec fn Mint.is_listing(self, ids: [ParcelId], spot: Spot) -> Bool {
  every id: ParcelId {
    @is_recovered(id) or ids.count_of(id) == if @spot_of(id) == spot { 1 } else { 0 }
  }
}

// This many coins have gone from one spot to another, and the other spots have as many as before.
pub spec fn shifts(before: Mint, after: Mint, from: Spot, to: Spot, coins: Int) -> Bool {
  every spot: Spot {
    after.coins_at(spot)
      == before.coins_at(spot)
        - (if spot == from { coins } else { 0 })
        + if spot == to { coins } else { 0 }
  }
}

// One whole parcel has moved, and nothing else has changed.
pub spec fn relocates(before: Mint, after: Mint, id: ParcelId, to: Spot) -> Bool {
  before.spot_of(id) is some(from)
    and shifts(before, after, from, to, before.amount_of(id))
    and every other: ParcelId {
      after.amount_of(other) == before.amount_of(other)
        and after.spot_of(other) == if other == id { to } else { before.spot_of(other) }
    }
}

// This many coins have moved, in parcels that were at `from` or were cut from one that was. Some
// may have been joined to others on the way.
pub spec fn transfers(before: Mint, after: Mint, from: Spot, to: Spot, coins: Int) -> Bool {
  shifts(before, after, from, to, coins) and every id: ParcelId {
    after.spot_of(id) == before.spot_of(id)
      or ((after.spot_of(id) is none or after.spot_of(id) == to)
        and (before.spot_of(id) is none or before.spot_of(id) == from))
  }
}

// Every parcel that was at `from` has moved, whole, and no other has.
pub spec fn empties(before: Mint, after: Mint, from: Spot, to: Spot) -> Bool {
  shifts(before, after, from, to, before.coins_at(from)) and every id: ParcelId {
    after.amount_of(id) == before.amount_of(id)
      and after.spot_of(id) == if before.spot_of(id) == from { to } else { before.spot_of(id) }
  }
}

pub spec fn same_amounts(before: Mint, after: Mint) -> Bool {
  every id: ParcelId {
    after.amount_of(id) == before.amount_of(id)
      and (after.spot_of(id) is none) == (before.spot_of(id) is none)
  }
}

// These parcels of a source have been recovered, and no other has changed.
pub spec fn recovers(before: Mint, after: Mint, source: Size, positions: [Size]) -> Bool {
  original = before.sources.get(source) else return false
  (every place: Place {
    place is :recovered
      or after.coins_at(:at(place))
        == before.coins_at(:at(place)) - original.coins_among(positions, place)
  })
    and every id: ParcelId {
      after.amount_of(id) == before.amount_of(id)
        and after.spot_of(id)
          == if id.source == source and positions.has(id.at) {
            Spot.at(:recovered)
          } else {
            before.spot_of(id)
          }
    }
}

pub spec fn Source.has_coins_in(self, positions: [Size]) -> Bool {
  every at in positions { @parcels.get(at) is some(parcel) and parcel.coins > 0 }
}

// How many coins these parcels of a source have in a place.
pub spec fn Source.coins_among(self, positions: [Size], place: Place) -> Int {
  positions.sum(at => @coins_if_in(at, place))
}

pub spec fn Source.coins_if_in(self, at: Int, place: Place) -> Int {
  parcel = @parcels.get(at) else return 0
  if parcel.place == place { parcel.coins } else { 0 }
}

pub proof fn is_empty_without_coins(mint: Mint, spot: Spot) {
  claim mint.coins_at(spot) >= 0
  claim (mint.coins_at(spot) == 0) == every id: ParcelId { mint.spot_of(id) != spot }

  if mint.sources.find_where(source => source.coins_at(spot) > 0) is some(source) {
    if mint.sources[source].parcels.find_where(parcel => parcel.spot == spot and parcel.coins > 0)
        is some(at) {
      prove mint.spot_of(ParcelId { source, at }) == spot
    }
  }
}
