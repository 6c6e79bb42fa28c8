// What stays true of an Economy, which is that its wallets and items agree with the mint about
// where every coin is. Nothing here is ever run.
part of economy

// Every event keeps this true, though it isn't true in the middle of one.
pub spec fn Economy.is_sound(self) -> Bool {
  is_nested(@items)
    and @is_filed()
    and is_at_rest(@mint)
    and every id: Text { @coins_in_item(id) == own_cost_of(@items, id) }
}

// Each wallet and item lists just the parcels that are in it, and each balance is what they add up
// to. This is true even while some parcels are in transit.
spec fn Economy.is_filed(self) -> Bool {
  (every player: Text {
    @mint.is_listing(parcels_in_wallet(@wallets, player), :at(:wallet(player)))
      and @balance_of(player) == @mint.coins_at(:at(:wallet(player)))
  })
    and every id: Text {
      @mint.is_listing(parcels_in_item(@items, id), :at(:item(id)))
    }
}

pub spec fn is_at_rest(mint: Mint) -> Bool {
  every spot: Spot { spot is :at(_) or mint.coins_at(spot) == 0 }
}

pub spec fn Economy.balance_of(self, player: Text) -> Int { @wallets.get(player)?.balance else 0 }

spec fn Economy.coins_in_item(self, id: Text) -> Int { @mint.coins_at(:at(:item(id))) }

// How many coins should be in an item itself. Unlike its worth, that leaves out its ingredients.
spec fn own_cost_of(items: Map<Text, Item>, id: Text) -> Int {
  if is_intact(items, id) { items[id].cost } else { 0 }
}

spec fn parcels_in_wallet(wallets: Map<Text, Wallet>, player: Text) -> [ParcelId] {
  wallet = wallets.get(player) else return []
  wallet.parcels.items()
}

spec fn parcels_in_item(items: Map<Text, Item>, id: Text) -> [ParcelId] {
  item = items.get(id) else return []
  item.parcels
}

spec fn same_parcels(before: Map<Text, Item>, after: Map<Text, Item>) -> Bool {
  every id: Text { parcels_in_item(after, id) == parcels_in_item(before, id) }
}

// Whatever else was in transit is as it was.
spec fn leaves_in_transit(before: Mint, after: Mint, except: [Spot]) -> Bool {
  (every id: ParcelId { after.is_recovered(id) == before.is_recovered(id) }) and every spot: Spot {
    spot is :at(_)
      or except.has(spot)
      or (after.coins_at(spot) == before.coins_at(spot)
        and every id: ParcelId { (after.spot_of(id) == spot) == (before.spot_of(id) == spot) })
  }
}

spec fn are_valid(slots: [Slot]) -> Bool {
  every slot in slots { slot.coins >= 0 and slot.place is not :recovered }
}

spec fn room_in(slots: [Slot], id: Text) -> Int {
  slots.sum(slot => if slot.place == :item(id) { slot.coins } else { 0 })
}

proof fn counts_once(ids: [Id], id: Id) {
  require ids.all_distinct(each => each)
  claim ids.reversed().count_of(id) == if ids.has(id) { 1 } else { 0 }
}
