// Moves parcels into and out of wallets and items, and keeps their lists in step with the mint.
part of economy

fn Economy.pay(edit self, player: Str, coins: Int, to: Place, event: Int) {
  proved require @is_filed()
    and @mint.coins_at(:in_hand) == 0
    and coins >= 0
    and to is not :recovered
  proved require @balance_of(player) >= coins
  claim same_states(old @items, @items) and @is_filed()
  claim shifts(old @mint, @mint, :at(:wallet(player)), :at(to), coins)

  parcels = @withdraw(player, coins, proof_only(:in_hand))
  @put_all(parcels, Move { event, to })
}

// The parcels that this returns are nowhere until they're passed to `put`.
fn Economy.withdraw(edit self, player: Str, coins: Int, to: ProofOnly<Spot>) -> List<ParcelId> {
  spec from = Spot.at(:wallet(player))
  proved require @is_filed() and to is not :at(_) and @mint.coins_at(to) == 0 and coins >= 0
  proved require @balance_of(player) >= coins
  claim identical(@items, old @items) and @is_filed() and @mint.is_listing(result, to)
  claim transfers(old @mint, @mint, from, to, coins)

  edit wallet = @wallets.get_or_insert(player, Wallet {})
  wallet.balance -= coins
  @mint.take_front(edit wallet.parcels, coins, proof_only(from), to)
}

// Takes out the parcels of an item's own cost.
fn Economy.empty_item(edit self, id: Str, to: ProofOnly<Spot>) -> List<ParcelId> {
  spec from = Spot.at(:item(id))
  proved require @is_filed() and to is not :at(_)
  claim same_states(old @items, @items) and @is_filed()
  claim (old @mint).is_listing(result, from) and empties(old @mint, @mint, from, to)

  parcels = replace(edit @items[id].parcels, [])
  for at, parcel in parcels {
    invariant keeps_grants(old @mint, @mint) and same_amounts(old @mint, @mint)
    invariant @mint.is_listing(parcels[at..], from)
    invariant transfers(
      old @mint,
      @mint,
      from,
      to,
      (old self).coins_in_item(id) - @mint.coins_at(from),
    )

    prove @mint.is_recovered(parcel) or @mint.spot_of(parcel) == from
    @mint.pick_up(parcel, to)
  }

  proof is_empty_without_coins(@mint, from)
  parcels
}

// Passes over any parcel that has been recovered.
fn Economy.put_all(edit self, parcels: [ParcelId], move: Move) {
  proved require @is_filed() and @mint.is_listing(parcels, :in_hand) and move.to is not :recovered
  claim same_states(old @items, @items) and @is_filed()
  claim empties(old @mint, @mint, :in_hand, :at(move.to))

  spec coins = @mint.coins_at(:in_hand)
  for at, parcel in parcels {
    invariant @mint.is_listing(parcels[at..], :in_hand) and same_amounts(old @mint, @mint)
    invariant transfers(old @mint, @mint, :in_hand, :at(move.to), coins - @mint.coins_at(:in_hand))

    if @mint.place_of(parcel) is not :recovered { @put(parcel, move) }
  }

  proof is_empty_without_coins(@mint, :in_hand)
}

fn Economy.put(edit self, parcel: ParcelId, take move: Move) {
  proved require @is_filed() and @mint.spot_of(parcel) == Spot.in_hand and move.to is not :recovered
  claim same_states(old @items, @items) and @is_filed()
  claim relocates(old @mint, @mint, parcel, :at(old move.to))

  match move.to {
    :wallet(player) => @deposit(player, parcel)
    :item(item) => @items[item].parcels.push(parcel)
    :spent(_) | :repaid(_) | :recovered | :in_transit => {}
  }

  @mint.move(parcel, move)
}

fn Economy.deposit(edit self, player: Str, parcel: ParcelId) {
  edit wallet = @wallets.get_or_insert(player, Wallet {})
  wallet.balance += @mint.coins_in(parcel)
  wallet.parcels.push_back(parcel)
}
