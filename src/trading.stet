// Carries out a trade, and moves the coins that are in its two sides.
part of economy

// Coins follow their value through a trade. As far as the two sides are worth the same, each
// player's parcels stay with that player, and move into what they got. Only the surplus of the more
// valuable side changes hands.
pub fn Economy.trade(edit self, trade: Trade, event: Int) {
  proved require @is_sound()
  claim @is_sound()
  claim succeeds == (old self).can_trade(trade)
  claim if fails { identical(self, old self) }
  claim if succeeds { remembers(old @items, @items, trade) }

  Trade { first, second } = trade
  if first.player == second.player { fail Refusal.same_player(first.player) }
  @check_giver(first.player, first.coins, first.items)
  @check_giver(second.player, second.coins, second.items)

  var first_goods = @empty_out(first, second.player)
  prove every id: Text { owner_of(@items, id) == owner_of(old @items, id) } by {
    same_owner(old @items, @items, id)
  }

  proof stays_nested(old @items, @items)
  var second_goods = @empty_out(second, first.player)
  even = min(first_goods.value(), second_goods.value())
  var first_price = @set_aside(edit first_goods, even)
  var second_price = @set_aside(edit second_goods, even)
  @refill(edit first_goods, edit second_price, event)
  @refill(edit second_goods, edit first_price, event)

  @hand_over(first.items, second.player, event)
  @hand_over(second.items, first.player, event)
  proof stays_nested(old @items, @items)
}

// One side of a trade: the parcels that were taken out of it, and the room that they left.
data Goods { giver: Text, parcels: Deque<ParcelId>, slots: List<Slot> }
data Slot { place: Place, coins: Int }

// The part of one side's parcels that pays for the other side.
data Price { payer: Text, parcels: Deque<ParcelId>, coins: Int }

fn Goods.value(self) -> Int { @slots.sum(slot => slot.coins) }

// The order is the coins, and then each item as it's listed, with its ingredients after it.
fn Economy.empty_out(edit self, side: Side, receiver: Str) -> Goods {
  spec offer = Spot.offered(side.player)
  proved require is_nested(@items) and holds_all(@items, side.player, side.items)
  proved require @is_filed() and @mint.coins_at(offer) == 0
  proved require @balance_of(side.player) >= side.coins
  proved require every id: Text {
    owner_of(@items, id) != side.player or @coins_in_item(id) == own_cost_of(@items, id)
  }

  claim same_states(old @items, @items) and @is_filed()
  claim result.giver == side.player and @mint.is_listing(result.parcels.items(), offer)
  claim are_valid(result.slots) and @mint.coins_at(offer) == result.slots.sum(slot => slot.coins)
  claim leaves_in_transit(old @mint, @mint, [offer])
  claim every player: Text {
    player == side.player or @balance_of(player) == (old self).balance_of(player)
  }

  claim every id: Text {
    @coins_in_item(id) + room_in(result.slots, id) == (old self).coins_in_item(id)
      and (owner_of(old @items, id) == side.player or room_in(result.slots, id) == 0)
  }

  var parcels = @withdraw(side.player, side.coins, proof_only(offer))
  var slots: List<Slot> = [Slot { place: :wallet(receiver), coins: side.coins }]
  ids = with_ingredients(side.items, @items, proof_only(side.player))
  for at, id in ids {
    invariant same_states(old @items, @items) and @is_filed()
    invariant keeps_grants(old @mint, @mint) and same_traders(old @items, @items)
    invariant @mint.is_listing(parcels, offer)
    invariant are_valid(slots) and @mint.coins_at(offer) == slots.sum(slot => slot.coins)
    invariant leaves_in_transit(old @mint, @mint, [offer])
    invariant every player: Text {
      player == side.player or @balance_of(player) == (old self).balance_of(player)
    }

    invariant every each: Text {
      @coins_in_item(each) + room_in(slots, each) == (old self).coins_in_item(each)
        and (lists(ids[..at], each) or room_in(slots, each) == 0)
    }

    prove not lists(ids[..at], id) and @coins_in_item(id) == @items[id].cost
    proof is_empty_without_coins(@mint, :at(:item(id)))
    parcels.append(@empty_item(id, proof_only(offer)))
    slots.push(Slot { place: :item(id), coins: @items[id].cost })
  }

  Goods { giver: side.player, parcels: Deque.of(parcels), slots }
}

// Returns these items, each followed by all that's inside it.
fn with_ingredients(ids: [Id], items: Map<Text, Item>, owner: ProofOnly<Text>) -> List<Id> {
  proved require is_nested(items) and holds_all(items, owner, ids)
  claim result.all_distinct(id => id)
  claim every id in result { owner_of(items, id) == owner }

  var found = List<Id>(), pending = ids.reversed()
  prove every id: Id {
    pending.count_of(id) == if ids.has(id) { 1 } else { 0 }
  } by {
    counts_once(ids, id)
  }

  while pending.pop() is some(id) {
    invariant found.all_distinct(each => each)
    invariant every each in found { owner_of(items, each) == owner }
    invariant every each in pending { owner_of(items, each) == owner }
    invariant every each: Id {
      found.count_of(each) + pending.count_of(each)
        == if ids.has(each)
            or (state_of(items, each) is some(:inside(product)) and lists(found, product)) {
              1
            } else {
              0
            }
    }

    proof nesting_of(items, id)
    prove not found.has(id)
    prove every part: Id {
      items[id].ingredients.reversed().count_of(part)
        == if is_inside(items, part, id) { 1 } else { 0 }
    } by {
      counts_once(items[id].ingredients, part)
    }

    pending.append(items[id].ingredients.reversed())
    found.push(id)
  }

  found
}

fn Economy.set_aside(edit self, edit goods: Goods, coins: Int) -> Price {
  spec from = Spot.offered((old goods).giver)
  spec to = Spot.paid((old goods).giver)
  proved require @is_filed() and 0 <= coins <= @mint.coins_at(from)
  proved require @mint.is_listing(goods.parcels.items(), from) and @mint.coins_at(to) == 0
  claim identical(@items, old @items) and @is_filed()
  claim goods.giver == old goods.giver and goods.slots == old goods.slots
  claim result.payer == goods.giver and result.coins == coins
  claim @mint.is_listing(goods.parcels.items(), from)
    and @mint.is_listing(result.parcels.items(), to)
  claim transfers(old @mint, @mint, from, to, coins)

  parcels = @mint.take_front(edit goods.parcels, coins, proof_only(from), proof_only(to))
  Price { payer: goods.giver, parcels: Deque.of(parcels), coins }
}

// Fills the goods with what their receiver paid, and then with the surplus that's left of their
// own.
fn Economy.refill(edit self, edit goods: Goods, edit price: Price, event: Int) {
  spec offer = Spot.offered((old goods).giver)
  spec paid = Spot.paid((old price).payer)
  proved require @is_filed() and are_valid(goods.slots) and @mint.coins_at(:in_hand) == 0
  proved require @mint.is_listing(goods.parcels.items(), offer)
  proved require @mint.is_listing(price.parcels.items(), paid)
  proved require @mint.coins_at(paid) == price.coins
  proved require @mint.coins_at(offer) + price.coins == goods.slots.sum(slot => slot.coins)
  claim same_states(old @items, @items) and @is_filed()
  claim @mint.coins_at(offer) == 0 and @mint.coins_at(paid) == 0
  claim leaves_in_transit(old @mint, @mint, [offer, paid])
  claim every id: Text {
    @coins_in_item(id) == (old self).coins_in_item(id) + room_in((old goods).slots, id)
  }

  var unused = price.coins
  for at, slot in goods.slots {
    invariant @mint.is_listing(goods.parcels.items(), offer)
      and @mint.is_listing(price.parcels.items(), paid)
    invariant @mint.coins_at(paid) == unused >= 0
    invariant @mint.coins_at(offer) + unused == goods.slots[at..].sum(each => each.coins)
    invariant leaves_in_transit(old @mint, @mint, [offer, paid])

    // Each item gets back as many coins as were taken out of it.
    invariant every id: Text {
      @coins_in_item(id) == (old self).coins_in_item(id) + room_in(goods.slots[..at], id)
    }

    proof is_empty_without_coins(@mint, offer)
    covered = min(slot.coins, unused)
    unused -= covered
    if covered > 0 {
      @pour(edit price.parcels, covered, Move { event, to: slot.place }, proof_only(paid))
    }

    if covered < slot.coins {
      move = Move { event, to: slot.place, traded_to: price.payer }
      @pour(edit goods.parcels, slot.coins - covered, move, proof_only(offer))
    }
  }

  proof is_empty_without_coins(@mint, offer)
}

// Moves coins from the front of a queue that's in transit.
fn Economy.pour(
  edit self,
  edit queue: Deque<ParcelId>,
  coins: Int,
  move: Move,
  from: ProofOnly<Spot>,
) {
  proved require @is_filed()
    and @mint.coins_at(:in_hand) == 0
    and 0 <= coins <= @mint.coins_at(from)
    and move.to is not :recovered
  proved require from is :offered(_) | :paid(_) and @mint.is_listing(queue.items(), from)
  claim same_states(old @items, @items) and @is_filed() and @mint.is_listing(queue.items(), from)
  claim transfers(old @mint, @mint, from, :at(move.to), coins)

  proof is_empty_without_coins(@mint, :in_hand)
  parcels = @mint.take_front(edit queue, coins, from, proof_only(:in_hand))
  @put_all(parcels, move)
}

fn Economy.hand_over(edit self, items: [Id], receiver: Str, event: Int) {
  proved require every item in items { state_of(@items, item) is some(:held(_)) }
  claim every item in items { holds(@items, receiver, item) }

  claim every player: Text, item: Text {
    has_traded_for(@items, player, item)
      == (has_traded_for(old @items, player, item) or (player == receiver and lists(items, item)))
  }

  claim same_recipes(old @items, @items) and same_parcels(old @items, @items)
  claim identical(@mint, old @mint) and identical(@wallets, old @wallets)
  claim every id: Text {
    lists(items, id) or state_of(@items, id) == state_of(old @items, id)
  }

  for id in items {
    edit item = @items[id]
    item.enter(:held(receiver), event, edit @lineages)
    item.traders.add(receiver)
  }
}
