// Carries out a reversal's plan.
part of economy

// Carries out a plan that takes back these parcels of a source.
pub fn Economy.carry_out(edit self, plan: Plan, source: Size, recovered: [Size], event: Int) {
  spec revocations = plan.revocations
  proved require @is_sound() and are_in_place(revocations, @items)
  proved require source < @mint.sources.size
    and is_recovered_by(plan, @mint.sources[source], recovered, @items)
  claim @is_sound() and are_taken_apart(revocations, old @items, @items)
  claim moves_balances(plan, old self, self)
  claim every id: ParcelId {
    (id.source == source and recovered.has(id.at))
      or is_kept_or_refunded(revocations, old @mint, @mint, id)
  }

  @recover(source, recovered, event)
  spec start = self
  prove every each in revocations { start.coins_in_item(each.item) == each.coins_refunded }
  for at, revocation in plan.revocations {
    invariant is_nested(@items) and @is_filed() and is_at_rest(@mint)
    invariant are_taken_apart(revocations[..at], old @items, @items)

    invariant every id: Text {
      @coins_in_item(id) == if revokes(revocations[..at], id) { 0 } else { start.coins_in_item(id) }
    }

    invariant every player: Text {
      @balance_of(player) == start.balance_of(player) + refunded_to(revocations[..at], player)
    }

    spec so_far = @items
    proof is_held_in_turn(revocations, at, old @items, so_far)
    prove @coins_in_item(revocation.item) == revocation.coins_refunded
    @revoke(revocation.player, revocation.item, plan.purchase, event)
    proof one_more_is_taken_apart(revocations, at, old @items, so_far, @items)
  }
}

// Takes back these parcels of a source, from wherever they are.
fn Economy.recover(edit self, source: Size, parcels: [Size], event: Int) {
  proved require @is_filed() and is_at_rest(@mint)
  proved require source < @mint.sources.size and parcels.all_distinct(at => at)
  proved require @mint.sources[source].has_coins_in(parcels)
  claim identical(@items, old @items) and @is_filed() and is_at_rest(@mint)
  claim recovers(old @mint, @mint, source, parcels)

  for done, at in parcels {
    invariant keeps_grants(old @mint, @mint) and identical(@items, old @items)
    invariant @is_filed() and is_at_rest(@mint)
    invariant recovers(old @mint, @mint, source, parcels[..done])

    parcel = ParcelId { source, at }
    prove @mint.spot_of(parcel) == (old @mint).spot_of(parcel)
    proof is_empty_without_coins(@mint, @mint.spot_of(parcel) else :in_hand)
    if @mint.place_of(parcel) is :wallet(player) {
      @wallets[player].balance -= @mint.coins_in(parcel)
    }

    @mint.move(parcel, Move { event, to: :recovered })
  }
}

// Takes an item from its holder, after `recover`. The holder gets its ingredients, and the coins
// that are still in it.
fn Economy.revoke(edit self, player: Str, item: Str, purchase: Str, event: Int) {
  proved require is_nested(@items) and @is_filed() and is_at_rest(@mint)
  proved require holds(@items, player, item)
  claim is_nested(@items) and @is_filed() and is_taken_apart(player, item, old @items, @items)
  claim empties(old @mint, @mint, :at(:item(item)), :at(:wallet(player)))

  proof is_empty_without_coins(@mint, :in_hand)
  take_apart(edit @items, edit @lineages, player, item, purchase, event)
  spec apart = @items
  refund = @empty_item(item, proof_only(:in_hand))
  @put_all(refund, Move { event, to: :wallet(player) })
  proof stays_nested(apart, @items)
}

// Revokes an item, and gives its ingredients to the player who held it.
fn take_apart(
  edit items: Map<Text, Item>,
  edit lineages: Lineages,
  player: Str,
  item: Str,
  purchase: Str,
  event: Int,
) {
  proved require is_nested(items) and holds(items, player, item)
  claim is_nested(items) and same_traders(old items, items)
  claim is_taken_apart(player, item, old items, items) and same_parcels(old items, items)

  ingredients = copy items[item].ingredients
  prove every id: Text { lists(ingredients, id) == is_inside(items, id, item) }
  items[item].enter(:revoked(purchase), event, edit lineages)
  for at, ingredient in ingredients {
    invariant same_traders(old items, items) and same_parcels(old items, items)
    invariant same_recipes(old items, items) and state_of(items, item) is some(:revoked(_))
    invariant every id: Text {
      if lists(ingredients[..at], id) {
        holds(items, player, id)
      } else {
        id == item or state_of(items, id) == state_of(old items, id)
      }
    }

    items[ingredient].enter(:held(player), event, edit lineages)
  }
}
