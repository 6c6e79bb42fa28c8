// Why taking the items apart one at a time has the effects that are promised.
part of effects

// How the items stand once these have been revoked, in order.
pub spec fn are_taken_apart(
  revocations: [Revocation],
  before: Map<Text, Item>,
  after: Map<Text, Item>,
) -> Bool {
  same_recipes(before, after)
    and (every each in revocations { state_of(after, each.item) is some(:revoked(_)) })
    and every id: Text {
      revokes(revocations, id)
        or (any each in revocations {
          is_inside(before, id, each.item) and holds(after, each.player, id)
        })
        or (state_of(after, id) == state_of(before, id)
          and every each in revocations { not is_inside(before, id, each.item) })
    }
}

// How a parcel stands once these have been revoked, if it wasn't recovered.
pub spec fn is_kept_or_refunded(
  revocations: [Revocation],
  before: Mint,
  after: Mint,
  id: ParcelId,
) -> Bool {
  after.amount_of(id) == before.amount_of(id)
    and if before.spot_of(id) is some(:at(:item(item))) and revokes(revocations, item) {
      any each in revocations {
        each.item == item and after.spot_of(id) == Spot.at(:wallet(each.player))
      }
    } else {
      after.spot_of(id) == before.spot_of(id)
    }
}

// By an item's turn, whatever it was in has been revoked, so it's in its player's hands.
pub proof fn is_held_in_turn(
  revocations: [Revocation],
  at: Int,
  before: Map<Text, Item>,
  now: Map<Text, Item>,
) {
  require is_nested(before) and are_in_place(revocations, before) and 0 <= at < revocations.size
  require are_taken_apart(revocations[..at], before, now)
  claim holds(now, revocations[at].player, revocations[at].item)
}

pub proof fn one_more_is_taken_apart(
  revocations: [Revocation],
  at: Int,
  before: Map<Text, Item>,
  now: Map<Text, Item>,
  next: Map<Text, Item>,
) {
  require is_nested(before) and are_in_place(revocations, before) and 0 <= at < revocations.size
  require are_taken_apart(revocations[..at], before, now)
  require is_taken_apart(revocations[at].player, revocations[at].item, now, next)
  claim are_taken_apart(revocations[..at + 1], before, next)
}

pub spec fn is_taken_apart(
  player: Text,
  item: Text,
  before: Map<Text, Item>,
  after: Map<Text, Item>,
) -> Bool {
  same_recipes(before, after) and state_of(after, item) is some(:revoked(_)) and every id: Text {
    if is_inside(before, id, item) {
      holds(after, player, id)
    } else {
      id == item or state_of(after, id) == state_of(before, id)
    }
  }
}

pub proof fn items_follow_the_plan(
  revocations: [Revocation],
  reversal: Reversal,
  before: Map<Text, Item>,
  after: Map<Text, Item>,
) {
  require is_nested(before) and are_in_place(revocations, before)
  require every each in revocations {
    not traded_in_good_faith(before, reversal, each.player, each.item)
  }

  require are_taken_apart(revocations, before, after)
  claim moves_items(revocations, before, after)
  claim keeps_other_items(revocations, before, after)
  claim spares_traders(reversal, before, after)

  prove keeps_other_items(revocations, before, after) by {
    prove every id: Text {
      revokes(revocations, id) or owner_of(after, id) == owner_of(before, id)
    } by {
      keeps_its_owner(revocations, before, after, id)
    }
  }
}

pub proof fn coins_follow_the_plan(
  revocations: [Revocation],
  source: Size,
  recovered: [Size],
  case: Case,
  before: Economy,
  after: Economy,
) {
  require before.is_sound() and are_in_place(revocations, before.items)
  require source < before.mint.sources.size
    and are_within_reach(before.mint.sources[source], recovered, case)
  require are_taken_apart(revocations, before.items, after.items)
  require keeps_other_items(revocations, before.items, after.items)
  require every id: ParcelId {
    (id.source == source and recovered.has(id.at))
      or is_kept_or_refunded(revocations, before.mint, after.mint, id)
  }

  claim keeps_clean_coins(source, case, before, after)

  prove every id: ParcelId {
    if before.mint.spot_of(id) is some(:at(:item(item))) { is_intact(before.items, item) }
  } by {
    is_empty_without_coins(before.mint, before.mint.spot_of(id) else :in_hand)
  }
}

proof fn keeps_its_owner(
  revocations: [Revocation],
  before: Map<Text, Item>,
  after: Map<Text, Item>,
  id: Text,
) {
  require is_nested(before) and are_in_place(revocations, before)
  require are_taken_apart(revocations, before, after)
  decreases before.size - serial(before, id)
  claim revokes(revocations, id) or owner_of(after, id) == owner_of(before, id)

  nesting_of(before, id)
  if state_of(before, id) is some(:inside(product)) {
    keeps_its_owner(revocations, before, after, product)
  }
}
