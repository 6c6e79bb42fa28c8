// What carrying out a plan is proved to do to the players. Nothing here is ever run.
import ./economy { Economy, Item, holds }
import ./events { Reversal }
import ./nesting {
  is_inside, is_nested, lists, nesting_of, owner_of, same_recipes, serial, state_of,
}
import ./plans { Plan, Revocation }
import ./promises { are_in_place, refunded_to, removed_from, revokes }
import ./rules { traded_in_good_faith }

// Each wallet changes by exactly the plan's removals and refunds.
pub spec fn moves_balances(plan: Plan, before: Economy, after: Economy) -> Bool {
  every player: Text {
    after.balance_of(player)
      == before.balance_of(player)
        - removed_from(plan.removals, player)
        + refunded_to(plan.revocations, player)
  }
}

// The items that the plan revokes are gone, those that it returns are with the player that it
// names, and no other item has moved.
pub spec fn moves_items(
  revocations: [Revocation],
  before: Map<Text, Item>,
  after: Map<Text, Item>,
) -> Bool {
  (every each in revocations {
    state_of(after, each.item) is some(:revoked)
      and every part in each.returned { holds(after, each.player, part) }
  })
    and every id: Text {
      revokes(revocations, id)
        or (any each in revocations { lists(each.returned, id) })
        or state_of(after, id) == state_of(before, id)
    }
}

// Whoever had an item that isn't revoked still has it, alone or as an ingredient.
pub spec fn keeps_other_items(
  revocations: [Revocation],
  before: Map<Text, Item>,
  after: Map<Text, Item>,
) -> Bool {
  every id: Text {
    revokes(revocations, id) or owner_of(after, id) == owner_of(before, id)
  }
}

// A player who traded for an item in good faith still has it. If they held it, or it was an
// ingredient of something that's now revoked, they hold it.
pub spec fn spares_traders(
  reversal: Reversal,
  before: Map<Text, Item>,
  after: Map<Text, Item>,
) -> Bool {
  every player: Text, id: Text {
    if traded_in_good_faith(before, reversal, player, id) and owner_of(before, id) == player {
      owner_of(after, id) == player and match state_of(before, id) {
        some(:inside(product)) if state_of(after, product) is not some(:revoked) =>
          is_inside(after, id, product)
        else => holds(after, player, id)
      }
    }
  }
}

// How the items stand once these have been revoked, in order.
pub spec fn are_taken_apart(
  revocations: [Revocation],
  before: Map<Text, Item>,
  after: Map<Text, Item>,
) -> Bool {
  same_recipes(before, after)
    and (every each in revocations { state_of(after, each.item) is some(:revoked) })
    and every id: Text {
      revokes(revocations, id)
        or (any each in revocations {
          is_inside(before, id, each.item) and holds(after, each.player, id)
        })
        or (state_of(after, id) == state_of(before, id)
          and every each in revocations { not is_inside(before, id, each.item) })
    }
}

// By an item's turn, whatever it was in has been revoked, so it's in its player's hands.
pub proof fn is_held_in_turn(
  revocations: [Revocation],
  at: Int,
  before: Map<Text, Item>,
  now: Map<Text, Item>,
) {
  require is_nested(before) and are_in_place(revocations, before) and 0 <= at < revocations.size
  require are_taken_apart(revocations[..at], before, now)
  claim holds(now, revocations[at].player, revocations[at].item)

  nesting_of(before, revocations[at].item)
  prove not revokes(revocations[..at], revocations[at].item)
  if revocations[at].part_of is some(product) { prove revokes(revocations[..at], product) }
}

pub proof fn one_more_is_taken_apart(
  revocations: [Revocation],
  at: Int,
  before: Map<Text, Item>,
  now: Map<Text, Item>,
  next: Map<Text, Item>,
) {
  require is_nested(before) and are_in_place(revocations, before) and 0 <= at < revocations.size
  require are_taken_apart(revocations[..at], before, now)
  require is_taken_apart(revocations[at].player, revocations[at].item, now, next)
  claim are_taken_apart(revocations[..at + 1], before, next)
}

pub spec fn is_taken_apart(
  player: Text,
  item: Text,
  before: Map<Text, Item>,
  after: Map<Text, Item>,
) -> Bool {
  same_recipes(before, after) and state_of(after, item) is some(:revoked) and every id: Text {
    if is_inside(before, id, item) {
      holds(after, player, id)
    } else {
      id == item or state_of(after, id) == state_of(before, id)
    }
  }
}

pub proof fn items_follow_the_plan(
  revocations: [Revocation],
  reversal: Reversal,
  before: Map<Text, Item>,
  after: Map<Text, Item>,
) {
  require is_nested(before) and are_in_place(revocations, before)
  require every each in revocations {
    not traded_in_good_faith(before, reversal, each.player, each.item)
  }

  require are_taken_apart(revocations, before, after)
  claim moves_items(revocations, before, after)
  claim keeps_other_items(revocations, before, after)
  claim spares_traders(reversal, before, after)

  prove keeps_other_items(revocations, before, after) by {
    prove every id: Text {
      revokes(revocations, id) or owner_of(after, id) == owner_of(before, id)
    } by {
      keeps_its_owner(revocations, before, after, id)
    }
  }
}

proof fn keeps_its_owner(
  revocations: [Revocation],
  before: Map<Text, Item>,
  after: Map<Text, Item>,
  id: Text,
) {
  require is_nested(before) and are_in_place(revocations, before)
  require are_taken_apart(revocations, before, after)
  decreases before.size - serial(before, id)
  claim revokes(revocations, id) or owner_of(after, id) == owner_of(before, id)

  nesting_of(before, id)
  if state_of(before, id) is some(:inside(product)) {
    keeps_its_owner(revocations, before, after, product)
  }
}
