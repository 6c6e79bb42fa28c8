// What carrying out a plan is proved to do to the players. Nothing here is ever run.
part effect_lemmas

import ./cases { Case }
import ./coins { Mint, ParcelId, Spot, is_empty_without_coins }
import ./economy { Economy, Item, holds }
import ./events { Reversal }
import ./nesting {
  is_inside, is_intact, is_nested, lists, nesting_of, owner_of, same_recipes, serial, state_of,
}
import ./plans { Plan, Revocation }
import ./promises { are_in_place, are_within_reach, refunded_to, removed_from, revokes }
import ./rules { is_out_of_reach, traded_in_good_faith }

// Each wallet changes by exactly the plan's removals and refunds.
pub spec fn moves_balances(plan: Plan, before: Economy, after: Economy) -> Bool {
  every player: Text {
    after.balance_of(player)
      == before.balance_of(player)
        - removed_from(plan.removals, player)
        + refunded_to(plan.revocations, player)
  }
}

// The items that the plan revokes are gone, those that it returns are with the player that it
// names, and no other item has moved.
pub spec fn moves_items(
  revocations: [Revocation],
  before: Map<Text, Item>,
  after: Map<Text, Item>,
) -> Bool {
  (every each in revocations {
    state_of(after, each.item) is some(:revoked(_))
      and every part in each.returned { holds(after, each.player, part) }
  })
    and every id: Text {
      revokes(revocations, id)
        or (any each in revocations { lists(each.returned, id) })
        or state_of(after, id) == state_of(before, id)
    }
}

// Whoever had an item that isn't revoked still has it, alone or as an ingredient.
pub spec fn keeps_other_items(
  revocations: [Revocation],
  before: Map<Text, Item>,
  after: Map<Text, Item>,
) -> Bool {
  every id: Text {
    revokes(revocations, id) or owner_of(after, id) == owner_of(before, id)
  }
}

// The player who has a parcel, in their wallet or in any of their items.
spec fn owner_of_parcel(economy: Economy, id: ParcelId) -> Text? {
  match try economy.mint.spot_of(id) {
    :at(:wallet(player)) => player
    :at(:item(item)) => owner_of(economy.items, item)
    else => none
  }
}

// The parcel came from the purchase whose coins are `source`, and is still within reach.
spec fn is_tainted(mint: Mint, source: Size, case: Case, id: ParcelId) -> Bool {
  id.source == source
    and mint.sources.get(source) is some(coins)
    and coins.parcels.get(id.at) is some(parcel)
    and not is_out_of_reach(coins, parcel, case)
}

// Every untainted coin belongs to the same player as before. It stays where it was, unless that was
// in an item that's now revoked, and then it's in that player's wallet.
pub spec fn keeps_clean_coins(source: Size, case: Case, before: Economy, after: Economy) -> Bool {
  every id: ParcelId {
    is_tainted(before.mint, source, case, id)
      or (after.mint.amount_of(id) == before.mint.amount_of(id)
        and owner_of_parcel(after, id) == owner_of_parcel(before, id)
        and match before.mint.spot_of(id) {
          some(:at(:item(item))) if state_of(after.items, item) is some(:revoked(_)) =>
            after.mint.spot_of(id) is some(:at(:wallet(_)))
          else => after.mint.spot_of(id) == before.mint.spot_of(id)
        })
  }
}

// A player who traded for an item in good faith still has it. If they held it, or it was an
// ingredient of something that's now revoked, they hold it.
pub spec fn spares_traders(
  reversal: Reversal,
  before: Map<Text, Item>,
  after: Map<Text, Item>,
) -> Bool {
  every player: Text, id: Text {
    if traded_in_good_faith(before, reversal, player, id) and owner_of(before, id) == player {
      owner_of(after, id) == player and match state_of(before, id) {
        some(:inside(product)) if state_of(after, product) is not some(:revoked(_)) =>
          is_inside(after, id, product)
        else => holds(after, player, id)
      }
    }
  }
}
