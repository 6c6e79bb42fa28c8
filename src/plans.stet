// What a reversal asks the publisher to do.
import json { Json }
import ./events { Id }

pub data Plan {
  purchase: Text,
  payer: Text,
  coins: Int,  // What the purchase granted.
  bad_faith: List<Id>,
  totals: Totals,
  removals: List<Removal>,
  // A crafted item comes before its ingredients.
  revocations: List<Revocation>,
  // By name. These count as value revoked.
  reopened: List<Reopening> = [],
  // What makes up the debt and the write-off.
  shortfalls: List<Shortfall>,
  // The numbers of the events that moved the coins or what they were in, in order.
  trail: List<Int>,
}

pub Plan is Json { omits_defaults = true }

// The part of a plan that's carried out. It's kept with its reversal, to notice a changed history.
pub data Taken {
  totals: Totals,
  removals: List<Removal>,
  revocations: List<Revocation>,
  reopened: List<Reopening> = [],
}

pub Taken is Json { omits_defaults = true }

pub fn Plan.taken(self) -> Taken {
  Taken { totals: @totals, removals: @removals, revocations: @revocations, reopened: @reopened }
}

// The order within lists doesn't matter.
pub fn Taken.matches(self, plan: Plan) -> Bool {
  claim if result { takes_the_same(self, plan) }

  @totals == plan.totals
    and by_player(@removals) == by_player(plan.removals)
    and are_same_revocations(@revocations, plan.revocations)
    and by_debtor(@reopened) == by_debtor(plan.reopened)
}

fn are_same_revocations(first: [Revocation], second: [Revocation]) -> Bool {
  claim if result {
    first.size == second.size and are_among(first, second) and are_among(second, first)
  }

  by_item(first) == by_item(second)
}

// A plan has one removal and one reopening for a player and one revocation for an item, so it has
// no ties.
fn by_player(removals: [Removal]) -> List<Removal> { removals.sorted_by(each => each.player[..]) }

pub fn by_debtor(reopened: [Reopening]) -> List<Reopening> {
  reopened.sorted_by(each => each.player[..])
}

fn by_item(revocations: [Revocation]) -> List<Revocation> {
  var sorted = revocations.map(each => Revocation { ..each, returned: each.returned.sorted() })
  sorted.sort_by(each => each.item[..])
  sorted
}

// The debt is the payer's.
pub data Totals { coins_removed: Int, value_revoked: Int, debt: Int, written_off: Int }

// Coins to take out of a player's wallet.
pub data Removal { player: Text, coins: Int }

// An item to take from a player.
pub data Revocation {
  player: Text,
  item: Text,
  kind: Text,
  // If this is an ingredient, the revoked item that it's in. Then it isn't in the player's
  // inventory, and all that's needed is not to give it back.
  part_of: Text? = none,
  // Its price or its crafting fee is split in two: what the purchase paid for, and what goes back
  // to the player.
  value_revoked: Int,
  coins_refunded: Int,
  // The ingredients that go back to the player.
  returned: List<Id> = [],
}

// Debt that a player owes again, because they repaid it with the purchase's coins.
pub data Reopening { player: Text, coins: Int }

// Coins that aren't taken back.
pub data Shortfall { coins: Int, cause: Cause }

pub data Cause { reason: Reason, player: Text, item: Text? = none }

pub type Reason =
  | spent        // The player spent them on something that isn't an item.
  | gift_kept    // The policy leaves gifts with those who got them.
  | traded_away  // They passed to the player in a trade that the player made in good faith.
  | traded_for   // They're in an item that the player traded for in good faith.
  | consumed     // The player used the item up.
  | exempt       // The policy never revokes that kind of item.
  | small_share  // They're too little of the item's value for the policy to revoke it.

// The four totals add up to the grant, and each is what the plan's lists come to.
pub spec fn accounts_for_every_coin(plan: Plan) -> Bool {
  totals = plan.totals
  totals.coins_removed + totals.value_revoked + totals.debt + totals.written_off == plan.coins
    and totals.coins_removed == plan.removals.sum(removal => removal.coins)
    and totals.value_revoked
      == plan.revocations.sum(revocation => revocation.value_revoked)
        + plan.reopened.sum(reopening => reopening.coins)
    and totals.debt + totals.written_off == plan.shortfalls.sum(shortfall => shortfall.coins)
    and totals.coins_removed >= 0
    and totals.value_revoked >= 0
    and totals.debt >= 0
    and totals.written_off >= 0
}

pub spec fn takes_the_same(taken: Taken, plan: Plan) -> Bool {
  taken.totals == plan.totals
    and is_permutation(taken.removals, plan.removals)
    and is_permutation(taken.reopened, plan.reopened)
    and taken.revocations.size == plan.revocations.size
    and are_among(taken.revocations, plan.revocations)
    and are_among(plan.revocations, taken.revocations)
}

spec fn are_among(revocations: [Revocation], others: [Revocation]) -> Bool {
  every each in revocations {
    any other in others {
      Revocation { ..each, returned: [] } == Revocation { ..other, returned: [] }
        and is_permutation(each.returned, other.returned)
    }
  }
}
