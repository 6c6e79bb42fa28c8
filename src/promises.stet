// What's proved of every plan, whether it's previewed, reversed or read from a history. Nothing
// here is ever run.
import ./cases { Case }
import ./coins { Source }
import ./economy { Item, holds }
import ./listed_items { takes_listed_items }
import ./nesting { is_inside, lists, owner_of, serial }
import ./plans { Plan, Removal, Reopening, Revocation, accounts_for_every_coin }
import ./policy { Policy }
import ./rules { due_from, is_out_of_reach, is_protected, keeps_gifts, tainted_in }

// `source` has the coins that the purchase granted.
pub spec fn is_right(plan: Plan, source: Source, items: Map<Text, Item>, case: Case) -> Bool {
  plan.purchase == case.reversal.purchase
    and plan.payer == case.payer
    and plan.coins == source.coins
    and accounts_for_every_coin(plan)
    and limits_debt(plan, case.reversal.policy)
    and spares_the_protected(plan, items, case)
    and empties_wallets(plan, source, case)
    and reopens_debts(plan.reopened, source, case)
    and splits_costs(plan.revocations, source, items, case)
    and revokes_what_is_due(plan.revocations, source, items, case)
    and takes_listed_items(plan.revocations, source, items, case)
    and are_in_place(plan.revocations, items)
}

// A small shortfall is written off whole. Of a larger one, only what's over the limit is.
pub spec fn limits_debt(plan: Plan, policy: Policy) -> Bool {
  totals = plan.totals
  if totals.debt + totals.written_off <= policy.write_off_up_to { return totals.debt == 0 }
  limit = policy.max_debt else return totals.written_off == 0
  totals.debt == limit or (totals.debt < limit and totals.written_off == 0)
}

// The plan takes no item that was traded for in good faith or is exempt, even as an ingredient, and
// no gift that the policy leaves alone. Being a gift doesn't protect a listed item or what's in it.
// This only says what a plan mustn't take. `takes_listed_items` says which listed items it must.
pub spec fn spares_the_protected(plan: Plan, items: Map<Text, Item>, case: Case) -> Bool {
  (every each in plan.revocations { not is_protected(items, case, each.player, each.item) })
    and every each in plan.removals { not keeps_gifts(case, each.player) }
}

pub spec fn removed_from(removals: [Removal], player: Text) -> Int {
  removals.sum(each => if each.player == player { each.coins } else { 0 })
}

// Each wallet gives up all of its tainted coins and no others, unless the policy leaves them.
pub spec fn empties_wallets(plan: Plan, source: Source, case: Case) -> Bool {
  every player: Text {
    removed_from(plan.removals, player)
      == if keeps_gifts(case, player) { 0 } else { tainted_in(source, case, :wallet(player)) }
  }
}

pub spec fn reopened_for(reopened: [Reopening], player: Text) -> Int {
  reopened.sum(each => if each.player == player { each.coins } else { 0 })
}

// Each player owes again all the tainted coins that they repaid and no others, unless the policy
// leaves their gifts alone.
pub spec fn reopens_debts(reopened: [Reopening], source: Source, case: Case) -> Bool {
  (every each in reopened { each.coins > 0 }) and every player: Text {
    reopened_for(reopened, player)
      == if keeps_gifts(case, player) { 0 } else { tainted_in(source, case, :repaid(player)) }
  }
}

// Of a revoked item's cost, just the tainted coins are taken, and the rest are refunded.
pub spec fn splits_costs(
  revocations: [Revocation],
  source: Source,
  items: Map<Text, Item>,
  case: Case,
) -> Bool {
  every each in revocations {
    each.value_revoked == tainted_in(source, case, :item(each.item))
      and items.get(each.item) is some(item)
      and each.coins_refunded == item.cost - each.value_revoked
  }
}

pub spec fn revokes(revocations: [Revocation], item: Text) -> Bool {
  any each in revocations { each.item == item }
}

// The plan revokes just the items that the rules say.
pub spec fn revokes_what_is_due(
  revocations: [Revocation],
  source: Source,
  items: Map<Text, Item>,
  case: Case,
) -> Bool {
  (every id: Text {
    revokes(revocations, id) == (due_from(source, items, case, id) is not none)
  })
    and every each in revocations {
      due_from(source, items, case, each.item) == each.player
        and items.get(each.item) is some(item)
        and each.kind == item.kind
    }
}

// The revocations can be carried out in order. Each names a different item, and the player who has
// it, and comes after any that it's in. It returns all the ingredients that aren't revoked too.
pub spec fn are_in_place(revocations: [Revocation], items: Map<Text, Item>) -> Bool {
  (every later in 0..revocations.size {
    every earlier in 0..later {
      serial(items, revocations[earlier].item) > serial(items, revocations[later].item)
    }
  })
    and every each in revocations {
      owner_of(items, each.item) == each.player
        and (if each.part_of is some(product) {
          is_inside(items, each.item, product) and revokes(revocations, product)
        } else {
          holds(items, each.player, each.item)
        })
        and every part: Text {
          lists(each.returned, part)
            == (is_inside(items, part, each.item) and not revokes(revocations, part))
        }
    }
}

pub spec fn refunded_to(revocations: [Revocation], player: Text) -> Int {
  revocations.sum(each => if each.player == player { each.coins_refunded } else { 0 })
}

// Recovering these parcels of the source takes just the coins that the plan says, from each wallet
// and each item.
pub spec fn is_recovered_by(
  plan: Plan,
  source: Source,
  recovered: [Size],
  items: Map<Text, Item>,
) -> Bool {
  recovered.all_distinct(at => at)
    and source.has_coins_in(recovered)
    and (every player: Text {
      source.coins_among(recovered, :wallet(player)) == removed_from(plan.removals, player)
    })
    and (every id: Text {
      revokes(plan.revocations, id) or source.coins_among(recovered, :item(id)) == 0
    })
    and every each in plan.revocations {
      items.get(each.item) is some(item)
        and each.coins_refunded == item.cost - source.coins_among(recovered, :item(each.item))
    }
}

pub spec fn are_within_reach(source: Source, positions: [Size], case: Case) -> Bool {
  every at in positions {
    source.parcels.get(at) is some(parcel) and not is_out_of_reach(source, parcel, case)
  }
}
