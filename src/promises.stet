// What's proved of every plan, whether it's previewed, reversed or read from a history. Nothing
// here is ever run.
import ./cases { Case }
import ./coins { Source }
import ./economy { Item }
import ./nesting { is_inside, is_newest_first }
import ./plans { Plan, Removal, Revocation, accounts_for_every_coin }
import ./policy { Policy }
import ./rules { due_from, is_protected, keeps_gifts, tainted_in }

// `source` has the coins that the purchase granted.
pub spec fn is_right(plan: Plan, source: Source, items: Map<Text, Item>, case: Case) -> Bool {
  plan.purchase == case.reversal.purchase
    and plan.payer == case.payer
    and plan.coins == source.coins
    and accounts_for_every_coin(plan)
    and limits_debt(plan, case.reversal.policy)
    and spares_the_protected(plan, items, case)
    and empties_wallets(plan, source, case)
    and splits_costs(plan.revocations, source, items, case)
    and revokes_what_is_due(plan.revocations, source, items, case)
}

// A small shortfall is written off whole. Of a larger one, only what's over the limit is.
pub spec fn limits_debt(plan: Plan, policy: Policy) -> Bool {
  totals = plan.totals
  if totals.debt + totals.written_off <= policy.write_off_up_to { return totals.debt == 0 }
  limit = policy.max_debt else return totals.written_off == 0
  totals.debt == limit or (totals.debt < limit and totals.written_off == 0)
}

// The plan takes no item that was traded for in good faith or is exempt, even as an ingredient, and
// no gift that the policy leaves alone.
pub spec fn spares_the_protected(plan: Plan, items: Map<Text, Item>, case: Case) -> Bool {
  (every each in plan.revocations { not is_protected(items, case, each.player, each.item) })
    and every each in plan.removals { not keeps_gifts(case, each.player) }
}

pub spec fn removed_from(removals: [Removal], player: Text) -> Int {
  removals.sum(each => if each.player == player { each.coins } else { 0 })
}

// Each wallet gives up all of its tainted coins and no others, unless the policy leaves them.
pub spec fn empties_wallets(plan: Plan, source: Source, case: Case) -> Bool {
  every player: Text {
    removed_from(plan.removals, player)
      == if keeps_gifts(case, player) { 0 } else { tainted_in(source, case, :wallet(player)) }
  }
}

// Of a revoked item's cost, just the tainted coins are taken, and the rest are refunded.
pub spec fn splits_costs(
  revocations: [Revocation],
  source: Source,
  items: Map<Text, Item>,
  case: Case,
) -> Bool {
  every each in revocations {
    each.value_revoked == tainted_in(source, case, :item(each.item))
      and items.get(each.item) is some(item)
      and each.coins_refunded == item.cost - each.value_revoked
  }
}

pub spec fn revokes(revocations: [Revocation], item: Text) -> Bool {
  any each in revocations { each.item == item }
}

// The plan revokes just the items that the rules say, once each, and a product before its
// ingredients. It gives back every ingredient of those that it doesn't revoke too.
pub spec fn revokes_what_is_due(
  revocations: [Revocation],
  source: Source,
  items: Map<Text, Item>,
  case: Case,
) -> Bool {
  is_newest_first(items, revocations.map(each => each.item))
    and (every id: Text {
      revokes(revocations, id) == (due_from(source, items, case, id) is not none)
    })
    and every each in revocations {
      due_from(source, items, case, each.item) == each.player
        and items.get(each.item) is some(item)
        and each.kind == item.kind
        and each.part_of == (if item.state is :inside(product) { product } else { none })
        and each.returned
          == item.ingredients.filter(part => due_from(source, items, case, part) is none)
    }
}
