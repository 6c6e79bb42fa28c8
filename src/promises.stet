// What's proved of every plan, whether it's previewed, reversed or read from a history. Nothing
// here is ever run.
import ./economy { Item }
import ./plans { Plan, accounts_for_every_coin }
import ./policy { Policy }
import ./verdicts { Case, is_protected, keeps_gifts }

// `granted` is the number of coins that the purchase gave.
pub spec fn is_right(plan: Plan, granted: Int, items: Map<Text, Item>, case: Case) -> Bool {
  plan.purchase == case.reversal.purchase
    and plan.payer == case.payer
    and plan.coins == granted
    and accounts_for_every_coin(plan)
    and limits_debt(plan, case.reversal.policy)
    and spares_the_protected(plan, items, case)
}

// A small shortfall is written off whole. Of a larger one, only what's over the limit is.
pub spec fn limits_debt(plan: Plan, policy: Policy) -> Bool {
  totals = plan.totals
  if totals.debt + totals.written_off <= policy.write_off_up_to { return totals.debt == 0 }
  limit = policy.max_debt else return totals.written_off == 0
  totals.debt == limit or (totals.debt < limit and totals.written_off == 0)
}

// The plan takes no item that was traded for in good faith or is exempt, even as an ingredient, and
// no gift that the policy leaves alone.
pub spec fn spares_the_protected(plan: Plan, items: Map<Text, Item>, case: Case) -> Bool {
  (every each in plan.revocations { not is_protected(items, case, each.player, each.item) })
    and every each in plan.removals { not keeps_gifts(case, each.player) }
}
