// Chooses which of the items that a purchase paid for are revoked.
import ./cases { Case }
import ./economy { Item }
import ./plans { Cause, Reason }
import ./policy { Policy }
import ./rules { is_protected }

pub type Verdict = revoke(player: Text) | keep(Cause)

spec fn respects_protections(
  verdicts: Map<Text, Verdict>,
  items: Map<Text, Item>,
  case: Case,
) -> Bool {
  every item, verdict in verdicts {
    if verdict is :revoke(player) { not is_protected(items, case, player, item) }
  }
}

// Judges the items in `tainted`, which says how many of the purchase's coins are in each one's own
// cost, and all that they were crafted into. A product comes before its ingredients in the result.
pub fn judge_items(
  tainted: Map<Text, Int>,
  items: Map<Text, Item>,
  case: Case,
) -> Map<Text, Verdict> {
  claim respects_protections(result, items, case)

  affected = with_products(tainted.keys(), items)
  var verdicts = Map<Text, Verdict>()
  for id in affected {
    invariant respects_protections(verdicts, items, case)

    item = items[id]
    verdict = match item.state {
      :held(player) => judge_held(id, item, player, case)
      :inside(product) => match verdicts[product] {
        :revoke(player) => judge_held(id, item, player, case)
        :keep(cause) => :keep(cause)
      }
      :consumed(player) => keep(:consumed, player, id)
      :revoked => panic("a revoked item has no coins or ingredients in it")
    }

    verdicts[id] = verdict
  }

  spare_small_shares(edit verdicts, affected, tainted, items, case.reversal.policy)
  verdicts
}

// Returns these items and all that they were crafted into, newest first. A product is always newer
// than its ingredients, so passes over this list can stand in for a recursion of any depth.
fn with_products(ids: [Text], items: Map<Text, Item>) -> List<Text> {
  var found = Set<Text>()
  for id in ids {
    var next: Str? = id
    while next is some(item) and found.add(item) { next = items[item].product() }
  }

  found.keys().sorted_by(id => -(items.position(id) else panic("items are never forgotten")))
}

// Keeps each item whose revocation would recover too little. What's in an ingredient that would be
// given back doesn't count, so nothing is taken apart in vain.
fn spare_small_shares(
  edit verdicts: Map<Text, Verdict>,
  affected: [Text],
  tainted: Map<Text, Int>,
  items: Map<Text, Item>,
  policy: Policy,
) {
  claim every item, verdict in verdicts {
    if verdict is :revoke(_) { (old verdicts).get(item) == verdict }
  }

  var recoverable = copy tainted
  for _, id in reverse affected {
    :revoke(player) = verdicts[id] else continue
    coins = recoverable.get(id) else 0
    if not policy.is_worth_revoking(coins, items[id].value) {
      verdicts[id] = keep(:small_share, player, id)
    } else if items[id].product() is some(product) {
      recoverable.get_or_insert(product, 0) += coins
    }
  }

  // An ingredient can't be taken out of an item that's kept.
  for id in affected {
    product = items[id].product() else continue
    if verdicts[id] is :revoke(_) and verdicts[product] is :keep(cause) {
      verdicts[id] = :keep(cause)
    }
  }
}

// Judges an item by what it is and who has it, whatever its share of tainted coins.
fn judge_held(id: Str, item: Item, player: Str, case: Case) -> Verdict {
  if item.traders.has(player) and case.is_in_good_faith(player) {
    return keep(:traded_for, player, id)
  }

  if case.leaves_gifts_with(player) { return keep(:gift_kept, player, id) }
  if case.reversal.policy.exempt_kinds.has(item.kind) { return keep(:exempt, player, id) }
  :revoke(player)
}

fn keep(reason: Reason, player: Str, item: Str) -> Verdict { :keep(Cause { reason, player, item }) }
