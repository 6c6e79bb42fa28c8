// Chooses which of the items that a purchase paid for are revoked.
part verdict_lemmas

import ./cases { Case }
import ./coins { Source }
import ./economy { Item }
import ./nesting {
  is_inside, is_intact, is_nested, is_newest_first, nesting_of, owner_of, serial, state_of,
}
import ./plans { Cause, Reason }
import ./rules { due_from, gain, is_enough, is_within_listed, liable_holder, tainted_in }
import ./traces { Trace }

pub type Verdict = revoke(player: Text) | keep(Cause)

pub spec fn loser_of(verdicts: Map<Text, Verdict>, id: Text) -> Text? {
  if verdicts.get(id) is some(:revoke(player)) { player } else { none }
}

// Judges the items that have tainted coins in their own cost, and all that they were crafted into.
// A product comes before its ingredients in the result.
pub fn judge_items(trace: Trace, items: Map<Text, Item>, case: Case) -> Map<Text, Verdict> {
  proved require trace.follows(trace.source, case) and is_nested(items)
  claim every id: Text {
    loser_of(result, id) == due_from(trace.source, items, case, id)
  }

  claim is_newest_first(items, result.keys())

  tainted = trace.tainted_items(proof_only(case))
  affected = with_products(tainted.keys(), items)
  prove every id: Text { affected.has(id) or gain(trace.source, items, case, id) == 0 } by {
    others_gain_nothing(trace.source, items, case, affected, id)
  }

  within_listed = find_within_listed(affected, items, case)
  var verdicts = judge_holders(affected, within_listed, items, case)
  spare_small_shares(
    edit verdicts,
    affected,
    within_listed,
    tainted,
    items,
    case,
    proof_only(trace.source),
  )
  spare_ingredients(edit verdicts, affected, items, proof_only(case), proof_only(trace.source))
  verdicts
}

// Returns these items and all that they were crafted into, newest first. A product is always newer
// than its ingredients, so passes over this list can stand in for a recursion of any depth.
fn with_products(ids: [Text], items: Map<Text, Item>) -> List<Text> {
  claim every id in ids { result.has(id) }
  claim is_ready_to_judge(items, result)

  var found = Set<Text>()
  for at, id in ids {
    invariant every earlier in ids[..at] { found.has(earlier) }
    invariant every part in found {
      items.has(part) and if state_of(items, part) is some(:inside(product)) { found.has(product) }
    }

    var next: Str? = id
    while next is some(item) and found.add(item) {
      invariant every earlier in ids[..at + 1] { found.has(earlier) or next == earlier }
      invariant every part in found {
        items.has(part)
          and if state_of(items, part) is some(:inside(product)) {
            found.has(product) or next == product
          }
      }

      next = items[item].product()
    }
  }

  found.keys().sorted_by(id => -(items.position(id) else panic("items are never forgotten")))
}

// Returns those of these items that are listed, or are inside a listed one at any depth.
fn find_within_listed(affected: [Text], items: Map<Text, Item>, case: Case) -> Set<Text> {
  proved require is_nested(items) and is_ready_to_judge(items, affected)
  claim marks_within_listed(result, items, case, affected)

  var within_listed = Set<Text>()
  if case.reversal.policy.always_revoke_kinds.is_empty() {
    prove every id in affected { not is_within_listed(items, case, id) } by {
      empty_list_covers_nothing(items, case, id)
    }

    return within_listed
  }

  for at, id in affected {
    invariant every done in within_listed { affected[..at].has(done) }
    invariant marks_within_listed(within_listed, items, case, affected[..at])

    item = items[id]
    if case.reversal.policy.lists_kind(item.kind)
        or (item.product() is some(product) and within_listed.has(product)) {
      within_listed.add(id)
    }
  }

  within_listed
}

// Judges each item by what it is and who has it, and by the verdict on what it's in.
fn judge_holders(
  affected: [Text],
  within_listed: Set<Text>,
  items: Map<Text, Item>,
  case: Case,
) -> Map<Text, Verdict> {
  proved require is_nested(items) and is_ready_to_judge(items, affected)
  proved require marks_within_listed(within_listed, items, case, affected)
  claim result.keys() == affected
  claim every id in affected { loser_of(result, id) == liable_holder(items, case, id) }

  var verdicts = Map<Text, Verdict>()
  for at, id in affected {
    invariant verdicts.keys() == affected[..at]
    invariant every done, _ in verdicts {
      loser_of(verdicts, done) == liable_holder(items, case, done)
    }

    proof nesting_of(items, id)
    item = items[id]
    verdict = match item.state {
      :held(player) => judge_held(id, item, player, within_listed.has(id), case)
      :inside(product) => match verdicts[product] {
        :revoke(player) => judge_held(id, item, player, within_listed.has(id), case)
        :keep(cause) => :keep(cause)
      }
      :consumed(player) => keep(:consumed, player, id)
      :revoked(_) => panic("a revoked item has no coins or ingredients in it")
    }

    verdicts[id] = verdict
  }

  verdicts
}

// Keeps each item whose revocation would recover too little. What's in an ingredient that would be
// given back doesn't count, so nothing is taken apart in vain.
fn spare_small_shares(
  edit verdicts: Map<Text, Verdict>,
  affected: [Text],
  within_listed: Set<Text>,
  tainted: Map<Text, Int>,
  items: Map<Text, Item>,
  case: Case,
  source: ProofOnly<Source>,
) {
  proved require is_nested(items) and is_ready_to_judge(items, affected)
  proved require verdicts.keys() == affected
    and marks_within_listed(within_listed, items, case, affected)
  proved require every id in affected { loser_of(verdicts, id) == liable_holder(items, case, id) }
  proved require every id: Text {
    (tainted.get(id) else 0) == tainted_in(source, case, :item(id))
      and (affected.has(id) or gain(source, items, case, id) == 0)
  }

  claim verdicts.keys() == affected
  claim every id in affected {
    loser_of(verdicts, id) == gainful_holder(source, items, case, id)
  }

  var recoverable = copy tainted
  for at, id in reverse affected {
    invariant verdicts.keys() == affected
    invariant every place, each in affected {
      loser_of(verdicts, each)
        == if place < at {
          liable_holder(items, case, each)
        } else {
          gainful_holder(source, items, case, each)
        }
    }

    invariant every each: Text {
      if is_intact(items, each) {
        (recoverable.get(each) else 0)
          == tainted_in(source, case, :item(each))
            + gain_of_parts(source, items, case, each, affected[at..])
      }
    }

    prove every each: Text {
      if is_intact(items, each) {
        gain_of_parts(source, items, case, each, affected[at..])
          == gain_of_parts(source, items, case, each, affected[at + 1..])
            + if is_inside(items, id, each) { gain(source, items, case, id) } else { 0 }
      }
    } by {
      one_more_part(source, items, case, each, affected, at)
    }

    :revoke(player) = verdicts[id] else continue
    proof all_parts_are_done(source, items, case, affected, at)
    coins = recoverable.get(id) else 0
    if not case.reversal.policy.is_worth_revoking(coins, items[id].value, within_listed.has(id)) {
      verdicts[id] = keep(:small_share, player, id)
    } else if items[id].product() is some(product) {
      recoverable.get_or_insert(product, 0) += coins
    }
  }
}

// An ingredient can't be taken out of an item that's kept.
fn spare_ingredients(
  edit verdicts: Map<Text, Verdict>,
  affected: [Text],
  items: Map<Text, Item>,
  case: ProofOnly<Case>,
  source: ProofOnly<Source>,
) {
  proved require is_nested(items) and is_ready_to_judge(items, affected)
  proved require verdicts.keys() == affected
  proved require every id in affected {
    loser_of(verdicts, id) == gainful_holder(source, items, case, id)
  }

  claim verdicts.keys() == affected
  claim every id in affected { loser_of(verdicts, id) == due_from(source, items, case, id) }

  for at, id in affected {
    invariant verdicts.keys() == affected
    invariant every place, each in affected {
      loser_of(verdicts, each)
        == if place < at {
          due_from(source, items, case, each)
        } else {
          gainful_holder(source, items, case, each)
        }
    }

    proof nesting_of(items, id)
    proof due_from_its_holder(source, items, case, id)
    product = items[id].product() else continue
    prove affected[..at].has(product)
    if verdicts[id] is :revoke(_) and verdicts[product] is :keep(cause) {
      verdicts[id] = :keep(cause)
    }
  }
}

// Judges an item by what it is and who has it, whatever its share of tainted coins.
fn judge_held(id: Str, item: Item, player: Str, within_listed: Bool, case: Case) -> Verdict {
  if item.traders.has(player) and case.is_in_good_faith(player) {
    return keep(:traded_for, player, id)
  }

  if not within_listed and case.leaves_gifts_with(player) { return keep(:gift_kept, player, id) }
  if case.reversal.policy.exempt_kinds.has(item.kind) { return keep(:exempt, player, id) }
  :revoke(player)
}

fn keep(reason: Reason, player: Str, item: Str) -> Verdict { :keep(Cause { reason, player, item }) }
