// Decides what becomes of each coin of a reversed purchase. It changes nothing.
import ./cases { Case }
import ./coins { Parcel, Source }
import ./economy { Item }
import ./lineages { Lineages }
import ./listed_items { rules_take_listed_items }
import ./nesting { is_inside, is_nested, is_newest_first, lists, nesting_of, owner_of }
import ./plans { Cause, Plan, Removal, Reopening, Revocation, Shortfall, Totals, by_debtor }
import ./promises {
  are_in_place, are_within_reach, is_recovered_by, is_right, removed_from, reopened_for, revokes,
  revokes_what_is_due, splits_costs,
}
import ./rules { due_from, is_out_of_reach, is_protected, keeps_gifts, tainted_in, tainted_part }
import ./traces { Trace }
import ./verdicts { Verdict, due_from_its_holder, judge_items, loser_of }

// `recovered` has the positions of the source's parcels that the plan takes back.
pub data Decision { plan: Plan, recovered: List<Size> }

type Fate = removed(player: Text) | revoked(item: Text) | reopened(player: Text) | left(Cause)

pub fn decide(source: Source, items: Map<Text, Item>, lineages: Lineages, case: Case) -> Decision {
  proved require is_nested(items)
  claim is_right(result.plan, source, items, case)
  claim is_recovered_by(result.plan, source, result.recovered, items)
  claim are_within_reach(source, result.recovered, case)

  trace = Trace.new(source, case)
  verdicts = judge_items(trace, items, case)
  Tally { removed, revoked, reopened, left, recovered } = tally(trace, verdicts, case)
  revocations = revocations_of(revoked, items, verdicts, proof_only(source), proof_only(case))
  proof rules_take_listed_items(revocations, source, items, case)
  shortfall = left.values().sum()
  debt = case.reversal.policy.debt_for(shortfall)
  plan = Plan {
    purchase: case.reversal.purchase,
    payer: case.payer,
    coins: source.coins,
    bad_faith: case.reversal.bad_faith,
    totals: Totals {
      coins_removed: removed.values().sum(),
      value_revoked: revoked.values().sum() + reopened.values().sum(),
      debt,
      written_off: shortfall - debt,
    },
    removals: removals_of(removed),
    revocations,
    reopened: reopenings_of(reopened),
    shortfalls: left.map((cause, coins) => Shortfall { coins, cause }),
    trail: trace.trail(items, lineages),
  }

  Decision { plan, recovered }
}

// The purchase's coins, added up by the wallet or the item that they're taken from, by the player
// whose debt they reopen, or by the cause for which they're left.
data Tally {
  removed: Map<Text, Int>,
  revoked: Map<Text, Int>,
  reopened: Map<Text, Int>,
  left: Map<Cause, Int>,
  recovered: List<Size>,
}

// `recovered` has the parcels that make up the coins that are taken from each wallet and item.
spec fn lists_parcels(
  source: Source,
  recovered: [Size],
  removed: Map<Text, Int>,
  revoked: Map<Text, Int>,
) -> Bool {
  recovered.all_distinct(at => at) and source.has_coins_in(recovered) and every name: Text {
    source.coins_among(recovered, :wallet(name)) == (removed.get(name) else 0)
      and source.coins_among(recovered, :item(name)) == (revoked.get(name) else 0)
  }
}

fn tally(trace: Trace, verdicts: Map<Text, Verdict>, case: Case) -> Tally {
  spec source = trace.source
  proved require trace.follows(source, case)
  claim result.removed.values().sum()
      + result.revoked.values().sum()
      + result.reopened.values().sum()
      + result.left.values().sum()
    == source.coins
  claim result.removed.values().sum() >= 0
    and result.revoked.values().sum() >= 0
    and result.left.values().sum() >= 0
  claim every player, _ in result.removed { not keeps_gifts(case, player) }
  claim every player: Text {
    keeps_gifts(case, player)
      or (result.removed.get(player) else 0) == tainted_in(source, case, :wallet(player))
  }

  claim result.reopened.values().sum() >= 0 and every _, coins in result.reopened { coins > 0 }
  claim every player: Text {
    (result.reopened.get(player) else 0)
      == if keeps_gifts(case, player) { 0 } else { tainted_in(source, case, :repaid(player)) }
  }

  claim result.revoked.keys() == verdicts.keys().filter(id => loser_of(verdicts, id) is not none)
  claim every item, coins in result.revoked { coins == tainted_in(source, case, :item(item)) }
  claim are_within_reach(source, result.recovered, case)
  claim lists_parcels(source, result.recovered, result.removed, result.revoked)

  var revoked = items_to_revoke(verdicts)
  spec chosen = revoked.keys()
  var removed = Map<Text, Int>(), reopened = Map<Text, Int>()
  var left = Map<Cause, Int>(), recovered = List<Size>()
  for at, parcel in trace.source.parcels {
    invariant removed.values().sum()
        + revoked.values().sum()
        + reopened.values().sum()
        + left.values().sum()
      == source.parcels[..at].sum(each => each.coins)
    invariant removed.values().sum() >= 0
      and revoked.values().sum() >= 0
      and left.values().sum() >= 0
    invariant every player, _ in removed { not keeps_gifts(case, player) }
    invariant every player: Text {
      keeps_gifts(case, player)
        or (removed.get(player) else 0)
          == source.parcels[..at].sum(each => tainted_part(source, case, each, :wallet(player)))
    }

    invariant every _, coins in reopened { coins > 0 }
    invariant every player: Text {
      (reopened.get(player) else 0)
        == if keeps_gifts(case, player) {
          0
        } else {
          source.parcels[..at].sum(each => tainted_part(source, case, each, :repaid(player)))
        }
    }

    invariant every earlier in recovered { earlier < at }
    invariant are_within_reach(source, recovered, case)
    invariant lists_parcels(source, recovered, removed, revoked)
    invariant revoked.keys() == chosen
    invariant every item, coins in revoked {
      verdicts.get(item) is some(:revoke(_))
        and coins == source.parcels[..at].sum(each => tainted_part(source, case, each, :item(item)))
    }

    if parcel.coins == 0 { continue }
    fate = fate_of(parcel, trace, verdicts, case)
    if fate is not :left(_) { recovered.push(at) }
    match fate {
      :removed(player) => removed.get_or_insert(player, 0) += parcel.coins
      :revoked(item) => revoked[item] += parcel.coins
      :reopened(player) => reopened.get_or_insert(player, 0) += parcel.coins
      :left(cause) => left.get_or_insert(cause, 0) += parcel.coins
    }
  }

  Tally { removed, revoked, reopened, left, recovered }
}

// Returns the items whose verdict is to revoke them, with no coins counted yet.
fn items_to_revoke(verdicts: Map<Text, Verdict>) -> Map<Text, Int> {
  claim result.keys() == verdicts.keys().filter(id => loser_of(verdicts, id) is not none)
  claim every _, coins in result { coins == 0 }

  var revoked = Map<Text, Int>()
  for at in 0..verdicts.size {
    invariant every _, coins in revoked { coins == 0 }
    invariant revoked.keys()
      == verdicts.keys()[..at].filter(id => loser_of(verdicts, id) is not none)

    if verdicts.value_at(at) is :revoke(_) { revoked[verdicts.key_at(at)] = 0 }
  }

  revoked
}

fn removals_of(removed: Map<Text, Int>) -> List<Removal> {
  claim every player: Text { removed_from(result, player) == (removed.get(player) else 0) }

  removed.map((player, coins) => Removal { player, coins })
}

fn reopenings_of(reopened: Map<Text, Int>) -> List<Reopening> {
  proved require every _, coins in reopened { coins > 0 }
  claim result.sum(each => each.coins) == reopened.values().sum()
  claim every each in result { each.coins > 0 }
  claim every player: Text {
    reopened_for(result, player) == (reopened.get(player) else 0)
  }

  by_debtor(reopened.map((player, coins) => Reopening { player, coins }))
}

fn fate_of(parcel: Parcel, trace: Trace, verdicts: Map<Text, Verdict>, case: Case) -> Fate {
  if trace.protector_of(parcel) is some(player) {
    return :left(Cause { reason: :traded_away, player })
  }

  match parcel.place {
    :wallet(player) | :repaid(player) if case.leaves_gifts_with(player) =>
      :left(Cause { reason: :gift_kept, player })
    :wallet(player) => :removed(player)
    :repaid(player) => :reopened(player)
    :item(item) => if verdicts[item] is :keep(cause) { :left(cause) } else { :revoked(item) }
    :spent(player) => :left(Cause { reason: :spent, player })
    :recovered => panic("only its own reversal recovers a purchase's coins")
    :in_transit => panic("an event puts down all the coins that it picks up")
  }
}

fn revocations_of(
  revoked: Map<Text, Int>,
  items: Map<Text, Item>,
  verdicts: Map<Text, Verdict>,
  source: ProofOnly<Source>,
  case: ProofOnly<Case>,
) -> List<Revocation> {
  proved require every id: Text { loser_of(verdicts, id) == due_from(source, items, case, id) }
  proved require is_nested(items) and is_newest_first(items, revoked.keys())
  proved require every id: Text { revoked.has(id) == (loser_of(verdicts, id) is not none) }
  proved require every item, coins in revoked { coins == tainted_in(source, case, :item(item)) }
  claim result.sum(each => each.value_revoked) == revoked.values().sum()
  claim splits_costs(result, source, items, case)
  claim revokes_what_is_due(result, source, items, case) and are_in_place(result, items)
  claim every each in result { not is_protected(items, case, each.player, each.item) }

  revocations = revoked.map((item, coins) => revocation_of(item, coins, items, verdicts))
  prove revocations.map(each => each.item) == revoked.keys()
  prove every id: Text { revokes(revocations, id) == revoked.has(id) }
  prove every each in revocations {
    not is_protected(items, case, each.player, each.item)
      and owner_of(items, each.item) == each.player
  } by {
    due_from_its_holder(source, items, case, each.item)
  }

  prove every each in revocations {
    every part: Text {
      lists(each.returned, part) == (is_inside(items, part, each.item) and not revoked.has(part))
    }
  } by {
    nesting_of(items, each.item)
  }

  revocations
}

fn revocation_of(
  id: Str,
  value_revoked: Int,
  items: Map<Text, Item>,
  verdicts: Map<Text, Verdict>,
) -> Revocation {
  claim result.item == id and result.value_revoked == value_revoked
  claim loser_of(verdicts, id) == result.player
  claim items.get(id) is some(found)
    and result.kind == found.kind
    and result.part_of == (if found.state is :inside(product) { product } else { none })
    and result.coins_refunded == found.cost - value_revoked
    and result.returned == found.ingredients.filter(part => loser_of(verdicts, part) is none)

  :revoke(player) = verdicts[id] else panic("this item was chosen by its verdict")
  item = items[id]
  Revocation {
    player,
    item: id,
    kind: item.kind,
    part_of: item.product(),
    value_revoked,
    coins_refunded: item.cost - value_revoked,
    returned: item.ingredients.filter(each => verdicts.get(each) is not some(:revoke(_))),
  }
}
