// Decides what becomes of each coin of a reversed purchase. It changes nothing.
import ./cases { Case }
import ./coins { Parcel, Source }
import ./economy { Item }
import ./plans { Cause, Plan, Removal, Revocation, Shortfall, Totals }
import ./promises { is_right, removed_from }
import ./rules { is_out_of_reach, keeps_gifts, tainted_in, tainted_part }
import ./traces { Trace }
import ./verdicts { Verdict, judge_items }

// `recovered` has the positions of the source's parcels that the plan takes back.
pub data Decision { plan: Plan, recovered: List<Size> }

type Fate = removed(player: Text) | revoked(item: Text) | left(Cause)

pub fn decide(source: Source, items: Map<Text, Item>, case: Case) -> Decision {
  claim is_right(result.plan, source, items, case)

  trace = Trace.new(source, case)
  verdicts = judge_items(trace.tainted_items(), items, case)
  Tally { removed, revoked, left, recovered } = tally(trace, verdicts, case)
  shortfall = left.values().sum()
  debt = case.reversal.policy.debt_for(shortfall)
  plan = Plan {
    purchase: case.reversal.purchase,
    payer: case.payer,
    coins: source.coins,
    bad_faith: case.reversal.bad_faith,
    totals: Totals {
      coins_removed: removed.values().sum(),
      value_revoked: revoked.values().sum(),
      debt,
      written_off: shortfall - debt,
    },
    removals: removals_of(removed),
    revocations: revoked.map((item, coins) => revocation_of(item, coins, items, verdicts)),
    shortfalls: left.map((cause, coins) => Shortfall { coins, cause }),
    trail: trace.trail(items),
  }

  Decision { plan, recovered }
}

// The purchase's coins, added up by the wallet or the item that they're taken from, or by the cause
// for which they're left.
data Tally {
  removed: Map<Text, Int>,
  revoked: Map<Text, Int>,
  left: Map<Cause, Int>,
  recovered: List<Size>,
}

fn tally(trace: Trace, verdicts: Map<Text, Verdict>, case: Case) -> Tally {
  spec source = trace.source
  proved require trace.follows(source, case)
  claim result.removed.values().sum() + result.revoked.values().sum() + result.left.values().sum()
    == source.coins
  claim result.removed.values().sum() >= 0
    and result.revoked.values().sum() >= 0
    and result.left.values().sum() >= 0
  claim every player, _ in result.removed { not keeps_gifts(case, player) }
  claim every player: Text {
    keeps_gifts(case, player)
      or (result.removed.get(player) else 0) == tainted_in(source, case, :wallet(player))
  }

  claim every item, coins in result.revoked { coins == tainted_in(source, case, :item(item)) }

  var revoked = Map<Text, Int>()
  for item, verdict in verdicts {
    invariant every _, coins in revoked { coins == 0 }
    invariant every id, _ in revoked { verdicts.get(id) is some(:revoke(_)) }

    if verdict is :revoke(_) { revoked[item] = 0 }
  }

  var removed = Map<Text, Int>(), left = Map<Cause, Int>(), recovered = List<Size>()
  for at, parcel in trace.source.parcels {
    invariant removed.values().sum() + revoked.values().sum() + left.values().sum()
      == source.parcels[..at].sum(each => each.coins)
    invariant removed.values().sum() >= 0
      and revoked.values().sum() >= 0
      and left.values().sum() >= 0
    invariant every player, _ in removed { not keeps_gifts(case, player) }
    invariant every player: Text {
      keeps_gifts(case, player)
        or (removed.get(player) else 0)
          == source.parcels[..at].sum(each => tainted_part(source, case, each, :wallet(player)))
    }

    invariant every item, coins in revoked {
      verdicts.get(item) is some(:revoke(_))
        and coins == source.parcels[..at].sum(each => tainted_part(source, case, each, :item(item)))
    }

    fate = fate_of(parcel, trace, verdicts, case)
    if fate is not :left(_) { recovered.push(at) }
    match fate {
      :removed(player) => removed.get_or_insert(player, 0) += parcel.coins
      :revoked(item) => revoked[item] += parcel.coins
      :left(cause) => left.get_or_insert(cause, 0) += parcel.coins
    }
  }

  Tally { removed, revoked, left, recovered }
}

fn removals_of(removed: Map<Text, Int>) -> List<Removal> {
  claim every player: Text { removed_from(result, player) == (removed.get(player) else 0) }

  removed.map((player, coins) => Removal { player, coins })
}

fn fate_of(parcel: Parcel, trace: Trace, verdicts: Map<Text, Verdict>, case: Case) -> Fate {
  if trace.protector_of(parcel) is some(player) {
    return :left(Cause { reason: :traded_away, player })
  }

  match trace.source.place_of(parcel) {
    :wallet(player) if case.leaves_gifts_with(player) => :left(Cause { reason: :gift_kept, player })
    :wallet(player) => :removed(player)
    :item(item) => if verdicts[item] is :keep(cause) { :left(cause) } else { :revoked(item) }
    :spent(player) => :left(Cause { reason: :spent, player })
    :recovered => panic("only its own reversal recovers a purchase's coins")
  }
}

fn revocation_of(
  id: Str,
  value_revoked: Int,
  items: Map<Text, Item>,
  verdicts: Map<Text, Verdict>,
) -> Revocation {
  claim result.item == id and result.value_revoked == value_revoked
  claim items.get(id) is some(found) and result.coins_refunded == found.cost - value_revoked
  claim verdicts.get(id) is some(:revoke(loser)) and loser == result.player

  :revoke(player) = verdicts[id] else panic("this item was chosen by its verdict")
  item = items[id]
  Revocation {
    player,
    item: id,
    kind: item.kind,
    part_of: item.product(),
    value_revoked,
    coins_refunded: item.cost - value_revoked,
    returned: item.ingredients.filter(each => verdicts.get(each) is not some(:revoke(_))),
  }
}
