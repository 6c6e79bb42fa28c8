// Decides what becomes of each coin of a reversed purchase. It changes nothing.
import ./coins { Parcel, Source }
import ./events { Reversal }
import ./plans { Cause, Plan, Removal, Shortfall, Totals, accounts_for_every_coin }

// `recovered` has the positions of the source's parcels that the plan takes back.
pub data Decision { plan: Plan, recovered: List<Size> }

type Fate = removed(player: Text) | left(Cause)

pub fn decide(source: Source, payer: Str, reversal: Reversal) -> Decision {
  claim result.plan.coins == source.coins and accounts_for_every_coin(result.plan)

  var removed = Map<Text, Int>(), left = Map<Cause, Int>(), recovered = List<Size>()
  for at, parcel in source.parcels {
    invariant removed.values().sum() + left.values().sum()
      == source.parcels[..at].sum(each => each.coins)
    invariant removed.values().sum() >= 0 and left.values().sum() >= 0

    fate = fate_of(source, parcel, payer, reversal)
    if fate is not :left(_) { recovered.push(at) }
    match fate {
      :removed(player) => removed.get_or_insert(player, 0) += parcel.coins
      :left(cause) => left.get_or_insert(cause, 0) += parcel.coins
    }
  }

  shortfall = left.values().sum()
  debt = reversal.policy.debt_for(shortfall)
  plan = Plan {
    purchase: reversal.purchase,
    payer,
    coins: source.coins,
    totals: Totals {
      coins_removed: removed.values().sum(),
      value_revoked: 0,
      debt,
      written_off: shortfall - debt,
    },
    removals: removed.map((player, coins) => Removal { player, coins }),
    shortfalls: left.map((cause, coins) => Shortfall { coins, cause }),
  }

  Decision { plan, recovered }
}

fn fate_of(source: Source, parcel: Parcel, payer: Str, reversal: Reversal) -> Fate {
  match source.place_of(parcel) {
    :wallet(player) if keeps_gifts(player, payer, reversal) =>
      :left(Cause { reason: :gift_kept, player })
    :wallet(player) => :removed(player)
    :spent(player) => :left(Cause { reason: :spent, player })
    :recovered => panic("only its own reversal recovers a purchase's coins")
  }
}

fn keeps_gifts(player: Str, payer: Str, reversal: Reversal) -> Bool {
  reversal.policy.gifts is :leave and player != payer
}
