// Which coins and items a reversal should take. These definitions are never run. The planner is
// proved to agree with them, and they share none of its logic, so that one slip can't change both.
import ./cases { Case }
import ./coins { Move, Parcel, Place, Source }
import ./economy { Item, has_traded_for }
import ./events { Reversal }

pub spec fn traded_in_good_faith(
  items: Map<Text, Item>,
  reversal: Reversal,
  player: Text,
  item: Text,
) -> Bool {
  has_traded_for(items, player, item) and every named in reversal.bad_faith { named != player }
}

// The policy lets this player keep what they were given.
pub spec fn keeps_gifts(case: Case, player: Text) -> Bool {
  case.reversal.policy.gifts is :leave
    and player != case.payer
    and every named in case.reversal.bad_faith { named != player }
}

// The item can't be taken from this player, however much of it the purchase paid for.
pub spec fn is_protected(items: Map<Text, Item>, case: Case, player: Text, item: Text) -> Bool {
  traded_in_good_faith(items, case.reversal, player, item)
    or keeps_gifts(case, player)
    or (items.get(item) is some(found) and case.reversal.policy.exempt_kinds.has(found.kind))
}

// At this move or before it, a trade left the coins with a player in good faith who isn't the
// payer.
pub spec fn is_out_of_reach(moves: [Move], at: Int, case: Case) -> Bool {
  decreases max(at, 0)

  move = moves.get(at) else return false
  (move.traded_to is some(player)
      and player != case.payer
      and every named in case.reversal.bad_faith { named != player })
    or (move.previous is some(previous)
      and previous < at
      and is_out_of_reach(moves, previous, case))
}

// The parcel's coins if they're in this place and within reach, and otherwise 0.
pub spec fn tainted_part(source: Source, case: Case, parcel: Parcel, place: Place) -> Int {
  last = source.moves.get(parcel.last_move) else return 0
  if last.to == place and not is_out_of_reach(source.moves, parcel.last_move, case) {
    parcel.coins
  } else {
    0
  }
}

// How many of the purchase's coins are in this place, and within reach.
pub spec fn tainted_in(source: Source, case: Case, place: Place) -> Int {
  source.parcels.sum(parcel => tainted_part(source, case, parcel, place))
}
