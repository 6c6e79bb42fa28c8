// Follows a purchase's coins as far as a reversal may reach. The trail ends where they pass by
// trade to another player who is in good faith, whatever that player goes on to do with them.
import ./coins { Parcel, Source }
import ./verdicts { Case }

pub type Trace {
  pub readonly source: read Source,
  // For each of the source's moves, the player at whom the trail had ended by then, if it had.
  protectors: List<Text?>,
}

pub fn Trace.new(source: Source, case: Case) -> Trace {
  var protectors = List<Text?>()
  for move in source.moves {
    if move.previous is some(previous) and protectors[previous] is some(earlier) {
      protectors.push(earlier)
    } else if move.traded_to is some(player)
        and player != case.payer
        and case.is_in_good_faith(player) {
      protectors.push(player)
    } else {
      protectors.push(none)
    }
  }

  Trace { source, protectors }
}

pub fn Trace.protector_of(self, parcel: Parcel) -> Str? { try @protectors[parcel.last_move] }

// Returns how many coins that are within reach are in each item that has any.
pub fn Trace.tainted_items(self) -> Map<Text, Int> {
  var tainted = Map<Text, Int>()
  for parcel in @source.parcels {
    if @protector_of(parcel) is none and @source.place_of(parcel) is :item(item) {
      tainted.get_or_insert(item, 0) += parcel.coins
    }
  }

  tainted
}
