// Follows a purchase's coins as far as a reversal may reach. The trail ends where they pass by
// trade to another player who is in good faith, whatever that player goes on to do with them.
import ./cases { Case }
import ./coins { Parcel, Source }
import ./economy { Item }
import ./lineages { Lineages, Span }
import ./routes { Stay }
import ./rules { is_protected_sale, tainted_in, tainted_part }

pub type Trace {
  pub readonly source: read Source,
  // For each of the source's sales, the player at whom the trail had ended by then, if it had.
  protectors: List<Text?>,
}

// The trail ends just where the rules say.
pub spec fn Trace.follows(self, source: Source, case: Case) -> Bool {
  identical(@source, source)
    and @protectors.size == source.routes.sales.size
    and every at, protector in @protectors {
      (protector is not none) == is_protected_sale(source.routes.sales, at, case)
    }
}

pub fn Trace.new(source: Source, case: Case) -> Trace {
  claim result.follows(source, case)

  var protectors = List<Text?>()
  for sale, _ in source.routes.sales {
    if sale.previous is some(previous) and protectors[previous] is some(earlier) {
      protectors.push(earlier)
    } else if sale.player != case.payer and case.is_in_good_faith(sale.player) {
      protectors.push(sale.player)
    } else {
      protectors.push(none)
    }
  }

  Trace { source, protectors }
}

pub fn Trace.protector_of(self, parcel: Parcel) -> Str? { try @protectors[try parcel.last_sale] }

fn Trace.is_tainted(self, parcel: Parcel) -> Bool {
  parcel.coins > 0 and @protector_of(parcel) is none
}

// Returns how many coins that are within reach are in each item that has any.
pub fn Trace.tainted_items(self, case: ProofOnly<Case>) -> Map<Text, Int> {
  proved require @follows(@source, case)
  claim every item: Text {
    (result.get(item) else 0) == tainted_in(@source, case, :item(item))
  }

  var tainted = Map<Text, Int>()
  for at, parcel in @source.parcels {
    invariant every item: Text {
      (tainted.get(item) else 0)
        == @source.parcels[..at].sum(each => tainted_part(@source, case, each, :item(item)))
    }

    if @is_tainted(parcel) and parcel.place is :item(item) {
      tainted.get_or_insert(item, 0) += parcel.coins
    }
  }

  tainted
}

// Returns the numbers of the events that moved the coins, or an item while they were in it.
pub fn Trace.trail(self, items: Map<Text, Item>, lineages: Lineages) -> List<Int> {
  routes = @source.routes
  var events = Set.of(routes.unsold.events)
  var spans = routes.unsold.stays.map(stay => span_of(stay, items))
  for at, protector in @protectors {
    if protector is not none { continue }
    leg = routes.sales.value_at(at)
    events.extend(leg.events)
    for stay in leg.stays { spans.push(span_of(stay, items)) }
  }

  for parcel in @source.parcels {
    if @is_tainted(parcel) and parcel.stay_until(Int.max_value()) is some(stay) {
      spans.push(span_of(stay, items))
    }
  }

  events.extend(lineages.events_during(spans))
  events.keys().sorted()
}

fn span_of(stay: Stay, items: Map<Text, Item>) -> Span {
  Span { lineage: items[stay.item].lineage, first: stay.since + 1, until: stay.until }
}
