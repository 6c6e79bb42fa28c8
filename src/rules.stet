// Which coins and items a reversal should take. These definitions are never run. The planner is
// proved to agree with them, and they share none of its logic, so that one slip can't change both.
import ./cases { Case }
import ./coins { Parcel, Place, Source }
import ./economy { Item, has_traded_for }
import ./events { Id, Reversal }
import ./nesting { serial, state_of }
import ./routes { Leg, Sale }

pub spec fn traded_in_good_faith(
  items: Map<Text, Item>,
  reversal: Reversal,
  player: Text,
  item: Text,
) -> Bool {
  has_traded_for(items, player, item) and every named in reversal.bad_faith { named != player }
}

// The policy lets this player keep what they were given.
pub spec fn keeps_gifts(case: Case, player: Text) -> Bool {
  case.reversal.policy.gifts is :leave
    and player != case.payer
    and every named in case.reversal.bad_faith { named != player }
}

// The policy always revokes this kind of item, and doesn't exempt it too.
pub spec fn is_listed(items: Map<Text, Item>, case: Case, id: Text) -> Bool {
  items.get(id) is some(found)
    and case.reversal.policy.always_revoke_kinds.has(found.kind)
    and not case.reversal.policy.exempt_kinds.has(found.kind)
}

// The item is listed, or is an ingredient of a listed one at any depth.
pub spec fn is_within_listed(items: Map<Text, Item>, case: Case, id: Text) -> Bool {
  decreases items.size - serial(items, id)

  is_listed(items, case, id)
    or (state_of(items, id) is some(:inside(product))
      and serial(items, product) > serial(items, id)
      and is_within_listed(items, case, product))
}

// The item can't be taken from this player, however much of it the purchase paid for.
pub spec fn is_protected(items: Map<Text, Item>, case: Case, player: Text, item: Text) -> Bool {
  traded_in_good_faith(items, case.reversal, player, item)
    or (keeps_gifts(case, player) and not is_within_listed(items, case, item))
    or (items.get(item) is some(found) and case.reversal.policy.exempt_kinds.has(found.kind))
}

// This sale or one before it left the coins with a player in good faith who isn't the payer.
pub spec fn is_protected_sale(sales: Map<Sale, Leg>, at: Int, case: Case) -> Bool {
  decreases max(at, 0)

  if at < 0 or at >= sales.size { return false }
  sale = sales.key_at(at)
  (sale.player != case.payer and every named in case.reversal.bad_faith { named != sale.player })
    or (sale.previous is some(previous)
      and previous < at
      and is_protected_sale(sales, previous, case))
}

pub spec fn is_out_of_reach(source: Source, parcel: Parcel, case: Case) -> Bool {
  parcel.last_sale is some(at) and is_protected_sale(source.routes.sales, at, case)
}

// The parcel's coins if they're in this place and within reach, and otherwise 0.
pub spec fn tainted_part(source: Source, case: Case, parcel: Parcel, place: Place) -> Int {
  if parcel.place == place and not is_out_of_reach(source, parcel, case) { parcel.coins } else { 0 }
}

// How many of the purchase's coins are in this place, and within reach.
pub spec fn tainted_in(source: Source, case: Case, place: Place) -> Int {
  source.parcels.sum(parcel => tainted_part(source, case, parcel, place))
}

// The player who has this item, alone or as an ingredient. It's none if nobody does, or if the item
// is protected or is inside one that is.
pub spec fn liable_holder(items: Map<Text, Item>, case: Case, id: Text) -> Text? {
  decreases items.size - serial(items, id)

  player = match try state_of(items, id) {
    :held(holder) => holder
    :inside(product) if serial(items, product) > serial(items, id) =>
      try liable_holder(items, case, product)
    else => return none
  }

  if is_protected(items, case, player, id) { none } else { player }
}

// Recovering this many coins is a reason to revoke the item.
pub spec fn is_enough(items: Map<Text, Item>, case: Case, id: Text, coins: Int) -> Bool {
  item = items.get(id) else return false
  coins > 0
    and (is_within_listed(items, case, id)
      or coins * 100 >= item.value * case.reversal.policy.min_percent)
}

// What revoking this item would recover, from its own cost and from its ingredients. It's 0 if the
// item is protected, or if that isn't enough.
pub spec fn gain(source: Source, items: Map<Text, Item>, case: Case, id: Text) -> Int {
  decreases (max(serial(items, id), 0) + 1, 0)
  claim result >= 0

  item = items.get(id) else return 0
  if liable_holder(items, case, id) is none { return 0 }
  coins = tainted_in(source, case, :item(id))
    + total_gain(source, items, case, item.ingredients, serial(items, id))
  if is_enough(items, case, id, coins) { coins } else { 0 }
}

// The sum of these items' gains. An ingredient is always older than its product, and saying so here
// shows that the recursion ends.
pub spec fn total_gain(
  source: Source,
  items: Map<Text, Item>,
  case: Case,
  parts: [Id],
  product_serial: Int,
) -> Int {
  decreases (max(product_serial, 0), parts.size + 1)

  last = parts.last() else return 0
  total_gain(source, items, case, parts[..parts.size - 1], product_serial)
    + if 0 <= serial(items, last) < product_serial { gain(source, items, case, last) } else { 0 }
}

// The player who should lose this item, if anyone should. That has to recover something, and so
// does revoking each item that it's in.
pub spec fn due_from(source: Source, items: Map<Text, Item>, case: Case, id: Text) -> Text? {
  decreases items.size - serial(items, id)

  if gain(source, items, case, id) == 0 { return none }
  match try state_of(items, id) {
    :held(holder) => holder
    :inside(product) if serial(items, product) > serial(items, id) =>
      due_from(source, items, case, product)
    else => none
  }
}
