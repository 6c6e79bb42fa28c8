// Neither `gifts` nor `min_percent` saves a listed item that a player holds by itself. This says so
// without the rules in rules.stet, and then shows that those rules see to it. Nothing here is ever
// run.
//
// A listed item can still stay in play. It may have been traded for in good faith, be inside an
// unlisted item that's kept, or have no tainted coins outside its exempt or traded-for ingredients.
import ./cases { Case }
import ./coins { Source }
import ./economy { Item }
import ./events { Id }
import ./nesting { is_nested, lists, nesting_of, serial }
import ./plans { Revocation }
import ./promises { revokes, revokes_what_is_due }
import ./rules {
  due_from, gain, is_within_listed, liable_holder, tainted_in, total_gain, traded_in_good_faith,
}

// One tainted coin is enough to revoke a listed item that a player holds by itself, and the
// ingredient that the coin is in. `gifts` and `min_percent` have no say.
pub spec fn takes_listed_items(
  revocations: [Revocation],
  source: Source,
  items: Map<Text, Item>,
  case: Case,
) -> Bool {
  every player: Text, id: Text {
    if tainted_in(source, case, :item(id)) > 0
        and listed_around(items, case, player, id) is some(listed) {
      revokes(revocations, listed) and revokes(revocations, id)
    }
  }
}

// The listed item that the player holds by itself, and that is this item or has it inside. It's
// none if anything from the one out to the other is exempt, or is theirs by a trade in good faith.
spec fn listed_around(items: Map<Text, Item>, case: Case, player: Text, id: Text) -> Text? {
  decreases items.size - serial(items, id)
  claim if result is some(listed) { items.has(listed) }

  item = try items.get(id)
  policy = case.reversal.policy
  if policy.exempt_kinds.has(item.kind) or traded_in_good_faith(items, case.reversal, player, id) {
    return none
  }

  match item.state {
    :held(holder) if holder == player and policy.always_revoke_kinds.has(item.kind) => id
    :inside(product) if serial(items, product) > serial(items, id) =>
      listed_around(items, case, player, product)
    else => none
  }
}

pub proof fn rules_take_listed_items(
  revocations: [Revocation],
  source: Source,
  items: Map<Text, Item>,
  case: Case,
) {
  require is_nested(items) and revokes_what_is_due(revocations, source, items, case)
  claim takes_listed_items(revocations, source, items, case)

  prove every player: Text, id: Text {
    if tainted_in(source, case, :item(id)) > 0
        and listed_around(items, case, player, id) is some(listed) {
      due_from(source, items, case, listed) == player
        and due_from(source, items, case, id) == player
    }
  } by {
    is_unprotected(items, case, player, id)
    is_due_with_products(source, items, case, player, id)
  }
}

proof fn is_unprotected(items: Map<Text, Item>, case: Case, player: Text, id: Text) {
  decreases items.size - serial(items, id)
  claim if listed_around(items, case, player, id) is not none {
    is_within_listed(items, case, id) and liable_holder(items, case, id) == player
  }

  if items.get(id)?.state is some(:inside(product)) and serial(items, product) > serial(items, id) {
    is_unprotected(items, case, player, product)
  }
}

// An ingredient's gain is passed on to each item around it, and no share is too small.
proof fn is_due_with_products(
  source: Source,
  items: Map<Text, Item>,
  case: Case,
  player: Text,
  id: Text,
) {
  require is_nested(items) and gain(source, items, case, id) > 0
  require listed_around(items, case, player, id) is not none
  decreases items.size - serial(items, id)
  claim due_from(source, items, case, id) == player
  claim listed_around(items, case, player, id) is some(listed)
    and due_from(source, items, case, listed) == player

  nesting_of(items, id)
  if items[id].state is :inside(product) {
    is_unprotected(items, case, player, product)
    gains_from_each(source, items, case, items[product].ingredients, serial(items, product), id)
    prove tainted_in(source, case, :item(product)) >= 0
    is_due_with_products(source, items, case, player, product)
  }
}

proof fn gains_from_each(
  source: Source,
  items: Map<Text, Item>,
  case: Case,
  parts: [Id],
  product_serial: Int,
  id: Text,
) {
  decreases parts.size
  claim total_gain(source, items, case, parts, product_serial) >= 0
  claim if lists(parts, id) and 0 <= serial(items, id) < product_serial {
    total_gain(source, items, case, parts, product_serial) >= gain(source, items, case, id)
  }

  if parts.size > 0 {
    gains_from_each(source, items, case, parts[..parts.size - 1], product_serial, id)
  }
}
