// Why a few passes over a list give the verdicts that rules.stet defines by recursion.
part of verdicts

// These items exist and are newest first, and each one's product is among them.
spec fn is_ready_to_judge(items: Map<Text, Item>, ids: [Text]) -> Bool {
  is_newest_first(items, ids) and every id in ids {
    items.has(id) and if state_of(items, id) is some(:inside(product)) { ids.has(product) }
  }
}

spec fn marks_within_listed(
  within_listed: Set<Text>,
  items: Map<Text, Item>,
  case: Case,
  ids: [Text],
) -> Bool {
  every id in ids { within_listed.has(id) == is_within_listed(items, case, id) }
}

// Who would lose this item, if all that it's in were revoked.
spec fn gainful_holder(source: Source, items: Map<Text, Item>, case: Case, id: Text) -> Text? {
  if gain(source, items, case, id) > 0 { liable_holder(items, case, id) } else { none }
}

// The gain from those of an item's ingredients that are among `done`.
spec fn gain_of_parts(
  source: Source,
  items: Map<Text, Item>,
  case: Case,
  id: Text,
  done: [Text],
) -> Int {
  item = items.get(id) else return 0
  item.ingredients.sum(part => if done.has(part) { gain(source, items, case, part) } else { 0 })
}

proof fn empty_list_covers_nothing(items: Map<Text, Item>, case: Case, id: Text) {
  require case.reversal.policy.always_revoke_kinds.is_empty()
  decreases items.size - serial(items, id)
  claim not is_within_listed(items, case, id)

  if state_of(items, id) is some(:inside(product)) and serial(items, product) > serial(items, id) {
    empty_list_covers_nothing(items, case, product)
  }
}

proof fn others_gain_nothing(
  source: Source,
  items: Map<Text, Item>,
  case: Case,
  affected: [Text],
  id: Text,
) {
  require is_nested(items) and is_ready_to_judge(items, affected)
  require every each: Text {
    affected.has(each) or tainted_in(source, case, :item(each)) == 0
  }

  decreases serial(items, id) + 1
  claim affected.has(id) or gain(source, items, case, id) == 0

  if not affected.has(id) and is_intact(items, id) {
    prove every part in items[id].ingredients { gain(source, items, case, part) == 0 } by {
      others_gain_nothing(source, items, case, affected, part)
    }
  }
}

proof fn one_more_part(
  source: Source,
  items: Map<Text, Item>,
  case: Case,
  id: Text,
  affected: [Text],
  at: Int,
) {
  require is_nested(items) and is_intact(items, id)
  require is_newest_first(items, affected) and 0 <= at < affected.size
  claim gain_of_parts(source, items, case, id, affected[at..])
    == gain_of_parts(source, items, case, id, affected[at + 1..])
      + if is_inside(items, affected[at], id) { gain(source, items, case, affected[at]) } else { 0 }

  nesting_of(items, id)
  prove every part: Text {
    affected[at..].has(part) == (part == affected[at] or affected[at + 1..].has(part))
  }
}

// An item's ingredients are older than it is, so they come after it or gain nothing.
proof fn all_parts_are_done(
  source: Source,
  items: Map<Text, Item>,
  case: Case,
  affected: [Text],
  at: Int,
) {
  require is_nested(items) and is_newest_first(items, affected) and 0 <= at < affected.size
  require every id: Text { affected.has(id) or gain(source, items, case, id) == 0 }
  require liable_holder(items, case, affected[at]) is not none

  spec id = affected[at]
  spec coins =
    tainted_in(source, case, :item(id)) + gain_of_parts(source, items, case, id, affected[at + 1..])
  claim is_intact(items, id)
  claim gain(source, items, case, id) == if is_enough(items, case, id, coins) { coins } else { 0 }
}

pub proof fn due_from_its_holder(source: Source, items: Map<Text, Item>, case: Case, id: Text) {
  decreases items.size - serial(items, id)
  claim if due_from(source, items, case, id) is some(player) {
    liable_holder(items, case, id) == player and owner_of(items, id) == player
  }

  if state_of(items, id) is some(:inside(product)) and serial(items, product) > serial(items, id) {
    due_from_its_holder(source, items, case, product)
  }
}
