// How crafted items and their ingredients fit together. Nothing here is ever run.
import ./economy { Item, ItemState }
import ./events { Id }

// This is `ids.has(id)`, for any text.
pub spec fn lists(ids: [Id], id: Text) -> Bool {
  any each in ids { each == id }
}

// Counts up from the oldest item. It's -1 for an unknown one.
pub spec fn serial(items: Map<Text, Item>, id: Text) -> Int { items.position(id) else -1 }

pub spec fn state_of(items: Map<Text, Item>, id: Text) -> ItemState? { items.get(id)?.state }

pub spec fn is_inside(items: Map<Text, Item>, part: Text, product: Text) -> Bool {
  state_of(items, part) is some(:inside(outer)) and outer == product
}

pub spec fn is_intact(items: Map<Text, Item>, id: Text) -> Bool {
  state_of(items, id) is some(state) and state is not :revoked(_)
}

// The player who has this item, alone or as an ingredient at any depth.
pub spec fn owner_of(items: Map<Text, Item>, id: Text) -> Text? {
  decreases items.size - serial(items, id)

  match try state_of(items, id) {
    :held(player) => player
    :inside(product) if serial(items, product) > serial(items, id) => owner_of(items, product)
    else => none
  }
}

// The items form trees. Until a product is revoked, what's inside it is just what it was made from.
pub spec fn is_nested(items: Map<Text, Item>) -> Bool {
  opaque

  (every part: Text, product: Text {
    if is_inside(items, part, product) {
      is_intact(items, product) and lists(items[product].ingredients, part)
    }
  })
    and every product, item in items {
      item.ingredients.all_distinct(part => part) and every part in item.ingredients {
        0 <= serial(items, part) < serial(items, product)
          and (item.state is :revoked(_) or is_inside(items, part, product))
      }
    }
}

// These are the same items, made in the same way, whoever has them now.
pub spec fn same_recipes(before: Map<Text, Item>, after: Map<Text, Item>) -> Bool {
  every id: Text {
    after.has(id) == before.has(id)
      and serial(after, id) == serial(before, id)
      and if before.has(id) {
        after[id].ingredients == before[id].ingredients and after[id].cost == before[id].cost
      }
  }
}

// No item has been made or has moved. Only the coins in them may differ.
pub spec fn same_states(before: Map<Text, Item>, after: Map<Text, Item>) -> Bool {
  same_recipes(before, after) and every id: Text { state_of(after, id) == state_of(before, id) }
}

// Items that were held may have changed hands or been used up, and no others have moved.
pub spec fn same_nesting(before: Map<Text, Item>, after: Map<Text, Item>) -> Bool {
  same_recipes(before, after) and every id: Text {
    state_of(after, id) == state_of(before, id)
      or (state_of(before, id) is some(:held(_))
        and state_of(after, id) is some(:held(_) | :consumed(_)))
  }
}

pub proof fn stays_nested(before: Map<Text, Item>, after: Map<Text, Item>) {
  require is_nested(before), same_nesting(before, after)
  claim is_nested(after)
}

pub spec fn is_newest_first(items: Map<Text, Item>, ids: [Text]) -> Bool {
  every later in 0..ids.size {
    every earlier in 0..later { serial(items, ids[earlier]) > serial(items, ids[later]) }
  }
}

// What `is_nested` says about one item.
pub proof fn nesting_of(items: Map<Text, Item>, id: Text) {
  require is_nested(items)
  claim if state_of(items, id) is some(:inside(product)) {
    is_intact(items, product)
      and lists(items[product].ingredients, id)
      and serial(items, id) < serial(items, product)
  }

  claim if is_intact(items, id) {
    items[id].ingredients.all_distinct(part => part)
      and (every part in items[id].ingredients {
        is_inside(items, part, id) and serial(items, part) < serial(items, id)
      })
      and every part: Text {
        if is_inside(items, part, id) { lists(items[id].ingredients, part) }
      }
  }
}

pub proof fn same_owner(before: Map<Text, Item>, after: Map<Text, Item>, id: Text) {
  require same_states(before, after)
  decreases before.size - serial(before, id)
  claim owner_of(after, id) == owner_of(before, id)

  if state_of(before, id) is some(:inside(product))
      and serial(before, product) > serial(before, id) {
    same_owner(before, after, product)
  }
}
