import ./events { Craft, Event, Id, Reversal, Side }
import ./games { play }
import ./histories {
  buy, coins_from, consume, craft, give_coins, give_item, grant, item_from, ledger_of, plan_for,
  purchase, reasons, totals, trade,
}
import ./plans { Revocation }
import ./policy { GiftRule, Percent, Policy }

test "an item is revoked, and the other coins that paid for it are refunded" {
  var ledger = ledger_of([
    grant("ann", 50),
    buy("ann", "hat", 10),
    purchase("p1", "ann", 100),
    buy("ann", "sword", 100),
  ])
  plan = plan_for(edit ledger, "p1")
  expect plan.totals == totals(40, 60, 0, 0)
  expect plan.revocations == [
    Revocation {
      player: "ann",
      item: "sword",
      kind: "sword",
      value_revoked: 60,
      coins_refunded: 40,
    },
  ]
  expect ledger.holder_of("sword") is none and ledger.holder_of("hat") == "ann"
  expect ledger.balance("ann") == 40
}

test "refunded coins still belong to their own purchase" {
  var ledger =
    ledger_of([purchase("p1", "ann", 60), purchase("p2", "ann", 40), buy("ann", "sword", 100)])
  expect plan_for(edit ledger, "p1").totals == totals(0, 60, 0, 0)
  expect plan_for(edit ledger, "p2").totals == totals(40, 0, 0, 0)
  expect ledger.balance("ann") == 0
}

test "a gift is revoked or left, as the policy says" {
  history = [purchase("p1", "ann", 100), buy("ann", "hat", 100), give_item("ann", "bob", "hat")]
  var strict = ledger_of(history), lenient = ledger_of(history)
  expect plan_for(edit strict, "p1").revocations.map(each => each.player) == ["bob"]
  expect reasons(plan_for(edit lenient, "p1", Policy { gifts: :leave })) == [(:gift_kept, 100)]
  expect strict.holder_of("hat") is none and lenient.holder_of("hat") == "bob"
}

test "consumed and exempt items become a debt" {
  var ledger = ledger_of([
    purchase("p1", "ann", 100),
    buy("ann", "pie", 30),
    buy("ann", "pass", 70),
    consume("ann", "pie"),
  ])
  plan = plan_for(edit ledger, "p1", Policy { exempt_kinds: ["pass"] })
  expect plan.totals == totals(0, 0, 100, 0)
  expect reasons(plan).sorted_by(each => each.1) == [(:consumed, 30), (:exempt, 70)]
  expect ledger.holder_of("pass") == "ann"
}

test "an item is kept if less than the policy's share of it is tainted" {
  history = [purchase("p1", "ann", 25), grant("ann", 75), buy("ann", "sword", 100)]
  var exact = ledger_of(history), under = ledger_of(history)
  expect plan_for(edit exact, "p1", Policy { min_percent: 25 }).totals == totals(0, 25, 0, 0)
  expect reasons(plan_for(edit under, "p1", Policy { min_percent: 26 })) == [(:small_share, 25)]
}

// A crown, made for a free fee of 5 from free gold and a ring. The ring is made from a free band
// and a gem, and p1 paid for the gem alone.
fn crown_history() -> List<Event> {
  [
    grant("ann", 55),
    buy("ann", "gold", 40),
    buy("ann", "band", 10),
    give_coins("ann", "bob", 5),
    purchase("p1", "ann", 45),
    buy("ann", "gem", 45),
    craft("ann", "ring", ["band", "gem"]),
    give_coins("bob", "ann", 5),
    craft("ann", "crown", ["gold", "ring"], fee: 5),
  ]
}

test "a crafted item is taken apart, and its holder gets the untainted ingredients and fee" {
  var ledger = ledger_of(crown_history() + [give_item("ann", "cy", "crown")])
  plan = plan_for(edit ledger, "p1")
  expect plan.totals == totals(0, 45, 0, 0)
  expect plan.revocations.map(each => (each.item, each.part_of, each.returned))
    == [("crown", none, ["gold"]), ("ring", "crown", ["band"]), ("gem", "ring", [])]
  expect ledger.holder_of("gold") == "cy" and ledger.holder_of("band") == "cy"
  expect ["crown", "ring", "gem"].all(item => ledger.holder_of(item) is none)
  expect ledger.balance("cy") == 5
}

test "a tainted fee undoes the crafting, and every ingredient comes back" {
  var ledger = ledger_of([
    buy("ann", "ore", 0),
    purchase("p1", "ann", 9),
    craft("ann", "axe", ["ore"], fee: 9),
  ])
  expect plan_for(edit ledger, "p1").revocations.map(each => each.returned) == [["ore"]]
  ledger.record(craft("ann", "pick", ["ore"]))
  expect ledger.record(craft("ann", "saw", ["ore"])) fails :item_not_held("ann", "ore")
}

test "nothing is taken apart if its tainted ingredient would be given back anyway" {
  var ledger = ledger_of(crown_history())
  plan = plan_for(edit ledger, "p1", Policy { exempt_kinds: [each("gem", "ring", "crown")] })
  expect plan.revocations.is_empty() and reasons(plan) == [(:exempt, 45)]
  expect ledger.holder_of("crown") == "ann"
}

test "a wholly tainted ingredient stays in an item that's mostly clean" {
  var ledger = ledger_of(crown_history())
  expect plan_for(edit ledger, "p1", Policy { min_percent: 46 }).shortfalls.map(each => each.cause)
    == [Cause { reason: :small_share, player: "ann", item: "crown" }]
}

test "the ingredients of a consumed item are gone" {
  var ledger = ledger_of(crown_history() + [consume("ann", "crown")])
  expect reasons(plan_for(edit ledger, "p1")) == [(:consumed, 45)]
  expect ledger.holder_of("gold") is none
}

// As lenient as a policy can be, except about these kinds.
fn listing(kinds: List<Text>, exempt_kinds: List<Text> = []) -> Policy {
  Policy { gifts: :leave, min_percent: 100, always_revoke_kinds: kinds, exempt_kinds }
}

test "a listed item is revoked with its tainted ingredients, though it's a mostly clean gift" {
  var ledger = ledger_of(crown_history() + [give_item("ann", "cy", "crown")])
  plan = plan_for(edit ledger, "p1", listing(["crown"]))
  expect plan.totals == totals(0, 45, 0, 0)
  expect plan.revocations.map(each => (each.item, each.returned))
    == [("crown", ["gold"]), ("ring", ["band"]), ("gem", [])]
  expect ledger.balance("cy") == 5
}

test "a kind that's exempt too, or that doesn't match exactly, changes no plan" {
  ledger = ledger_of(crown_history() + [give_item("ann", "cy", "crown")])
  var with_list = copy ledger, without = copy ledger
  exempt: List<Text> = ["crown"]
  expect plan_for(edit with_list, "p1", listing(["crown"], exempt))
    == plan_for(edit without, "p1", listing([], exempt))

  var misspelled = copy ledger
  expect reasons(plan_for(edit misspelled, "p1", listing(["Crown", "crow", "crown ", ""])))
    == [(:gift_kept, 45)]
}

test "a listed item is kept if all that's tainted is in an exempt ingredient" {
  var ledger = ledger_of(crown_history() + [give_item("ann", "cy", "crown")])
  plan = plan_for(edit ledger, "p1", listing(["crown", "gem"], ["ring"]))
  expect plan.revocations.is_empty() and ledger.holder_of("crown") == "cy"
  expect plan.shortfalls.map(each => each.cause)
    == [Cause { reason: :exempt, player: "cy", item: "ring" }]
}

test "a listed ingredient goes only if the item that it's in does, and counts toward its share" {
  var exact = ledger_of(crown_history()), under = ledger_of(crown_history())
  policy = Policy { always_revoke_kinds: ["ring"], min_percent: 45 }
  expect plan_for(edit exact, "p1", policy).totals == totals(0, 45, 0, 0)
  expect reasons(plan_for(edit under, "p1", Policy { ..policy, min_percent: 46 }))
    == [(:small_share, 45)]
}

test "a listed item stays with a player who traded for it, unless they're in bad faith" {
  history = [
    purchase("p1", "ann", 100),
    buy("ann", "blade", 100),
    grant("bob", 1),
    trade(item_from("ann", "blade"), coins_from("bob", 1)),
  ]

  var honest = ledger_of(history), named = ledger_of(history)
  expect plan_for(edit honest, "p1", listing(["blade"])).totals == totals(1, 0, 99, 0)
  expect plan_for(edit named, "p1", listing(["blade"]), ["bob"]).totals == totals(1, 99, 0, 0)
  expect honest.holder_of("blade") == "bob" and named.holder_of("blade") is none
}

test "a listed item or an ingredient that was traded for with tainted coins stays with its trader" {
  history = [
    grant("bob", 50),
    buy("bob", "gem", 50),
    purchase("p1", "ann", 60),
    trade(coins_from("ann", 50), item_from("bob", "gem")),
  ]

  var alone = ledger_of(history)
  var crafted = ledger_of(history + [craft("ann", "blade", ["gem"], fee: 10)])
  expect reasons(plan_for(edit alone, "p1", listing(["gem"]))) == [(:traded_for, 50)]
  plan = plan_for(edit crafted, "p1", listing(["blade", "gem"]))
  expect plan.totals == totals(0, 10, 50, 0) and reasons(plan) == [(:traded_for, 50)]
  expect alone.holder_of("gem") == "ann" and crafted.holder_of("gem") == "ann"
}

// In `play`, a listed item is seldom deep inside others, or under a lenient policy. Here one
// purchase pays for part of each item, and they're crafted together, given away and now and then
// sold.
test "listed items agree with the model, however they're nested and whoever has them" (
  seed: u64,
  min_percent: Percent,
) {
  set_time_limit(120s)
  var game = play(seed, 0)
  game.record(purchase("p", "cy", 100))
  for turn in 0..12 {
    game.take_turn(give_coins("cy", "ann", game.rng.below(3)))
    game.take_turn(grant("ann", 1 + game.rng.below(4)))
    Side { player, items, .. } = game.random_side("ann")
    item: Id = "n{turn}"
    kind = game.random_kind()
    coins = game.model.balance(player) * game.rng.below(2)
    game.take_turn(:craft(Craft { player, item, kind, ingredients: items, coins }))
    if game.rng.below(8) == 0 {
      game.take_turn(give_item("ann", "bob", item))
      game.take_turn(trade(item_from("bob", item), coins_from("ann", 1)))
    }
  }

  for item in game.model.inventory("ann") {
    if game.rng.below(3) == 0 { game.take_turn(give_item("ann", "cy", item)) }
  }

  policy = Policy {
    gifts: each(GiftRule.all),
    exempt_kinds: ["pass"],
    always_revoke_kinds: ["blade", "pass"],
    min_percent,
  }

  game.take_turn(:reversal(Reversal { purchase: "p", policy }))
}
