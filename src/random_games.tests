// Plays the general random games, and checks that they reach what they're meant to. A game that's
// aimed at one topic is with that topic's tests.
import ./events { Refusal }
import ./games { play, play_in_debt }
import ./plans { Plan, Reason }

test "a random game agrees with the model, and keeps the rules" (seed: u64) {
  set_time_limit(120s)
  _ = play(seed, 100)
}

test "a random game among debtors agrees with the model, and keeps the rules" (seed: u64) {
  set_time_limit(120s)
  _ = play_in_debt(seed, 50)
}

// A refusal without its details. Unlike Refusal, this can list all its cases.
type RefusalKind =
  | unknown_purchase
  | unknown_player
  | purchase_exists
  | too_many_coins
  | not_enough_coins
  | item_exists
  | item_not_held
  | item_repeated
  | same_player
  | nothing_given
  | no_longer_matches
  | more_than_owed
  | item_revoked

fn kind_of(refusal: Refusal) -> RefusalKind {
  match refusal {
    :unknown_purchase(_) => :unknown_purchase
    :unknown_player(_) => :unknown_player
    :purchase_exists(_) => :purchase_exists
    :too_many_coins => :too_many_coins
    :not_enough_coins(_, _, _) => :not_enough_coins
    :item_exists(_) => :item_exists
    :item_not_held(_, _) => :item_not_held
    :item_repeated(_) => :item_repeated
    :same_player(_) => :same_player
    :nothing_given(_) => :nothing_given
    :no_longer_matches(_) => :no_longer_matches
    :more_than_owed(_, _) => :more_than_owed
    :item_revoked(_, _, _) => :item_revoked
  }
}

test "the random games reach every kind of outcome" {
  set_time_limit(120s)
  var plans = List<Plan>(), refusals = List<Refusal>()
  for seed in 0..40 {
    game = play(u64(seed), 190)
    plans += game.plans
    refusals += game.refusals
  }

  for reason in Reason.all {
    expect plans.any(plan => plan.shortfalls.any(each => each.cause.reason == reason))
  }

  revocations = plans.flat_map(plan => plan.revocations)
  expect revocations.any(each => each.part_of is not none and not each.returned.is_empty())
  expect revocations.any(each => each.coins_refunded > 0)

  // No game issues too many coins, so ledger.tests tries that.
  for kind in RefusalKind.all {
    expect refusals.any(refusal => kind_of(refusal) == kind) == (kind is not :too_many_coins)
  }
}

test "the games among debtors reopen several debts at once, and beside a new one" {
  set_time_limit(120s)
  plans = List.filled_by(10, seed => play_in_debt(u64(seed), 50).plans).flat_map(each => each)
  expect plans.any(plan => plan.reopened.size == 3)
  expect plans.any(plan => {
    plan.totals.debt > 0 and plan.reopened.any(each => each.player == plan.payer)
  })
}
