// The driver of the tests' random games. It checks every event against the model and against the
// rules. Some of the events that it makes up have a slip in them, so that they can't have happened.
import random { Rng }
import ./events { Buy, Craft, Event, Gift, Id, Refusal, Reversal, Side }
import ./explanations { explain }
import ./histories { consume, give_coins, grant, purchase, repayment, run_up, spend, trade, waiver }
import ./ledger { Ledger, Outcome }
import ./model { Model }
import ./plans { Plan, Removal, Reopening, Taken }
import ./policy { Policy }
import ./standings { Debtors, Standing, Statement }

pub const players: List<Id> = ["ann", "bob", "cy"]
const kinds: List<Id> = ["pass", "blade", "blade", "gear", "gear"]

pub type Game {
  pub rng: Rng,
  pub readonly ledger: Ledger = Ledger.new(),
  pub readonly model: Model = Model.new(),
  pub readonly purchases: List<Id> = [],
  // Who has traded for which item, going by the events alone.
  traded_for: Set<(Text, Text)> = Set(),
  // Each plan that was given, and its explanation at the time.
  pub readonly plans: List<Plan> = [],
  pub readonly explanations: List<Text> = [],
  pub readonly refusals: List<Refusal> = [],
}

pub fn play(seed: u64, turns: Int) -> Game {
  var game = Game { rng: random.new(seed) }
  for player in players { game.record(grant(player, 3)) }
  for turn in 0..turns { game.take_turn(game.random_event("n{turn}") else continue) }
  game
}

// In `play`, a purchase's coins seldom repay more than one player's debt. Here everyone starts deep
// in debt, and the coins change hands many times before they're reversed.
pub fn play_in_debt(seed: u64, turns: Int) -> Game {
  var game = play(seed, 0)
  for player in players {
    for event in run_up(player, "debt of {player}", 60) { game.take_turn(event) }
  }

  for player in players { game.record(purchase("coins of {player}", player, 30)) }
  for turn in 0..turns {
    from = players[game.rng.below(players.size)]
    coins = game.random_part(min(game.model.balance(from), 9)) else continue
    event = match game.rng.below(3) {
      0 => repayment(from, coins)
      1 => give_coins(from, players[game.rng.below(players.size)], coins)
      else => game.random_event("n{turn}") else continue
    }

    game.take_turn(event)
  }

  for _ in 0..12 {
    game.take_turn(:reversal(game.random_reversal() else continue))
  }

  game
}

// Gives the event to both the ledger and the model, and checks that they agree.
pub fn Game.take_turn(edit self, event: Event) {
  if not @model.objections(event).is_empty() {
    @refuse(event)
  } else if event is :reversal(reversal) {
    @reverse(reversal)
  } else {
    @record(event)
  }

  for player in players {
    expect @ledger.balance(player) == @model.balance(player)
    expect @inventory(player) == @model.inventory(player).sorted()
  }

  @check_debts()
}

fn Game.check_debts(self) {
  var standings = List<Standing>()
  for player in players {
    standing = Standing { player, owes: @model.owes(player), holds: @model.balance(player) }
    expect @ledger.statement(player) == Statement { standing, entries: @model.statement(player) }

    // The players come by name, so each goes after all who owe as much.
    if standing.owes > 0 {
      standings.insert(standings.count(each => each.owes >= standing.owes), standing)
    }
  }

  expect @ledger.debts() == Debtors { standings, total: players.sum(player => @model.owes(player)) }
}

fn Game.slips(edit self) -> Bool { @rng.below(16) == 0 }

fn Game.random_event(edit self, unused: Str) -> Event? {
  at = @rng.below(players.size)
  other = if @slips() { at } else { (at + 1 + @rng.below(players.size - 1)) % players.size }
  mine = @random_side(players[at])
  theirs = @random_side(players[other])
  Side { player, coins, items } = mine
  id: Id = if @slips() { @random_name() } else { unused }
  kind = @random_kind()
  match @rng.below(24) {
    0..=2 => purchase(id, player, 1 + @rng.below(20))
    3 => grant(player, 1 + @rng.below(9))
    4 if coins > 0 => spend(player, coins)
    5 => consume(player, try items.last())
    6..=8 => :buy(Buy { player, item: id, kind, coins })
    9..=11 => :craft(Craft { player, item: id, kind, ingredients: items, coins })
    12..=13 => :gift(Gift { from: player, to: theirs.player, coins, items })
    14..=17 => trade(mine, theirs)
    18..=19 => :reversal(try @random_reversal())
    20 => waiver(player, try @random_part(@model.owes(player)))
    21..=23 => repayment(player, try @random_part(min(@model.owes(player), @model.balance(player))))
    else => none
  }
}

pub fn Game.random_kind(edit self) -> Id { kinds[@rng.below(kinds.size)] }

// Some or all of these coins, or now and then one too many.
fn Game.random_part(edit self, coins: Int) -> Int? {
  if @slips() { return coins + 1 }
  if coins == 0 { none } else { 1 + @rng.below(coins) }
}

// The name of a purchase, of an item in any state, or of nothing at all.
fn Game.random_name(edit self) -> Id {
  names: List<Id> = @purchases + @items_made() + ["nothing"]
  names[@rng.below(names.size)]
}

pub fn Game.random_side(edit self, player: Id) -> Side {
  var items: List<Id> = @model.inventory(player).map(item => Id(item))
  @rng.shuffle(edit items)
  items.truncate(@rng.below(3))
  if @slips() {
    items.push(if @rng.below(3) == 0 { items.first() else @random_name() } else { @random_name() })
  }

  balance = @model.balance(player)
  coins = if @slips() { balance + @rng.below(2) } else { @rng.below(min(balance, 12) + 1) }
  Side { player, coins, items }
}

fn Game.random_reversal(edit self) -> Reversal? {
  if @purchases.is_empty() { return none }
  var policy = Policy {}, bad_faith = List<Id>()
  if @rng.below(4) == 0 { policy.gifts = :leave }
  if @rng.below(3) == 0 { policy.exempt_kinds = ["pass"] }
  if @rng.below(3) == 0 { policy.always_revoke_kinds.push("blade") }
  if @rng.below(6) == 0 { policy.always_revoke_kinds.push("pass") }
  if @rng.below(3) == 0 { policy.min_percent = @rng.below(101) }
  if @rng.below(3) == 0 { policy.write_off_up_to = @rng.below(5) }
  if @rng.below(3) == 0 { policy.max_debt = @rng.below(9) }
  for player in players {
    if @rng.below(3) == 0 { bad_faith.push(player) }
  }

  if @slips() { bad_faith.push("nobody") }
  id = if @slips() { @random_name() } else { @purchases[@rng.below(@purchases.size)] }
  var reversal = Reversal { purchase: id, policy, bad_faith }
  if @rng.below(2) == 0 and @model.objections(:reversal(reversal)).is_empty() {
    // A repeated reversal has no plan of its own, and may hold any.
    plan = @model.preview(reversal) else @plans[@rng.below(@plans.size)]
    reversal.taken = Box.of(@random_taken(plan))
  }

  reversal
}

// What the plan takes, in any order, and sometimes with one thing wrong.
fn Game.random_taken(edit self, plan: Plan) -> Taken {
  var taken = Taken {
    totals: plan.totals,
    removals: plan.removals,
    revocations: plan.revocations,
    reopened: plan.reopened,
  }

  @rng.shuffle(edit taken.reopened)
  @rng.shuffle(edit taken.removals)
  @rng.shuffle(edit taken.revocations)
  for edit each in taken.revocations { @rng.shuffle(edit each.returned) }

  has_item = not taken.revocations.is_empty()
  match @rng.below(24) {
    0 => taken.totals.written_off += 1
    1 => taken.removals.push(taken.removals.first() else Removal { player: "ann", coins: 0 })
    2 => _ = taken.removals.pop()
    3 if not taken.removals.is_empty() => taken.removals[0].player = "nobody"
    4 if has_item => taken.revocations.push(taken.revocations[0])
    5 if has_item => taken.revocations[0].player = "nobody"
    6 if has_item => taken.revocations[0].coins_refunded += 1
    7 if has_item => taken.revocations[0].returned.push("nothing")
    8 => taken.reopened.push(taken.reopened.first() else Reopening { player: "ann", coins: 0 })
    9..=10 => _ = taken.reopened.pop()
    11..=12 if not taken.reopened.is_empty() => taken.reopened[0].player = "nobody"
    else => {}
  }

  taken
}

fn Game.items_made(self) -> List<Id> { @ledger.events.filter_map(event => item_made_by(event)) }

fn Game.inventory(self, player: Str) -> List<Text> {
  @items_made().filter(item => @ledger.holder_of(item) == player).map(item => Text(item)).sorted()
}

pub fn item_made_by(event: Event) -> Id? {
  if event is :buy(buy) { buy.item } else if event is :craft(craft) { craft.item } else { none }
}

pub fn Game.record(edit self, event: Event) {
  @ledger.record(event)
  _ = @model.apply(event)
  if event is :purchase(bought) { @purchases.push(bought.purchase) }
  if event is :trade(deal) {
    for item in deal.first.items { @traded_for.add((deal.second.player, item)) }
    for item in deal.second.items { @traded_for.add((deal.first.player, item)) }
  }
}

fn Game.refuse(edit self, event: Event) {
  before = copy @ledger
  refusal = refusal_of(() => @ledger.record(event))
  expect refusal is some(reason) and @model.objections(event).has(reason)
  expect @ledger == before
  if event is :reversal(reversal) {
    expect refusal_of(() => _ = @ledger.preview(reversal)) == refusal
  }

  if refusal is some(reason) { @refusals.push(reason) }
}

fn refusal_of(action: fn() fails Refusal) -> Refusal? {
  action() catch e { return e }
  none
}

// Reverses a purchase in one of the two ways that there are.
fn Game.reverse_in_ledger(edit self, reversal: Reversal) -> Outcome {
  if @rng.below(2) == 0 { return @ledger.reverse(reversal) }
  was_reversed = @ledger.is_reversed(reversal.purchase)
  @ledger.record(:reversal(reversal))
  plan = @ledger.plan_of(reversal.purchase) else panic("the reversal wasn't recorded")
  if was_reversed { :already_reversed } else { :planned(plan) }
}

fn Game.reverse(edit self, reversal: Reversal) {
  before = copy @model
  expected = @model.apply(:reversal(reversal))
  preview = @ledger.preview(reversal)
  outcome = @reverse_in_ledger(reversal)
  expect outcome == preview
  :planned(plan) = outcome else {
    expect expected is none
    return
  }

  expect in_order(plan) == expected.map(each => in_order(each))
  for player in players {
    @check_losses(player, plan, before, reversal.bad_faith.has(player))
  }

  explanation = explain(@ledger, plan)
  expect explanation.ends_with("= {plan.coins.with_noun("coin")}\n")
  @plans.push(plan)
  @explanations.push(explanation)
}

// The model lists things in an order of its own. `check_losses` tries the order of the revocations.
pub fn in_order(take plan: Plan) -> Plan {
  plan.removals.sort_by(each => each.player[..])
  plan.revocations.sort_by(each => each.item[..])
  plan.shortfalls.sort_by(each => "{each.cause}")
  plan
}

// Carries the plan out as a publisher would, and checks what that does to one player.
fn Game.check_losses(self, player: Str, plan: Plan, before: Model, is_named: Bool) {
  revocations = plan.revocations.filter(each => each.player == player)
  removed = plan.removals.filter(each => each.player == player).sum(each => each.coins)
  refunded = revocations.sum(each => each.coins_refunded)
  expect @ledger.balance(player) == before.balance(player) - removed + refunded

  var items = before.inventory(player), taken = List<Text?>()
  for revocation in revocations {
    expect items.has(revocation.item) == (revocation.part_of is none)
    expect revocation.part_of is none or taken.has(revocation.part_of)
    taken.push(revocation.item)
    expect is_named or not @traded_for.has((player, revocation.item))
    items.retain(item => item != revocation.item)
    items += revocation.returned
  }

  expect @inventory(player) == items.sorted()

  // The player loses the tainted value that the plan says, and no other.
  lost = before.wealth(player) - @model.wealth(player)
  expect lost == removed + revocations.sum(each => each.value_revoked)
}
