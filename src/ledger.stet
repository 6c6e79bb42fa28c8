// The library's entry point. Record a game's events in a Ledger in the order that they happened,
// and then ask it to reverse a purchase, or about a player's debt.
part ledger_debts

import ./cases { Case }
import ./coins { is_empty_without_coins }
import ./debt_books { DebtBook, charged_to }
import ./economy { Economy, holds, moves_repaid_coins, remembers, same_traders }
import ./effects {
  coins_follow_the_plan, items_follow_the_plan, keeps_clean_coins, keeps_other_items,
  moves_balances, moves_items, spares_traders,
}
import ./events { Event, Id, Refusal, Repayment, Reversal, SomeCoins, Waiver }
import ./planner
import ./plans { Plan, takes_the_same }
import ./promises { are_within_reach, is_recovered_by, is_right }
import ./rules { tainted_in }
import ./standings { Debtors, Entry, Settlement, Standing, Statement }

pub type Outcome = planned(Plan) | already_reversed

// `source` is the position of the purchase's coins in the mint.
data Payment { payer: Text, coins: Int, source: Size }

pub type Ledger {
  // Events are numbered from 1, so event n is `events[n - 1]`.
  pub readonly events: List<Event>,
  economy: Economy,
  payments: Map<Text, Payment>,
  plans: Map<Text, Plan>,
  debt_book: DebtBook,
}
  claim @economy.is_sound()
  claim every _, payment in @payments {
    payment.source < @economy.mint.sources.size
      and @economy.mint.sources[payment.source].coins == payment.coins
  }

  claim every player: Text { @debt_book.owed_by(player) == @owed_by_history(player) }

  // What a purchase granted never changes, and nor does who paid for it.
  claim every method {
    every purchase: Text {
      if (old self).payments.get(purchase) is some(payment) { @payments.get(purchase) == payment }
    }
  }

  // A trade is never forgotten, and nothing else counts as one.
  claim every method except [record] { same_traders((old self).economy.items, @economy.items) }

  // Whatever happens later, a reversed purchase stays reversed, and by the same plan.
  claim every method {
    every purchase: Text {
      if (old self).plan_of(purchase) is some(plan) { @plan_of(purchase) == plan }
    }
  }

// The event can have happened next.
spec fn Ledger.allows(self, event: Event) -> Bool {
  match event {
    :purchase(e) => not @payments.has(e.purchase) and @economy.can_issue(e.coins)
    :grant(e) => @economy.can_issue(e.coins)
    :spend(e) => @economy.has(e.player, e.coins, [])
    :buy(e) => @economy.can_make(e.player, e.item, e.coins, [])
    :craft(e) => @economy.can_make(e.player, e.item, e.coins, e.ingredients)
    :consume(e) => holds(@economy.items, e.player, e.item)
    :gift(e) => @economy.can_give(e.from, e.to, e.coins, e.items)
    :trade(e) => @economy.can_trade(e)
    :reversal(e) => @allows_reversal(e)
    :repayment(e) => e.coins <= @owed_by_history(e.player) and @economy.has(e.player, e.coins, [])
    :waiver(e) => e.coins <= @owed_by_history(e.player)
  }
}

// A first reversal is only refused for a name that isn't known, or for having taken something other
// than its plan does. A second one never is.
spec fn Ledger.allows_reversal(self, reversal: Reversal) -> Bool {
  if @plans.has(reversal.purchase) { return true }
  if not @knows_names(reversal) { return false }
  taken = reversal.taken else return true
  @decide(reversal) returns decision and taken.matches(decision.plan)
}

spec fn Ledger.knows_names(self, reversal: Reversal) -> Bool {
  @payments.has(reversal.purchase)
    and every player in reversal.bad_faith { @economy.has_player(player) }
}

// The plan keeps every promise, for a reversal of this ledger as it stands.
spec fn Ledger.is_plan_for(self, reversal: Reversal, plan: Plan) -> Bool {
  payment = @payments.get(reversal.purchase) else return false
  source = @economy.mint.sources.get(payment.source) else return false
  plan.coins == payment.coins
    and is_right(plan, source, @economy.items, Case.new(payment.payer, reversal))
}

// If the reversal says what it took, the plan takes just that.
spec fn agrees_with(reversal: Reversal, plan: Plan) -> Bool {
  if reversal.taken is some(taken) { takes_the_same(taken, plan) } else { true }
}

// This ledger is the earlier one, after a first reversal of the purchase.
spec fn Ledger.has_reversed(self, earlier: Ledger, reversal: Reversal) -> Bool {
  plan = @plans.get(reversal.purchase) else return false
  payment = earlier.payments.get(reversal.purchase) else return false
  (before, after) = (earlier.economy, @economy)
  @events == earlier.events + [:reversal(recorded(reversal, plan))]
    and earlier.is_plan_for(reversal, plan)
    and agrees_with(reversal, plan)
    and moves_balances(plan, before, after)
    and moves_items(plan.revocations, before.items, after.items)
    and keeps_other_items(plan.revocations, before.items, after.items)
    and keeps_clean_coins(payment.source, Case.new(payment.payer, reversal), before, after)
    and spares_traders(reversal, before.items, after.items)
    and @owes_again(earlier, payment.source, Case.new(payment.payer, reversal))
}

pub fn Ledger.new() -> Ledger {
  Ledger {
    events: [],
    economy: Economy.new(),
    payments: Map(),
    plans: Map(),
    debt_book: DebtBook.new(),
  }
}

pub fn Ledger.balance(self, player: Str) -> Int {
  claim result == @economy.balance_of(player) and result >= 0

  proof is_empty_without_coins(@economy.mint, :at(:wallet(player)))
  @economy.balance(player)
}

// Nobody holds an item that is unknown, consumed, revoked or crafted into another.
pub fn Ledger.holder_of(self, item: Str) -> Str? {
  claim every player: Text { (result == player) == holds(@economy.items, player, item) }

  @economy.holder_of(item)
}

pub fn Ledger.kind_of(self, item: Str) -> Str? { (try @economy.items.get(item)).kind }

pub fn Ledger.granted_by(self, purchase: Str) -> Int? { @payments.get(purchase)?.coins }

pub fn Ledger.is_reversed(self, purchase: Str) -> Bool { @plans.has(purchase) }

// The plan by which a purchase was reversed, if it has been.
pub fn Ledger.plan_of(self, purchase: Str) -> read Plan? { @plans.get(purchase) }

fn Ledger.check_player(self, player: Str) {
  if not @economy.has_player(player) { fail Refusal.unknown_player(player) }
}

// Adds the next event of the history, or refuses it if it can't have happened.
pub fn Ledger.record(edit self, take event: Event) {
  claim succeeds == (old self).allows(old event)
  claim if fails { identical(self, old self) }
  claim if succeeds and old event is not :reversal(_) { @events == old @events + [old event] }
  claim if succeeds and old event is :trade(deal) {
    remembers(old @economy.items, @economy.items, deal)
  } else {
    same_traders(old @economy.items, @economy.items)
  }

  // A purchase's coins are new ones, and go to its payer.
  claim if succeeds and old event is :purchase(bought) {
    @granted_by(bought.purchase) == bought.coins
      and @payments[bought.purchase].payer == bought.player
      and @payments[bought.purchase].source == old @economy.mint.sources.size
      and @economy.balance_of(bought.player)
        == (old @economy).balance_of(bought.player) + bought.coins
  }

  claim if succeeds and old event is :reversal(asked) {
    if (old self).is_reversed(asked.purchase) {
      identical(self, old self)
    } else {
      @has_reversed(old self, asked)
    }
  }

  claim if succeeds and old event is :repayment(paid) {
    moves_repaid_coins(paid, old @economy, @economy)
  }

  claim if old event is :waiver(_) { identical(@economy, old @economy) }

  // Only its own reversal makes a purchase count as reversed.
  claim every purchase: Text {
    (old event is :reversal(asked) and asked.purchase == purchase)
      or @plans.has(purchase) == old @plans.has(purchase)
  }

  number = @events.size + 1
  match event {
    :purchase(purchase) => {
      if @payments.has(purchase.purchase) { fail Refusal.purchase_exists(purchase.purchase) }
      source = @economy.issue(purchase.player, purchase.coins, number)
      @payments[purchase.purchase] = Payment {
        payer: purchase.player,
        coins: purchase.coins,
        source,
      }
    }
    :grant(grant) => _ = @economy.issue(grant.player, grant.coins, number)
    :spend(spend) => @economy.spend(spend, number)
    :buy(buy) => @economy.buy(buy, number)
    :craft(craft) => @economy.craft(craft, number)
    :consume(consume) => @economy.consume(consume, number)
    :gift(gift) => @economy.gift(gift, number)
    :trade(trade) => @economy.trade(trade, number)
    :reversal(reversal) => {
      // This adds the event itself.
      if not @is_reversed(reversal.purchase) { @add_reversal(reversal) }
      return
    }
    :repayment(repayment) => {
      @debt_book.check_owed(repayment.player, repayment.coins)
      @economy.repay(repayment, number)
      @debt_book.settle(repayment.player, repayment.coins)
    }
    :waiver(waiver) => {
      @debt_book.check_owed(waiver.player, waiver.coins)
      @debt_book.settle(waiver.player, waiver.coins)
    }
  }

  @events.push(event)
}

// Returns what `reverse` would, without changing anything.
pub fn Ledger.preview(self, reversal: Reversal) -> Outcome {
  claim succeeds == @allows_reversal(reversal)
  claim if succeeds {
    (result is :already_reversed) == @is_reversed(reversal.purchase)
  }

  claim if succeeds and result is :planned(plan) {
    @is_plan_for(reversal, plan) and agrees_with(reversal, plan)
  }

  if @is_reversed(reversal.purchase) { return :already_reversed }
  plan = @decide(reversal).plan
  check_taken(reversal, plan)
  :planned(plan)
}

// Plans a reversal, carries it out in the ledger, and adds it to the history with what it took.
// The caller then has to carry the plan out in the game.
pub fn Ledger.reverse(edit self, reversal: Reversal) -> Outcome {
  claim succeeds == (old self).allows_reversal(reversal)
  claim if fails { identical(self, old self) }
  claim if succeeds { @is_reversed(reversal.purchase) }
  claim if (old self).preview(reversal) returns shown { succeeds and result == shown }
  claim if succeeds and result is :planned(plan) {
    @plan_of(reversal.purchase) == plan and @has_reversed(old self, reversal)
  }

  // No other purchase counts as reversed because of it.
  claim every other: Text {
    other == reversal.purchase or @plans.has(other) == old @plans.has(other)
  }

  // A second reversal takes nothing, whatever its policy.
  claim if (old self).is_reversed(reversal.purchase) {
    succeeds and result is :already_reversed and identical(self, old self)
  } else {
    fails or result is :planned(_)
  }

  if @is_reversed(reversal.purchase) { return :already_reversed }
  @add_reversal(reversal)
  :planned(@plans[reversal.purchase])
}

// It returns no copy of the plan, which would slow down reading a history.
fn Ledger.add_reversal(edit self, reversal: Reversal) {
  proved require not @is_reversed(reversal.purchase)
  claim succeeds == (old self).allows_reversal(reversal)
  claim if fails { identical(self, old self) } else { @has_reversed(old self, reversal) }
  claim if (old self).decide(reversal) returns decided and succeeds {
    @plan_of(reversal.purchase) == decided.plan
  }

  claim every other: Text {
    other == reversal.purchase or @plans.has(other) == old @plans.has(other)
  }

  decision = @decide(reversal)
  check_taken(reversal, decision.plan)
  source = @payments[reversal.purchase].source
  @economy.carry_out(decision.plan, source, decision.recovered, @events.size + 1)
  proof items_follow_the_plan(
    decision.plan.revocations,
    reversal,
    old @economy.items,
    @economy.items,
  )
  spec case = Case.new(decision.plan.payer, reversal)
  proof coins_follow_the_plan(
    decision.plan.revocations,
    source,
    decision.recovered,
    case,
    old @economy,
    @economy,
  )

  @debt_book.charge(decision.plan)
  @events.push(:reversal(recorded(reversal, decision.plan)))
  @plans[reversal.purchase] = decision.plan
}

fn check_taken(reversal: Reversal, plan: Plan) {
  if reversal.taken is some(taken) and not taken.matches(plan) {
    fail Refusal.no_longer_matches(reversal.purchase)
  }
}

// A reversal as the history keeps it.
fn recorded(reversal: Reversal, plan: Plan) -> Reversal {
  claim result.taken is some(taken)
    and taken.totals == plan.totals
    and taken.removals == plan.removals
    and taken.revocations == plan.revocations
    and taken.reopened == plan.reopened
  claim Reversal { ..result, taken: reversal.taken } == reversal

  Reversal { ..reversal, taken: Box.of(plan.taken()) }
}

fn Ledger.decide(self, reversal: Reversal) -> planner.Decision {
  claim succeeds == @knows_names(reversal)
  claim if succeeds { @is_plan_for(reversal, result.plan) }
  claim if succeeds {
    @payments.get(reversal.purchase) is some(paid)
      and @economy.mint.sources.get(paid.source) is some(source)
      and is_recovered_by(result.plan, source, result.recovered, @economy.items)
      and are_within_reach(source, result.recovered, Case.new(paid.payer, reversal))
  }

  payment = @payments.get(reversal.purchase) else fail Refusal.unknown_purchase(reversal.purchase)

  // A misspelled name would quietly protect the player that it was meant for.
  for player in reversal.bad_faith { @check_player(player) }

  case = Case.new(payment.payer, reversal)
  planner.decide(@economy.mint.sources[payment.source], @economy.items, @economy.lineages, case)
}
