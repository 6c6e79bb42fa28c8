// Puts a plan in plain words for a support agent.
import printf
import ./events { Event, Id }
import ./ledger { Ledger }
import ./plans { Plan, Revocation, Shortfall }

// The plan has to be one that this ledger made.
pub fn explain(ledger: Ledger, plan: Plan) -> Text {
  var lines: List<Text> = ["Purchase {plan.purchase} gave {plan.payer} {coins(plan.coins)}."]
  if not plan.bad_faith.is_empty() {
    lines.push(
      "The publisher found bad faith by {join_with_and(plan.bad_faith.map(id => Text(id)))}."
    )
  }

  trail = plan.trail.map(number => "Event {number}: {tell(ledger, ledger.events[number - 1])}.")
  lines += section("Where the coins went", trail)
  lines += section("What to do", instructions(ledger, plan))
  lines += section("What isn't taken back", plan.shortfalls.map(each => reason(ledger, each)))
  lines += section("The account", [account(plan)])
  paragraph(lines)
}

// Players choose some of the names in these lines, and mustn't be able to add a line of their own.
pub fn paragraph(lines: [Text]) -> Text {
  lines.map(line => "{printf.replace_control_chars(line)}\n").join("")
}

fn section(title: Str, entries: [Text]) -> List<Text> {
  if entries.is_empty() { return [] }
  var lines: List<Text> = ["", title]
  for entry in entries { lines.push("  {entry}") }
  lines
}

fn tell(ledger: Ledger, event: Event) -> Text {
  match event {
    :purchase(e) => "{e.player} bought {coins(e.coins)}"
    :grant(e) => "{e.player} was granted {coins(e.coins)}"
    :spend(e) => "{e.player} spent {coins(e.coins)}"
    :buy(e) => "{e.player} bought {label(ledger, e.item)} for {coins(e.coins)}"
    :craft(e) =>
      "{e.player} crafted {label(ledger, e.item)} from {goods(ledger, e.coins, e.ingredients)}"
    :consume(e) => "{e.player} used up {label(ledger, e.item)}"
    :gift(e) => "{e.from} gave {goods(ledger, e.coins, e.items)} to {e.to}"
    :trade(e) => {
      given = goods(ledger, e.first.coins, e.first.items)
      got = goods(ledger, e.second.coins, e.second.items)
      "{e.first.player} traded {given} to {e.second.player} for {got}"
    }
    :reversal(e) => "purchase {e.purchase} was reversed, which undid an item that held these coins"
    :repayment(e) => "{e.player} repaid {coins(e.coins)}"
    :waiver(e) => "{e.player} had {coins(e.coins)} of debt waived"
  }
}

fn instructions(ledger: Ledger, plan: Plan) -> List<Text> {
  var lines = plan.removals.map(each => "Remove {coins(each.coins)} from {each.player}.")
  for revocation in plan.revocations { lines += revoking(ledger, revocation) }
  for each in plan.reopened {
    lines.push("Reopen {coins(each.coins)} of {each.player}'s debt, which the purchase had repaid.")
  }

  totals = plan.totals
  if totals.debt > 0 {
    lines.push("Record a debt of {coins(totals.debt)} for {plan.payer}.")
  }

  if totals.written_off > 0 {
    lines.push("Write off {coins(totals.written_off)}, as the policy says.")
  }

  lines
}

fn revoking(ledger: Ledger, revocation: Revocation) -> List<Text> {
  Revocation { player, item, part_of, value_revoked, coins_refunded, returned, .. } = revocation
  action = if part_of is some(product) {
    "Don't give {player} back {label(ledger, item)}, an ingredient of {label(ledger, product)}."
  } else {
    "Remove {label(ledger, item)} from {player}."
  }

  why = if value_revoked > 0 {
    "The purchase paid {coins(value_revoked)} toward it."
  } else {
    "The purchase paid toward its ingredients."
  }

  var lines: List<Text> = ["{action} {why}"]
  if coins_refunded > 0 or not returned.is_empty() {
    lines.push("  Give {player} back {goods(ledger, coins_refunded, returned)}.")
  }

  lines
}

fn reason(ledger: Ledger, shortfall: Shortfall) -> Text {
  player = shortfall.cause.player
  amount = coins(shortfall.coins)
  what = if shortfall.cause.item is some(item) {
    "{amount} in {label(ledger, item)}"
  } else {
    amount
  }

  why = match shortfall.cause.reason {
    :spent => "{player} spent this on something that can't be taken back"
    :consumed => "{player} used the item up"
    :gift_kept => "{player} got this as a gift, and the policy leaves gifts alone"
    :traded_away => "this value passed to {player}, who traded in good faith"
    :traded_for => "{player} traded for the item in good faith, and keeps it"
    :exempt => "{player} keeps the item, as the policy never revokes its kind"
    :small_share => "{player} keeps the item, as this is too small a share of its value"
  }

  "{what}: {why}."
}

fn account(plan: Plan) -> Text {
  totals = plan.totals
  "{totals.coins_removed.with_commas()} removed + {totals.value_revoked.with_commas()} revoked + "
    + "{totals.debt.with_commas()} debt + {totals.written_off.with_commas()} written off = "
    + coins(plan.coins)
}

pub fn coins(count: Int) -> Text { count.with_noun("coin") }

fn label(ledger: Ledger, item: Str) -> Text {
  kind = ledger.kind_of(item) else panic("the plan is from another ledger")
  if kind == item { item } else { "{kind} ({item})" }
}

fn goods(ledger: Ledger, count: Int, items: [Id]) -> Text {
  var parts = items.map(item => label(ledger, item))
  if count > 0 { parts.push(coins(count)) }
  join_with_and(parts)
}

fn join_with_and(parts: [Text]) -> Text {
  last = parts.last() else return "nothing"
  if parts.size == 1 { last } else { "{parts[..parts.size - 1].join(", ")} and {last}" }
}
