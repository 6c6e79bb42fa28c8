import random
import ./explanations { explain }
import ./games { in_order, play, play_in_debt }
import ./histories { give_coins, grant, spend, totals }
import ./plans { Plan, Reason, Removal, Taken }
import ./policy { Policy }

const bought = `{"type":"purchase","purchase":"p1","player":"ann","coins":100}`

fn with_event(history: [u8], event: Event) -> List<u8> {
  concat([history, line_after(history, event)])
}

test "every kind of event is read" {
  ledger = replay(
    [
      bought,
      `{"type":"grant","player":"bob","coins":9}`,
      `{"type":"spend","player":"bob","coins":1}`,
      "",
      `{"type":"buy","player":"ann","item":"ore-1","kind":"Ore","coins":10}`,
      `{"type":"buy","player":"ann","item":"pie-1","kind":"Pie","coins":1}`,
      `{"type":"consume","player":"ann","item":"pie-1"}`,
      `{"type":"craft","player":"ann","item":"axe-1","kind":"Axe","ingredients":["ore-1"]}`,
      `{"type":"gift","from":"ann","to":"cy","items":["axe-1"]}`,
      `{"type":"trade","first":{"player":"cy","items":["axe-1"]},"second":{"player":"bob","coins":8}}`,
      `{"type":"reversal","purchase":"p1","policy":{"gifts":"leave"}}`,
      `{"type":"purchase","purchase":"p2","player":"di","coins":5}`,
      `{"type":"spend","player":"di","coins":5}`,
      `{"type":"reversal","purchase":"p2"}`,
      `{"type":"grant","player":"di","coins":5}`,
      `{"type":"repayment","player":"di","coins":3}`,
      `{"type":"waiver","player":"di","coins":1}`,
    ].join("\r\n")
  )
  expect ledger.events.size == 16 and ledger.holder_of("axe-1") == "bob"
  expect ledger.balance("ann") == 0 and ledger.balance("cy") == 8
  expect ledger.balance("di") == 2 and ledger.standing("di").owes == 1
}

test "a bad line is named by its number" {
  line = each(
    `{"type":"grant","player":"bob","coins":0}`,
    `{"type":"grant","player":"","coins":1}`,
    `{"type":"grant","player":"bob","coins":1.5}`,
    `{"type":"grant","player":"bob","coins":9223372036854775808}`,
    `{"type":"gift","from":"ann","to":"bob","coins":-1}`,
    `{"type":"gift","from":"ann","to":"bob","coins":1,"item":"hat"}`,
    `{"type":"spend","player":"ann","coins":101}`,
    `{"type":"reversal","purchase":"p1","policy":{"min_percent":101}}`,
    `{"type":"reversal","purchase":"p1","policy":{"always_revoke_kinds":"Bow"}}`,
    `{"type":"repayment","player":"ann","coins":0}`,
    `{"type":"waiver","player":"ann","coins":0}`,
    `{"type":"waiver","player":"ann","coins":1}`,
    `{"type":"steal"}`,
    `{"type":"gra`,
  )
  expect replay("{bought}\n\n{line}\n") fails BadLine { number: 3, .. }
}

test "a misspelled field is named, on the history's own line" {
  expect replay(
    "{bought}\n" + `{"type":"gift","from":"ann","to":"bob","item":"hat"}`
  ) fails BadLine { number: 2, problem: "item isn't allowed here. Did you mean items?" }
}

test "a misspelled field of a policy is on the history's own line too" {
  expect replay(
    "{bought}\n" + `{"type":"reversal","purchase":"p1","policy":{"gift":"leave"}}`
  ) fails BadLine { number: 2, problem: `"policy": gift isn't allowed here. Did you mean gifts?` }
}

test "a mistake anywhere in an event names its own line, and no other" (seed: u64) {
  var history = List<u8>()
  for before, event in play(seed, 20).ledger.events {
    line = json.encode(event)
    for at in 0..line.size {
      // An x after a quote changes a name or a value, or spoils the JSON itself.
      if line[at] != '"' { continue }
      _ = replay(concat([history, line[..at + 1], "x", line[at + 1..]])) catch e {
        expect "{e}".starts_with("line {before + 1}: ") and "{e}".count("line ") == 1
        continue
      }
    }

    history = with_event(history, event)
  }
}

test "a reversal is read back as it was written, with what it took" (
  policy: Policy,
  ends_line: Bool,
  has_taken: Bool,
) {
  removals: List<Removal> = [Removal { player: "ann", coins: 100 }]
  taken = Taken { totals: totals(100, 0, 0, 0), removals, revocations: [] }
  asked = Reversal { purchase: "p1", policy, bad_faith: ["ann"] }
  reversal = Reversal { ..asked, taken: Box.of(taken) }
  written = if has_taken { reversal } else { asked }
  history = with_event(if ends_line { "{bought}\n" } else { bought }, :reversal(written))
  expect replay(history).events[1..] == [:reversal(reversal)]
}

test "a reversal's line has the kinds that are always revoked only if there are any" {
  line = `{"type":"reversal","purchase":"p1","policy":{"gifts":"take_back","exempt_kinds":[],"min_percent":0,"write_off_up_to":0},"bad_faith":[]}`
  expect line_after("", :reversal(Reversal { purchase: "p1" })).utf8() == "{line}\n"

  policy = Policy { always_revoke_kinds: ["Bow", `,"always_revoke_kinds":[]`] }
  history = with_event(bought, :reversal(Reversal { purchase: "p1", policy }))
  expect replay(history).events[1] is :reversal(read_back) and read_back.policy == policy
}

test "a reversal's line is its JSON, less an empty list of kinds that are always revoked" (
  reversal: Reversal,
) {
  event = Event.reversal(reversal)
  line = json.encode(event).replace(`,"always_revoke_kinds":[]`, "")
  expect line_after("", event).utf8() == "{line}\n"
}

test "a damaged history is read or refused, and never panics" (
  position: u16,
  new_byte: u8?,
  has_taken: Bool,
) {
  var history = with_event(bought, :reversal(Reversal { purchase: "p1" }))
  if has_taken { history = with_event(bought, replay(history).events[1]) }
  at = Int(position) % history.size
  if new_byte is some(byte) { history[at] = byte } else { history.truncate(at) }
  _ = replay(history) catch BadLine(_) { return }
}

test "a long history is read back with every plan as it was given" (seed: u64) {
  set_time_limit(120s)
  game = play(seed, 300)
  var history = List<u8>()
  for event in game.ledger.events { history = with_event(history, event) }

  ledger = replay(history)
  expect ledger == game.ledger
  for at, plan in game.plans {
    expect ledger.plan_of(plan.purchase) == plan
    expect explain(ledger, plan) == game.explanations[at]
  }
}

// Adds, drops, repeats or moves one event that isn't a reversal.
fn tamper(edit events: List<Event>, seed: u64) {
  var rng = random.new(seed)
  (at, to) = (rng.below(events.size), rng.below(events.size))
  event = events[at]
  if event is :reversal(_) { return }
  match rng.below(6) {
    0 => events.insert(to, grant("ann", 2))
    1 => events.insert(to, spend("bob", 1))
    2 => events.insert(to, give_coins("cy", "ann", 1))
    3 => events.insert(to, event)
    4 => _ = events.remove(at)
    else => events.insert(to, events.remove(at))
  }
}

test "however a history is edited, what a plan took reads back the same, or it's refused" (
  seed: u64,
  edit_seed: u64,
) {
  set_time_limit(120s)
  game = if each(false, true) { play_in_debt(seed, 30) } else { play(seed, 60) }
  var events = game.ledger.events, history = List<u8>()
  tamper(edit events, edit_seed)
  for event in events { history = with_event(history, event) }

  ledger = replay(history) catch BadLine(_) { return }
  for plan in game.plans {
    given = in_order(plan)
    shown = in_order(ledger.plan_of(plan.purchase) else panic("its reversal was left in"))
    expect shown.totals == given.totals and shown.reopened == given.reopened
    expect shown.removals == given.removals and shown.revocations == given.revocations
  }
}

// The files in golden/ stand for a history that a publisher already has, and the plans that they
// carried out. If this fails, the change would give such a history other plans, even if the model
// agrees with it. So don't make the files again.
const old_history: [u8] = embed "golden/history.jsonl"
const old_plans: [u8] = embed "golden/plans.jsonl"

test "a history from an earlier version still gives the plans that it gave then" {
  ledger = replay(old_history)
  plans = old_plans.trim().split('\n').map(line => json.decode_strict<Plan>(line))
  expect plans.size == ledger.events.count(event => event is :reversal(_))
  for plan in plans { expect ledger.plan_of(plan.purchase) == plan }

  for reason in Reason.all {
    expect plans.any(plan => plan.shortfalls.any(each => each.cause.reason == reason))
  }
}
