// Plays games that hold nothing back while a plan, a collection or a waiver is carried out. Each
// history is then repaired as docs/live-histories.md says, going by the words of its refusals.
import json
import random { Rng }
import ./events { Event, Gift, Id, Reversal, Side }
import ./games { item_made_by, play, players }
import ./histories { buy, consume, craft, grant, repayment, run_up, spend, trade, waiver }
import ./history_files { BadLine, replay }
import ./ledger { Ledger }
import ./plans { Plan, Revocation }

// Amounts by player.
type Amounts = Map<Text, Int>

// A game's own record, which knows only of what has been carried out so far.
data World {
  rng: Rng,
  lines: List<Text>,
  balances: Amounts,
  debts: Amounts,
  holders: Map<Text, Text>,
  traded: Set<Text> = Set(),
  // What support still has to do. `to_remove` is below 0 if more was removed than is now due.
  to_remove: Amounts = Map(),
  to_refund: Amounts = Map(),
  debt_changes: Amounts = Map(),
  to_revoke: List<Revocation> = [],
  to_return: List<(Text, Text)> = [],  // The player and the item.
  repairs: List<Repair> = [],
}

type Repair = item(new_id: Text) | coins | waiver | repayment

fn add(edit amounts: Amounts, player: Str, coins: Int) { amounts.get_or_insert(player, 0) += coins }

fn holders_in(ledger: Ledger) -> Map<Text, Text> {
  var holders = Map<Text, Text>()
  for event in ledger.events {
    item = item_made_by(event) else continue
    if ledger.holder_of(item) is some(player) { holders[item] = player }
  }

  holders
}

fn World.of(ledger: Ledger, seed: u64) -> World {
  World {
    rng: random.new(seed),
    lines: ledger.events.map(event => json.encode(event)),
    balances: Map.of(players, player => (Text(player), ledger.balance(player))),
    debts: Map.of(players, player => (Text(player), ledger.standing(player).owes)),
    holders: holders_in(ledger),
  }
}

fn World.any_player(edit self) -> Id { players[@rng.below(players.size)] }

// Reverses some purchases, collects and waives, and leaves all of it to be carried out.
fn World.run_commands(edit self, edit ledger: Ledger) {
  purchases =
    ledger.events.filter_map(event => if event is :purchase(e) { Id(e.purchase) } else { none })
  for purchase in purchases {
    // Chores are done in any order, and another plan could revoke what this one gives back.
    if not @to_revoke.is_empty() { break }
    if ledger.reverse(Reversal { purchase }) is :planned(plan) { @add_chores(plan) }
  }

  debtor = @any_player()
  collected = ledger.collect(debtor).coins
  add(edit @to_remove, debtor, collected)

  forgiven = @any_player()
  owes = ledger.standing(forgiven).owes
  if owes > 0 { _ = ledger.waive(forgiven, owes) }

  for player in players {
    @debt_changes[player] = ledger.standing(player).owes - @debts[player]
  }

  for event in copy ledger.events[@lines.size..] { @lines.push(json.encode(event)) }
}

fn World.add_chores(edit self, plan: Plan) {
  for each in plan.removals { add(edit @to_remove, each.player, each.coins) }
  for each in plan.revocations {
    @to_revoke.push(each)
    add(edit @to_refund, each.player, each.coins_refunded)
    for item in each.returned { @to_return.push((each.player, item)) }
  }
}

// Carries out some small part of what's still to be done.
fn World.do_chore(edit self) {
  player = @any_player()
  match @rng.below(5) {
    0 => {
      coins = @rng.below(min(@to_remove.get(player) else 0, @balances[player]) + 1)
      add(edit @to_remove, player, -coins)
      @balances[player] -= coins
    }
    1 => @balances[player] += @to_refund.swap_remove(player) else 0
    2 => @debts[player] += @debt_changes.swap_remove(player) else 0
    3 => if @to_return.pop() is some((owner, item)) { @holders[item] = owner }
    else => {
      at = @to_revoke.find_where(each => @holders.get(each.item) == each.player) else return
      removed = @to_revoke.remove(at)
      _ = @holders.swap_remove(removed.item)

      // This game takes an item apart first, so even an ingredient that's revoked can be used.
      for part in @to_revoke {
        if part.part_of == removed.item { @holders[part.item] = part.player }
      }
    }
  }
}

fn World.some_goods(edit self, player: Id) -> Side {
  var items = List<Id>()
  for item, holder in @holders {
    if holder == player and @rng.below(3) == 0 { items.push(item) }
  }

  Side { player, coins: @rng.below(@balances[player] + 1), items }
}

fn World.give_up(edit self, goods: Side) {
  @balances[goods.player] -= goods.coins
  for item in goods.items { _ = @holders.swap_remove(item) }
}

fn World.pass(edit self, goods: Side, to: Str) {
  @give_up(goods)
  @balances[to] += goods.coins
  for item in goods.items { @holders[item] = to }
}

// Does something that the game's own record allows, and returns its event.
fn World.act(edit self, new_item: Str) -> Event? {
  (player, other) = (@any_player(), @any_player())
  (mine, theirs) = (@some_goods(player), @some_goods(other))
  Side { coins, items, .. } = mine
  can_give = player != other and (coins > 0 or not items.is_empty())
  owed = @rng.below(max(@debts[player], 0) + 1)
  match @rng.below(8) {
    0 => {
      @balances[player] += 5
      grant(player, 5)
    }
    1 if coins > 0 => {
      @balances[player] -= coins
      spend(player, coins)
    }
    2 => {
      item = try items.first()
      _ = @holders.swap_remove(item)
      consume(player, item)
    }
    3 => {
      @give_up(mine)
      @holders[new_item] = player
      craft(player, new_item, items.map(item => item[..]), fee: coins)
    }
    4 if can_give => {
      @pass(mine, other)
      :gift(Gift { from: player, to: other, coins, items })
    }
    5 if can_give and (theirs.coins > 0 or not theirs.items.is_empty()) => {
      @pass(mine, other)
      @pass(theirs, player)
      for item in items + theirs.items { @traded.add(item) }
      trade(mine, theirs)
    }
    6 if owed > 0 => {
      @debts[player] -= owed
      waiver(player, owed)
    }
    7 if 0 < owed <= @balances[player] => {
      @debts[player] -= owed
      @balances[player] -= owed
      repayment(player, owed)
    }
    else => none
  }
}

// Returns the ledger, once the history is accepted.
fn World.repair(edit self) -> Ledger {
  loop {
    return replay(@lines.join("\n")) catch BadLine(e) {
      @repair_line(e.number - 1, e.problem.replace(",", "").words().list())
      continue
    }
  }
}

fn number(word: Str) -> Int { word.to_int() else panic("{word} should be a number") }

fn World.repair_line(edit self, at: Int, words: [Str]) {
  match words {
    [player, "doesn't", "hold", item, "which", "the", "reversal", "of", _, "revoked"] =>
      @repair_item(at, player, item)
    [player, "needs", needs, _, "but", "has", has] => {
      short = number(needs) - number(has)
      @lines.insert(at, json.encode(grant(player, short)))
      add(edit @to_remove, player, -short)
      @repairs.push(:coins)
    }
    ["that's", "more", "than", "the", owes, _, "that", player, "owes"] =>
      @repair_settlement(at, player, number(owes))
    else => panic("there's no documented repair for: {words.join(" ")}")
  }
}

fn World.repair_item(edit self, at: Int, player: Str, item: Str) {
  new_id = "{item}-late"
  for edit line in @lines[at..] { line = line.replace(json.quote(item), json.quote(new_id)) }
  @lines.insert(at, json.encode(buy(player, new_id, 0)))
  if @holders.swap_remove(item) is some(holder) { @holders[new_id] = holder }
  if @traded.has(item) { @traded.add(new_id) }
  @repairs.push(:item(new_id))
}

fn World.repair_settlement(edit self, at: Int, player: Str, owes: Int) {
  var event = json.decode_strict<Event>(@lines.remove(at))
  if edit event is :waiver(late) {
    @debts[player] += late.coins - owes
    if owes > 0 { late.coins = owes }
    @repairs.push(:waiver)
  } else if edit event is :repayment(late) {
    @debts[player] += late.coins - owes
    @balances[player] += late.coins - owes
    if owes > 0 { late.coins = owes }
    @repairs.push(:repayment)
  }

  if owes > 0 { @lines.insert(at, json.encode(event)) }
}

// Carries out the rest, after the repair that gave this ledger.
fn World.finish(edit self, ledger: Ledger) {
  for repair in @repairs {
    :item(item) = repair else continue
    holder = ledger.holder_of(item) else continue
    if not @traded.has(item) { _ = @holders.swap_remove(item) }
    if not @holders.has(item) { @lines.push(json.encode(consume(holder, item))) }
  }

  for (player, item) in @to_return { @holders[item] = player }
  for each in @to_revoke { _ = @holders.swap_remove(each.item) }
  for player, coins in @to_refund { @balances[player] += coins }
  for player, coins in @to_remove { @balances[player] -= coins }
  for player, coins in @debt_changes { @debts[player] += coins }
}

// Returns the repairs that were needed.
fn play_late(seed: u64) -> List<Repair> {
  var before = play(seed, 40).ledger
  for player in players {
    for event in run_up(player, "debt of {player}", 9) { before.record(event) }
  }

  var world = World.of(before, seed)
  world.run_commands(edit before)
  for turn in 0..30 {
    if world.rng.below(2) == 0 { world.do_chore() }
    if world.act("late{turn}") is some(event) { world.lines.push(json.encode(event)) }
  }

  repaired = world.repair()
  world.finish(repaired)

  // What was recorded is as it was, and nothing was reversed again.
  after = replay(world.lines.join("\n"))
  expect after.events.starts_with(before.events)
  expect not after.events[before.events.size..].any(event => event is :reversal(_))

  expect holders_in(after) == world.holders
  for player in players {
    expect after.balance(player) == world.balances[player]
    expect after.standing(player).owes == world.debts[player]
  }

  world.repairs
}

test "whatever comes late, and however much was carried out, the repair agrees with the game" (
  seed: u64,
) {
  set_time_limit(120s)
  _ = play_late(seed)
}

test "the late games need every kind of repair" {
  set_time_limit(120s)
  repairs = List.filled_by(20, seed => play_late(u64(seed))).flat_map(each => each)
  expect repairs.any(repair => repair is :item(_))
  expect repairs.has(:coins) and repairs.has(:waiver) and repairs.has(:repayment)
}
