// A slow, plain version of the rules, which shares no logic with the library. Every coin is a value
// of its own, and an item holds its coins and its ingredients directly.
import ./events { Event, Id, Refusal, Reversal, Side }
import ./plans { Cause, Plan, Reason, Removal, Reopening, Revocation, Shortfall, Taken, Totals }
import ./standings { Entry }

// `purchase` is empty for a free coin. `steps` are the events that moved it, or an item that it
// was in.
data Coin { purchase: Text, steps: List<Step> = [] }

// `seller` is whom the coin passed to, if this was an uneven trade.
data Step { event: Int, seller: Text? = none }

data Thing {
  id: Text,
  kind: Text,
  serial: Int,
  coins: List<Coin>,
  parts: List<Thing>,
  traders: List<Text> = [],
}

// What a player has, or hands over.
data Holdings { coins: List<Coin> = [], things: List<Thing> = [] }

pub type Model {
  players: Map<Text, Holdings> = Map(),
  used_up: Map<Text, Holdings> = Map(),  // What each player has spent or consumed.
  repaid: Map<Text, List<Coin>> = Map(),
  purchases: Map<Text, (Text, Int)> = Map(),  // The payer and the coins.
  reversed: List<Text> = [],
  things_made: List<Text> = [],
  revoked_by: Map<Text, Text> = Map(),  // The purchase whose reversal revoked each item.
  entries: List<(Text, Entry)> = [],    // Each change to anyone's debt.
  event: Int = 0,                       // The latest event's number.
}

pub fn Model.new() -> Model { Model {} }

pub fn Model.balance(self, player: Str) -> Int { @players.get(player)?.coins.size else 0 }

pub fn Model.inventory(self, player: Str) -> List<Text> {
  (@players.get(player) else return []).things.map(thing => thing.id)
}

// A player's coins, and the value of their items.
pub fn Model.wealth(self, player: Str) -> Int { all_coins(@players.get(player) else return 0).size }

pub fn Model.statement(self, player: Str) -> List<Entry> {
  @entries.filter(each => each.0 == player).map(each => each.1)
}

pub fn Model.owes(self, player: Str) -> Int {
  @statement(player)
    .sum(entry => if entry.kind is :repaid | :waived { -entry.coins } else { entry.coins })
}

// Every reason why an event can't have happened. The coins of a game are too few to overflow.
pub fn Model.objections(self, event: Event) -> List<Refusal> {
  match event {
    :purchase(e) => only_if(@purchases.has(e.purchase), :purchase_exists(e.purchase))
    :grant(_) => []
    :spend(e) => @lacks(Side { player: e.player, coins: e.coins })
    :consume(e) => @lacks(Side { player: e.player, items: [e.item] })
    :buy(e) => @cant_make(e.item, Side { player: e.player, coins: e.coins })
    :craft(e) => @cant_make(e.item, Side { player: e.player, coins: e.coins, items: e.ingredients })
    :gift(e) => @cant_give(Side { player: e.from, coins: e.coins, items: e.items }, e.to)
    :trade(e) => @cant_give(e.first, e.second.player) + @cant_give(e.second, e.first.player)
    :reversal(e) if @reversed.has(e.purchase) => []
    :reversal(e) => @cant_reverse(e)
    :repayment(e) =>
      @cant_settle(e.player, e.coins) + @lacks(Side { player: e.player, coins: e.coins })
    :waiver(e) => @cant_settle(e.player, e.coins)
  }
}

fn Model.cant_settle(self, player: Str, coins: Int) -> List<Refusal> {
  only_if(coins > @owes(player), :more_than_owed(player, @owes(player)))
}

fn Model.cant_reverse(self, reversal: Reversal) -> List<Refusal> {
  id = reversal.purchase
  unknown = only_if(not @purchases.has(id), :unknown_purchase(id))
    + reversal.bad_faith.flat_map(name => only_if(not @players.has(name), :unknown_player(name)))
  if not unknown.is_empty() { return unknown }
  taken = reversal.taken else return []
  only_if(not is_as_taken(@preview(reversal), taken), :no_longer_matches(id))
}

pub fn Model.preview(self, reversal: Reversal) -> Plan? {
  var trial = copy self
  trial.apply(:reversal(reversal))
}

fn is_as_taken(given: Plan?, taken: Taken) -> Bool {
  plan = given else panic("it's a first reversal")
  plan.totals == taken.totals
    and pair_off(plan.removals, taken.removals, (a, b) => a == b)
    and pair_off(plan.reopened, taken.reopened, (a, b) => a == b)
    and pair_off(plan.revocations, taken.revocations, (a, b) => {
      Revocation { ..a, returned: b.returned } == b
        and pair_off(a.returned, b.returned, (x, y) => x == y)
    })
}

// The lists have the same entries, each as often, in any order.
fn pair_off<T>(first: [T], second: [T], same: fn(T, T) -> Bool) -> Bool {
  first.size == second.size
    and first.all(a => first.count(b => same(a, b)) == second.count(b => same(a, b)))
}

fn only_if(applies: Bool, refusal: Refusal) -> List<Refusal> {
  if applies { [refusal] } else { [] }
}

fn Model.lacks(self, side: Side) -> List<Refusal> {
  balance = @balance(side.player)
  var found = only_if(side.coins > balance, :not_enough_coins(side.player, balance, side.coins))
  for item in side.items {
    if @revoked_by.get(item) is some(purchase) {
      found.push(:item_revoked(side.player, item, purchase))
    } else {
      found += only_if(not @inventory(side.player).has(item), :item_not_held(side.player, item))
    }

    found += only_if(side.items.count(each => each == item) > 1, :item_repeated(item))
  }

  found
}

fn Model.cant_make(self, id: Str, inputs: Side) -> List<Refusal> {
  @lacks(inputs) + only_if(@things_made.has(id), :item_exists(id))
}

fn Model.cant_give(self, side: Side, receiver: Str) -> List<Refusal> {
  @lacks(side)
    + only_if(side.player == receiver, :same_player(receiver))
    + only_if(side.coins == 0 and side.items.is_empty(), :nothing_given(side.player))
}

// Takes only events that can happen. Returns a first reversal's plan.
pub fn Model.apply(edit self, event: Event) -> Plan? {
  if event is :reversal(e) and @reversed.has(e.purchase) { return none }
  @event += 1
  match event {
    :purchase(e) => {
      @purchases[e.purchase] = (e.player, e.coins)
      @issue(e.player, e.coins, e.purchase)
    }
    :grant(e) => @issue(e.player, e.coins, "")
    :spend(e) => @use_up(Side { player: e.player, coins: e.coins })
    :consume(e) => @use_up(Side { player: e.player, items: [e.item] })
    :buy(e) => @make(e.item, e.kind, Side { player: e.player, coins: e.coins })
    :craft(e) =>
      @make(e.item, e.kind, Side { player: e.player, coins: e.coins, items: e.ingredients })
    :gift(e) => {
      gift = @remove(Side { player: e.from, coins: e.coins, items: e.items })
      @give(e.to, gift)
    }
    :trade(e) => {
      first = @remove(e.first)
      second = @remove(e.second)
      @receive(e.first.player, second, all_coins(first))
      @receive(e.second.player, first, all_coins(second))
    }
    :reversal(e) => return @reverse(e)
    :repayment(e) => {
      paid = @remove(Side { player: e.player, coins: e.coins })
      @repaid.get_or_insert(e.player, []).extend(paid.coins)
      @entries.push((e.player, Entry { event: @event, kind: :repaid, coins: e.coins }))
    }
    :waiver(e) => @entries.push((e.player, Entry { event: @event, kind: :waived, coins: e.coins }))
  }

  none
}

fn Model.issue(edit self, player: Str, count: Int, purchase: Str) {
  coin = Coin { purchase, steps: [Step { event: @event }] }
  @give(player, Holdings { coins: List.filled(count, coin) })
}

fn Model.give(edit self, player: Str, gained: Holdings) {
  edit holdings = @players.get_or_insert(player, Holdings {})
  holdings.coins += gained.coins
  holdings.things += gained.things
}

fn Model.remove(edit self, side: Side) -> Holdings {
  edit holdings = @players.get_or_insert(side.player, Holdings {})
  var removed = Holdings {}
  for _ in 0..side.coins { removed.coins.push(holdings.coins.remove(0)) }
  for id in side.items {
    at = holdings.things.find_where(thing => thing.id == id) else panic("not held")
    removed.things.push(holdings.things.remove(at))
  }

  add_step(edit removed.coins, edit removed.things, @event)
  removed
}

fn add_step(edit coins: List<Coin>, edit things: List<Thing>, event: Int) {
  for edit coin in coins { coin.steps.push(Step { event }) }
  for edit thing in things { add_step(edit thing.coins, edit thing.parts, event) }
}

fn Model.use_up(edit self, side: Side) {
  used = @remove(side)
  edit holdings = @used_up.get_or_insert(side.player, Holdings {})
  holdings.coins += used.coins
  holdings.things += used.things
}

fn Model.make(edit self, id: Str, kind: Str, inputs: Side) {
  used = @remove(inputs)
  @things_made.push(id)
  thing = Thing { id, kind, serial: @things_made.size, coins: used.coins, parts: used.things }
  @give(inputs.player, Holdings { things: [thing] })
}

fn all_coins(holdings: Holdings) -> List<Coin> {
  holdings.coins + holdings.things.flat_map(coins_in)
}

fn coins_in(thing: Thing) -> List<Coin> { thing.coins + thing.parts.flat_map(coins_in) }

// The nth coin of the goods becomes the nth coin that was paid, if there is one.
fn Model.receive(edit self, player: Str, take goods: Holdings, paid: [Coin]) {
  var next = 0
  swap_coins(edit goods.coins, edit goods.things, edit next, paid, player)
  for edit thing in goods.things { thing.traders.push(player) }
  @give(player, goods)
}

fn swap_coins(
  edit coins: List<Coin>,
  edit things: List<Thing>,
  edit next: Int,
  paid: [Coin],
  player: Str,
) {
  for edit coin in coins {
    if next < paid.size {
      coin = paid[next]
    } else {
      coin.steps[coin.steps.size - 1].seller = player
    }

    next += 1
  }

  for edit thing in things {
    swap_coins(edit thing.coins, edit thing.parts, edit next, paid, player)
  }
}

// A reversal, as it applies to one player.
data Search { reversal: Reversal, payer: Text, player: Text }

fn Search.is_innocent(self, player: Str) -> Bool { not @reversal.bad_faith.has(player) }

fn Search.leaves_gifts(self) -> Bool {
  @reversal.policy.gifts is :leave and @player != @payer and @is_innocent(@player)
}

// The position of the step at which a coin went out of reach.
fn Search.escape(self, coin: Coin) -> Int? {
  coin.steps.find_where(step => {
    step.seller is some(seller) and seller != @payer and @is_innocent(seller)
  })
}

fn Search.wants(self, coin: Coin) -> Bool {
  coin.purchase == @reversal.purchase and @escape(coin) is none
}

fn Search.protection(self, thing: Thing) -> Reason? {
  if thing.traders.has(@player) and @is_innocent(@player) { return :traded_for }
  if @leaves_gifts() { return :gift_kept }
  if @reversal.policy.exempt_kinds.has(thing.kind) { :exempt } else { none }
}

// A listed item and all that's in it are judged as if the policy took back gifts, and any share.
fn Search.inside(self, thing: Thing) -> Search {
  policy = @reversal.policy
  var search = copy self
  if policy.always_revoke_kinds.has(thing.kind) and not policy.exempt_kinds.has(thing.kind) {
    search.reversal.policy.gifts = :take_back
    search.reversal.policy.min_percent = 0
  }

  search
}

// What revoking this item would recover, or 0 if it's to be kept.
fn Search.gain(self, thing: Thing) -> Int {
  inner = @inside(thing)
  if inner.protection(thing) is not none { return 0 }
  gain = thing.coins.count(coin => @wants(coin)) + thing.parts.sum(part => inner.gain(part))
  if gain * 100 < coins_in(thing).size * inner.reversal.policy.min_percent { 0 } else { gain }
}

// An item to revoke, the one that it was in, and the ingredients that come back.
data Find { thing: Thing, part_of: Text?, returned: List<Id> = [] }

fn Search.sift(self, find: Find, edit kept: List<Thing>, edit revoked: List<Find>) {
  if @gain(find.thing) == 0 { return kept.push(find.thing) }
  inner = @inside(find.thing)
  returned = find.thing.parts.filter(part => inner.gain(part) == 0).map(part => Id(part.id))
  revoked.push(Find { ..find, returned })
  for part in find.thing.parts {
    inner.sift(Find { thing: part, part_of: find.thing.id }, edit kept, edit revoked)
  }
}

// One cause for each of these coins that the reversal wants.
fn Search.blame(self, coins: [Coin], reason: Reason, item: Text? = none) -> List<Cause> {
  List.filled(coins.count(coin => @wants(coin)), Cause { reason, player: @player, item })
}

// Why each wanted coin in an item stays there. That's the outermost item around it that's
// protected, or else the innermost that isn't worth revoking, which so far is `too_clean`.
fn Search.causes_in(self, thing: Thing, too_clean: Text?) -> List<Cause> {
  inner = @inside(thing)
  if inner.protection(thing) is some(reason) { return @blame(coins_in(thing), reason, thing.id) }
  innermost: Text? = if @gain(thing) == 0 { thing.id } else { too_clean }
  own: List<Cause> = if innermost is none {
    []
  } else {
    @blame(thing.coins, :small_share, innermost)
  }

  own + thing.parts.flat_map(part => inner.causes_in(part, innermost))
}

// Returns what the player is left with, and adds what's taken to the plan.
fn Search.take_from(self, take had: Holdings, event: Int, edit plan: Plan) -> Holdings {
  var kept = Holdings { coins: had.coins.filter(coin => @leaves_gifts() or not @wants(coin)) }
  if kept.coins.size < had.coins.size {
    plan.removals.push(Removal { player: @player, coins: had.coins.size - kept.coins.size })
  }

  var revoked = List<Find>()
  for edit thing in had.things {
    if @gain(thing) > 0 { add_step(edit thing.coins, edit thing.parts, event) }
    @sift(Find { thing, part_of: none }, edit kept.things, edit revoked)
  }

  for find in revoked.sorted_by(each => -each.thing.serial) {
    refund = find.thing.coins.filter(coin => not @wants(coin))
    kept.coins += refund
    plan.revocations.push(Revocation {
      player: @player,
      item: find.thing.id,
      kind: find.thing.kind,
      part_of: find.part_of,
      value_revoked: find.thing.coins.size - refund.size,
      coins_refunded: refund.size,
      returned: find.returned,
    })
  }

  kept
}

// One cause for each coin of the purchase that stays in what a player has, has used up or has
// repaid.
fn Search.causes(self, had: Holdings, used: Holdings, repaid: List<Coin>) -> List<Cause> {
  var causes = @blame(used.coins, :spent)
  if @leaves_gifts() { causes += @blame(had.coins + repaid, :gift_kept) }
  for thing in used.things { causes += @blame(coins_in(thing), :consumed, thing.id) }
  for thing in had.things { causes += @causes_in(thing, none) }
  for coin in all_coins(had) + all_coins(used) + repaid {
    if coin.purchase == @reversal.purchase and @escape(coin) is some(at) {
      causes.push(Cause { reason: :traded_away, player: coin.steps[at].seller else panic("found") })
    }
  }

  causes
}

// The events that a coin of the purchase went through, until it was out of reach.
fn Search.trail(self, coin: Coin) -> List<Int> {
  if coin.purchase != @reversal.purchase { return [] }
  coin.steps[..(@escape(coin) else coin.steps.size - 1) + 1].map(step => step.event)
}

fn Model.reverse(edit self, reversal: Reversal) -> Plan {
  @reversed.push(reversal.purchase)
  (payer, granted) = @purchases[reversal.purchase]
  var plan = Plan {
    purchase: reversal.purchase,
    payer,
    coins: granted,
    bad_faith: reversal.bad_faith,
    totals: Totals { coins_removed: 0, value_revoked: 0, debt: 0, written_off: 0 },
    removals: [],
    revocations: [],
    shortfalls: [],
    trail: [],
  }

  var causes = List<Cause>(), trail = Set<Int>()
  for player in @players.keys().sorted() {
    search = Search { reversal, payer, player }
    had = @players[player]
    used = @used_up.get(player) else Holdings {}
    repaid = @repaid.get(player) else List<Coin>()
    causes += search.causes(had, used, repaid)
    for coin in all_coins(had) + all_coins(used) + repaid { trail.extend(search.trail(coin)) }
    @players[player] = search.take_from(had, @event, edit plan)

    coins = repaid.count(coin => search.wants(coin))
    if coins > 0 and not search.leaves_gifts() {
      plan.reopened.push(Reopening { player, coins })
      @entries.push(
        (player, Entry { event: @event, kind: :reopened, coins, purchase: plan.purchase })
      )
    }
  }

  for each in plan.revocations { @revoked_by[each.item] = plan.purchase }
  plan.trail = trail.keys().sorted()
  plan.shortfalls =
    Set.of(causes).map(cause => Shortfall { coins: causes.count(each => each == cause), cause })

  var debt = if causes.size > reversal.policy.write_off_up_to { causes.size } else { 0 }
  if reversal.policy.max_debt is some(limit) and debt > limit { debt = limit }
  plan.totals = Totals {
    coins_removed: plan.removals.sum(each => each.coins),
    value_revoked: plan.revocations.sum(each => each.value_revoked)
      + plan.reopened.sum(each => each.coins),
    debt,
    written_off: causes.size - debt,
  }

  if debt > 0 {
    @entries.push(
      (payer, Entry { event: @event, kind: :debt, coins: debt, purchase: plan.purchase })
    )
  }

  plan
}
