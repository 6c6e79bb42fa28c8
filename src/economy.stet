// Who holds what, and how each event changes that. Every method checks its event before it changes
// anything. `event` is always the event's number in the history.
part conditions, soundness

import ./coins {
  Mint, Move, ParcelId, Place, Spot, Source, empties, is_empty_without_coins, recovers,
  same_amounts, keeps_grants, relocates, shifts, transfers,
}
import ./effects {
  moves_balances, are_taken_apart, is_held_in_turn, is_kept_or_refunded, is_taken_apart,
  one_more_is_taken_apart,
}
import ./events { Buy, Consume, Craft, Gift, Id, Refusal, Side, SomeCoins, Spend, Trade }
import ./nesting {
  is_inside, is_intact, is_nested, lists, nesting_of, owner_of, same_owner, same_nesting,
  same_recipes, same_states, state_of, stays_nested,
}
import ./plans { Plan }
import ./promises { are_in_place, is_recovered_by, refunded_to, removed_from, revokes }

// The oldest coins are at the front, and are spent first.
type Wallet { balance: Int = 0, parcels: Deque<ParcelId> = Deque() }

pub type ItemState = held(player: Text) | inside(product: Text) | consumed(player: Text) | revoked

pub data Item {
  kind: Text,
  state: ItemState,
  // Its price or its crafting fee, and the parcels that add up to that.
  cost: Int,
  parcels: List<ParcelId> = [],
  // These keep their own parcels, so that they can be given back.
  ingredients: List<Id>,
  // Its cost, plus the value of its ingredients.
  value: Int,
  // Everyone who has ever got it in a trade.
  traders: Set<Text> = Set(),
  // Each state that it has entered since it was made, in order.
  changes: List<Change> = [],
}

pub data Change { event: Int, state: ItemState }

fn Item.enter(edit self, state: ItemState, event: Int) {
  @state = state
  @changes.push(Change { event, state })
}

// The item that this one was crafted into, if it's an ingredient now.
pub fn Item.product(self) -> Str? {
  if @state is :inside(product) { product } else { none }
}

pub spec fn has_traded_for(items: Map<Text, Item>, player: Text, item: Text) -> Bool {
  items.get(item) is some(found) and found.traders.has(player)
}

pub spec fn same_traders(before: Map<Text, Item>, after: Map<Text, Item>) -> Bool {
  every player: Text, item: Text {
    has_traded_for(after, player, item) == has_traded_for(before, player, item)
  }
}

pub spec fn holds(items: Map<Text, Item>, player: Text, item: Text) -> Bool {
  items.get(item) is some(found) and found.state is :held(holder) and holder == player
}

// Each side is now known to have traded for the other's items, and that's all that's new.
pub spec fn remembers(before: Map<Text, Item>, after: Map<Text, Item>, trade: Trade) -> Bool {
  every player: Text, item: Text {
    has_traded_for(after, player, item)
      == (has_traded_for(before, player, item)
        or (player == trade.second.player and lists(trade.first.items, item))
        or (player == trade.first.player and lists(trade.second.items, item)))
  }
}

pub type Economy {
  pub readonly mint: Mint,
  // Every item that there has been, oldest first.
  pub readonly items: Map<Text, Item>,
  // Every balance and value is a part of this total, so none of them can overflow.
  issued: Int,
  wallets: Map<Text, Wallet>,
}
  claim every method { keeps_grants((old self).mint, @mint) }

  // A trade is never forgotten, and nothing else counts as one.
  claim every method except [trade, hand_over] { same_traders((old self).items, @items) }

pub fn Economy.new() -> Economy {
  claim result.is_sound()

  Economy { mint: Mint.new(), items: Map(), issued: 0, wallets: Map() }
}

pub fn Economy.balance(self, player: Str) -> Int { @wallets.get(player)?.balance else 0 }

pub fn Economy.has_player(self, player: Str) -> Bool { @wallets.has(player) }

pub fn Economy.holder_of(self, item: Str) -> Str? {
  :held(player) = (try @items.get(item)).state else return none
  player
}

// Gives a player new coins, and returns the position of their source in the mint.
pub fn Economy.issue(edit self, player: Str, coins: SomeCoins, event: Int) -> Size {
  proved require @is_sound()
  claim @is_sound()
  claim succeeds == (old self).can_issue(coins)
  claim if fails { identical(self, old self) }
  claim if succeeds {
    result == old @mint.sources.size
      and result < @mint.sources.size
      and @mint.sources[result].coins == coins
      and @balance_of(player) == (old self).balance_of(player) + coins
  }

  @issued = @issued.checked_add(coins) else fail Refusal.too_many_coins
  parcel = @mint.issue(coins, Move { event, to: :wallet(player) })
  @deposit(player, parcel)
  parcel.source
}

pub fn Economy.spend(edit self, spend: Spend, event: Int) {
  proved require @is_sound()
  claim @is_sound()
  claim succeeds == (old self).has(spend.player, spend.coins, [])
  claim if fails { identical(self, old self) }

  @check_coins(spend.player, spend.coins)
  @pay(spend.player, spend.coins, :spent(spend.player), event)
  proof stays_nested(old @items, @items)
}

pub fn Economy.buy(edit self, buy: Buy, event: Int) {
  proved require @is_sound()
  claim @is_sound()
  claim succeeds == (old self).can_make(buy.player, buy.item, buy.coins, [])
  claim if fails { identical(self, old self) }

  Buy { player, item, kind, coins } = buy
  @craft(Craft { player, item, kind, coins, ingredients: [] }, event)
}

pub fn Economy.craft(edit self, craft: Craft, event: Int) {
  proved require @is_sound()
  claim @is_sound()
  claim succeeds == (old self).can_make(craft.player, craft.item, craft.coins, craft.ingredients)
  claim if fails { identical(self, old self) }

  if @items.has(craft.item) { fail Refusal.item_exists(craft.item) }
  @check_coins(craft.player, craft.coins)
  @check_items(craft.player, craft.ingredients)

  add_item(edit @items, craft, event)
  spec made = @items
  @pay(craft.player, craft.coins, :item(craft.item), event)
  proof stays_nested(made, @items)
}

// Adds the crafted item, with no coins in it yet.
fn add_item(edit items: Map<Text, Item>, craft: Craft, event: Int) {
  proved require is_nested(items) and not items.has(craft.item)
  proved require holds_all(items, craft.player, craft.ingredients)
  claim is_nested(items) and same_traders(old items, items) and same_parcels(old items, items)
  claim every id: Text {
    worth_of(items, id) == if id == craft.item { Int(craft.coins) } else { worth_of(old items, id) }
  }

  for at, ingredient in craft.ingredients {
    invariant same_recipes(old items, items) and same_traders(old items, items)
    invariant same_parcels(old items, items)
    invariant every id: Text {
      if lists(craft.ingredients[..at], id) {
        is_inside(items, id, craft.item)
      } else {
        state_of(items, id) == state_of(old items, id)
      }
    }

    items[ingredient].enter(:inside(craft.item), event)
  }

  value = craft.coins + craft.ingredients.sum(ingredient => items[ingredient].value)
  items[craft.item] = Item {
    kind: craft.kind,
    state: :held(craft.player),
    cost: craft.coins,
    ingredients: craft.ingredients,
    value,
  }
}

pub fn Economy.consume(edit self, consume: Consume, event: Int) {
  proved require @is_sound()
  claim @is_sound()
  claim succeeds == holds(old @items, consume.player, consume.item)
  claim if fails { identical(self, old self) }

  @check_items(consume.player, [consume.item])
  @items[consume.item].enter(:consumed(consume.player), event)
  proof stays_nested(old @items, @items)
}

pub fn Economy.gift(edit self, gift: Gift, event: Int) {
  proved require @is_sound()
  claim @is_sound()
  claim succeeds == (old self).can_give(gift.from, gift.to, gift.coins, gift.items)
  claim if fails { identical(self, old self) }

  if gift.from == gift.to { fail Refusal.same_player(gift.from) }
  @check_giver(gift.from, gift.coins, gift.items)

  _ = @wallets.get_or_insert(gift.to, Wallet {})
  for item in gift.items {
    invariant same_nesting(old @items, @items) and same_parcels(old @items, @items)

    @items[item].enter(:held(gift.to), event)
  }

  @pay(gift.from, gift.coins, :wallet(gift.to), event)
  proof stays_nested(old @items, @items)
}

// Coins follow their value through a trade. As far as the two sides are worth the same, each
// player's parcels stay with that player, and move into what they got. Only the surplus of the more
// valuable side changes hands.
pub fn Economy.trade(edit self, trade: Trade, event: Int) {
  proved require @is_sound()
  claim @is_sound()
  claim succeeds == (old self).can_trade(trade)
  claim if fails { identical(self, old self) }
  claim if succeeds { remembers(old @items, @items, trade) }

  Trade { first, second } = trade
  if first.player == second.player { fail Refusal.same_player(first.player) }
  @check_giver(first.player, first.coins, first.items)
  @check_giver(second.player, second.coins, second.items)

  var first_goods = @empty_out(first, second.player)
  prove every id: Text { owner_of(@items, id) == owner_of(old @items, id) } by {
    same_owner(old @items, @items, id)
  }

  proof stays_nested(old @items, @items)
  var second_goods = @empty_out(second, first.player)
  even = min(first_goods.value(), second_goods.value())
  var first_payment = @set_aside(edit first_goods, even)
  var second_payment = @set_aside(edit second_goods, even)
  @refill(edit first_goods, edit second_payment, event)
  @refill(edit second_goods, edit first_payment, event)

  @hand_over(first.items, second.player, event)
  @hand_over(second.items, first.player, event)
  proof stays_nested(old @items, @items)
}

// One side of a trade: the parcels that were taken out of it, and the room that they left.
data Goods { giver: Text, parcels: Deque<ParcelId>, slots: List<Slot> }
data Slot { place: Place, coins: Int }

// The part of one side's parcels that pays for the other side.
data Payment { payer: Text, parcels: Deque<ParcelId>, coins: Int }

fn Goods.value(self) -> Int { @slots.sum(slot => slot.coins) }

// The order is the coins, and then each item as it's listed, with its ingredients after it.
fn Economy.empty_out(edit self, side: Side, receiver: Str) -> Goods {
  spec offer = Spot.offered(side.player)
  proved require is_nested(@items) and holds_all(@items, side.player, side.items)
  proved require @is_filed() and @mint.coins_at(offer) == 0
  proved require every id: Text {
    owner_of(@items, id) != side.player or @coins_in_item(id) == worth_of(@items, id)
  }

  claim same_states(old @items, @items) and @is_filed()
  claim result.giver == side.player and @mint.is_listing(result.parcels.items(), offer)
  claim are_valid(result.slots) and @mint.coins_at(offer) == result.slots.sum(slot => slot.coins)
  claim leaves_in_transit(old @mint, @mint, [offer])
  claim every id: Text {
    @coins_in_item(id) + room_in(result.slots, id) == (old self).coins_in_item(id)
      and (owner_of(old @items, id) == side.player or room_in(result.slots, id) == 0)
  }

  var parcels = @withdraw(side.player, side.coins, proof_only(offer))
  var slots: List<Slot> = [Slot { place: :wallet(receiver), coins: side.coins }]
  ids = with_ingredients(side.items, @items, proof_only(side.player))
  for at, id in ids {
    invariant same_states(old @items, @items) and @is_filed()
    invariant keeps_grants(old @mint, @mint) and same_traders(old @items, @items)
    invariant @mint.is_listing(parcels, offer)
    invariant are_valid(slots) and @mint.coins_at(offer) == slots.sum(slot => slot.coins)
    invariant leaves_in_transit(old @mint, @mint, [offer])
    invariant every each: Text {
      @coins_in_item(each) + room_in(slots, each) == (old self).coins_in_item(each)
        and (lists(ids[..at], each) or room_in(slots, each) == 0)
    }

    prove not lists(ids[..at], id) and @coins_in_item(id) == @items[id].cost
    proof is_empty_without_coins(@mint, :at(:item(id)))
    parcels.append(@empty_item(id, proof_only(offer)))
    slots.push(Slot { place: :item(id), coins: @items[id].cost })
  }

  Goods { giver: side.player, parcels: Deque.of(parcels), slots }
}

// Returns these items, each followed by all that's inside it.
fn with_ingredients(ids: [Id], items: Map<Text, Item>, owner: ProofOnly<Text>) -> List<Id> {
  proved require is_nested(items) and holds_all(items, owner, ids)
  claim result.all_distinct(id => id)
  claim every id in result { owner_of(items, id) == owner }

  var found = List<Id>(), pending = ids.reversed()
  prove every id: Id {
    pending.count_of(id) == if ids.has(id) { 1 } else { 0 }
  } by {
    counts_once(ids, id)
  }

  while pending.pop() is some(id) {
    invariant found.all_distinct(each => each)
    invariant every each in found { owner_of(items, each) == owner }
    invariant every each in pending { owner_of(items, each) == owner }
    invariant every each: Id {
      found.count_of(each) + pending.count_of(each)
        == if ids.has(each)
            or (state_of(items, each) is some(:inside(product)) and lists(found, product)) {
              1
            } else {
              0
            }
    }

    proof nesting_of(items, id)
    prove not found.has(id)
    prove every part: Id {
      items[id].ingredients.reversed().count_of(part)
        == if is_inside(items, part, id) { 1 } else { 0 }
    } by {
      counts_once(items[id].ingredients, part)
    }

    pending.append(items[id].ingredients.reversed())
    found.push(id)
  }

  found
}

// Takes out the parcels of an item's own cost.
fn Economy.empty_item(edit self, id: Str, to: ProofOnly<Spot>) -> List<ParcelId> {
  spec from = Spot.at(:item(id))
  proved require @is_filed() and to is not :at(_)
  claim same_states(old @items, @items) and @is_filed()
  claim (old @mint).is_listing(result, from) and empties(old @mint, @mint, from, to)

  parcels = replace(edit @items[id].parcels, [])
  for at, parcel in parcels {
    invariant keeps_grants(old @mint, @mint) and same_amounts(old @mint, @mint)
    invariant @mint.is_listing(parcels[at..], from)
    invariant transfers(
      old @mint,
      @mint,
      from,
      to,
      (old self).coins_in_item(id) - @mint.coins_at(from),
    )

    prove @mint.is_recovered(parcel) or @mint.spot_of(parcel) == from
    @mint.pick_up(parcel, to)
  }

  proof is_empty_without_coins(@mint, from)
  parcels
}

fn Economy.set_aside(edit self, edit goods: Goods, coins: Int) -> Payment {
  spec from = Spot.offered((old goods).giver)
  spec to = Spot.paid((old goods).giver)
  proved require @is_filed() and coins >= 0
  proved require @mint.is_listing(goods.parcels.items(), from) and @mint.coins_at(to) == 0
  claim identical(@items, old @items) and @is_filed()
  claim goods.giver == old goods.giver and goods.slots == old goods.slots
  claim result.payer == goods.giver and result.coins == coins
  claim @mint.is_listing(goods.parcels.items(), from)
    and @mint.is_listing(result.parcels.items(), to)
  claim transfers(old @mint, @mint, from, to, coins)

  parcels = @mint.take_front(edit goods.parcels, coins, proof_only(from), proof_only(to))
  Payment { payer: goods.giver, parcels: Deque.of(parcels), coins }
}

// Fills the goods with what their receiver paid, and then with the surplus that's left of their
// own.
fn Economy.refill(edit self, edit goods: Goods, edit payment: Payment, event: Int) {
  spec offer = Spot.offered((old goods).giver)
  spec price = Spot.paid((old payment).payer)
  proved require @is_filed() and are_valid(goods.slots) and @mint.coins_at(:in_hand) == 0
  proved require @mint.is_listing(goods.parcels.items(), offer)
  proved require @mint.is_listing(payment.parcels.items(), price)
  proved require @mint.coins_at(price) == payment.coins
  proved require @mint.coins_at(offer) + payment.coins == goods.slots.sum(slot => slot.coins)
  claim same_states(old @items, @items) and @is_filed()
  claim @mint.coins_at(offer) == 0 and @mint.coins_at(price) == 0
  claim leaves_in_transit(old @mint, @mint, [offer, price])
  claim every id: Text {
    @coins_in_item(id) == (old self).coins_in_item(id) + room_in((old goods).slots, id)
  }

  proof is_empty_without_coins(@mint, price)
  var unused = payment.coins
  for at, slot in goods.slots {
    invariant @mint.is_listing(goods.parcels.items(), offer)
      and @mint.is_listing(payment.parcels.items(), price)
    invariant @mint.coins_at(price) == unused >= 0
    invariant @mint.coins_at(offer) + unused == goods.slots[at..].sum(each => each.coins)
    invariant leaves_in_transit(old @mint, @mint, [offer, price])
    invariant every id: Text {
      @coins_in_item(id) == (old self).coins_in_item(id) + room_in(goods.slots[..at], id)
    }

    covered = min(slot.coins, unused)
    unused -= covered
    @pour(edit payment.parcels, covered, Move { event, to: slot.place }, proof_only(price))
    move = Move { event, to: slot.place, traded_to: payment.payer }
    @pour(edit goods.parcels, slot.coins - covered, move, proof_only(offer))
  }

  proof is_empty_without_coins(@mint, offer)
}

// Moves coins from the front of a queue that's in transit.
fn Economy.pour(
  edit self,
  edit queue: Deque<ParcelId>,
  coins: Int,
  move: Move,
  from: ProofOnly<Spot>,
) {
  proved require @is_filed()
    and @mint.coins_at(:in_hand) == 0
    and coins >= 0
    and move.to is not :recovered
  proved require from is :offered(_) | :paid(_) and @mint.is_listing(queue.items(), from)
  claim same_states(old @items, @items) and @is_filed() and @mint.is_listing(queue.items(), from)
  claim transfers(old @mint, @mint, from, :at(move.to), coins)

  proof is_empty_without_coins(@mint, :in_hand)
  parcels = @mint.take_front(edit queue, coins, from, proof_only(:in_hand))
  @put_all(parcels, move)
}

fn Economy.hand_over(edit self, items: [Id], receiver: Str, event: Int) {
  proved require every item in items { state_of(@items, item) is some(:held(_)) }
  claim every item in items { holds(@items, receiver, item) }

  claim every player: Text, item: Text {
    has_traded_for(@items, player, item)
      == (has_traded_for(old @items, player, item) or (player == receiver and lists(items, item)))
  }

  claim same_recipes(old @items, @items) and same_parcels(old @items, @items)
  claim identical(@mint, old @mint) and identical(@wallets, old @wallets)
  claim every id: Text {
    lists(items, id) or state_of(@items, id) == state_of(old @items, id)
  }

  for id in items {
    edit item = @items[id]
    item.enter(:held(receiver), event)
    item.traders.add(receiver)
  }
}

// Carries out a plan that takes back these parcels of a source.
pub fn Economy.carry_out(edit self, plan: Plan, source: Size, recovered: [Size], event: Int) {
  spec revocations = plan.revocations
  proved require @is_sound() and are_in_place(revocations, @items)
  proved require source < @mint.sources.size
    and is_recovered_by(plan, @mint.sources[source], recovered, @items)
  claim @is_sound() and are_taken_apart(revocations, old @items, @items)
  claim moves_balances(plan, old self, self)
  claim every id: ParcelId {
    (id.source == source and recovered.has(id.at))
      or is_kept_or_refunded(revocations, old @mint, @mint, id)
  }

  @recover(source, recovered, event)
  spec start = self
  prove every each in revocations { start.coins_in_item(each.item) == each.coins_refunded }
  for at, revocation in plan.revocations {
    invariant is_nested(@items) and @is_filed() and is_at_rest(@mint)
    invariant are_taken_apart(revocations[..at], old @items, @items)

    invariant every id: Text {
      @coins_in_item(id) == if revokes(revocations[..at], id) { 0 } else { start.coins_in_item(id) }
    }

    invariant every player: Text {
      @balance_of(player) == start.balance_of(player) + refunded_to(revocations[..at], player)
    }

    spec so_far = @items
    proof is_held_in_turn(revocations, at, old @items, so_far)
    prove @coins_in_item(revocation.item) == revocation.coins_refunded
    @revoke(revocation.player, revocation.item, event)
    proof one_more_is_taken_apart(revocations, at, old @items, so_far, @items)
  }
}

// Takes back these parcels of a source, from wherever they are.
fn Economy.recover(edit self, source: Size, parcels: [Size], event: Int) {
  proved require @is_filed() and is_at_rest(@mint)
  proved require source < @mint.sources.size and parcels.all_distinct(at => at)
  claim identical(@items, old @items) and @is_filed() and is_at_rest(@mint)
  claim recovers(old @mint, @mint, source, parcels)

  for done, at in parcels {
    invariant keeps_grants(old @mint, @mint) and identical(@items, old @items)
    invariant @is_filed() and is_at_rest(@mint)
    invariant recovers(old @mint, @mint, source, parcels[..done])

    parcel = ParcelId { source, at }
    prove @mint.spot_of(parcel) == (old @mint).spot_of(parcel)
    proof is_empty_without_coins(@mint, @mint.spot_of(parcel) else :in_hand)
    if @mint.place_of(parcel) is :wallet(player) {
      @wallets[player].balance -= @mint.coins_in(parcel)
    }

    @mint.move(parcel, Move { event, to: :recovered })
  }
}

// Takes an item from its holder, after `recover`. The holder gets its ingredients, and the coins
// that are still in it.
fn Economy.revoke(edit self, player: Str, item: Str, event: Int) {
  proved require is_nested(@items) and @is_filed() and is_at_rest(@mint)
  proved require holds(@items, player, item)
  claim is_nested(@items) and @is_filed() and is_taken_apart(player, item, old @items, @items)
  claim empties(old @mint, @mint, :at(:item(item)), :at(:wallet(player)))

  proof is_empty_without_coins(@mint, :in_hand)
  take_apart(edit @items, player, item, event)
  spec apart = @items
  refund = @empty_item(item, proof_only(:in_hand))
  @put_all(refund, Move { event, to: :wallet(player) })
  proof stays_nested(apart, @items)
}

// Revokes an item, and gives its ingredients to the player who held it.
fn take_apart(edit items: Map<Text, Item>, player: Str, item: Str, event: Int) {
  proved require is_nested(items) and holds(items, player, item)
  claim is_nested(items) and same_traders(old items, items)
  claim is_taken_apart(player, item, old items, items) and same_parcels(old items, items)

  ingredients = copy items[item].ingredients
  prove every id: Text { lists(ingredients, id) == is_inside(items, id, item) }
  items[item].enter(:revoked, event)
  for at, ingredient in ingredients {
    invariant same_traders(old items, items) and same_parcels(old items, items)
    invariant same_recipes(old items, items) and state_of(items, item) is some(:revoked)
    invariant every id: Text {
      if lists(ingredients[..at], id) {
        holds(items, player, id)
      } else {
        id == item or state_of(items, id) == state_of(old items, id)
      }
    }

    items[ingredient].enter(:held(player), event)
  }
}

fn Economy.check_giver(self, player: Str, coins: Int, items: [Id]) {
  if coins == 0 and items.is_empty() { fail Refusal.nothing_given(player) }
  @check_coins(player, coins)
  @check_items(player, items)
}

fn Economy.check_items(self, player: Str, items: [Id]) {
  claim succeeds == holds_all(@items, player, items)

  var seen = Set<Text>()
  for at, item in items {
    invariant holds_all(@items, player, items[..at])
    invariant every id: Text { seen.has(id) == lists(items[..at], id) }

    if @holder_of(item) != player { fail Refusal.item_not_held(player, item) }
    if not seen.add(item) { fail Refusal.item_repeated(item) }
  }
}

fn Economy.check_coins(self, player: Str, coins: Int) {
  balance = @balance(player)
  if balance < coins { fail Refusal.not_enough_coins(player, balance, coins) }
}

fn Economy.pay(edit self, player: Str, coins: Int, to: Place, event: Int) {
  proved require @is_filed()
    and @mint.coins_at(:in_hand) == 0
    and coins >= 0
    and to is not :recovered
  claim same_states(old @items, @items) and @is_filed()
  claim shifts(old @mint, @mint, :at(:wallet(player)), :at(to), coins)

  parcels = @withdraw(player, coins, proof_only(:in_hand))
  @put_all(parcels, Move { event, to })
}

// The parcels that this returns are nowhere until they're passed to `put`.
fn Economy.withdraw(edit self, player: Str, coins: Int, to: ProofOnly<Spot>) -> List<ParcelId> {
  spec from = Spot.at(:wallet(player))
  proved require @is_filed() and to is not :at(_) and @mint.coins_at(to) == 0 and coins >= 0
  claim identical(@items, old @items) and @is_filed() and @mint.is_listing(result, to)
  claim transfers(old @mint, @mint, from, to, coins)

  edit wallet = @wallets.get_or_insert(player, Wallet {})
  wallet.balance -= coins
  @mint.take_front(edit wallet.parcels, coins, proof_only(from), to)
}

// Passes over any parcel that has been recovered.
fn Economy.put_all(edit self, parcels: [ParcelId], move: Move) {
  proved require @is_filed() and @mint.is_listing(parcels, :in_hand) and move.to is not :recovered
  claim same_states(old @items, @items) and @is_filed()
  claim empties(old @mint, @mint, :in_hand, :at(move.to))

  spec coins = @mint.coins_at(:in_hand)
  for at, parcel in parcels {
    invariant @mint.is_listing(parcels[at..], :in_hand) and same_amounts(old @mint, @mint)
    invariant transfers(old @mint, @mint, :in_hand, :at(move.to), coins - @mint.coins_at(:in_hand))

    if @mint.place_of(parcel) is not :recovered { @put(parcel, move) }
  }

  proof is_empty_without_coins(@mint, :in_hand)
}

fn Economy.put(edit self, parcel: ParcelId, take move: Move) {
  proved require @is_filed() and @mint.spot_of(parcel) == Spot.in_hand and move.to is not :recovered
  claim same_states(old @items, @items) and @is_filed()
  claim relocates(old @mint, @mint, parcel, :at(old move.to))

  match move.to {
    :wallet(player) => @deposit(player, parcel)
    :item(item) => @items[item].parcels.push(parcel)
    :spent(_) | :recovered => {}
  }

  @mint.move(parcel, move)
}

fn Economy.deposit(edit self, player: Str, parcel: ParcelId) {
  edit wallet = @wallets.get_or_insert(player, Wallet {})
  wallet.balance += @mint.coins_in(parcel)
  wallet.parcels.push_back(parcel)
}
