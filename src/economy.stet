// Who holds what, and how each event changes that. Every method checks its event before it changes
// anything. `event` is always the event's number in the history.
import ./coins { Mint, Move, ParcelId, Place, keeps_grants }
import ./effects { are_taken_apart, is_held_in_turn, is_taken_apart, one_more_is_taken_apart }
import ./events { Buy, Consume, Craft, Gift, Id, Refusal, Side, Spend, Trade }
import ./nesting {
  is_inside, is_nested, lists, same_nesting, same_recipes, same_states, state_of, stays_nested,
}
import ./plans { Revocation }
import ./promises { are_in_place }

// The oldest coins are at the front, and are spent first.
type Wallet { balance: Int = 0, parcels: Deque<ParcelId> = Deque() }

pub type ItemState = held(player: Text) | inside(product: Text) | consumed(player: Text) | revoked

pub data Item {
  kind: Text,
  state: ItemState,
  // Its price or its crafting fee, and the parcels that add up to that.
  cost: Int,
  parcels: List<ParcelId> = [],
  // These keep their own parcels, so that they can be given back.
  ingredients: List<Id>,
  // Its cost, plus the value of its ingredients.
  value: Int,
  // Everyone who has ever got it in a trade.
  traders: Set<Text> = Set(),
  // Each state that it has entered since it was made, in order.
  changes: List<Change> = [],
}

pub data Change { event: Int, state: ItemState }

fn Item.enter(edit self, state: ItemState, event: Int) {
  @state = state
  @changes.push(Change { event, state })
}

// The item that this one was crafted into, if it's an ingredient now.
pub fn Item.product(self) -> Str? {
  if @state is :inside(product) { product } else { none }
}

pub spec fn has_traded_for(items: Map<Text, Item>, player: Text, item: Text) -> Bool {
  items.get(item) is some(found) and found.traders.has(player)
}

pub spec fn keeps_trades(before: Map<Text, Item>, after: Map<Text, Item>) -> Bool {
  every player: Text, item: Text {
    if has_traded_for(before, player, item) { has_traded_for(after, player, item) }
  }
}

pub spec fn holds(items: Map<Text, Item>, player: Text, item: Text) -> Bool {
  items.get(item) is some(found) and found.state is :held(holder) and holder == player
}

// The player holds each of these, and none is listed twice.
spec fn holds_all(items: Map<Text, Item>, player: Text, ids: [Id]) -> Bool {
  ids.all_distinct(id => id) and every id in ids { holds(items, player, id) }
}

// Each side is known to have traded for the other's items.
pub spec fn remembers(items: Map<Text, Item>, trade: Trade) -> Bool {
  (every item in trade.first.items { has_traded_for(items, trade.second.player, item) })
    and (every item in trade.second.items { has_traded_for(items, trade.first.player, item) })
}

pub type Economy {
  pub readonly mint: Mint,
  // Every item that there has been, oldest first.
  pub readonly items: Map<Text, Item>,
  // Every balance and value is a part of this total, so none of them can overflow.
  issued: Int,
  wallets: Map<Text, Wallet>,
}
  claim every method { keeps_grants((old self).mint, @mint) }

  // A trade is never forgotten.
  claim every method { keeps_trades((old self).items, @items) }

// Every event keeps this true, though it isn't true in the middle of one.
pub spec fn Economy.is_sound(self) -> Bool { is_nested(@items) }

pub fn Economy.new() -> Economy {
  claim result.is_sound()

  Economy { mint: Mint.new(), items: Map(), issued: 0, wallets: Map() }
}

pub fn Economy.balance(self, player: Str) -> Int { @wallets.get(player)?.balance else 0 }

pub fn Economy.has_player(self, player: Str) -> Bool { @wallets.has(player) }

pub fn Economy.holder_of(self, item: Str) -> Str? {
  :held(player) = (try @items.get(item)).state else return none
  player
}

// Gives a player new coins, and returns the position of their source in the mint.
pub fn Economy.issue(edit self, player: Str, coins: Int, event: Int) -> Size {
  proved require @is_sound()
  claim @is_sound()
  claim if fails { identical(self, old self) }
  claim if succeeds {
    result < @mint.sources.size and @mint.sources[result].coins == coins
  }

  @issued = @issued.checked_add(coins) else fail Refusal.too_many_coins
  parcel = @mint.issue(coins, Move { event, to: :wallet(player) })
  @deposit(player, parcel)
  parcel.source
}

pub fn Economy.spend(edit self, spend: Spend, event: Int) {
  proved require @is_sound()
  claim @is_sound()
  claim if fails { identical(self, old self) }

  @check_coins(spend.player, spend.coins)
  @pay(spend.player, spend.coins, :spent(spend.player), event)
  proof stays_nested(old @items, @items)
}

pub fn Economy.buy(edit self, buy: Buy, event: Int) {
  proved require @is_sound()
  claim @is_sound()
  claim if fails { identical(self, old self) }

  Buy { player, item, kind, coins } = buy
  @craft(Craft { player, item, kind, coins, ingredients: [] }, event)
}

pub fn Economy.craft(edit self, craft: Craft, event: Int) {
  proved require @is_sound()
  claim @is_sound()
  claim if fails { identical(self, old self) }

  if @items.has(craft.item) { fail Refusal.item_exists(craft.item) }
  @check_coins(craft.player, craft.coins)
  @check_items(craft.player, craft.ingredients)

  add_item(edit @items, craft, event)
  spec made = @items
  @pay(craft.player, craft.coins, :item(craft.item), event)
  proof stays_nested(made, @items)
}

// Adds the crafted item, with no coins in it yet.
fn add_item(edit items: Map<Text, Item>, craft: Craft, event: Int) {
  proved require is_nested(items) and not items.has(craft.item)
  proved require holds_all(items, craft.player, craft.ingredients)
  claim is_nested(items) and keeps_trades(old items, items)

  for at, ingredient in craft.ingredients {
    invariant same_recipes(old items, items) and keeps_trades(old items, items)
    invariant every id: Text {
      if lists(craft.ingredients[..at], id) {
        is_inside(items, id, craft.item)
      } else {
        state_of(items, id) == state_of(old items, id)
      }
    }

    items[ingredient].enter(:inside(craft.item), event)
  }

  value = craft.coins + craft.ingredients.sum(ingredient => items[ingredient].value)
  items[craft.item] = Item {
    kind: craft.kind,
    state: :held(craft.player),
    cost: craft.coins,
    ingredients: craft.ingredients,
    value,
  }
}

pub fn Economy.consume(edit self, consume: Consume, event: Int) {
  proved require @is_sound()
  claim @is_sound()
  claim if fails { identical(self, old self) }

  @check_items(consume.player, [consume.item])
  @items[consume.item].enter(:consumed(consume.player), event)
  proof stays_nested(old @items, @items)
}

pub fn Economy.gift(edit self, gift: Gift, event: Int) {
  proved require @is_sound()
  claim @is_sound()
  claim if fails { identical(self, old self) }

  if gift.from == gift.to { fail Refusal.same_player(gift.from) }
  @check_giver(gift.from, gift.coins, gift.items)

  _ = @wallets.get_or_insert(gift.to, Wallet {})
  for item in gift.items {
    invariant same_nesting(old @items, @items)

    @items[item].enter(:held(gift.to), event)
  }

  @pay(gift.from, gift.coins, :wallet(gift.to), event)
  proof stays_nested(old @items, @items)
}

// Coins follow their value through a trade. As far as the two sides are worth the same, each
// player's parcels stay with that player, and move into what they got. Only the surplus of the more
// valuable side changes hands.
pub fn Economy.trade(edit self, trade: Trade, event: Int) {
  proved require @is_sound()
  claim @is_sound()
  claim if fails { identical(self, old self) }
  claim if succeeds { remembers(@items, trade) }

  Trade { first, second } = trade
  if first.player == second.player { fail Refusal.same_player(first.player) }
  @check_giver(first.player, first.coins, first.items)
  @check_giver(second.player, second.coins, second.items)

  var first_goods = @empty_out(first, second.player)
  var second_goods = @empty_out(second, first.player)
  even = min(first_goods.value(), second_goods.value())
  first_payment = @mint.take_front(edit first_goods.parcels, even)
  second_payment = @mint.take_front(edit second_goods.parcels, even)
  @refill(first_goods, second.player, second_payment, event)
  @refill(second_goods, first.player, first_payment, event)

  @hand_over(first.items, second.player, event)
  @hand_over(second.items, first.player, event)
  proof stays_nested(old @items, @items)
}

// One side of a trade: the parcels that were taken out of it, and the room that they left.
data Goods { parcels: Deque<ParcelId>, slots: List<Slot> }
data Slot { place: Place, coins: Int }

fn Goods.value(self) -> Int { @slots.sum(slot => slot.coins) }

// The order is the coins, and then each item as it's listed, with its ingredients after it.
fn Economy.empty_out(edit self, side: Side, receiver: Str) -> Goods {
  claim same_states(old @items, @items)

  var goods = Goods {
    parcels: Deque.of(@withdraw(side.player, side.coins)),
    slots: [Slot { place: :wallet(receiver), coins: side.coins }],
  }

  var pending = side.items.reversed()
  while pending.pop() is some(id) {
    edit item = @items[id]
    for parcel in replace(edit item.parcels, []) { goods.parcels.push_back(parcel) }
    goods.slots.push(Slot { place: :item(id), coins: item.cost })
    pending.append(item.ingredients.reversed())
  }

  goods
}

// Fills the goods with what their receiver paid, and then with the surplus that's left of their
// own.
fn Economy.refill(
  edit self,
  take goods: Goods,
  receiver: Str,
  take payment: List<ParcelId>,
  event: Int,
) {
  claim same_states(old @items, @items)

  var unused = payment.sum(parcel => @mint.coins_in(parcel))
  var paid = Deque.of(payment), surplus = take goods.parcels
  for slot in goods.slots {
    covered = min(slot.coins, unused)
    unused -= covered
    for parcel in @mint.take_front(edit paid, covered) {
      @put(parcel, Move { event, to: slot.place })
    }

    for parcel in @mint.take_front(edit surplus, slot.coins - covered) {
      @put(parcel, Move { event, to: slot.place, traded_to: receiver })
    }
  }
}

fn Economy.hand_over(edit self, items: [Id], receiver: Str, event: Int) {
  proved require every item in items { state_of(@items, item) is some(:held(_)) }
  claim every item in items {
    holds(@items, receiver, item) and has_traded_for(@items, receiver, item)
  }

  claim same_recipes(old @items, @items)
  claim every id: Text {
    lists(items, id) or state_of(@items, id) == state_of(old @items, id)
  }

  for id in items {
    edit item = @items[id]
    item.enter(:held(receiver), event)
    item.traders.add(receiver)
  }
}

// Carries out a plan that takes back these parcels of a source, and revokes these items.
pub fn Economy.carry_out(
  edit self,
  source: Size,
  recovered: [Size],
  revocations: [Revocation],
  event: Int,
) {
  proved require @is_sound() and are_in_place(revocations, @items)
  claim @is_sound()
  claim are_taken_apart(revocations, old @items, @items)

  @recover(source, recovered, event)
  for at, revocation in revocations {
    invariant @is_sound() and are_taken_apart(revocations[..at], old @items, @items)

    spec so_far = @items
    proof is_held_in_turn(revocations, at, old @items, so_far)
    @revoke(revocation.player, revocation.item, event)
    proof one_more_is_taken_apart(revocations, at, old @items, so_far, @items)
  }
}

// Takes back these parcels of a source, from wherever they are.
fn Economy.recover(edit self, source: Size, parcels: [Size], event: Int) {
  claim identical(@items, old @items)

  for at in parcels {
    parcel = ParcelId { source, at }
    if @mint.place_of(parcel) is :wallet(player) {
      @wallets[player].balance -= @mint.coins_in(parcel)
    }

    @put(parcel, Move { event, to: :recovered })
  }
}

// Takes an item from its holder, after `recover`. The holder gets its ingredients, and the coins
// that are still in it.
fn Economy.revoke(edit self, player: Str, item: Str, event: Int) {
  proved require @is_sound() and holds(@items, player, item)
  claim @is_sound() and is_taken_apart(player, item, old @items, @items)

  take_apart(edit @items, player, item, event)
  spec apart = @items
  for parcel in replace(edit @items[item].parcels, []) {
    invariant same_states(apart, @items)

    if @mint.place_of(parcel) is not :recovered {
      @put(parcel, Move { event, to: :wallet(player) })
    }
  }

  proof stays_nested(apart, @items)
}

// Revokes an item, and gives its ingredients to the player who held it.
fn take_apart(edit items: Map<Text, Item>, player: Str, item: Str, event: Int) {
  proved require is_nested(items) and holds(items, player, item)
  claim is_nested(items) and keeps_trades(old items, items)
  claim is_taken_apart(player, item, old items, items)

  ingredients = copy items[item].ingredients
  prove every id: Text { lists(ingredients, id) == is_inside(items, id, item) }
  items[item].enter(:revoked, event)
  for at, ingredient in ingredients {
    invariant keeps_trades(old items, items)
    invariant same_recipes(old items, items) and state_of(items, item) is some(:revoked)
    invariant every id: Text {
      if lists(ingredients[..at], id) {
        holds(items, player, id)
      } else {
        id == item or state_of(items, id) == state_of(old items, id)
      }
    }

    items[ingredient].enter(:held(player), event)
  }
}

fn Economy.check_giver(self, player: Str, coins: Int, items: [Id]) {
  if coins == 0 and items.is_empty() { fail Refusal.nothing_given(player) }
  @check_coins(player, coins)
  @check_items(player, items)
}

fn Economy.check_items(self, player: Str, items: [Id]) {
  claim if succeeds { holds_all(@items, player, items) }

  var seen = Set<Text>()
  for at, item in items {
    invariant holds_all(@items, player, items[..at])
    invariant every earlier in items[..at] { seen.has(earlier) }

    if @holder_of(item) != player { fail Refusal.item_not_held(player, item) }
    if not seen.add(item) { fail Refusal.item_repeated(item) }
  }
}

fn Economy.check_coins(self, player: Str, coins: Int) {
  balance = @balance(player)
  if balance < coins { fail Refusal.not_enough_coins(player, balance, coins) }
}

fn Economy.pay(edit self, player: Str, coins: Int, to: Place, event: Int) {
  claim same_states(old @items, @items)

  for parcel in @withdraw(player, coins) { @put(parcel, Move { event, to }) }
}

// The parcels that this returns are nowhere until they're passed to `put`.
fn Economy.withdraw(edit self, player: Str, coins: Int) -> List<ParcelId> {
  edit wallet = @wallets.get_or_insert(player, Wallet {})
  wallet.balance -= coins
  @mint.take_front(edit wallet.parcels, coins)
}

fn Economy.put(edit self, parcel: ParcelId, take move: Move) {
  claim same_states(old @items, @items)

  match move.to {
    :wallet(player) => @deposit(player, parcel)
    :item(item) => @items[item].parcels.push(parcel)
    :spent(_) | :recovered => {}
  }

  @mint.move(parcel, move)
}

fn Economy.deposit(edit self, player: Str, parcel: ParcelId) {
  edit wallet = @wallets.get_or_insert(player, Wallet {})
  wallet.balance += @mint.coins_in(parcel)
  wallet.parcels.push_back(parcel)
}
