// Who holds what, and how each event changes that. Every method checks its event before it changes
// anything. `event` is always the event's number in the history.
import ./coins { Mint, Move, ParcelId, Place, keeps_grants }
import ./events { Buy, Consume, Craft, Gift, Id, Refusal, Side, Spend, Trade }

// The oldest coins are at the front, and are spent first.
type Wallet { balance: Int = 0, parcels: Deque<ParcelId> = Deque() }

pub type ItemState = held(player: Text) | inside(product: Text) | consumed(player: Text) | revoked

pub data Item {
  kind: Text,
  state: ItemState,
  // Its price or its crafting fee, and the parcels that add up to that.
  cost: Int,
  parcels: List<ParcelId> = [],
  // These keep their own parcels, so that they can be given back.
  ingredients: List<Id>,
  // Its cost, plus the value of its ingredients.
  value: Int,
  // Everyone who has ever got it in a trade.
  traders: Set<Text> = Set(),
  // Each state that it has entered since it was made, in order.
  changes: List<Change> = [],
}

pub data Change { event: Int, state: ItemState }

fn Item.enter(edit self, state: ItemState, event: Int) {
  @state = state
  @changes.push(Change { event, state })
}

// The item that this one was crafted into, if it's an ingredient now.
pub fn Item.product(self) -> Str? {
  if @state is :inside(product) { product } else { none }
}

pub spec fn has_traded_for(items: Map<Text, Item>, player: Text, item: Text) -> Bool {
  items.get(item) is some(found) and found.traders.has(player)
}

pub spec fn holds(items: Map<Text, Item>, player: Text, item: Text) -> Bool {
  items.get(item) is some(found) and found.state is :held(holder) and holder == player
}

// Each side is known to have traded for the other's items.
pub spec fn remembers(items: Map<Text, Item>, trade: Trade) -> Bool {
  (every item in trade.first.items { has_traded_for(items, trade.second.player, item) })
    and (every item in trade.second.items { has_traded_for(items, trade.first.player, item) })
}

pub type Economy {
  pub readonly mint: Mint,
  // Every item that there has been, oldest first.
  pub readonly items: Map<Text, Item>,
  // Every balance and value is a part of this total, so none of them can overflow.
  issued: Int,
  wallets: Map<Text, Wallet>,
}
  claim every method { keeps_grants((old self).mint, @mint) }

  // A trade is never forgotten.
  claim every method {
    every player: Text, item: Text {
      if has_traded_for((old self).items, player, item) { has_traded_for(@items, player, item) }
    }
  }

pub fn Economy.new() -> Economy {
  Economy { mint: Mint.new(), items: Map(), issued: 0, wallets: Map() }
}

pub fn Economy.balance(self, player: Str) -> Int { @wallets.get(player)?.balance else 0 }

pub fn Economy.has_player(self, player: Str) -> Bool { @wallets.has(player) }

pub fn Economy.holder_of(self, item: Str) -> Str? {
  :held(player) = (try @items.get(item)).state else return none
  player
}

// Gives a player new coins, and returns the position of their source in the mint.
pub fn Economy.issue(edit self, player: Str, coins: Int, event: Int) -> Size {
  claim if fails { identical(self, old self) }
  claim if succeeds {
    result < @mint.sources.size and @mint.sources[result].coins == coins
  }

  @issued = @issued.checked_add(coins) else fail Refusal.too_many_coins
  parcel = @mint.issue(coins, Move { event, to: :wallet(player) })
  @deposit(player, parcel)
  parcel.source
}

pub fn Economy.spend(edit self, spend: Spend, event: Int) {
  claim if fails { identical(self, old self) }

  @check_coins(spend.player, spend.coins)
  @pay(spend.player, spend.coins, :spent(spend.player), event)
}

pub fn Economy.buy(edit self, buy: Buy, event: Int) {
  claim if fails { identical(self, old self) }

  Buy { player, item, kind, coins } = buy
  @craft(Craft { player, item, kind, coins, ingredients: [] }, event)
}

pub fn Economy.craft(edit self, craft: Craft, event: Int) {
  claim if fails { identical(self, old self) }

  if @items.has(craft.item) { fail Refusal.item_exists(craft.item) }
  @check_coins(craft.player, craft.coins)
  @check_items(craft.player, craft.ingredients)

  for ingredient in craft.ingredients { @items[ingredient].enter(:inside(craft.item), event) }
  value = craft.coins + craft.ingredients.sum(ingredient => @items[ingredient].value)
  @items[craft.item] = Item {
    kind: craft.kind,
    state: :held(craft.player),
    cost: craft.coins,
    ingredients: craft.ingredients,
    value,
  }

  @pay(craft.player, craft.coins, :item(craft.item), event)
}

pub fn Economy.consume(edit self, consume: Consume, event: Int) {
  claim if fails { identical(self, old self) }

  @check_items(consume.player, [consume.item])
  @items[consume.item].enter(:consumed(consume.player), event)
}

pub fn Economy.gift(edit self, gift: Gift, event: Int) {
  claim if fails { identical(self, old self) }

  if gift.from == gift.to { fail Refusal.same_player(gift.from) }
  @check_giver(gift.from, gift.coins, gift.items)

  _ = @wallets.get_or_insert(gift.to, Wallet {})
  for item in gift.items { @items[item].enter(:held(gift.to), event) }
  @pay(gift.from, gift.coins, :wallet(gift.to), event)
}

// Coins follow their value through a trade. As far as the two sides are worth the same, each
// player's parcels stay with that player, and move into what they got. Only the surplus of the more
// valuable side changes hands.
pub fn Economy.trade(edit self, trade: Trade, event: Int) {
  claim if fails { identical(self, old self) }
  claim if succeeds { remembers(@items, trade) }

  Trade { first, second } = trade
  if first.player == second.player { fail Refusal.same_player(first.player) }
  @check_giver(first.player, first.coins, first.items)
  @check_giver(second.player, second.coins, second.items)

  var first_goods = @empty_out(first, second.player)
  var second_goods = @empty_out(second, first.player)
  even = min(first_goods.value(), second_goods.value())
  first_payment = @mint.take_front(edit first_goods.parcels, even)
  second_payment = @mint.take_front(edit second_goods.parcels, even)
  @refill(first_goods, second.player, second_payment, event)
  @refill(second_goods, first.player, first_payment, event)

  @hand_over(first.items, second.player, event)
  @hand_over(second.items, first.player, event)
}

// One side of a trade: the parcels that were taken out of it, and the room that they left.
data Goods { parcels: Deque<ParcelId>, slots: List<Slot> }
data Slot { place: Place, coins: Int }

fn Goods.value(self) -> Int { @slots.sum(slot => slot.coins) }

// The order is the coins, and then each item as it's listed, with its ingredients after it.
fn Economy.empty_out(edit self, side: Side, receiver: Str) -> Goods {
  var goods = Goods {
    parcels: Deque.of(@withdraw(side.player, side.coins)),
    slots: [Slot { place: :wallet(receiver), coins: side.coins }],
  }

  var pending = side.items.reversed()
  while pending.pop() is some(id) {
    edit item = @items[id]
    for parcel in replace(edit item.parcels, []) { goods.parcels.push_back(parcel) }
    goods.slots.push(Slot { place: :item(id), coins: item.cost })
    pending.append(item.ingredients.reversed())
  }

  goods
}

// Fills the goods with what their receiver paid, and then with the surplus that's left of their
// own.
fn Economy.refill(
  edit self,
  take goods: Goods,
  receiver: Str,
  take payment: List<ParcelId>,
  event: Int,
) {
  var unused = payment.sum(parcel => @mint.coins_in(parcel))
  var paid = Deque.of(payment), surplus = take goods.parcels
  for slot in goods.slots {
    covered = min(slot.coins, unused)
    unused -= covered
    for parcel in @mint.take_front(edit paid, covered) {
      @put(parcel, Move { event, to: slot.place })
    }

    for parcel in @mint.take_front(edit surplus, slot.coins - covered) {
      @put(parcel, Move { event, to: slot.place, traded_to: receiver })
    }
  }
}

fn Economy.hand_over(edit self, items: [Id], receiver: Str, event: Int) {
  claim every item in items { has_traded_for(@items, receiver, item) }

  for id in items {
    edit item = @items[id]
    item.enter(:held(receiver), event)
    item.traders.add(receiver)
  }
}

// Takes back these parcels of a source, from wherever they are.
pub fn Economy.recover(edit self, source: Size, parcels: [Size], event: Int) {
  claim identical(@items, old @items)

  for at in parcels {
    parcel = ParcelId { source, at }
    if @mint.place_of(parcel) is :wallet(player) {
      @wallets[player].balance -= @mint.coins_in(parcel)
    }

    @put(parcel, Move { event, to: :recovered })
  }
}

// Takes an item from its holder, after `recover`. The holder gets its ingredients, and the coins
// that are still in it.
pub fn Economy.revoke(edit self, player: Str, item: Str, event: Int) {
  require @holder_of(item) == player
  claim every holder: Text, other: Text {
    if holds(old @items, holder, other) and (holder != player or other != item) {
      holds(@items, holder, other)
    }
  }

  @items[item].enter(:revoked, event)
  for ingredient in copy @items[item].ingredients {
    if @items[ingredient].product() != item { panic("an ingredient stays in its product") }
    @items[ingredient].enter(:held(player), event)
  }

  for parcel in replace(edit @items[item].parcels, []) {
    if @mint.place_of(parcel) is not :recovered {
      @put(parcel, Move { event, to: :wallet(player) })
    }
  }
}

fn Economy.check_giver(self, player: Str, coins: Int, items: [Id]) {
  if coins == 0 and items.is_empty() { fail Refusal.nothing_given(player) }
  @check_coins(player, coins)
  @check_items(player, items)
}

fn Economy.check_items(self, player: Str, items: [Id]) {
  var seen = Set<Text>()
  for item in items {
    if @holder_of(item) != player { fail Refusal.item_not_held(player, item) }
    if not seen.add(item) { fail Refusal.item_repeated(item) }
  }
}

fn Economy.check_coins(self, player: Str, coins: Int) {
  balance = @balance(player)
  if balance < coins { fail Refusal.not_enough_coins(player, balance, coins) }
}

fn Economy.pay(edit self, player: Str, coins: Int, to: Place, event: Int) {
  for parcel in @withdraw(player, coins) { @put(parcel, Move { event, to }) }
}

// The parcels that this returns are nowhere until they're passed to `put`.
fn Economy.withdraw(edit self, player: Str, coins: Int) -> List<ParcelId> {
  edit wallet = @wallets.get_or_insert(player, Wallet {})
  wallet.balance -= coins
  @mint.take_front(edit wallet.parcels, coins)
}

fn Economy.put(edit self, parcel: ParcelId, take move: Move) {
  match move.to {
    :wallet(player) => @deposit(player, parcel)
    :item(item) => @items[item].parcels.push(parcel)
    :spent(_) | :recovered => {}
  }

  @mint.move(parcel, move)
}

fn Economy.deposit(edit self, player: Str, parcel: ParcelId) {
  edit wallet = @wallets.get_or_insert(player, Wallet {})
  wallet.balance += @mint.coins_in(parcel)
  wallet.parcels.push_back(parcel)
}
