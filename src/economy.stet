// Who holds what, and how each event changes that. Every method checks its event before it changes
// anything. `event` is always the event's number in the history.
part conditions, recovery, soundness, trading, transfers

import ./coins {
  Mint, Move, ParcelId, Place, Source, Spot, empties, is_empty_without_coins, keeps_grants,
  recovers, relocates, same_amounts, shifts, transfers,
}
import ./effects {
  are_taken_apart, is_held_in_turn, is_kept_or_refunded, is_taken_apart, moves_balances,
  one_more_is_taken_apart,
}
import ./events { Buy, Consume, Craft, Gift, Id, Refusal, Repayment, Side, SomeCoins, Spend, Trade }
import ./lineages { Lineages }
import ./nesting {
  is_inside, is_intact, is_nested, lists, nesting_of, owner_of, same_nesting, same_owner,
  same_recipes, same_states, state_of, stays_nested,
}
import ./plans { Plan }
import ./promises { are_in_place, is_recovered_by, refunded_to, removed_from, revokes }

// The oldest coins are at the front, and are spent first.
type Wallet { balance: Int = 0, parcels: Deque<ParcelId> = Deque() }

pub type ItemState =
  | held(player: Text)
  | inside(product: Text)
  | consumed(player: Text)
  | revoked(purchase: Text)  // by this purchase's reversal

pub data Item {
  kind: Text,
  state: ItemState,
  // Its price or its crafting fee, and the parcels that add up to that.
  cost: Int,
  parcels: List<ParcelId> = [],
  // These keep their own parcels, so that they can be given back.
  ingredients: List<Id>,
  // Its cost, plus the value of its ingredients.
  value: Int,
  // Everyone who has ever got it in a trade.
  traders: Set<Text> = Set(),
  // Where the events that change it are kept.
  lineage: Size,
}

// `product` is the lineage of what it's crafted into, if that's its new state.
fn Item.enter(
  edit self,
  take state: ItemState,
  event: Int,
  edit lineages: Lineages,
  product: Size? = none,
) {
  @state = state
  lineages.add_change(@lineage, event, product)
}

// The item that this one was crafted into, if it's an ingredient now.
pub fn Item.product(self) -> Str? {
  if @state is :inside(product) { product } else { none }
}

pub spec fn has_traded_for(items: Map<Text, Item>, player: Text, item: Text) -> Bool {
  items.get(item) is some(found) and found.traders.has(player)
}

pub spec fn same_traders(before: Map<Text, Item>, after: Map<Text, Item>) -> Bool {
  every player: Text, item: Text {
    has_traded_for(after, player, item) == has_traded_for(before, player, item)
  }
}

pub spec fn holds(items: Map<Text, Item>, player: Text, item: Text) -> Bool {
  items.get(item) is some(found) and found.state is :held(holder) and holder == player
}

// Each side is now known to have traded for the other's items, and that's all that's new.
pub spec fn remembers(before: Map<Text, Item>, after: Map<Text, Item>, trade: Trade) -> Bool {
  every player: Text, item: Text {
    has_traded_for(after, player, item)
      == (has_traded_for(before, player, item)
        or (player == trade.second.player and lists(trade.first.items, item))
        or (player == trade.first.player and lists(trade.second.items, item)))
  }
}

pub type Economy {
  pub readonly mint: Mint,
  // Every item that there has been, oldest first.
  pub readonly items: Map<Text, Item>,
  pub readonly lineages: Lineages,
  // Every balance and value is a part of this total, so none of them can overflow.
  issued: Int,
  wallets: Map<Text, Wallet>,
}
  claim every method { keeps_grants((old self).mint, @mint) }

  // A trade is never forgotten, and nothing else counts as one.
  claim every method except [trade, hand_over] { same_traders((old self).items, @items) }

pub fn Economy.new() -> Economy {
  claim result.is_sound()

  Economy { mint: Mint.new(), items: Map(), lineages: Lineages.new(), issued: 0, wallets: Map() }
}

pub fn Economy.balance(self, player: Str) -> Int { @wallets.get(player)?.balance else 0 }

pub fn Economy.has_player(self, player: Str) -> Bool { @wallets.has(player) }

pub fn Economy.holder_of(self, item: Str) -> Str? {
  :held(player) = (try @items.get(item)).state else return none
  player
}

// Gives a player new coins, and returns the position of their source in the mint.
pub fn Economy.issue(edit self, player: Str, coins: SomeCoins, event: Int) -> Size {
  proved require @is_sound()
  claim @is_sound()
  claim succeeds == (old self).can_issue(coins)
  claim if fails { identical(self, old self) }
  claim if succeeds {
    result == old @mint.sources.size
      and result < @mint.sources.size
      and @mint.sources[result].coins == coins
      and @balance_of(player) == (old self).balance_of(player) + coins
  }

  @issued = @issued.checked_add(coins) else fail Refusal.too_many_coins
  parcel = @mint.issue(coins, Move { event, to: :wallet(player) })
  @deposit(player, parcel)
  parcel.source
}

pub fn Economy.spend(edit self, spend: Spend, event: Int) {
  proved require @is_sound()
  claim @is_sound()
  claim succeeds == (old self).has(spend.player, spend.coins, [])
  claim if fails { identical(self, old self) }

  @check_coins(spend.player, spend.coins)
  @pay(spend.player, spend.coins, :spent(spend.player), event)
  proof stays_nested(old @items, @items)
}

pub fn Economy.repay(edit self, repayment: Repayment, event: Int) {
  spec player = repayment.player
  proved require @is_sound()
  claim @is_sound()
  claim succeeds == (old self).has(player, repayment.coins, [])
  claim if fails { identical(self, old self) }
  claim if succeeds { moves_repaid_coins(repayment, old self, self) }

  @check_coins(repayment.player, repayment.coins)
  @pay(repayment.player, repayment.coins, :repaid(repayment.player), event)
  proof stays_nested(old @items, @items)
}

// The coins have gone from the player's wallet toward their debt, and nothing else has moved.
pub spec fn moves_repaid_coins(repayment: Repayment, before: Economy, after: Economy) -> Bool {
  Repayment { player, coins } = repayment
  shifts(before.mint, after.mint, :at(:wallet(player)), :at(:repaid(player)), coins)
    and after.balance_of(player) == before.balance_of(player) - coins
    and same_states(before.items, after.items)
}

pub fn Economy.buy(edit self, buy: Buy, event: Int) {
  proved require @is_sound()
  claim @is_sound()
  claim succeeds == (old self).can_make(buy.player, buy.item, buy.coins, [])
  claim if fails { identical(self, old self) }

  Buy { player, item, kind, coins } = buy
  @craft(Craft { player, item, kind, coins, ingredients: [] }, event)
}

pub fn Economy.craft(edit self, craft: Craft, event: Int) {
  proved require @is_sound()
  claim @is_sound()
  claim succeeds == (old self).can_make(craft.player, craft.item, craft.coins, craft.ingredients)
  claim if fails { identical(self, old self) }

  if @items.has(craft.item) { fail Refusal.item_exists(craft.item) }
  @check_coins(craft.player, craft.coins)
  @check_items(craft.player, craft.ingredients)

  add_item(edit @items, edit @lineages, craft, event)
  spec made = @items
  @pay(craft.player, craft.coins, :item(craft.item), event)
  proof stays_nested(made, @items)
}

// Adds the crafted item, with no coins in it yet.
fn add_item(edit items: Map<Text, Item>, edit lineages: Lineages, craft: Craft, event: Int) {
  proved require is_nested(items) and not items.has(craft.item)
  proved require holds_all(items, craft.player, craft.ingredients)
  claim is_nested(items) and same_traders(old items, items) and same_parcels(old items, items)
  claim every id: Text {
    own_cost_of(items, id)
      == if id == craft.item { Int(craft.coins) } else { own_cost_of(old items, id) }
  }

  dearest = craft.ingredients.max_by(ingredient => items[ingredient].value)
  lineage = if dearest is some(ingredient) { items[ingredient].lineage } else { lineages.start() }
  for at, ingredient in craft.ingredients {
    invariant same_recipes(old items, items) and same_traders(old items, items)
    invariant same_parcels(old items, items)
    invariant every id: Text {
      if lists(craft.ingredients[..at], id) {
        is_inside(items, id, craft.item)
      } else {
        state_of(items, id) == state_of(old items, id)
      }
    }

    items[ingredient].enter(:inside(craft.item), event, edit lineages, lineage)
  }

  value = craft.coins + craft.ingredients.sum(ingredient => items[ingredient].value)
  items[craft.item] = Item {
    kind: craft.kind,
    state: :held(craft.player),
    cost: craft.coins,
    ingredients: craft.ingredients,
    value,
    lineage,
  }
}

pub fn Economy.consume(edit self, consume: Consume, event: Int) {
  proved require @is_sound()
  claim @is_sound()
  claim succeeds == holds(old @items, consume.player, consume.item)
  claim if fails { identical(self, old self) }

  @check_items(consume.player, [consume.item])
  @items[consume.item].enter(:consumed(consume.player), event, edit @lineages)
  proof stays_nested(old @items, @items)
}

pub fn Economy.gift(edit self, gift: Gift, event: Int) {
  proved require @is_sound()
  claim @is_sound()
  claim succeeds == (old self).can_give(gift.from, gift.to, gift.coins, gift.items)
  claim if fails { identical(self, old self) }

  if gift.from == gift.to { fail Refusal.same_player(gift.from) }
  @check_giver(gift.from, gift.coins, gift.items)

  _ = @wallets.get_or_insert(gift.to, Wallet {})
  for item in gift.items {
    invariant same_nesting(old @items, @items) and same_parcels(old @items, @items)

    @items[item].enter(:held(gift.to), event, edit @lineages)
  }

  @pay(gift.from, gift.coins, :wallet(gift.to), event)
  proof stays_nested(old @items, @items)
}

fn Economy.check_giver(self, player: Str, coins: Int, items: [Id]) {
  if coins == 0 and items.is_empty() { fail Refusal.nothing_given(player) }
  @check_coins(player, coins)
  @check_items(player, items)
}

fn Economy.check_items(self, player: Str, items: [Id]) {
  claim succeeds == holds_all(@items, player, items)

  var seen = Set<Text>()
  for at, item in items {
    invariant holds_all(@items, player, items[..at])
    invariant every id: Text { seen.has(id) == lists(items[..at], id) }

    if @holder_of(item) != player { fail @why_not_held(player, item) }
    if not seen.add(item) { fail Refusal.item_repeated(item) }
  }
}

fn Economy.why_not_held(self, player: Str, item: Str) -> Refusal {
  if @items.get(item) is some(found) and found.state is :revoked(purchase) {
    return :item_revoked(player, item, purchase)
  }

  :item_not_held(player, item)
}

fn Economy.check_coins(self, player: Str, coins: Int) {
  balance = @balance(player)
  if balance < coins { fail Refusal.not_enough_coins(player, balance, coins) }
}
