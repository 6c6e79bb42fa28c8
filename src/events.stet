// What a publisher tells the library: the events of a game's history, and why one may be refused.
import json { Json }
import ./plans { Taken }
import ./policy { Policy }

// The publisher's own name for a player, a purchase or an item.
pub type Id = Text where not it.is_empty(), "can't be empty"

pub type Coins = Int where it >= 0
pub type SomeCoins = Int where it >= 1

pub type Event =
  | purchase(Purchase)
  | grant(Grant)
  | spend(Spend)
  | buy(Buy)
  | craft(Craft)
  | consume(Consume)
  | gift(Gift)
  | trade(Trade)
  | reversal(Reversal)
  | repayment(Repayment)
  | waiver(Waiver)

pub Event is Json {
  tag = :member("type")
  is_saved = true
}

// Coins that were bought with money. Only these can be reversed.
pub data Purchase { purchase: Id, player: Id, coins: SomeCoins }

// Free coins, such as a quest's reward.
pub data Grant { player: Id, coins: SomeCoins }

// Coins that paid for something that can't be taken back, such as a repair. It never lowers a debt.
pub data Spend { player: Id, coins: SomeCoins }

// A new item from the shop, or loot if it costs nothing. `item` names this one copy, and `kind` is
// what players call it.
pub data Buy { player: Id, item: Id, kind: Id, coins: Coins }

// A new item that's made from others, for a fee of `coins`.
pub data Craft { player: Id, item: Id, kind: Id, ingredients: List<Id>, coins: Coins = 0 }

// An item that was used up, or lost in some other way.
pub data Consume { player: Id, item: Id }

pub data Gift { from: Id, to: Id, coins: Coins = 0, items: List<Id> = [] }

pub data Trade { first: Side, second: Side }

// What one player hands over in a trade.
pub data Side { player: Id, coins: Coins = 0, items: List<Id> = [] }

// A reversal is part of the history, with the policy of its day, because it changes what players
// hold.
pub data Reversal {
  purchase: Id,
  policy: Policy = Policy {},
  // The players whom the publisher has found to be in on a fraud, which may include the payer.
  // Everyone else is in good faith.
  bad_faith: List<Id> = [],
  // What its plan took, which the ledger fills in. The reversal is refused if the events before it
  // give anything else. It's boxed, or it would make every event larger.
  taken: Box<Taken>? = none,
}

// Coins from the player's wallet that pay off some of their debt.
pub data Repayment { player: Id, coins: SomeCoins }

// Some of a debt was forgiven, or was settled outside the game. No coins are taken.
pub data Waiver { player: Id, coins: SomeCoins }

pub type Refusal =
  | unknown_purchase(purchase: Text)
  | unknown_player(player: Text)
  | purchase_exists(purchase: Text)
  | too_many_coins
  | not_enough_coins(player: Text, has: Int, needs: Int)
  | item_exists(item: Text)
  | item_not_held(player: Text, item: Text)
  | item_revoked(player: Text, item: Text, purchase: Text)
  | item_repeated(item: Text)
  | same_player(player: Text)
  | nothing_given(player: Text)
  | no_longer_matches(purchase: Text)
  | more_than_owed(player: Text, owes: Int)

pub Refusal is Shown {
  fn text(self) -> Text {
    match self {
      :unknown_purchase(purchase) => "there's no purchase {purchase}"
      :unknown_player(player) => "there's no player {player}"
      :purchase_exists(purchase) => "there's already a purchase {purchase}"
      :too_many_coins => "more than {Int.max_value().with_commas()} coins would have been issued"
      :not_enough_coins(player, has, needs) =>
        "{player} needs {needs.with_noun("coin")}, but has {has.with_commas()}"
      :item_exists(item) => "there's already been an item {item}"
      :item_not_held(player, item) => "{player} doesn't hold {item}"
      :item_revoked(player, item, purchase) =>
        "{player} doesn't hold {item}, which the reversal of {purchase} revoked"
      :item_repeated(item) => "{item} is listed twice"
      :same_player(player) => "{player} is on both sides"
      :nothing_given(player) => "{player} gives nothing"
      :no_longer_matches(purchase) =>
        "what the reversal of {purchase} took no longer matches the events before it"
      :more_than_owed(player, owes) =>
        "that's more than the {owes.with_noun("coin")} that {player} owes"
    }
  }
}
