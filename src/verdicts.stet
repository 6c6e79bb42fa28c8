// Chooses which of the items that a purchase paid for are revoked.
import ./economy { Item }
import ./events { Reversal }
import ./plans { Cause, Reason }

// A reversal, and the player whose payment it's about.
pub data Case { payer: Text, reversal: Reversal }

pub fn Case.leaves_gifts_with(self, player: Str) -> Bool {
  @reversal.policy.gifts is :leave and player != @payer
}

pub type Verdict = revoke(player: Text) | keep(Cause)

// `tainted` says how many of the purchase's coins are in each item.
pub fn judge_items(
  tainted: Map<Text, Int>,
  items: Map<Text, Item>,
  case: Case,
) -> Map<Text, Verdict> {
  var verdicts = Map<Text, Verdict>()
  for id, coins in tainted {
    item = items[id]
    verdicts[id] = match item.state {
      :held(player) => judge_held(id, item, player, case)
      :consumed(player) => keep(:consumed, player, id)
      :revoked => panic("a revoked item has no coins in it")
    }

    if verdicts[id] is :revoke(player)
        and not case.reversal.policy.is_worth_revoking(coins, item.cost) {
      verdicts[id] = keep(:small_share, player, id)
    }
  }

  verdicts
}

// Judges an item by what it is and who has it, whatever its share of tainted coins.
fn judge_held(id: Str, item: Item, player: Str, case: Case) -> Verdict {
  if case.leaves_gifts_with(player) { return keep(:gift_kept, player, id) }
  if case.reversal.policy.exempt_kinds.has(item.kind) { return keep(:exempt, player, id) }
  :revoke(player)
}

fn keep(reason: Reason, player: Str, item: Str) -> Verdict { :keep(Cause { reason, player, item }) }
