// What a reversal knows about the players.
import ./events { Reversal }

// A reversal, and the player whose payment it's about.
pub data Case { payer: Text, reversal: Reversal }

pub fn Case.is_in_good_faith(self, player: Str) -> Bool {
  not @reversal.bad_faith.any(named => named[..] == player)
}

pub fn Case.leaves_gifts_with(self, player: Str) -> Bool {
  @reversal.policy.gifts is :leave and player != @payer and @is_in_good_faith(player)
}
