// What a reversal knows about the players.
import ./events { Id, Reversal }

// A reversal, and the player whose payment it's about.
pub type Case {
  pub readonly payer: Text,
  pub readonly reversal: Reversal,
  // The reversal's list, as a set. It's asked about every sale, and there can be far more sales
  // than events.
  bad_faith: Set<Id>,
}
  claim every player: Text {
    @bad_faith.has(player) == any named in @reversal.bad_faith { named == player }
  }

pub fn Case.new(payer: Text, reversal: Reversal) -> Case {
  // The ledger's claims build a case with this too, so it mustn't change what it's given.
  claim result.payer == payer and identical(result.reversal, reversal)

  Case { payer, reversal, bad_faith: Set.of(reversal.bad_faith) }
}

pub fn Case.is_in_good_faith(self, player: Str) -> Bool { not @bad_faith.has(player) }

pub fn Case.leaves_gifts_with(self, player: Str) -> Bool {
  @reversal.policy.gifts is :leave and player != @payer and @is_in_good_faith(player)
}
