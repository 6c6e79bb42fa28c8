// The publisher's choices about how hard to recover coins.
import json { Json }
import ./events { Coins }

pub type GiftRule = take_back | leave

pub type Percent = Int where 0 <= it <= 100

pub data Policy {
  // What to do with coins and items that the payer gave to others.
  gifts: GiftRule = :take_back,

  // Kinds of item that are never taken back, such as a season pass.
  exempt_kinds: List<Text> = [],

  // An item of one of these kinds is *listed*, unless the kind is exempt too. A listed item and its
  // ingredients at any depth are *within listed*, and neither `gifts` nor `min_percent` saves them.
  always_revoke_kinds: List<Text> = [],

  // An item is only revoked if that recovers at least this share of its value.
  min_percent: Percent = 0,

  // A shortfall of this many coins or fewer is written off whole.
  write_off_up_to: Coins = 0,

  // The most debt that one reversal may record. The rest is written off.
  max_debt: Coins? = none,
}

pub Policy is Json

// A policy as it's written in a history. An empty `always_revoke_kinds` is left out, since a build
// from before that field would refuse the line. It's a type of its own because `omits_defaults` on
// Policy would leave out the other defaults too.
pub data WrittenPolicy {
  gifts: GiftRule,
  exempt_kinds: List<Text>,
  always_revoke_kinds: List<Text> = [],
  min_percent: Percent,
  write_off_up_to: Coins,
  max_debt: Coins? = none,
}

pub WrittenPolicy is Json { omits_defaults = true }

pub fn Policy.written(self) -> WrittenPolicy {
  // The pattern stops compiling if Policy gets a field that isn't written.
  Policy { gifts, exempt_kinds, always_revoke_kinds, min_percent, write_off_up_to, max_debt } = self
  WrittenPolicy { gifts, exempt_kinds, always_revoke_kinds, min_percent, write_off_up_to, max_debt }
}

pub fn Policy.lists_kind(self, kind: Text) -> Bool {
  @always_revoke_kinds.has(kind) and not @exempt_kinds.has(kind)
}

pub fn Policy.is_worth_revoking(self, recovered: Int, value: Int, within_listed: Bool) -> Bool {
  claim result == (recovered > 0 and (within_listed or recovered * 100 >= value * @min_percent))

  recovered > 0 and (within_listed or i128(recovered) * 100 >= i128(value) * i128(@min_percent))
}

// Returns how much of the coins that couldn't be recovered becomes a debt.
pub fn Policy.debt_for(self, shortfall: Int) -> Int {
  claim if shortfall >= 0 { 0 <= result <= shortfall }
  claim if @max_debt is some(limit) { result <= limit }
  claim (result == 0) == (shortfall <= @write_off_up_to or @max_debt == 0)
  claim result == 0 or result == shortfall or @max_debt == result

  if shortfall <= @write_off_up_to { return 0 }
  min(shortfall, @max_debt else shortfall)
}

test "a small shortfall is forgiven, and a large one is capped" {
  policy = Policy { write_off_up_to: 10, max_debt: 50 }
  expect [0, 10, 11, 50, 51].map(shortfall => policy.debt_for(shortfall)) == [0, 0, 11, 50, 50]
  expect Policy {}.debt_for(1) == 1
}
