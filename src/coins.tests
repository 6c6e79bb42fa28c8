fn Mint.queue_of(edit self, amounts: [Int]) -> Deque<ParcelId> {
  var queue = Deque<ParcelId>()
  for coins in amounts {
    queue.push_back(@issue(coins, Move { event: 1, to: :wallet("ann") }))
  }

  queue
}

fn Mint.take_from_ann(edit self, edit queue: Deque<ParcelId>, coins: Int) -> List<ParcelId> {
  @take_front(edit queue, coins, proof_only(:at(:wallet("ann"))), proof_only(:in_hand))
}

test "coins are taken from the front, and the last parcel is split" {
  var mint = Mint.new()
  var queue = mint.queue_of([10, 20, 30])
  taken = mint.take_from_ann(edit queue, 15)
  expect taken.map(id => (id.source, mint.coins_in(id))) == [(0, 10), (1, 5)]
  expect queue.map(id => (id.source, mint.coins_in(id))) == [(1, 15), (2, 30)]
}

test "the halves of a split parcel move separately" {
  var mint = Mint.new()
  var queue = mint.queue_of([10])
  taken = mint.take_from_ann(edit queue, 4)
  mint.move(taken[0], Move { event: 2, to: :spent("ann") })
  expect mint.place_of(taken[0]) == :spent("ann")
  expect mint.place_of(queue[0]) == :wallet("ann")
}

test "recovered coins can't be taken" {
  var mint = Mint.new()
  var queue = mint.queue_of([10, 20])
  mint.move(queue[0], Move { event: 2, to: :recovered })
  expect mint.take_from_ann(edit queue, 20) == [ParcelId { source: 1, at: 0 }]
  expect queue.is_empty()
}

test "neighbors are joined unless one of them was sold" (is_sold: Bool) {
  var mint = Mint.new()
  var queue = mint.queue_of([10])
  part = mint.take_from_ann(edit queue, 4)[0]
  mint.move(part, Move {
    event: 2,
    to: :wallet("ann"),
    traded_to: if is_sold { "ann" } else { none },
  })

  queue.push_back(part)
  taken = mint.take_from_ann(edit queue, 10).map(id => mint.coins_in(id))
  expect taken == if is_sold { [6, 4] } else { [10] }
}
