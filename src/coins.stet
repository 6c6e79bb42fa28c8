// Keeps track of where every coin is. Each purchase or free grant is a Source, whose coins are cut
// into Parcels as they're spent. A parcel can be split or moved, but never made or lost, which is
// why a reversal can account for every coin.

pub type Place =
  | wallet(player: Text)
  | item(item: Text)
  | spent(player: Text)  // on something that isn't an item
  | recovered            // by a reversal

// One step on the way that some coins took. The two halves of a split share their earlier moves.
pub data Move {
  event: Int,
  to: Place,
  // Set if a trade left the coins with the other player, because it wasn't an even one.
  traded_to: Text? = none,
  previous: Size? = none,  // An earlier position in the same source's moves.
}

// Coins from one source that have stayed together so far.
pub data Parcel { coins: Int, last_move: Size }

pub type Source {
  pub readonly coins: Int,
  pub readonly parcels: List<Parcel>,
  pub readonly moves: List<Move>,
}
  // Every coin is in exactly one parcel.
  claim @parcels.sum(parcel => parcel.coins) == @coins
  claim every parcel in @parcels { parcel.coins > 0 }
  claim every method { @coins == old @coins }

fn Source.new(coins: Int, take first: Move) -> Source {
  require coins > 0
  claim result.coins == coins

  Source { coins, parcels: [Parcel { coins, last_move: 0 }], moves: [first] }
}

// Cuts a new parcel out of the one at `at`, and returns its position.
fn Source.split(edit self, at: Size, coins: Int) -> Size {
  require at < @parcels.size and 0 < coins < @parcels[at].coins

  @parcels[at].coins -= coins
  @parcels.push(Parcel { coins, last_move: @parcels[at].last_move })
  @parcels.size - 1
}

fn Source.move(edit self, at: Size, take move: Move) {
  @moves.push(Move { ..move, previous: @parcels[at].last_move })
  @parcels[at].last_move = @moves.size - 1
}

pub fn Source.place_of(self, parcel: Parcel) -> read Place { @moves[parcel.last_move].to }

pub data ParcelId { source: Size, at: Size }

// All the coins that were ever issued.
pub type Mint { pub readonly sources: List<Source> }
  claim every method { keeps_grants(old self, self) }

// Every source is still there, with the same number of coins.
pub spec fn keeps_grants(before: Mint, after: Mint) -> Bool {
  before.sources.size <= after.sources.size
    and every at in 0..before.sources.size { after.sources[at].coins == before.sources[at].coins }
}

pub fn Mint.new() -> Mint { Mint { sources: [] } }

// Starts a new source, and returns its only parcel.
pub fn Mint.issue(edit self, coins: Int, take first: Move) -> ParcelId {
  @sources.push(Source.new(coins, first))
  ParcelId { source: @sources.size - 1, at: 0 }
}

pub fn Mint.coins_in(self, id: ParcelId) -> Int { @sources[id.source].parcels[id.at].coins }

pub fn Mint.place_of(self, id: ParcelId) -> read Place {
  source = @sources[id.source]
  source.place_of(source.parcels[id.at])
}

pub fn Mint.move(edit self, id: ParcelId, take move: Move) { @sources[id.source].move(id.at, move) }

// Takes exactly `coins` from the front of a queue that has that many, splitting the last parcel if
// it's too large. A reversal leaves the parcels that it recovers in their queues, so that it
// needn't search them, and they're dropped here.
pub fn Mint.take_front(edit self, edit queue: Deque<ParcelId>, coins: Int) -> List<ParcelId> {
  var taken = List<ParcelId>(), needed = coins
  while needed > 0 {
    id = queue.pop_front() else panic("the caller checked that there are enough coins")
    if @place_of(id) is :recovered { continue }
    if @coins_in(id) > needed {
      taken.push(ParcelId { ..id, at: @sources[id.source].split(id.at, needed) })
      queue.push_front(id)
      break
    }

    needed -= @coins_in(id)
    taken.push(id)
  }

  taken
}
