// The gym floor: which round each station is on, and so which plates it holds. This file has
// the stock's invariant, and the parts have the ways in which a floor can change.
part floor/between_rounds, floor/within_a_round, floor/refitting
part floor/saving, floor/terms, proofs/floor

import server/store
import ./gym { Gym, Name, Plates, Stock }
import ./loadings { Pairs }
import ./planner
import ./rounds { Edition, Lifter, Lifters, Round, RoundNumber, TurnNumber }
import ./stacks { Stack }
import ./weights { Weight }

pub type Activity = idle | lifting(Round) | cleared(round: RoundNumber, at: Moment)

pub data Station { name: Name, bar: Weight, activity: Activity }

pub type Stations = List<Station> where it.size <= gym.max_stations

pub type Floor { pub readonly stock: Stock = [], pub readonly stations: Stations = [] }
  // The stations never hold more of a plate than the gym owns, or a plate that it doesn't own.
  claim every plates in @stock { 2 * pairs_held(@stations, plates.weight) <= plates.count }
  claim every station in @stations { station.uses_only(@stock) }

  // A request can reach every station, since no two have the same name.
  claim every at, station in @stations {
    every earlier in 0..at { @stations[earlier].name != station.name }
  }

pub Floor is store.Row

pub type Refusal =
  | unknown_station
  | stale(latest: RoundNumber)            // The station has gone past this round.
  | no_plan                               // The station isn't on this round.
  | edition(latest: Edition)              // The round is on another edition.
  | changed                               // Another request made this round or edition.
  | behind(loaded: Size)                  // A turn that would be replaced has been loaded.
  | turns                                 // There's no such turn, or there'd be too few or many.
  | already_lifted(lifter: Name)          // This lifter has one of the turns that are kept.
  | unfinished                            // The bar may not be as the current round would leave it.
  | under_bar(lifter: Name, bar: Weight)  // Even the empty bar is over this lifter's target.

// A floor has no plates or stations until it's refitted.
pub fn Floor.new() -> Floor { Floor {} }

fn Station.pairs_held(self, weight: Weight) -> Size {
  claim result <= stacks.max_plates

  if @activity is :lifting(round) { round.pairs_held(weight) } else { 0 }
}

pub fn pairs_held(stations: Stations, weight: Weight) -> Size {
  stations.sum(station => station.pairs_held(weight))
}

// Whether the stock lists every plate that the station holds. The gym's file may have dropped
// others in its round, which were only for earlier turns.
fn Station.uses_only(self, stock: Stock) -> Bool {
  :lifting(round) = @activity else return true
  lists_turns_to_come(stock, round) and lists_earlier_plates(stock, round)
}

// A round holds every plate of its furthest loaded turn and the later ones.
fn lists_turns_to_come(stock: Stock, round: Round) -> Bool {
  every turns in round.loaded..=round.turns.size {
    round.stack_after(turns).all(plate => lists(stock, plate))
  }
}

// A short round also holds plates for earlier turns, but only those that were free. So its stacks
// don't tell which, and the ones that it lacks needn't be listed.
fn lists_earlier_plates(stock: Stock, round: Round) -> Bool {
  shortage = round.shortage else return true
  shortage.free.all(pairs => lists(stock, pairs.weight) or round.pairs_held(pairs.weight) == 0)
}

fn lists(stock: Stock, weight: Weight) -> Bool { stock.any(plates => plates.weight == weight) }

// What a station's bar has on it when its round is over.
fn Station.last_stack(self) -> Stack {
  if @activity is :lifting(round) { round.stack_after(round.turns.size) } else { [] }
}

pub fn Floor.find(self, name: Name) -> Size fails Refusal {
  claim if succeeds { result < @stations.size and @stations[result].name == name }

  @stations.find_where(station => station.name == name) else fail :unknown_station
}

// The pairs that no other station holds. An odd plate has no partner, so it's never used.
fn Floor.free_for(self, at: Size) -> List<Pairs> {
  require at < @stations.size

  claim loadings.lists_each_once(result)

  // They're all that the others don't hold, and no more.
  claim result.size == @stock.size
  claim every kind, plates in @stock {
    result[kind].weight == plates.weight
      and result[kind].count
        == plates.count / 2 - @held_by_others(@stations[at].name, plates.weight)
  }

  // They include what's on this station's bar, and what its turns to come need.
  claim loadings.can_supply(result, @stations[at].last_stack())
  claim if @stations[at].activity is :lifting(round) {
    every turns in round.loaded..=round.turns.size {
      loadings.can_supply(result, round.stack_after(turns))
    }
  }

  @stock.map(plates => {
    held_by_others = pairs_held(@stations, plates.weight) - @stations[at].pairs_held(plates.weight)
    Pairs { weight: plates.weight, count: plates.count / 2 - held_by_others }
  })
}

// Puts a station on a round that needs only the plates that are free for it.
fn Floor.hold(edit self, at: Size, round: Round, free: [Pairs]) {
  proved require at < @stations.size and free == @free_for(at)
  proved require loadings.can_supply(free, round.stack_after(round.loaded))
  proved require every turn in round.turns[round.loaded..] { loadings.can_supply(free, turn.stack) }
  proved require if round.shortage is some(shortage) { shortage.free == free }

  station = Station { ..@stations[at], activity: :lifting(round) }
  proof fits_what_is_free(round, free)
  if not station.uses_only(@stock)
      or free.any(pairs => station.pairs_held(pairs.weight) > pairs.count) {
    panic("a round needs a plate that isn't free for its station")
  }

  @stations[at] = station
}
