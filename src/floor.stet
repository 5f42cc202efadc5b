// The gym floor: which round each station is on, and so which plates it holds.
import server/store
import ./gym { Gym, Name, Stock }
import ./loadings { Pairs }
import ./rounds { Lifters, Round, RoundNumber }
import ./stacks { Stack }
import ./weights { Weight }

// A datagram is assumed to arrive within this time, or never. So a cleared station remembers its
// last round for this long, and then the next class can count from the start.
const max_datagram_delay = 2m

pub type Activity = idle | lifting(Round) | cleared(round: RoundNumber, at: Moment)

pub data Station { name: Name, bar: Weight, activity: Activity }

pub type Stations = List<Station> where it.size <= gym.max_stations

pub type Floor { pub readonly stock: Stock = [], pub readonly stations: Stations = [] }
  // The stations never hold more of a plate than the gym owns, or a plate that it doesn't own.
  claim every plates in @stock { 2 * pairs_held(@stations, plates.weight) <= plates.count }
  claim every station in @stations { station.uses_only(@stock) }

pub Floor is store.Row

pub type Refusal =
  | unknown_station
  | stale(latest: RoundNumber)            // The station has gone past this round.
  | changed                               // The round was planned for other lifters or targets.
  | under_bar(lifter: Name, bar: Weight)  // Even the empty bar is over this lifter's target.

// A floor has no plates or stations until it's refitted.
pub fn Floor.new() -> Floor { Floor {} }

fn Station.pairs_held(self, weight: Weight) -> Size {
  claim result <= stacks.max_plates

  if @activity is :lifting(round) { round.pairs_needed(weight) } else { 0 }
}

pub fn pairs_held(stations: Stations, weight: Weight) -> Size {
  stations.sum(station => station.pairs_held(weight))
}

fn Station.uses_only(self, stock: Stock) -> Bool {
  :lifting(round) = @activity else return true
  every turns in 0..=round.turns.size {
    round.stack_after(turns).all(plate => stock.any(plates => plates.weight == plate))
  }
}

// What a station's bar has on it when its round is over.
fn Station.last_stack(self) -> Stack {
  if @activity is :lifting(round) { round.stack_after(round.turns.size) } else { [] }
}

// The highest round number that a late datagram from this station could have.
fn Station.latest_round(self, now: Moment) -> RoundNumber? {
  match @activity {
    :idle => none
    :lifting(round) => round.number
    :cleared(number, at) => if now - at < max_datagram_delay { number } else { none }
  }
}

pub fn Floor.find(self, name: Name) -> Size fails Refusal {
  claim if succeeds { result < @stations.size and @stations[result].name == name }

  @stations.find_where(station => station.name == name) else fail :unknown_station
}

// The pairs that no other station holds. An odd plate has no partner, so it's never used.
fn Floor.free_for(self, at: Size) -> List<Pairs> {
  require at < @stations.size

  @stock.map(plates => {
    held_by_others = pairs_held(@stations, plates.weight) - @stations[at].pairs_held(plates.weight)
    Pairs { weight: plates.weight, count: plates.count / 2 - held_by_others }
  })
}

// Moves a station on to a round, which tells us that it has finished the one before. If it's on
// that round already, it gets the same plan again, even if more plates have become free.
pub fn Floor.plan(
  edit self,
  name: Name,
  number: RoundNumber,
  lifters: Lifters,
  now: Moment,
) -> Round fails Refusal {
  at = @find(name)
  station = @stations[at]
  if station.activity is :lifting(current) and current.number == number {
    if lifters != current.lifters { fail :changed }
    return current
  }

  if station.latest_round(now) is some(latest) and number <= latest { fail :stale(latest) }
  if lifters.first_where(lifter => lifter.target < station.bar) is some(lifter) {
    fail :under_bar(lifter.name, station.bar)
  }

  free = @free_for(at)
  round = Round.plan(number, station.bar, station.last_stack(), lifters, free)
  planned = Station { ..station, activity: :lifting(round) }
  if not planned.uses_only(@stock)
      or free.any(pairs => planned.pairs_held(pairs.weight) > pairs.count) {
    panic("the planner used a plate that isn't free")
  }

  @stations[at] = planned
  round
}

// Frees a station's plates, once its bar has been stripped after round `number`. That may be a
// round whose request is still on its way, and will then be refused.
pub fn Floor.clear(edit self, name: Name, number: RoundNumber, now: Moment) fails Refusal {
  at = @find(name)
  station = @stations[at]
  if station.latest_round(now) is some(latest) {
    if number < latest { fail :stale(latest) }
    if number == latest and station.activity is :cleared(_, _) { return }
  }

  @stations[at] = Station { ..station, activity: :cleared(number, now) }
}

// Why a gym's file can't be taken up yet.
pub type Misfit = station_in_use(Name) | plates_in_use(Weight)

// Takes up the gym's plates and stations, and keeps the rounds that are under way.
pub fn Floor.refit(edit self, equipment: Gym) fails Misfit {
  for station in @stations {
    is_kept = equipment.stations.has(gym.Station { name: station.name, bar: station.bar })
    if station.activity is :lifting(_) and not is_kept { fail :station_in_use(station.name) }
  }

  stations: Stations = equipment.stations.map(listed => {
    activity = @stations.first_where(station => station.name == listed.name)?.activity else :idle
    Station { name: listed.name, bar: listed.bar, activity }
  })

  for plates in equipment.plates {
    if 2 * pairs_held(stations, plates.weight) > plates.count { fail :plates_in_use(plates.weight) }
  }

  if stations.first_where(station => not station.uses_only(equipment.plates)) is some(station) {
    fail :station_in_use(station.name)
  }

  self = Floor { stock: equipment.plates, stations }
}
