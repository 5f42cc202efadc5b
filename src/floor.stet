// The gym floor: which round each station is on, and so which plates it holds.
import server/store
import ./gym { Gym, Name, Plates, Stock }
import ./loadings { Pairs }
import ./planner
import ./rounds { Edition, Lifter, Lifters, Round, RoundNumber, TurnNumber }
import ./stacks { Stack }
import ./weights { Weight }

// A display resends a clear until a reply reaches it, and its last copy then has to reach us. Those
// two trips are assumed to take less than this. So a station remembers its last round for this long
// after each clear that it answers, and then the next class can count from the start.
const max_round_trip = 2m

pub type Activity = idle | lifting(Round) | cleared(round: RoundNumber, at: Moment)

pub data Station { name: Name, bar: Weight, activity: Activity }

pub type Stations = List<Station> where it.size <= gym.max_stations

pub type Floor { pub readonly stock: Stock = [], pub readonly stations: Stations = [] }
  // The stations never hold more of a plate than the gym owns, or a plate that it doesn't own.
  claim every plates in @stock { 2 * pairs_held(@stations, plates.weight) <= plates.count }
  claim every station in @stations { station.uses_only(@stock) }

  // A request can reach every station, since no two have the same name.
  claim every at, station in @stations {
    every earlier in 0..at { @stations[earlier].name != station.name }
  }

pub Floor is store.Row

// Wherever each station has got to in its round, the gym owns enough plates for all of the bars.
pub proof fn bars_fit_the_stock(floor: Floor, progress: [Size], plates: Plates) {
  require progress.size == floor.stations.size and floor.stock.has(plates)

  claim 2 * range_list(0, progress.size)
      .sum(at => { floor.stations[at].pairs_on_bar(progress[at], plates.weight) })
    <= plates.count

  sum_le(
    range_list(0, progress.size),
    at => floor.stations[at].pairs_on_bar(progress[at], plates.weight),
    at => floor.stations[at].pairs_held(plates.weight),
  )
  prove range_list(0, progress.size).sum(at => floor.stations[at].pairs_held(plates.weight))
    == pairs_held(floor.stations, plates.weight)
}

// Nor does a bar ever have a weight of plate that the gym's file doesn't list.
pub proof fn bars_have_no_other_plates(floor: Floor, at: Size, turns_loaded: Size, weight: Weight) {
  require at < floor.stations.size and floor.stock.all(plates => plates.weight != weight)

  claim floor.stations[at].pairs_on_bar(turns_loaded, weight) == 0
}

// A station may be further on than it has said, but it's taken not to be behind.
spec fn Station.pairs_on_bar(self, turns_loaded: Size, weight: Weight) -> Int {
  :lifting(round) = @activity else return 0
  reached = min(max(turns_loaded, round.loaded), round.turns.size)
  round.stack_after(reached).count(plate => plate == weight)
}

// Whether each round that was under way still is, unless its station has been cleared after it, or
// has gone on to a later round from the bar as this one left it.
pub fn Floor.respects_rounds_of(self, before: Floor) -> Bool {
  before.stations.all(earlier => {
    :lifting(round) = earlier.activity else return true
    @stations.any(station => station.name == earlier.name and station.activity.may_follow(round))
  })
}

fn Activity.may_follow(self, round: Round) -> Bool {
  match self {
    :idle => false
    :cleared(number, _) => number >= round.number
    :lifting(next) =>
      next.continues(round) or (next.number > round.number and is_left_by(next.start, round))
  }
}

// Whether a stack is the round's last, and is also what its station has reported, if it reports. A
// short round's station reported its back's turn.
fn is_left_by(stack: Stack, round: Round) -> Bool {
  has_reported = round.loaded > 0 or round.edition > 0
  reported = if round.is_short() { round.origin.turn() } else { round.loaded }
  stack == round.stack_after(round.turns.size)
    and (not has_reported or stack == round.stack_after(reported))
}

pub type Refusal =
  | unknown_station
  | stale(latest: RoundNumber)            // The station has gone past this round.
  | no_plan                               // The station isn't on this round.
  | edition(latest: Edition)              // The round is on another edition.
  | changed                               // Another request made this round or edition.
  | behind(loaded: Size)                  // A turn that would be replaced has been loaded.
  | turns                                 // There's no such turn, or there'd be too few or many.
  | already_lifted(lifter: Name)          // This lifter has one of the turns that are kept.
  | unfinished                            // The bar may not be as the current round would leave it.
  | under_bar(lifter: Name, bar: Weight)  // Even the empty bar is over this lifter's target.

// A floor has no plates or stations until it's refitted.
pub fn Floor.new() -> Floor { Floor {} }

fn Station.pairs_held(self, weight: Weight) -> Size {
  claim result <= stacks.max_plates

  if @activity is :lifting(round) { round.pairs_held(weight) } else { 0 }
}

pub fn pairs_held(stations: Stations, weight: Weight) -> Size {
  stations.sum(station => station.pairs_held(weight))
}

// Whether the stock lists every plate that the station holds. The gym's file may have dropped the
// other plates in its round, which were only for earlier turns, or which a short round lacks.
fn Station.uses_only(self, stock: Stock) -> Bool {
  :lifting(round) = @activity else return true
  every turns in 0..=round.turns.size {
    round.stack_after(turns).all(plate => lists(stock, plate) or round.pairs_held(plate) == 0)
  }
}

fn lists(stock: Stock, weight: Weight) -> Bool { stock.any(plates => plates.weight == weight) }

// What a station's bar has on it when its round is over.
fn Station.last_stack(self) -> Stack {
  if @activity is :lifting(round) { round.stack_after(round.turns.size) } else { [] }
}

// The highest round number that a late datagram from this station could have.
fn Station.latest_round(self, now: Moment) -> RoundNumber? {
  match @activity {
    :idle => none
    :lifting(round) => round.number
    :cleared(number, at) => if now - at < max_round_trip { number } else { none }
  }
}

pub fn Floor.find(self, name: Name) -> Size fails Refusal {
  claim if succeeds { result < @stations.size and @stations[result].name == name }

  @stations.find_where(station => station.name == name) else fail :unknown_station
}

spec fn Floor.station_named(self, name: Name) -> Station? {
  @stations[try @stations.find_where(station => station.name == name)]
}

spec fn Floor.round_at(self, name: Name) -> Round? {
  if (try @station_named(name)).activity is :lifting(round) { round } else { none }
}

// The round that a station was cleared after, if that was less than two minutes ago.
spec fn Floor.just_cleared(self, name: Name, now: Moment) -> RoundNumber? {
  :cleared(last, at) = (try @station_named(name)).activity else return none
  if now - at < 2m { last } else { none }
}

spec fn Station.is_new_round(self, number: RoundNumber, now: Moment) -> Bool {
  match @activity {
    :idle => true
    :lifting(round) => number > round.number
    :cleared(last, at) => number > last or now - at >= 2m
  }
}

// A station that has only sent `plan` may always go on. Any other has to load its last turn first.
spec fn Station.may_leave_its_round(self) -> Bool {
  :lifting(round) = @activity else return true
  not round.is_short()
    and ((round.edition == 0 and round.loaded == 0) or round.loaded == round.turns.size)
}

spec fn Floor.only_changes(self, before: Floor, name: Name) -> Bool {
  @stock == before.stock
    and @stations.size == before.stations.size
    and every at, station in before.stations { station.name == name or @stations[at] == station }
}

spec fn Floor.held_by(self, name: Name, weight: Weight) -> Int {
  if @round_at(name) is some(round) { round.pairs_held(weight) } else { 0 }
}

spec fn Floor.held_by_others(self, name: Name, weight: Weight) -> Int {
  @stations.sum(station => match station.activity {
    :lifting(round) if station.name != name => round.pairs_held(weight)
    else => 0
  })
}

// Whether the gym owns enough plates for both ends of this stack, beside all that the other
// stations hold.
spec fn Floor.can_load(self, name: Name, stack: Stack) -> Bool {
  every plate in stack {
    any plates in @stock {
      plates.weight == plate
        and 2 * (stack.count(it => it == plate) + @held_by_others(name, plate)) <= plates.count
    }
  }
}

// The pairs that no other station holds. An odd plate has no partner, so it's never used.
fn Floor.free_for(self, at: Size) -> List<Pairs> {
  require at < @stations.size

  claim loadings.lists_each_once(result)

  // They're all that the others don't hold, and no more.
  claim result.size == @stock.size
  claim every kind, plates in @stock {
    result[kind].weight == plates.weight
      and result[kind].count
        == plates.count / 2 - @held_by_others(@stations[at].name, plates.weight)
  }

  // They include what's on this station's bar, and what its turns to come need.
  claim loadings.can_supply(result, @stations[at].last_stack())
  claim if @stations[at].activity is :lifting(round) {
    every turns in round.loaded..=round.turns.size {
      loadings.can_supply(result, round.stack_after(turns))
    }
  }

  @stock.map(plates => {
    held_by_others = pairs_held(@stations, plates.weight) - @stations[at].pairs_held(plates.weight)
    Pairs { weight: plates.weight, count: plates.count / 2 - held_by_others }
  })
}

// Moves a station on to a round, which tells us that it has finished the one before. If it's on
// that round already, it gets the same plan again, even if more plates have become free.
pub fn Floor.plan(
  edit self,
  name: Name,
  number: RoundNumber,
  lifters: Lifters,
  now: Moment,
) -> Round fails Refusal {
  // Every request gets a plan or a refusal, so the checks on the planner never fail. The only
  // recursion has a level for each kind of plate.
  claim never panics except ["deep recursion"]
  claim terminates

  claim if fails { self == old self }
  claim @only_changes(old self, name)

  // The round that's returned is the one that was asked for, and the station holds its plates.
  claim if succeeds {
    result.number == number and result.lifters == lifters and @round_at(name) == result
  }

  // A repeat gets the same plan unless it's been amended, an earlier round is refused, and a later
  // one starts from the bar as the last turn left it.
  claim if (old self).round_at(name) is some(current) {
    if number == current.number and current.edition == 0 and lifters == current.lifters {
      succeeds and result == current and self == old self
    } else if number <= current.number {
      fails
    } else {
      fails or result.start == current.stack_after(current.turns.size)
    }
  }

  // A new round is edition 0, and has nothing loaded, so it holds the plates that it starts with.
  claim if succeeds and (old self).round_at(name)?.number != number {
    result.edition == 0 and result.loaded == 0 and not result.is_short()
  }

  // An idle or cleared station starts from an empty bar.
  claim if succeeds and (old self).round_at(name) is none { result.start.is_empty() }

  // For two minutes after a clear, that round and the earlier ones are refused.
  claim if (old self).just_cleared(name, now) is some(last) and number <= last {
    fails :stale(latest) and latest == last
  }

  // A new round is refused only after an unfinished one or for a target under the bar, and never
  // for lack of plates.
  claim if (old self).station_named(name) is some(asking) and asking.is_new_round(number, now) {
    if asking.may_leave_its_round() {
      succeeds == lifters.all(lifter => lifter.target >= asking.bar)
        and (fails or result.bar == asking.bar)
    } else {
      fails :unfinished
    }
  }

  // In a new round, no stack that could have been loaded comes nearer to a lifter's target without
  // going over it. So a lifter gets the target itself whenever that can be made.
  claim if succeeds and (old self).round_at(name)?.number != number {
    every turn in result.turns {
      every stack: Stack {
        weight = stacks.loaded_weight(result.bar, stack)
        if (old self).can_load(name, stack) and weight <= lifters[turn.lifter].target {
          weight <= stacks.loaded_weight(result.bar, turn.stack)
        }
      }
    }
  }

  at = @find(name)
  station = @stations[at]
  if station.activity is :lifting(current) and current.number == number {
    if current.edition > 0 { fail :edition(current.edition) }
    if lifters != current.lifters { fail :changed }
    return current
  }

  if station.latest_round(now) is some(latest) and number <= latest { fail :stale(latest) }
  if station.activity is :lifting(current) and current.is_unfinished() { fail :unfinished }
  refuse_under_bar(lifters, station.bar)

  free = @free_for(at)
  round = Round.plan(number, station.bar, station.last_stack(), lifters, free)
  @hold(at, round, free)
  round
}

fn refuse_under_bar(lifters: [Lifter], bar: Weight) fails Refusal {
  if lifters.first_where(lifter => lifter.target < bar) is some(lifter) {
    fail :under_bar(lifter.name, bar)
  }
}

// Puts a station on a round that needs only the plates that are free for it.
fn Floor.hold(edit self, at: Size, round: Round, free: [Pairs]) {
  proved require at < @stations.size and free == @free_for(at)
  proved require loadings.can_supply(free, round.stack_after(round.loaded))
  proved require every turn in round.turns[round.loaded..] { loadings.can_supply(free, turn.stack) }
  proved require if round.shortage is some(shortage) { shortage.free == free }

  planned = Station { ..@stations[at], activity: :lifting(round) }
  proof fits_what_is_free(round, free)
  if not planned.uses_only(@stock)
      or free.any(pairs => planned.pairs_held(pairs.weight) > pairs.count) {
    panic("the planner used a plate that isn't free")
  }

  @stations[at] = planned
}

proof fn fits_what_is_free(round: Round, free: [Pairs]) {
  require loadings.lists_each_once(free)
    and loadings.can_supply(free, round.stack_after(round.loaded))
  require every turn in round.turns[round.loaded..] { loadings.can_supply(free, turn.stack) }
  require if round.shortage is some(shortage) { shortage.free == free }

  claim every turns in round.loaded..=round.turns.size {
    loadings.can_supply(free, round.stack_after(turns))
  }

  claim every pairs in free { round.pairs_held(pairs.weight) <= pairs.count }
}

// The round that a `load`, `amend` or `back` is about. The station has to be on it.
fn Station.current_round(self, number: RoundNumber, now: Moment) -> Round fails Refusal {
  if @activity is :lifting(round) and round.number == number { return round }
  if @latest_round(now) is some(latest) and number <= latest { fail :stale(latest) }
  fail :no_plan
}

// Takes it that a turn's stack is on the bar, which frees the plates that only earlier turns need.
pub fn Floor.load(
  edit self,
  name: Name,
  number: RoundNumber,
  edition: Edition,
  turn: TurnNumber,
  now: Moment,
) fails Refusal {
  claim never panics
  claim if fails { self == old self }
  claim @only_changes(old self, name)

  // It works for any turn of the edition that the station is on, and for nothing else.
  claim succeeds
    == ((old self).round_at(name) is some(current)
      and number == current.number
      and edition == current.edition
      and turn <= current.turns.size)

  // Only the furthest turn changes, and naming it or a later one ends a shortage. So a repeat or an
  // earlier turn changes nothing.
  claim if succeeds and (old self).round_at(name) is some(current) {
    @round_at(name) is some(next)
      and next.is_same_plan(current)
      and next.loaded == max(current.loaded, turn)
      and next.is_short() == (current.is_short() and turn < current.loaded)
      and (turn > current.loaded or next.is_short() != current.is_short() or self == old self)
  }

  at = @find(name)
  station = @stations[at]
  current = station.current_round(number, now)
  if edition != current.edition { fail :edition(current.edition) }
  if turn > current.turns.size { fail :turns }
  @stations[at] = Station { ..station, activity: :lifting(current.with_loaded(turn)) }
}

// Takes it that a turn's stack is on the bar, and replaces the later turns with ones for `lifters`.
// A repeat gets the same plan again, even if more plates have become free.
pub fn Floor.amend(
  edit self,
  name: Name,
  number: RoundNumber,
  edition: Edition,
  turn: TurnNumber,
  lifters: [Lifter],
  now: Moment,
) -> Round fails Refusal {
  claim never panics except ["deep recursion"]
  claim terminates

  claim if fails { self == old self }
  claim @only_changes(old self, name)

  // The round that's returned is the one that was asked for, and the station holds its plates.
  claim if succeeds {
    result.number == number
      and result.edition == edition
      and result.origin == :amend(turn)
      and result.lifters[turn..] == lifters
      and @round_at(name) == result
  }

  // A repeat gets the same plan, and anything else needs a higher edition of the current round.
  // That's never refused for lack of plates.
  claim match (old self).round_at(name) {
    some(current) if number == current.number and edition == current.edition => self == old self
      and succeeds == (current.origin == :amend(turn) and lifters == current.lifters[turn..])
    some(current) if number == current.number and edition > current.edition =>
      succeeds == can_amend(current, turn, lifters)
    else => fails
  }

  // The turns up to this one stay as they were, and they include all that have been loaded.
  claim if succeeds and (old self).round_at(name) is some(current) and edition > current.edition {
    result.begins_as(current, turn)
      and result.loaded == turn
      and turn >= current.loaded
      and not result.is_short()
  }

  // In each new turn, no stack that could have been loaded comes nearer to the lifter's target.
  claim if succeeds and (old self).round_at(name)?.edition != edition {
    every planned in result.turns[turn..] {
      every stack: Stack {
        weight = stacks.loaded_weight(result.bar, stack)
        if (old self).can_load(name, stack) and weight <= result.lifters[planned.lifter].target {
          weight <= stacks.loaded_weight(result.bar, planned.stack)
        }
      }
    }
  }

  // A lifter who's listed with the same target never gets less than before.
  claim if succeeds and (old self).round_at(name) is some(current) and edition > current.edition {
    every planned in result.turns[turn..] {
      every earlier in current.turns {
        if result.lifters[planned.lifter] == current.lifters[earlier.lifter] {
          stacks.loaded_weight(result.bar, planned.stack)
            >= stacks.loaded_weight(current.bar, earlier.stack)
        }
      }
    }
  }

  at = @find(name)
  current = @stations[at].current_round(number, now)
  if edition < current.edition { fail :edition(current.edition) }
  if edition == current.edition {
    if not current.came_from_amend(turn, lifters) { fail :changed }
    return current
  }

  if turn < current.loaded { fail :behind(current.loaded) }
  if turn > current.turns.size or not (1 <= Int(turn) + lifters.size <= planner.max_lifters) {
    fail :turns
  }

  if lifters.first_where(lifter => current.has_lifted(lifter.name, turn)) is some(lifter) {
    fail :already_lifted(lifter.name)
  }

  refuse_under_bar(lifters, current.bar)

  free = @free_for(at)
  round = current.amended(edition, turn, lifters, free)
  @hold(at, round, free)
  round
}

spec fn can_amend(round: Round, turn: Int, lifters: [Lifter]) -> Bool {
  round.loaded <= turn <= round.turns.size
    and 1 <= turn + lifters.size <= 8
    and every lifter in lifters {
      lifter.target >= round.bar
        and every kept in round.turns[..turn] { round.lifters[kept.lifter].name != lifter.name }
    }
}

// Takes it that this turn's stack is what's really on the bar, whichever was loaded. The station
// has to hold the plates from that turn on. If some have gone since a load freed them, it holds the
// rest, and the round is left short.
pub fn Floor.step_back(
  edit self,
  name: Name,
  number: RoundNumber,
  edition: Edition,
  turn: TurnNumber,
  now: Moment,
) -> Round fails Refusal {
  claim never panics
  claim if fails { self == old self }
  claim @only_changes(old self, name)

  // The round that's returned is the one that was asked for, and the station is on it.
  claim if succeeds {
    result.number == number
      and result.edition == edition
      and result.origin is :back(named, _)
      and named == turn
      and @round_at(name) == result
  }

  // A repeat changes nothing, whatever has been loaded since. Anything else needs a higher edition
  // of the current round, and one of its turns.
  claim match (old self).round_at(name) {
    some(current) if number == current.number and edition == current.edition =>
      self == old self and succeeds == (current.origin is :back(named, _) and named == turn)
    some(current) if number == current.number and edition > current.edition =>
      succeeds == (turn <= current.turns.size)
    else => fails
  }

  // Whatever the answer, no plate that's needed from this turn on is left for the taking.
  claim if (old self).round_at(name) is some(current)
      and number == current.number
      and edition > current.edition
      and turn <= current.turns.size {
    every plates in @stock {
      every turns in turn..=current.turns.size {
        needed = current.stack_after(turns).count(plate => plate == plates.weight)
        left = plates.count / 2 - (old self).held_by_others(name, plates.weight)
        @held_by(name, plates.weight) >= min(needed, left)
      }
    }
  }

  // It takes no plate that those turns don't need.
  claim if succeeds {
    every plates in @stock {
      @held_by(name, plates.weight) <= result.pairs_needed(turn, plates.weight)
    }
  }

  // Every turn stays as it was. This one becomes the furthest loaded if there are plates for it and
  // the later ones, and otherwise the round is short.
  claim if succeeds and (old self).round_at(name) is some(current) and edition > current.edition {
    result.bar == current.bar
      and result.start == current.start
      and result.lifters == current.lifters
      and result.turns == current.turns
      and if (old self).can_load_from(name, current, turn) {
        result.loaded == turn and result.origin is :back(_, none) and not result.is_short()
      } else {
        result.loaded == current.loaded and result.is_short()
      }
  }

  at = @find(name)
  current = @stations[at].current_round(number, now)
  if edition < current.edition { fail :edition(current.edition) }
  if edition == current.edition {
    if not current.came_from_back(turn) { fail :changed }
    return current
  }

  if turn > current.turns.size { fail :turns }

  free = @free_for(at)
  round = match first_missing_plate(current, turn, free) {
    none => current.stepped_back(edition, turn)
    some(plate) => current.left_short(edition, turn, plate, free)
  }

  @hold(at, round, free)
  round
}

// Whatever a back for one of a round's turns was told, a copy changes nothing at any later point in
// that round. The rule for saving never lets a round's edition go down, so `later` can be any.
pub proof fn late_back_changes_nothing(
  first: Floor,
  later: Floor,
  name: Name,
  edition: Edition,
  turn: TurnNumber,
  now: Moment,
) {
  claim if first.round_at(name) is some(asked)
      and turn <= asked.turns.size
      and first.after_back(name, asked.number, edition, turn, now).round_at(name) is some(answered)
      and later.round_at(name) is some(reached)
      and reached.number == asked.number
      and reached.edition >= answered.edition {
    every late: Moment {
      later.after_back(name, asked.number, edition, turn, late) == later
    }
  }
}

spec fn Floor.after_back(
  self,
  name: Name,
  number: RoundNumber,
  edition: Edition,
  turn: TurnNumber,
  now: Moment,
) -> Floor {
  var floor = self
  _ = floor.step_back(name, number, edition, turn, now) catch _ {}
  floor
}

spec fn Floor.can_load_from(self, name: Name, round: Round, turn: Size) -> Bool {
  every turns in turn..=round.turns.size { @can_load(name, round.stack_after(turns)) }
}

// The innermost plate that there are too few of, in the earliest turn that would be taken back.
fn first_missing_plate(round: Round, turn: Size, free: [Pairs]) -> Weight? {
  claim (result is none)
    == every turns in turn..round.loaded { loadings.can_supply(free, round.stack_after(turns)) }

  for taken_back in turn..round.loaded {
    if missing_plate(round.stack_after(taken_back), free) is some(plate) { return plate }
  }

  none
}

fn missing_plate(stack: Stack, free: [Pairs]) -> Weight? {
  claim (result is none) == loadings.can_supply(free, stack)

  for plate in stack {
    needed = stacks.count(stack, plate)
    if not free.any(pairs => pairs.weight == plate and needed <= pairs.count) { return plate }
  }

  none
}

// Frees a station's plates, once its bar has been stripped after round `number`. That may be a
// round whose request is still on its way, and will then be refused.
pub fn Floor.clear(edit self, name: Name, number: RoundNumber, now: Moment) fails Refusal {
  claim never panics
  claim if fails { self == old self } else { @round_at(name) is none }
  claim @only_changes(old self, name)

  // A late clear never ends a later round, and one for the current round always works.
  claim if (old self).round_at(name) is some(current) { succeeds == (number >= current.number) }

  // For two minutes, a repeat works, and a clear for an earlier round fails.
  claim if (old self).just_cleared(name, now) is some(last) { succeeds == (number >= last) }

  // A clear for a new round works too.
  claim if (old self).station_named(name) is some(asking) and asking.is_new_round(number, now) {
    succeeds
  }

  // Each clear that works starts the two minutes, even a repeat. The station keeps its bar.
  claim if succeeds and (old self).station_named(name) is some(asking) {
    @station_named(name) == Station { ..asking, activity: :cleared(number, now) }
  }

  at = @find(name)
  station = @stations[at]
  if station.latest_round(now) is some(latest) and number < latest { fail :stale(latest) }
  @stations[at] = Station { ..station, activity: :cleared(number, now) }
}

// Why a gym's file can't be taken up yet.
pub type Misfit = station_in_use(Name) | plates_in_use(Weight)

// Whether these are the gym's plates and stations, in the order of its file.
spec fn Floor.is_fitted_with(self, equipment: Gym) -> Bool {
  @stock == equipment.plates
    and @stations.size == equipment.stations.size
    and every at, listed in equipment.stations {
      @stations[at].name == listed.name and @stations[at].bar == listed.bar
    }
}

// Takes up the gym's plates and stations, and keeps the rounds that are under way.
pub fn Floor.refit(edit self, equipment: Gym) fails Misfit {
  claim never panics
  claim if fails { self == old self } else { @is_fitted_with(equipment) }

  // A station that's on a round keeps it, and its bar.
  claim every station in old @stations {
    if station.activity is :lifting(_) { @stations.has(station) }
  }

  // No round is made up, no clear is forgotten, and a new station is idle.
  claim every station in @stations {
    station.activity == ((old self).station_named(station.name)?.activity else :idle)
  }

  // A restart with the same file always works, and changes nothing.
  claim if (old self).is_fitted_with(equipment) { succeeds and self == old self }

  for station in @stations {
    is_kept = equipment.stations.has(gym.Station { name: station.name, bar: station.bar })
    if station.activity is :lifting(_) and not is_kept { fail :station_in_use(station.name) }
  }

  stations: Stations = equipment.stations.map(listed => {
    activity = @stations.first_where(station => station.name == listed.name)?.activity else :idle
    Station { name: listed.name, bar: listed.bar, activity }
  })

  for plates in equipment.plates {
    if 2 * pairs_held(stations, plates.weight) > plates.count { fail :plates_in_use(plates.weight) }
  }

  if stations.first_where(station => not station.uses_only(equipment.plates)) is some(station) {
    fail :station_in_use(station.name)
  }

  self = Floor { stock: equipment.plates, stations }
}
