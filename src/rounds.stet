// One station's plan for one round. The planner only proposes a plan. Whatever a display is told
// comes from a Round, and this is the only module that can make one.
part saved_rounds, proofs/rounds

import server/store
import ./gym { Name }
import ./loadings { Pairs }
import ./planner { Turn }
import ./stacks { Change, Stack }
import ./weights { Amount, Weight }

pub type RoundNumber = u32

// A round's first plan is edition 0.
pub type Edition = u32

// Turns count from 1 in lifting order, and 0 is the round's start.
pub type TurnNumber = u32

pub data Lifter { name: Name, target: Weight }

pub type Lifters = List<Lifter> where 1 <= it.size <= planner.max_lifters

// The request that made an edition. It's kept as long as the edition is, so that a repeat can be
// recognized and given the same answer.
pub type Origin =
  | plan

  // The lifters of the `kept` turns come first in the round's `lifters`, and then those that the
  // amend listed, as they were sent.
  | amend(kept: Size)

  // If the back was answered `short`, `missing` is the plate that the reply named.
  | back(turn: Size, missing: Weight?)

// The turn that the request said was on the bar.
pub fn Origin.turn(self) -> Size {
  match self {
    :plan => 0
    :amend(turn) | :back(turn, _) => turn
  }
}

// A round has a shortage from when a back can't have all of its plates until the station moves on.
// `free` is what no other station held when that back came.
pub data Shortage { free: List<Pairs> }

pub type Round {
  pub readonly number: RoundNumber,
  pub readonly bar: Weight,
  pub readonly start: Stack,  // what the round before left on the bar
  pub readonly lifters: Lifters,
  pub readonly turns: List<Turn>,
  pub readonly edition: Edition = 0,
  pub readonly origin: Origin = :plan,

  // These two say how far the station has got, and are all that can change within an edition.
  pub readonly loaded: Size = 0,  // the furthest turn that the station has said is on its bar
  pub readonly shortage: Shortage? = none,
}
  claim @origin.turn() <= @loaded <= @turns.size
  claim (@origin is :plan) == (@edition == 0)
  claim @shortage is none or @origin is :back(_, some(_))

  // Each lifter has exactly one turn.
  claim @turns.size == @lifters.size
  claim every lifter in 0..@lifters.size { @turns.count(turn => turn.lifter == lifter) == 1 }

  // Nobody is given more than their target.
  claim every turn in @turns {
    turn.lifter < @lifters.size
      and stacks.loaded_weight(@bar, turn.stack) <= @lifters[turn.lifter].target
  }

// `free` is the plates that the station may use, including those in `start`.
pub fn Round.plan(
  number: RoundNumber,
  bar: Weight,
  start: Stack,
  lifters: Lifters,
  free: [Pairs],
) -> Round {
  proved require free.size <= gym.max_plate_kinds and loadings.lists_each_once(free)
  proved require loadings.can_supply(free, start) and lifters.all(lifter => lifter.target >= bar)

  claim never panics except ["deep recursion"]
  claim result.number == number and result.bar == bar
  claim result.start == start and result.lifters == lifters
  claim result.origin is :plan and result.loaded == 0
  claim every turn in result.turns {
    planner.is_nearest(bar, free, lifters[turn.lifter].target, turn.stack)
  }

  Round { number, bar, start, lifters, turns: plan_turns(bar, start, lifters, free) }
}

// The round with its first `kept` turns loaded, and turns for `listed` in place of the rest.
// `free` is the plates that the station may use, including those on its bar.
pub fn Round.amended(self, edition: Edition, kept: Size, listed: [Lifter], free: [Pairs]) -> Round {
  proved require edition > 0
  proved require kept <= @turns.size and 1 <= kept + listed.size <= planner.max_lifters
  proved require free.size <= gym.max_plate_kinds and loadings.lists_each_once(free)
  proved require loadings.can_supply(free, @stack_after(kept))
  proved require listed.all(lifter => lifter.target >= @bar)

  claim never panics except ["deep recursion"]
  claim result.edition == edition and result.origin == :amend(kept) and result.loaded == kept
  claim result.begins_as(self, kept) and result.lifters[kept..] == listed
  claim every turn in result.turns[kept..] {
    turn.lifter >= kept
      and planner.is_nearest(@bar, free, result.lifters[turn.lifter].target, turn.stack)
  }

  kept_lifters = List.filled_by(kept, at => @lifter_at(at))
  kept_turns = List.filled_by(kept, at => Turn { lifter: at, stack: @turns[at].stack })
  planned = plan_turns(@bar, @stack_after(kept), listed, free)
  new_turns = planned.map(turn => Turn { ..turn, lifter: kept + turn.lifter })
  proof join_turns(kept_turns, planned, new_turns)
  Round {
    ..self,
    lifters: kept_lifters + listed,
    turns: kept_turns + new_turns,
    edition,
    origin: :amend(kept),
    loaded: kept,
    shortage: none,
  }
}

fn plan_turns(bar: Weight, start: Stack, lifters: [Lifter], free: [Pairs]) -> List<Turn> {
  proved require free.size <= gym.max_plate_kinds and loadings.lists_each_once(free)
  proved require loadings.can_supply(free, start) and lifters.all(lifter => lifter.target >= bar)
  proved require lifters.size <= planner.max_lifters

  claim never panics except ["deep recursion"]
  claim is_fair(bar, lifters, result)
  claim every turn in result {
    planner.is_nearest(bar, free, lifters[turn.lifter].target, turn.stack)
  }

  turns = planner.plan(bar, start, free, lifters.map(lifter => lifter.target))
  if not is_fair(bar, lifters, turns) { panic("the planner's turns don't suit the lifters") }
  turns
}

fn is_fair(bar: Weight, lifters: [Lifter], turns: [Turn]) -> Bool {
  turns.size == lifters.size
    and (every lifter in 0..lifters.size { turns.count(turn => turn.lifter == lifter) == 1 })
    and turns.all(turn => {
      turn.lifter < lifters.size
        and stacks.loaded_weight(bar, turn.stack) <= lifters[turn.lifter].target
    })
}

// The round once this turn has been on the bar, which ends a shortage. News of a turn before the
// furthest is late, and is ignored.
pub fn Round.with_loaded(self, turn: Size) -> Round {
  require turn <= @turns.size

  claim result.is_same_plan(self)
  claim every weight: Weight { result.pairs_held(weight) <= @pairs_held(weight) }

  if turn < @loaded { return self }
  Round { ..self, loaded: turn, shortage: none }
}

// The same turns as another edition, in which `turn` is the furthest loaded.
pub fn Round.stepped_back(self, edition: Edition, turn: Size) -> Round {
  require turn <= @turns.size
  proved require edition > 0

  Round { ..self, edition, origin: :back(turn, none), loaded: turn, shortage: none }
}

// The same turns and progress as another edition, after a back to `turn` that was short of `plate`.
pub fn Round.left_short(self, edition: Edition, turn: Size, plate: Weight, free: [Pairs]) -> Round {
  proved require edition > 0 and turn <= @loaded

  Round { ..self, edition, origin: :back(turn, plate), shortage: Shortage { free } }
}

pub fn Round.is_short(self) -> Bool { @shortage is not none }

// Whether the station reports its turns, and hasn't said that the last one is on the bar.
pub fn Round.is_unfinished(self) -> Bool {
  @is_short() or ((@loaded > 0 or @edition > 0) and @loaded < @turns.size)
}

// Whether two rounds are the same in all but how far the station has got.
pub fn Round.is_same_plan(self, other: Round) -> Bool {
  @number == other.number
    and @bar == other.bar
    and @start == other.start
    and @lifters == other.lifters
    and @turns == other.turns
    and @edition == other.edition
    and @origin == other.origin
}

// Whether two rounds have the same number, bar and start, and the same first `turns` turns.
pub fn Round.begins_as(self, other: Round, turns: Size) -> Bool {
  @number == other.number
    and @bar == other.bar
    and @start == other.start
    and turns <= min(@turns.size, other.turns.size)
    and every at in 0..turns {
      @lifter_at(at) == other.lifter_at(at) and @turns[at].stack == other.turns[at].stack
    }
}

// Whether this is the same round as `earlier`. Only a higher edition may have other turns, and only
// after those that were loaded. Only one that a back made may undo progress, and it keeps every
// turn.
pub fn Round.continues(self, earlier: Round) -> Bool {
  if @edition > earlier.edition and @origin is :back(_, _) {
    return @turns.size == earlier.turns.size and @begins_as(earlier, @turns.size)
  }

  is_amended = @edition > earlier.edition and @begins_as(earlier, earlier.loaded)
  @loaded >= earlier.loaded and (@is_same_plan(earlier) or is_amended)
}

// Whether this edition came from an amend with that turn and those lifters.
pub fn Round.came_from_amend(self, turn: Size, listed: [Lifter]) -> Bool {
  @origin is :amend(kept) and turn == kept and listed == @lifters[kept..]
}

// Whether this edition came from a back to that turn.
pub fn Round.came_from_back(self, turn: Size) -> Bool {
  @origin is :back(named, _) and turn == named
}

// Who lifts at this position in the lifting order, which counts from 0.
pub fn Round.lifter_at(self, at: Size) -> Lifter {
  require at < @turns.size

  claim result == @instruction(at).lifter

  @lifters[@turns[at].lifter]
}

// Whether someone has one of the first `turns` turns.
pub fn Round.has_lifted(self, name: Name, turns: Size) -> Bool {
  require turns <= @turns.size

  @turns[..turns].any(turn => @lifters[turn.lifter].name == name)
}

// What's on the bar once this many turns have been loaded.
pub fn Round.stack_after(self, turns: Size) -> Stack {
  require turns <= @turns.size

  claim if turns == 0 { result == @start }
  claim every at, turn in @turns {
    if at + 1 == turns { result == turn.stack }
  }

  if turns == 0 { @start } else { @turns[turns - 1].stack }
}

// All that a display is told about one turn.
pub data Instruction {
  lifter: Lifter,
  weight: Amount,
  is_substitute: Bool,
  change: Change,
  stack: Stack,
}

pub fn Round.instruction(self, turn: Size) -> Instruction {
  require turn < @turns.size

  claim result.lifter == @lifters[@turns[turn].lifter] and result.stack == @turns[turn].stack

  // The stated weight is that of the bar and two of each plate.
  claim result.weight.units == @bar.units + 2 * result.stack.sum(plate => plate.units)

  // A substitute is lighter than the target, and anything else is exactly the target.
  claim if result.is_substitute {
    result.weight < result.lifter.target
  } else {
    result.weight == result.lifter.target
  }

  // The change can be made to the bar as the turn before left it, and is the smallest that can.
  claim result.change.leads(@stack_after(turn), result.stack)
  claim result.change == stacks.change(@stack_after(turn), result.stack)

  Turn { lifter: position, stack } = @turns[turn]
  lifter = @lifters[position]
  weight = stacks.loaded_weight(@bar, stack)
  change = stacks.change(@stack_after(turn), stack)
  Instruction { lifter, weight, is_substitute: weight != lifter.target, change, stack }
}

// How many pairs of one weight the round needs from a turn on. The turns can share plates, since
// only one of them is on the bar at a time. Plates that only come off count until a later turn.
pub fn Round.pairs_needed(self, from: Size, weight: Weight) -> Size {
  require from <= @turns.size

  claim result <= stacks.max_plates
  claim every turns in from..=@turns.size { stacks.count(@stack_after(turns), weight) <= result }
  claim any turns in from..=@turns.size { stacks.count(@stack_after(turns), weight) == result }

  var most = stacks.count(@stack_after(from), weight)
  for turn in @turns[from..] { most = max(most, stacks.count(turn.stack, weight)) }

  most
}

// How many pairs of one weight no other station may have. A short round also holds those that it
// needs from its back's turn on, as far as they were free.
pub fn Round.pairs_held(self, weight: Weight) -> Size {
  claim result <= stacks.max_plates
  claim if not @is_short() { result == @pairs_needed(@loaded, weight) }

  to_come = @pairs_needed(@loaded, weight)
  shortage = @shortage else return to_come
  were_free = shortage.free.first_where(pairs => pairs.weight == weight)?.count else 0
  max(to_come, min(@pairs_needed(@origin.turn(), weight), were_free))
}
