// One station's plan for one round. The planner only proposes a plan. Whatever a display is told
// comes from a Round, and this is the only module that can make one.
import server/store
import ./gym { Name }
import ./loadings { Pairs }
import ./planner { Turn }
import ./stacks { Change, Stack }
import ./weights { Amount, Weight }

pub type RoundNumber = u32

// A round's first plan is edition 0.
pub type Edition = u32

// Turns count from 1 in lifting order, and 0 is the round's start.
pub type TurnNumber = u32

pub data Lifter { name: Name, target: Weight }

pub type Lifters = List<Lifter> where 1 <= it.size <= planner.max_lifters

pub type Round {
  pub readonly number: RoundNumber,
  pub readonly bar: Weight,
  pub readonly start: Stack,  // what the round before left on the bar
  pub readonly lifters: Lifters,
  pub readonly turns: List<Turn>,
  pub readonly edition: Edition = 0,
  pub readonly loaded: Size = 0,  // the furthest turn that the station has said is on its bar
}
  claim @loaded <= @turns.size

  // Each lifter has exactly one turn.
  claim @turns.size == @lifters.size
  claim every lifter in 0..@lifters.size { @turns.count(turn => turn.lifter == lifter) == 1 }

  // Nobody is given more than their target.
  claim every turn in @turns {
    turn.lifter < @lifters.size
      and stacks.loaded_weight(@bar, turn.stack) <= @lifters[turn.lifter].target
  }

pub Round is store.Row

// `free` is the plates that the station may use, including those in `start`.
pub fn Round.plan(
  number: RoundNumber,
  bar: Weight,
  start: Stack,
  lifters: Lifters,
  free: [Pairs],
) -> Round {
  proved require free.size <= gym.max_plate_kinds and loadings.lists_each_once(free)
  proved require loadings.can_supply(free, start) and lifters.all(lifter => lifter.target >= bar)

  claim never panics except ["deep recursion"]
  claim result.number == number and result.bar == bar
  claim result.start == start and result.lifters == lifters
  claim result.edition == 0 and result.loaded == 0
  claim every turn in result.turns {
    planner.is_nearest(bar, free, lifters[turn.lifter].target, turn.stack)
  }

  turns = planner.plan(bar, start, free, lifters.map(lifter => lifter.target))
  prove every turn in turns {
    turn.lifter < lifters.size
      and stacks.loaded_weight(bar, turn.stack) <= lifters[turn.lifter].target
  } by {
    prove planner.is_nearest(bar, free, lifters[turn.lifter].target, turn.stack)
  }

  prove is_fair(bar, lifters, turns)
  if not is_fair(bar, lifters, turns) { panic("the planner's turns don't suit the lifters") }
  Round { number, bar, start, lifters, turns }
}

fn is_fair(bar: Weight, lifters: [Lifter], turns: [Turn]) -> Bool {
  turns.size == lifters.size
    and (every lifter in 0..lifters.size { turns.count(turn => turn.lifter == lifter) == 1 })
    and turns.all(turn => {
      turn.lifter < lifters.size
        and stacks.loaded_weight(bar, turn.stack) <= lifters[turn.lifter].target
    })
}

// The round once this turn has been on the bar. News of an earlier turn is late, and is ignored.
pub fn Round.with_loaded(self, turn: Size) -> Round {
  require turn <= @turns.size

  Round { ..self, loaded: max(@loaded, turn) }
}

// Whether two rounds differ only in how far they've been loaded.
pub fn Round.is_same_plan(self, other: Round) -> Bool {
  Round { ..self, loaded: 0 } == Round { ..other, loaded: 0 }
}

// Whether this is the same round as `earlier`, with none of its progress undone.
pub fn Round.continues(self, earlier: Round) -> Bool {
  @is_same_plan(earlier) and @loaded >= earlier.loaded
}

// What's on the bar once this many turns have been loaded.
pub fn Round.stack_after(self, turns: Size) -> Stack {
  require turns <= @turns.size

  claim if turns == 0 { result == @start }
  claim every at, turn in @turns {
    if at + 1 == turns { result == turn.stack }
  }

  if turns == 0 { @start } else { @turns[turns - 1].stack }
}

// All that a display is told about one turn.
pub data Instruction {
  lifter: Lifter,
  weight: Amount,
  is_substitute: Bool,
  change: Change,
  stack: Stack,
}

pub fn Round.instruction(self, turn: Size) -> Instruction {
  require turn < @turns.size

  claim result.lifter == @lifters[@turns[turn].lifter] and result.stack == @turns[turn].stack

  // The stated weight is that of the bar and two of each plate.
  claim result.weight.units == @bar.units + 2 * result.stack.sum(plate => plate.units)

  // A substitute is lighter than the target, and anything else is exactly the target.
  claim if result.is_substitute {
    result.weight < result.lifter.target
  } else {
    result.weight == result.lifter.target
  }

  // The change can be made to the bar as the turn before left it, and is the smallest that can.
  claim result.change.leads(@stack_after(turn), result.stack)
  claim result.change == stacks.change(@stack_after(turn), result.stack)

  Turn { lifter: position, stack } = @turns[turn]
  lifter = @lifters[position]
  weight = stacks.loaded_weight(@bar, stack)
  change = stacks.change(@stack_after(turn), stack)
  Instruction { lifter, weight, is_substitute: weight != lifter.target, change, stack }
}

// How many pairs of one weight the round still needs. The turns can share plates, since only one of
// them is on the bar at a time. Plates that only come off count until a later turn is loaded.
pub fn Round.pairs_needed(self, weight: Weight) -> Size {
  claim result <= stacks.max_plates
  claim every turns in @loaded..=@turns.size { stacks.count(@stack_after(turns), weight) <= result }
  claim any turns in @loaded..=@turns.size { stacks.count(@stack_after(turns), weight) == result }

  var most = stacks.count(@stack_after(@loaded), weight)
  for turn in @turns[@loaded..] { most = max(most, stacks.count(turn.stack, weight)) }

  most
}
