// The plates on a bar, and how to get from one stack of them to another.
import ./weights { Amount, Weight }

// This is more than a real bar has room for.
pub const max_plates = 24

// The plates at each end of a bar, from the inside out. One list stands for both ends, so there's
// no way to describe a bar whose ends differ, and each item is a pair of plates.
pub type Stack = List<Weight> where it.size <= max_plates

pub fn loaded_weight(bar: Weight, stack: Stack) -> Amount {
  claim result.units == bar.units + 2 * stack.sum(plate => plate.units)

  bar + Amount.units(stack.sum(plate => plate.units)) * 2
}

// The weight of the plates at one end, in hundredths.
pub spec fn end_weight_of(stack: [Weight]) -> Int { stack.sum(plate => plate.units) }

pub fn count(stack: Stack, weight: Weight) -> Size {
  // The claims about what a station holds are written with this function, so it has its own.
  claim result == stack.count_of(weight)

  stack.count(plate => plate == weight)
}

// What to do at each end of the bar. Both lists are in the order that the plates are handled.
pub data Change { remove: List<Weight>, add: List<Weight> }

// Whether each plate is the outermost when it's removed, and the change ends with `after`.
pub spec fn Change.leads(self, before: [Weight], after: [Weight]) -> Bool {
  @remove.size <= before.size
    and (every i, plate in @remove { plate == before[before.size - 1 - i] })
    and before[..before.size - @remove.size] + @add == after
}

pub fn change(before: Stack, after: Stack) -> Change {
  claim result.leads(before, after)

  // No plate comes off if it, and all that are inside it, could have stayed.
  claim every kept in 0..=min(before.size, after.size) {
    if before[..kept] == after[..kept] { result.remove.size <= before.size - kept }
  }

  var kept = 0
  while kept < before.size and kept < after.size and before[kept] == after[kept] { kept += 1 }

  Change { remove: before[kept..].reversed(), add: after[kept..] }
}

expect loaded_weight(20, []) == 20 and loaded_weight(15, [20, 1.25]) == 57.5

test "an inner plate waits for the outer ones, even if they have to go back on" {
  expect change([20, 10, 5], [20, 15, 5]) == Change { remove: [5, 10], add: [15, 5] }
  expect change([20], [20, 5]) == Change { remove: [], add: [5] }
  expect change([20, 5], [20, 5]) == Change { remove: [], add: [] }
  expect change([20, 5], []) == Change { remove: [5, 20], add: [] }
}
