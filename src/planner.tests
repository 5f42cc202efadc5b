import random

fn supply(counts: [(Weight, Size)]) -> List<Pairs> {
  counts.map(((weight, count)) => Pairs { weight, count })
}

const plenty = supply([(20, 3), (15, 2), (10, 3), (5, 3), (2.5, 2), (1.25, 2)])

fn turn(lifter: Size, stack: Stack) -> Turn { Turn { lifter, stack } }

test "lifters go from light to heavy on an empty bar, and from heavy to light on a loaded one" {
  expect plan(20, [], plenty, [100, 60, 110])
    == [turn(1, [20]), turn(0, [20, 20]), turn(2, [20, 20, 5])]
  expect plan(20, [20, 20, 5], plenty, [100, 60, 110])
    == [turn(2, [20, 20, 5]), turn(0, [20, 20]), turn(1, [20])]
}

test "a heavy plate goes outside a light one if that saves a change" {
  expect plan(20, [], plenty, [65, 25]) == [turn(1, [2.5]), turn(0, [2.5, 20])]
}

test "lifters with the same weight go together, in the order that they were sent" {
  expect plan(20, [], plenty, [60, 20, 60]) == [turn(1, []), turn(0, [20]), turn(2, [20])]
}

test "a target that can't be made gets the nearest weight below it" {
  expect plan(20, [], plenty, [62.49]) == [turn(0, [20])]
  expect plan(20, [], supply([(20, 1), (5, 0)]), [200, 59]) == [turn(1, []), turn(0, [20])]
}

test "small plates aren't piled on, but a bar that's already right is left alone" {
  free = supply([(20, 1), (10, 2), (5, 4)])
  expect plan(20, [10], free, [60]) == [turn(0, [10, 10])]
  expect plan(20, [10, 5], free, [60]) == [turn(0, [10, 10])]
  expect plan(20, [5, 5, 5], free, [60]) == [turn(0, [20])]
  expect plan(20, [5, 5, 5, 5], free, [60]) == [turn(0, [5, 5, 5, 5])]
}

// ## A slow model

// Returns the fewest moves that take the bar through all of `end_weights`, by trying every way to
// add or remove one plate at a time. A lifter accepts a stack that `is_allowed`.
fn fewest_moves(
  start: [Weight],
  free: [Pairs],
  end_weights: [Int],
  is_allowed: fn([Weight]) -> Bool,
) -> Int {
  var seen = Set<(List<Weight>, List<Int>)>(), moves = 0
  var reached: List<(List<Weight>, List<Int>)> = [(copy start, copy end_weights)]
  loop {
    var next = List<(List<Weight>, List<Int>)>()
    for (stack, waiting) in reached {
      end_weight = units_of(stack)
      left = waiting.filter(other => other != end_weight or not is_allowed(stack))
      heaviest = left.max() else return moves
      if not seen.add((stack, left)) { continue }
      if not stack.is_empty() { next.push((stack[..stack.size - 1], left)) }
      for pairs in free {
        has_spare = stack.count(plate => plate == pairs.weight) < pairs.count
        if has_spare and end_weight + pairs.weight.units <= heaviest {
          next.push((stack + [pairs.weight], left))
        }
      }
    }

    reached = next
    moves += 1
  }
}

fn units_of(stack: [Weight]) -> Int { stack.sum(plate => plate.units) }

// Returns each end weight that `free` can make, with the fewest plates that do so.
fn smallest_sizes(free: [Pairs]) -> Map<Int, Int> {
  var sizes = Map.of_pairs([(0, 0)])
  for pairs in free {
    for _ in 0..pairs.count {
      for end_weight, plates in copy sizes {
        more = end_weight + pairs.weight.units
        sizes[more] = min(plates + 1, sizes.get(more) else plates + 1)
      }
    }
  }

  sizes
}

// Returns each end weight that `free` can make and a bar has room for.
fn possible_end_weights(free: [Pairs]) -> List<Int> {
  smallest_sizes(free)
    .filter_map((end_weight, plates) => if plates <= 24 { end_weight } else { none })
}

// Draws a bar that has up to `most` of the free plates on it.
fn draw_start(edit rng: random.Rng, free: [Pairs], most: Size) -> Stack {
  var shuffled = free.flat_map(pairs => List.filled(pairs.count, pairs.weight))
  rng.shuffle(edit shuffled)
  shuffled.first_items(rng.below(most + 1))
}

// Plans a round, and checks all but its number of moves against the model.
fn checked_plan(bar: Weight, start: Stack, free: [Pairs], targets: [Weight]) -> List<Turn> {
  turns = plan(bar, start, free, targets)
  expect turns.map(planned => planned.lifter).sorted() == List.filled_by(targets.size, i => i)
  possible = possible_end_weights(free)
  for planned in turns {
    target = targets[planned.lifter]
    expect units_of(planned.stack)
      == possible.filter(end_weight => bar.units + 2 * end_weight <= target.units).max()
    expect free.all(pairs => planned.stack.count(plate => plate == pairs.weight) <= pairs.count)
    expect planned.stack.all(plate => free.any(pairs => pairs.weight == plate))
  }

  turns
}

// Plans a random round in a small gym, and returns how many moves it wasted.
fn wasted_moves(edit rng: random.Rng, lifters: Size) -> Int {
  free = plenty.map(pairs => Pairs { ..pairs, count: rng.below(pairs.count + 1) })
  start = draw_start(edit rng, free, 4)
  targets = List.filled_by(lifters, _ => Weight.units(2000 + 125 * rng.below(64)))

  turns = checked_plan(20, start, free, targets)
  var moves = 0, on_bar = copy start
  for planned in turns {
    change = stacks.change(on_bar, planned.stack)
    moves += change.remove.size + change.add.size
    on_bar = planned.stack
  }

  sizes = smallest_sizes(free)
  moves - fewest_moves(start, free, turns.map(planned => units_of(planned.stack)), stack => {
    is_tidy = sizes.get(units_of(stack)) is some(smallest) and stack.size <= smallest + 1
    is_tidy or start.first_items(stack.size).sorted() == stack.sorted()
  })
}

test "a plan nearly always has the fewest moves, and is never far off" {
  set_time_limit(120s)
  lifters = each(1..=max_lifters)
  var rng = random.new(1)
  wasted = List.filled_by(100, _ => wasted_moves(edit rng, lifters))
  expect wasted.all(moves => 0 <= moves <= 3)
  expect wasted.count(moves => moves == 0) >= 95
}

// ## At the limits

type PlateUnits = Int where 1 <= it <= 40
type PairCount = Int where 0 <= it <= 26

// Plans and checks a random round, from a bar that may be full.
fn check_round(edit rng: random.Rng, free: [Pairs], lifters: Size) -> List<Turn> {
  start = draw_start(edit rng, free, 24)

  // A target may be an odd number of hundredths over the bar, or more than any stack can make.
  heaviest = possible_end_weights(free).max() else panic("0 is an end weight")
  targets = List.filled_by(lifters, _ => Weight.units(707 + rng.below(2 * heaviest + 50)))
  checked_plan(7.07, start, free, targets)
}

test "any gym's lifters get the nearest weights" (kinds: List<(PlateUnits, PairCount)>, seed: u8) {
  set_time_limit(120s)
  counts = Map.of_pairs(kinds.map(((units, count)) => (Int(units), Int(count))))
  free = counts.map((units, count) => Pairs { weight: Weight.units(units), count })
  var rng = random.new(Int(seed))
  _ = check_round(edit rng, free.first_items(16), 1 + rng.below(max_lifters))
}

test "so do they with 16 kinds of plate, full bars and more loadings than are offered" {
  set_time_limit(120s)
  var rng = random.new(1), turns = List<Turn>()
  pairs_of_each = each(2, 25)
  free = List.filled_by(16, kind => Pairs { weight: Weight.units(40 - kind), count: pairs_of_each })
  for lifters in 1..=max_lifters { turns.append(check_round(edit rng, free, lifters)) }

  loader = Loader(free, 24 * 40)
  expect turns.any(planned => planned.stack.size == 24)
  expect turns.any(planned => loader.loadings(units_of(planned.stack)).size == 256)
}
