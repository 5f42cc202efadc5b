// Why the search always finds a route, and why that route's stacks have the right plates.
part of planner

spec fn is_supply(supply: [Pairs]) -> Bool {
  supply.size <= max_plate_kinds and lists_each_once(supply)
}

spec fn is_within(part: Loading, whole: Loading) -> Bool {
  every kind in 0..max_plate_kinds { part[kind] <= whole[kind] }
}

spec fn are_nested(layers: [Loading]) -> Bool {
  layers.size > 0 and every at, layer in layers {
    every inner in 0..at { is_within(layers[inner], layer) }
  }
}

spec fn Route.on_bar(self) -> Loading { @layers[@layers.size - 1] }

// ## The search

spec fn has_stop(subset: Int, stop: Int) -> Bool {
  0 <= stop < max_lifters and (subset & (1 << stop)) != 0
}

// Whether the route's last turn can leave `kept` plates in place from the route `before`, without
// reordering that one's layers.
spec fn Route.continues(self, before: Route, kept: Int) -> Bool {
  any staying in @layers {
    plate_count(staying) == kept
      and is_within(staying, before.on_bar())
      and every layer in before.layers { @layers.has(layer) or is_within(staying, layer) }
  }
}

// Whether a route for `subset` is the starting one, or else adds one of its stops to another route.
spec fn Route.is_linked(self, routes: [List<Route>], subset: Int) -> Bool {
  link = @last else return subset == 0
  if not has_stop(subset, link.stop) { return false }
  rest = subset - (1 << link.stop)
  0 <= rest < routes.size
    and link.previous < routes[rest].size
    and @continues(routes[rest][link.previous], link.kept)
}

spec fn are_linked(routes: [List<Route>]) -> Bool {
  every subset, found in routes {
    found.size > 0 and every route in found { route.is_linked(routes, subset) }
  }
}

spec fn Route.ends_with_one_of(self, choices_by_stop: [List<Loading>]) -> Bool {
  link = @last else return true
  link.stop < choices_by_stop.size and choices_by_stop[link.stop].has(@on_bar())
}

// These bounds are loose, and only show that a cost can't overflow. No Loading has more plates than
// this, since it has a u8 for each kind.
const most_plates = 255 * max_plate_kinds

// At worst, a turn takes all of one loading off, and puts all of another on.
const most_moves = 2 * most_plates

// Whether a route of at most `turns` turns could have this cost. A subset's number will do for
// `turns`, since it's never less than the count of its stops.
spec fn Cost.is_small(self, turns: Int) -> Bool {
  0 <= @left_on <= most_plates and -most_moves * turns <= @moved <= most_moves * turns
}

spec fn Route.is_sound(
  self,
  routes: [List<Route>],
  subset: Int,
  choices_by_stop: [List<Loading>],
) -> Bool {
  @is_linked(routes, subset) and @ends_with_one_of(choices_by_stop) and @cost.is_small(subset)
}

spec fn Route.makes_one_of(self, supply: [Pairs], end_weights: [Size]) -> Bool {
  link = @last else return true
  link.stop < end_weights.size and makes(supply, @on_bar(), end_weights[link.stop])
}

proof fn without_stop(subset: Int, stop: Int) {
  require 0 <= subset < 1 << max_lifters and has_stop(subset, stop)

  claim every other in 0..max_lifters {
    has_stop(subset - (1 << stop), other) == (other != stop and has_stop(subset, other))
  }
}

// ## From layers to stacks

// How many plates of one kind a stack has.
spec fn tally(supply: [Pairs], stack: [Weight], kind: Int) -> Int {
  if 0 <= kind < supply.size { stack.count(plate => plate == supply[kind].weight) } else { 0 }
}

spec fn has_kinds(supply: [Pairs], stack: [Weight]) -> Bool {
  every plate in stack { supply.any(pairs => pairs.weight == plate) }
}

spec fn is_part_of(supply: [Pairs], stack: [Weight], layer: Loading) -> Bool {
  has_kinds(supply, stack)
    and every kind in 0..max_plate_kinds { tally(supply, stack, kind) <= layer[kind] }
}

spec fn includes(supply: [Pairs], stack: [Weight], layer: Loading) -> Bool {
  every kind in 0..max_plate_kinds { tally(supply, stack, kind) >= layer[kind] }
}

spec fn innermost(stack: [Weight], plates: Int) -> [Weight] {
  stack[..min(max(plates, 0), stack.size)]
}

// Whether plates can be added to a stack so that it has just these layers, from the inside out.
spec fn can_grow_into(supply: [Pairs], stack: [Weight], layers: [Loading]) -> Bool {
  layers.size > 0 and is_part_of(supply, stack, layers[layers.size - 1]) and every layer in layers {
    is_part_of(supply, innermost(stack, plate_count(layer)), layer)
  }
}

// A stack's size and end weight can be added up by kind.
proof fn add_up_by_kind(supply: [Pairs], stack: [Weight]) {
  require is_supply(supply) and has_kinds(supply, stack)
  decreases stack.size

  claim stack.size == range_list(0, max_plate_kinds).sum(kind => tally(supply, stack, kind))
  claim end_weight_of(stack) == range_list(0, supply.size)
    .sum(kind => tally(supply, stack, kind) * supply[kind].weight.units)

  outer = stack.last() else return
  rest = stack[..stack.size - 1]
  add_up_by_kind(supply, rest)
  at = supply.find_where(pairs => pairs.weight == outer) else return
  prove every kind in 0..max_plate_kinds {
    tally(supply, stack, kind) == tally(supply, rest, kind) + Int(kind == at)
  }

  sum_differs_at(
    range_list(0, supply.size),
    at,
    kind => tally(supply, stack, kind) * supply[kind].weight.units,
    kind => tally(supply, rest, kind) * supply[kind].weight.units,
  )
}

// A stack that's part of a layer, and has as many plates, has all of that layer.
proof fn compare_sizes(supply: [Pairs], stack: [Weight], layer: Loading) {
  require is_supply(supply) and has_kinds(supply, stack)

  claim if includes(supply, stack, layer) { stack.size >= plate_count(layer) }
  claim if is_part_of(supply, stack, layer) {
    stack.size <= plate_count(layer)
      and (stack.size < plate_count(layer) or includes(supply, stack, layer))
  }

  add_up_by_kind(supply, stack)
}

proof fn has_its_weight(supply: [Pairs], stack: [Weight], loading: Loading) {
  require is_supply(supply) and can_use(supply, loading)
  require is_part_of(supply, stack, loading) and includes(supply, stack, loading)

  claim end_weight_of(stack) == weight_made(supply, loading) and can_supply(supply, stack)

  add_up_by_kind(supply, stack)
}

// A plate that's missing from the first unfinished layer can go on next.
proof fn can_add(supply: [Pairs], stack: [Weight], layers: [Loading], at: Int, kind: Int) {
  require is_supply(supply) and are_nested(layers) and can_grow_into(supply, stack, layers)
  require 0 <= at < layers.size and every done in 0..at { includes(supply, stack, layers[done]) }
  require 0 <= kind < supply.size and tally(supply, stack, kind) < layers[at][kind]

  spec longer = stack + [supply[kind].weight]
  claim can_grow_into(supply, longer, layers)
  claim every other in 0..max_plate_kinds {
    tally(supply, longer, other) == tally(supply, stack, other) + Int(other == kind)
  }

  compare_sizes(supply, innermost(stack, plate_count(layers[at])), layers[at])
  prove every later in at..layers.size { is_part_of(supply, longer, layers[later]) }
  prove every other, layer in layers {
    is_part_of(supply, innermost(longer, plate_count(layer)), layer)
  } by {
    compare_sizes(supply, stack, layer)
    if other < at {
      prove innermost(longer, plate_count(layer)) == innermost(stack, plate_count(layer))
    }
  }
}

// The plates that a turn keeps are in an order that suits the turn before.
proof fn leaves_a_start(supply: [Pairs], stack: [Weight], route: Route, before: Route, kept: Int) {
  require is_supply(supply) and route.continues(before, kept)
  require can_grow_into(supply, stack, route.layers) and includes(supply, stack, route.on_bar())

  claim 0 <= kept <= stack.size and can_grow_into(supply, stack[..kept], before.layers)

  prove every staying in route.layers {
    if plate_count(staying) == kept
        and is_within(staying, before.on_bar())
        and every layer in before.layers { route.layers.has(layer) or is_within(staying, layer) } {
      0 <= kept <= stack.size and can_grow_into(supply, stack[..kept], before.layers)
    }
  } by {
    compare_sizes(supply, stack, staying)
    prove is_part_of(supply, stack[..kept], staying)
  }
}

// ## From stacks to turns

// No end weight is listed twice, so a stack for each stop is one for each end weight.
proof fn one_stack_for(planned: [(Size, Stack)], end_weights: [Size], wanted: Size) {
  require end_weights.has(wanted)
  require every stop, end_weight in end_weights {
    planned.count(it => it.0 == stop) == 1
      and every earlier in 0..stop { end_weights[earlier] < end_weight }
  }

  claim planned.count(it => end_weights.get(it.0) == wanted) == 1
}

proof fn one_turn_each(turns: [Turn], lifters: Int) {
  require lifters >= 0
  require every lifter in 0..lifters { turns.count(turn => turn.lifter == lifter) == 1 }
  decreases lifters

  claim turns.count(turn => turn.lifter < lifters) == lifters

  if lifters > 0 { one_turn_each(turns, lifters - 1) }
}
