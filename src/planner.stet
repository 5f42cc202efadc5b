// Chooses a lifting order and a stack for each turn, so that few plates are moved.
//
// A route has to stop once at each of the round's different end weights, and a `stop` is a position
// in the list of them. For each subset of the stops, the search keeps the cheapest routes that make
// just those, and extends them by one turn at a time. So its work is bounded, but it can miss the
// best plan.
part proofs/planner

import ./gym { max_plate_kinds }
import ./loadings {
  Loader, Loading, Pairs, can_supply, can_use, lists_each_once, makes, no_plates, plate_count,
  weight_made,
}
import ./stacks { Stack, end_weight_of }
import ./weights { Weight }

pub const max_lifters = 8

// The subsets share this many routes equally, so a small group is searched more thoroughly.
const max_routes = 4096

// `lifter` is a position in the round's list of lifters.
pub data Turn { lifter: Size, stack: Stack }

// Routes compare by the plates that they move, then by those that they keep from other stations,
// and then by those that they leave on the bar.
data Cost is Ordered { moved: Int, held: Int, left_on: Int }

// Some turns of a round. Plates that go on together aren't given an order until a later turn takes
// some of them off, so that those can be put on the outside.
type Route {
  cost: Cost,
  held: Loading,          // the most of each kind that has been on the bar
  layers: List<Loading>,  // the bar now, where each layer includes all that are inside it
  last: Link?,            // none before the first turn
}
  claim are_nested(@layers)

// A route's last turn is at `stop`. It leaves `kept` plates in place, from the route that's at
// `previous` among those without that stop.
data Link { stop: Size, previous: Size, kept: Size }

// Whether `free` can make this stack, and none that's heavier without going over the target.
pub spec fn is_nearest(bar: Weight, free: [Pairs], target: Weight, stack: Stack) -> Bool {
  can_supply(free, stack)
    and bar.units + 2 * end_weight_of(stack) <= target.units
    and every other: Stack {
      if can_supply(free, other) and bar.units + 2 * end_weight_of(other) <= target.units {
        end_weight_of(other) <= end_weight_of(stack)
      }
    }
}

// Gives each lifter the heaviest weight that `free` can make without going over their target.
// `start` is on the bar, and its plates are among the free ones.
pub fn plan(bar: Weight, start: Stack, free: [Pairs], targets: [Weight]) -> List<Turn> {
  require targets.size <= max_lifters, targets.all(target => target >= bar)
  proved require free.size <= max_plate_kinds and lists_each_once(free) and can_supply(free, start)

  claim never panics except ["deep recursion"]
  claim terminates
  claim result.size == targets.size
  claim every lifter in 0..targets.size { result.count(turn => turn.lifter == lifter) == 1 }
  claim every turn in result {
    turn.lifter < targets.size and is_nearest(bar, free, targets[turn.lifter], turn.stack)
  }

  limits = targets.map(target => (target - bar).units / 2)
  loader = Loader(free, limits.max() else return [])
  wanted_by_lifter = limits.map(limit => loader.heaviest(limit))

  // Lifters with the same end weight go one after another, so they share a stop.
  var end_weights = wanted_by_lifter.sorted()
  end_weights.dedup()

  // The table reaches every limit, and each end weight is one that it can make.
  prove every limit in limits { limit <= loader.max_end_weight() }
  prove every end_weight in wanted_by_lifter { loader.can_make(end_weight) }
  prove every end_weight in end_weights { wanted_by_lifter.has(end_weight) }
  prove every end_weight in end_weights { loader.can_make(end_weight) }

  first = starting_route(loader.supply, start)
  routes = search(first, end_weights.map(end_weight => choices(loader, first, end_weight)))

  planned = cheapest_stacks(loader.supply, routes, proof_only(end_weights))
  prove every wanted in wanted_by_lifter {
    planned.count(it => end_weights.get(it.0) == wanted) == 1
  } by {
    prove end_weights.has(wanted)
    one_stack_for(planned, end_weights, wanted)
  }

  turns = share_out(planned, end_weights, wanted_by_lifter)
  prove every turn in turns { is_nearest(bar, free, targets[turn.lifter], turn.stack) } by {
    prove every stack: Stack { can_supply(free, stack) == can_supply(loader.supply, stack) }
    prove wanted_by_lifter[turn.lifter] == loader.heaviest(limits[turn.lifter])
    prove end_weight_of(turn.stack) == wanted_by_lifter[turn.lifter]
  }

  turns
}

// Gives a turn on each stack to the lifters who have its end weight.
fn share_out(
  planned: [(Size, Stack)],
  end_weights: [Size],
  wanted_by_lifter: [Size],
) -> List<Turn> {
  proved require every (stop, _) in planned { stop < end_weights.size }
  proved require every wanted in wanted_by_lifter {
    planned.count(it => end_weights.get(it.0) == wanted) == 1
  }

  claim result.size == wanted_by_lifter.size
  claim every lifter in 0..wanted_by_lifter.size {
    result.count(turn => turn.lifter == lifter) == 1
  }

  claim every turn in result {
    any (stop, stack) in planned {
      stack == turn.stack and wanted_by_lifter.get(turn.lifter) == end_weights[stop]
    }
  }

  var turns = List<Turn>()
  for at, (stop, stack) in planned {
    for lifter, end_weight in wanted_by_lifter {
      invariant every other, wanted in wanted_by_lifter {
        turns.count(turn => turn.lifter == other)
          == planned[..at].count(it => end_weights.get(it.0) == wanted)
            + Int(other < lifter and wanted == end_weights[stop])
      }

      if end_weight == end_weights[stop] { turns.push(Turn { lifter, stack }) }
    }
  }

  proof one_turn_each(turns, wanted_by_lifter.size)
  turns
}

// The plates that are already on have their order, so each is a layer.
fn starting_route(supply: [Pairs], start: Stack) -> Route {
  proved require supply.size <= max_plate_kinds
    and lists_each_once(supply)
    and can_supply(supply, start)

  claim result.last is none and result.cost.is_small(0)
  claim every layer in result.layers { can_use(supply, layer) }

  var on_bar = no_plates, layers = List<Loading>()
  layers.push(on_bar)
  for at, plate in start {
    invariant plate_count(on_bar) == at and can_use(supply, on_bar)
    invariant every kind, pairs in supply {
      on_bar[kind] == start[..at].count(it => it == pairs.weight)
    }

    invariant are_nested(layers) and layers[layers.size - 1] == on_bar

    kind = supply.find_where(pairs => pairs.weight == plate)
      else panic("a station's own plates are free for it")
    prove start[..at + 1].count(it => it == plate) <= start.count(it => it == plate)
    prove on_bar[kind] < supply[kind].count
    on_bar[kind] += 1
    layers.push(on_bar)
  }

  Route {
    cost: Cost { moved: 0, held: start.size, left_on: start.size },
    held: on_bar,
    layers,
    last: none,
  }
}

// Plates that are already on and make the end weight can stay, however many they are.
fn choices(loader: Loader, first: Route, end_weight: Size) -> List<Loading> {
  proved require loader.can_make(end_weight)
  proved require every layer in first.layers { can_use(loader.supply, layer) }

  claim result.size > 0 and every loading in result { makes(loader.supply, loading, end_weight) }

  var found = loader.loadings(end_weight)
  for layer in first.layers {
    var total = 0
    for kind, pairs in loader.supply {
      invariant total == weight_made(loader.supply[..kind], layer)

      total += layer[kind] * pairs.weight.units
    }

    if total == end_weight { found.push_unique(layer) }
  }

  found
}

// Returns the routes for each subset of the stops, cheapest first. A subset's number has a bit for
// each of its stops.
fn search(first: Route, choices_by_stop: [List<Loading>]) -> List<List<Route>> {
  proved require first.last is none
    and first.cost.is_small(0)
    and choices_by_stop.size <= max_lifters
  proved require every stop_choices in choices_by_stop { stop_choices.size > 0 }

  claim result.size == 1 << choices_by_stop.size and are_linked(result)
  claim every found in result {
    every route in found { route.ends_with_one_of(choices_by_stop) }
  }

  subsets = 1 << choices_by_stop.size
  width = max_routes / subsets
  var routes: List<List<Route>> = [[first]]
  for subset in 1..subsets {
    invariant routes.size == subset
    invariant every done, found in routes {
      found.size > 0 and every route in found { route.is_sound(routes, done, choices_by_stop) }
    }

    var best = List<Route>()

    // A tie goes to the route that's found first, so the heavier stop comes last.
    for stop, stop_choices in reverse choices_by_stop {
      invariant best.size > 0 or subset >> stop == 0
      invariant every found in best { found.is_sound(routes, subset, choices_by_stop) }

      if (subset & (1 << stop)) == 0 { continue }
      for previous, route in routes[subset - (1 << stop)] {
        invariant best.size > 0 or previous == 0

        for loading in stop_choices {
          // Whichever routes are pushed out, each that's left can be followed back to the start.
          invariant every found in best { found.is_sound(routes, subset, choices_by_stop) }

          prove route.is_sound(routes, subset - (1 << stop), choices_by_stop)
          kept = route.can_keep(loading)
          cost = route.cost_after(kept, loading)
          if best.size == width and cost >= best[width - 1].cost { continue }
          link = Link { stop, previous, kept: size(kept) }
          best.insert(
            best.partition_point(other => other.cost <= cost),
            route.extended(kept, loading, cost, link),
          )
          best.truncate(width)
        }
      }
    }

    routes.push(best)
  }

  routes
}

// Returns the plates that can stay on when the bar changes to `next`. Those are the layers that it
// includes whole, and whatever it includes of the first one that it doesn't.
fn Route.can_keep(self, next: Loading) -> Loading {
  claim is_within(result, next) and is_within(result, @on_bar())
  claim every layer in @layers { is_within(layer, result) or is_within(result, layer) }

  for layer in @layers {
    kept = common(layer, next)
    if kept != layer { return kept }
  }

  @layers[@layers.size - 1]
}

fn Route.cost_after(self, kept: Loading, next: Loading) -> Cost {
  proved require @cost.is_small(1 << max_lifters)

  claim never panics

  // This keeps the cost within `is_small`'s bounds for one more turn.
  claim 0 <= result.left_on <= most_plates
  claim -most_moves <= result.moved - @cost.moved <= most_moves

  removed = @cost.left_on - size(kept)
  added = size(next) - size(kept)
  Cost {
    moved: @cost.moved + removed + added,
    held: size(either(@held, next)),
    left_on: size(next),
  }
}

fn Route.extended(self, kept: Loading, next: Loading, cost: Cost, last: Link) -> Route {
  proved require is_within(kept, next)

  claim result.cost == cost and result.last == last and result.on_bar() == next
  claim result.layers.has(kept)
  claim every layer in @layers { result.layers.has(layer) or not is_within(layer, kept) }

  var layers = @layers.filter(layer => common(layer, kept) == layer)
  layers.push_unique(kept)
  layers.push_unique(next)
  Route { cost, held: either(@held, next), layers, last }
}

// Returns the turns of the cheapest whole route, each as a stop and a stack. It works
// backward, since each turn decides the order of the plates that it keeps from the one before.
fn cheapest_stacks(
  supply: [Pairs],
  routes: [List<Route>],
  end_weights: ProofOnly<List<Size>>,
) -> List<(Size, Stack)> {
  proved require is_supply(supply) and end_weights.size <= max_lifters
  proved require routes.size == 1 << end_weights.size and are_linked(routes)
  proved require every found in routes {
    every route in found { route.makes_one_of(supply, end_weights) }
  }

  claim every stop in 0..end_weights.size { result.count(turn => turn.0 == stop) == 1 }
  claim every (stop, stack) in result {
    stop < end_weights.size
      and end_weight_of(stack) == end_weights[stop]
      and can_supply(supply, stack)
  }

  var turns = List<(Size, Stack)>(), inner = List<Weight>(), subset = routes.size - 1, position = 0
  while routes[subset][position].last is some(link) {
    // The plates that the next turn keeps can be the inside of this turn's stack.
    invariant can_grow_into(supply, inner, routes[subset][position].layers)
    invariant every stop in 0..end_weights.size {
      turns.count(turn => turn.0 == stop) == if has_stop(subset, stop) { 0 } else { 1 }
    }

    invariant every (stop, stack) in turns {
      stop < end_weights.size
        and end_weight_of(stack) == end_weights[stop]
        and can_supply(supply, stack)
    }

    decreases subset

    spec route = routes[subset][position]
    stack = arrange(supply, inner, routes[subset][position].layers)
    proof has_its_weight(supply, stack, route.on_bar())
    proof leaves_a_start(
      supply,
      stack,
      route,
      routes[subset - (1 << link.stop)][link.previous],
      link.kept,
    )
    proof without_stop(subset, link.stop)
    turns.push((link.stop, stack))
    inner = stack[..link.kept]
    subset -= 1 << link.stop
    position = link.previous
  }

  turns.reversed()
}

// Adds the rest of each layer to `inner`, with its heavier plates first.
fn arrange(supply: [Pairs], inner: [Weight], layers: [Loading]) -> Stack {
  proved require is_supply(supply) and are_nested(layers) and can_grow_into(supply, inner, layers)
  proved require can_use(supply, layers[layers.size - 1])

  claim can_grow_into(supply, result, layers)
  claim includes(supply, result, layers[layers.size - 1])

  var stack = copy inner
  for at, layer in layers {
    invariant can_grow_into(supply, stack, layers)
    invariant every done in 0..at { includes(supply, stack, layers[done]) }

    for kind, pairs in reverse supply {
      invariant every done in 0..at { includes(supply, stack, layers[done]) }
      invariant every done in kind..max_plate_kinds { tally(supply, stack, done) >= layer[done] }

      while stack.count(plate => plate == pairs.weight) < layer[kind] {
        // The layer's heavier kinds are already on.
        invariant every done in kind + 1..max_plate_kinds {
          tally(supply, stack, done) >= layer[done]
        }

        decreases layer[kind] - tally(supply, stack, kind)

        proof can_add(supply, stack, layers, at, kind)
        stack.push(pairs.weight)
      }
    }
  }

  proof compare_sizes(supply, stack, layers[layers.size - 1])
  stack
}

fn size(loading: Loading) -> Size {
  claim result == plate_count(loading) and result <= most_plates

  loading.sum(count => Int(count))
}

fn common(a: Loading, b: Loading) -> Loading {
  claim every kind, count in result { count == min(a[kind], b[kind]) }
  claim (result == a) == is_within(a, b)

  var result = a
  for kind, count in b { result[kind] = min(a[kind], count) }

  result
}

fn either(a: Loading, b: Loading) -> Loading {
  var result = a
  for kind, count in b { result[kind] = max(a[kind], count) }

  result
}
