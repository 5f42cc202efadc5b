// Why the search always finds a route, and why that route's stacks have the right plates.
part of planner

spec fn is_within(part: Loading, whole: Loading) -> Bool {
  every kind in 0..max_plate_kinds { part[kind] <= whole[kind] }
}

spec fn are_nested(layers: [Loading]) -> Bool {
  layers.size > 0 and every at, layer in layers {
    every inner in 0..at { is_within(layers[inner], layer) }
  }
}

spec fn Route.on_bar(self) -> Loading { @layers[@layers.size - 1] }

// ## The search

spec fn has_load(subset: Int, load: Int) -> Bool {
  0 <= load < max_lifters and (subset & (1 << load)) != 0
}

// Whether the route's last turn can leave `kept` plates in place from the route `before`, without
// reordering that one's layers.
spec fn Route.continues(self, before: Route, kept: Int) -> Bool {
  any staying in @layers {
    plate_count(staying) == kept
      and is_within(staying, before.on_bar())
      and every layer in before.layers { @layers.has(layer) or is_within(staying, layer) }
  }
}

// Whether a route for `subset` is the starting one, or else adds one of its loads to another route.
spec fn Route.is_linked(self, routes: [List<Route>], subset: Int) -> Bool {
  link = @last else return subset == 0
  if not has_load(subset, link.load) { return false }
  rest = subset - (1 << link.load)
  0 <= rest < routes.size
    and link.previous < routes[rest].size
    and @continues(routes[rest][link.previous], link.kept)
}

spec fn are_linked(routes: [List<Route>]) -> Bool {
  every subset, found in routes {
    found.size > 0 and every route in found { route.is_linked(routes, subset) }
  }
}

spec fn Route.ends_with_one_of(self, choices_by_load: [List<Loading>]) -> Bool {
  link = @last else return true
  link.load < choices_by_load.size and choices_by_load[link.load].has(@on_bar())
}
