// Finds the sets of plates that make up a weight. Taking the heaviest plate first isn't enough,
// since with one 20 and two 15s, only the 15s make 30.
//
// An end weight is what the plates at one end of a bar weigh, in hundredths.
part proofs/loadings

import ./gym { max_plate_kinds }
import ./stacks { Stack, end_weight_of, max_plates }
import ./weights { Weight }

// A set may have this many more plates than the smallest one that makes its end weight. Without a
// limit, a station would save changes by piling on the small plates that other stations need.
pub const max_spare_plates = 1

// An end weight is offered in at most this many ways, which bounds the planner's work.
const max_loadings = 256

const impossible: u8 = max_plates + 1

pub data Pairs { weight: Weight, count: Size }

pub spec fn lists_each_once(free: [Pairs]) -> Bool {
  every at, pairs in free {
    every earlier in 0..at { free[earlier].weight != pairs.weight }
  }
}

// Whether `free` has all of a stack's plates.
pub spec fn can_supply(free: [Pairs], stack: [Weight]) -> Bool {
  every plate in stack {
    any pairs in free {
      pairs.weight == plate and stack.count(it => it == plate) <= pairs.count
    }
  }
}

// How many plates of each kind are at one end, in no particular order. A kind is a position in a
// Loader's `supply`.
pub type Loading = [u8; max_plate_kinds]

pub const no_plates: Loading = [0; max_plate_kinds]

pub spec fn plate_count(loading: Loading) -> Int { loading.sum(count => Int(count)) }

pub spec fn weight_made(supply: [Pairs], loading: Loading) -> Int {
  range_list(0, min(supply.size, max_plate_kinds))
    .sum(kind => loading[kind] * supply[kind].weight.units)
}

// Whether `supply` has a loading's plates, and a bar has room for them.
pub spec fn can_use(supply: [Pairs], loading: Loading) -> Bool {
  plate_count(loading) <= max_plates and every kind in 0..max_plate_kinds {
    loading[kind] <= if kind < supply.size { supply[kind].count } else { 0 }
  }
}

pub spec fn makes(supply: [Pairs], loading: Loading, end_weight: Int) -> Bool {
  can_use(supply, loading) and weight_made(supply, loading) == end_weight
}

pub type Loader {
  pub readonly supply: List<Pairs>,  // lightest first

  // `fewest[kinds][end_weight]` is the fewest plates that make `end_weight` from that many of the
  // lightest kinds.
  fewest: List<List<u8>>,
}
  claim @supply.size <= max_plate_kinds and is_table(@supply, @fewest)

pub spec fn Loader.max_end_weight(self) -> Int { @fewest[0].size - 1 }

pub spec fn Loader.can_make(self, end_weight: Int) -> Bool {
  0 <= end_weight <= @max_end_weight() and @fewest[@supply.size][end_weight] < impossible
}

// The Loader can answer for any end weight up to `max_end_weight`.
pub fn Loader.new(free: [Pairs], max_end_weight: Size) -> Loader {
  require free.size <= max_plate_kinds

  claim is_permutation(result.supply, free) and result.max_end_weight() == max_end_weight

  supply = free.sorted_by(pairs => pairs.weight)
  var fewest: List<List<u8>> = [List.filled(max_end_weight + 1, impossible)]
  fewest[0][0] = 0
  for kind, pairs in supply { fewest.push(with_kind(fewest[kind], pairs)) }

  Loader { supply, fewest }
}

// Returns the row of `fewest` that follows `lighter`.
fn with_kind(lighter: [u8], pairs: Pairs) -> List<u8> {
  proved require every plates in lighter { plates <= impossible }

  claim is_next_row(lighter, pairs, result)

  var row = copy lighter
  for count in 1..=min(pairs.count, max_plates) {
    invariant every end_weight, plates in row {
      plates == fewest_with(lighter, pairs, count - 1, end_weight)
    }

    added = count * pairs.weight.units
    for end_weight in added..row.size {
      row[end_weight] = min(row[end_weight], lighter[end_weight - added] + u8(count))
    }
  }

  row
}

// Returns the heaviest end weight that can be made and isn't over `limit`.
pub fn Loader.heaviest(self, limit: Size) -> Size {
  proved require limit <= @max_end_weight()

  claim result <= limit and @can_make(result)
  claim every stack: Stack {
    if can_supply(@supply, stack) and end_weight_of(stack) <= limit {
      end_weight_of(stack) <= result
    }
  } by {
    table_has_stack(self, @supply.size, stack)
  }

  @fewest[@supply.size][..limit + 1].find_last_where(plates => plates != impossible)
    else panic("an end weight of 0 takes no plates")
}

// Returns the ways to make `end_weight`, with the smallest sets first.
pub fn Loader.loadings(self, end_weight: Size) -> List<Loading> {
  proved require @can_make(end_weight)

  claim 1 <= result.size <= max_loadings
  claim every loading in result { makes(@supply, loading, end_weight) }

  smallest = Int(@fewest[@supply.size][end_weight])
  var found = List<Loading>()
  for size in smallest..=min(smallest + max_spare_plates, max_plates) {
    @collect(edit found, no_plates, @supply.size, end_weight, size)
  }

  found
}

// Finds the ways to add exactly `size` plates of the lightest `kinds` to `chosen`, such that they
// weigh `end_weight`.
fn Loader.collect(
  self,
  edit found: List<Loading>,
  chosen: Loading,
  kinds: Size,
  end_weight: Int,
  size: Int,
) {
  proved require kinds <= @supply.size
    and 0 <= end_weight <= @max_end_weight()
    and found.size <= max_loadings
  proved require can_use(@supply, chosen) and 0 <= size <= max_plates - plate_count(chosen)
  proved require every kind in 0..kinds { chosen[kind] == 0 }
  decreases kinds

  claim old found.size <= found.size <= max_loadings
  claim if @fewest[kinds][end_weight] == size { found.size > 0 }
  claim every loading in found {
    (old found).has(loading) or makes(@supply, loading, weight_made(@supply, chosen) + end_weight)
  }

  if found.size == max_loadings or @fewest[kinds][end_weight] > size { return }
  if end_weight == 0 {
    if size == 0 { found.push(chosen) }
    return
  }

  kind = kinds - 1
  Pairs { weight, count: free } = @supply[kind]
  spec best = best_count(@fewest[kind], @supply[kind], min(free, max_plates), end_weight)
  for count in reverse 0..=min(min(free, size), end_weight / weight.units) {
    // If `size` is the fewest plates that make the end weight, trying `best` of this kind finds a
    // way.
    invariant if @fewest[kinds][end_weight] == size and count < best { found.size > 0 }

    var next = chosen
    next[kind] = u8(count)
    proof one_kind_differs(@supply, chosen, next, kind)

    // allow(deep-input): there is one level for each kind of plate.
    @collect(edit found, next, kind, end_weight - count * weight.units, size - count)
  }
}
