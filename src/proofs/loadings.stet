// What a Loader's table holds, and why it misses no stack.
part of loadings

// The fewest plates that make `load` from the lighter kinds and at most `most` of these.
spec fn fewest_with(lighter: [u8], pairs: Pairs, most: Int, load: Int) -> Int {
  require 0 <= load < lighter.size
  decreases most

  claim 0 <= result <= lighter[load]

  if most <= 0 { return lighter[load] }
  with_fewer = fewest_with(lighter, pairs, most - 1, load)
  rest = load - most * pairs.weight.units
  if rest < 0 { with_fewer } else { min(with_fewer, lighter[rest] + most) }
}

spec fn is_next_row(lighter: [u8], pairs: Pairs, row: [u8]) -> Bool {
  row.size == lighter.size and every load, plates in row {
    plates <= impossible
      and plates == fewest_with(lighter, pairs, min(pairs.count, max_plates), load)
  }
}

spec fn is_table(supply: [Pairs], fewest: [List<u8>]) -> Bool {
  fewest.size == supply.size + 1
    and fewest[0].size > 0
    and (every row in fewest { row.size == fewest[0].size and row[0] == 0 })
    and (every load in 1..fewest[0].size { fewest[0][load] == impossible })
    and every kind, pairs in supply { is_next_row(fewest[kind], pairs, fewest[kind + 1]) }
}

proof fn no_count_is_better(lighter: [u8], pairs: Pairs, most: Int, load: Int, count: Int) {
  require 0 <= count <= most and 0 <= count * pairs.weight.units <= load < lighter.size
  decreases most

  claim fewest_with(lighter, pairs, most, load)
    <= lighter[load - count * pairs.weight.units] + count

  if count < most { no_count_is_better(lighter, pairs, most - 1, load, count) }
}

proof fn without_weight(stack: [Weight], weight: Weight) {
  spec rest = stack.filter(plate => plate != weight)
  spec count = stack.count(plate => plate == weight)
  claim rest.size == stack.size - count
  claim end_load(rest) == end_load(stack) - count * weight.units
  claim every other: Weight {
    if other != weight {
      rest.count(plate => plate == other) == stack.count(plate => plate == other)
    }
  }
}

// The table knows the load of any stack that the lightest `kinds` can make. Taking the heaviest of
// those kinds out of the stack leaves one that the row before knows.
proof fn table_has_stack(loader: Loader, kinds: Int, stack: [Weight]) {
  require 0 <= kinds <= loader.supply.size
  decreases kinds

  claim if can_supply(loader.supply[..kinds], stack)
      and stack.size <= max_plates
      and end_load(stack) <= loader.max_load() {
    end_load(stack) >= 0 and loader.fewest[kinds][end_load(stack)] <= stack.size
  }

  if not can_supply(loader.supply[..kinds], stack) { return }
  if stack.size > max_plates or end_load(stack) > loader.max_load() { return }
  if kinds == 0 { return }

  pairs = loader.supply[kinds - 1]
  lighter = loader.fewest[kinds - 1]
  most = min(pairs.count, max_plates)
  count = stack.count(plate => plate == pairs.weight)
  if count > pairs.count {
    table_has_stack(loader, kinds - 1, stack)
    return
  }

  rest = stack.filter(plate => plate != pairs.weight)
  without_weight(stack, pairs.weight)
  table_has_stack(loader, kinds - 1, rest)
  no_count_is_better(lighter, pairs, most, end_load(stack), count)
}

// How many of these plates are in the set that `fewest_with` counts.
spec fn best_count(lighter: [u8], pairs: Pairs, most: Int, load: Int) -> Int {
  require 0 <= load < lighter.size and most >= 0
  decreases most

  claim 0 <= result <= most and 0 <= result * pairs.weight.units <= load
  claim fewest_with(lighter, pairs, most, load)
    == lighter[load - result * pairs.weight.units] + result

  if most == 0 { return 0 }
  if fewest_with(lighter, pairs, most, load) < fewest_with(lighter, pairs, most - 1, load) {
    return most
  }

  best_count(lighter, pairs, most - 1, load)
}

proof fn one_kind_differs(supply: [Pairs], before: Loading, after: Loading, kind: Int) {
  require 0 <= kind < supply.size <= max_plate_kinds
  require every other in 0..max_plate_kinds { other == kind or before[other] == after[other] }

  spec added = after[kind] - before[kind]
  claim plate_count(after) == plate_count(before) + added
  claim load_made(supply, after) == load_made(supply, before) + added * supply[kind].weight.units

  sum_differs_at(
    range_list(0, supply.size),
    kind,
    other => before[other] * supply[other].weight.units,
    other => after[other] * supply[other].weight.units,
  )
}
