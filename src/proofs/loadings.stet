// What a Loader's table holds, and why it misses no stack.
part of loadings

// The fewest plates that make `end_weight` from the lighter kinds and at most `most` of these.
spec fn fewest_with(lighter: [u8], pairs: Pairs, most: Int, end_weight: Int) -> Int {
  require 0 <= end_weight < lighter.size
  decreases most

  claim 0 <= result <= lighter[end_weight]

  if most <= 0 { return lighter[end_weight] }
  with_fewer = fewest_with(lighter, pairs, most - 1, end_weight)
  rest = end_weight - most * pairs.weight.units
  if rest < 0 { with_fewer } else { min(with_fewer, lighter[rest] + most) }
}

spec fn is_next_row(lighter: [u8], pairs: Pairs, row: [u8]) -> Bool {
  row.size == lighter.size and every end_weight, plates in row {
    plates <= impossible
      and plates == fewest_with(lighter, pairs, min(pairs.count, max_plates), end_weight)
  }
}

spec fn is_table(supply: [Pairs], fewest: [List<u8>]) -> Bool {
  fewest.size == supply.size + 1
    and fewest[0].size > 0
    and (every row in fewest { row.size == fewest[0].size and row[0] == 0 })
    and (every end_weight in 1..fewest[0].size { fewest[0][end_weight] == impossible })
    and every kind, pairs in supply { is_next_row(fewest[kind], pairs, fewest[kind + 1]) }
}

proof fn no_count_is_better(lighter: [u8], pairs: Pairs, most: Int, end_weight: Int, count: Int) {
  require 0 <= count <= most and 0 <= count * pairs.weight.units <= end_weight < lighter.size
  decreases most

  claim fewest_with(lighter, pairs, most, end_weight)
    <= lighter[end_weight - count * pairs.weight.units] + count

  if count < most {
    no_count_is_better(lighter, pairs, most - 1, end_weight, count)
  }
}

proof fn without_weight(stack: [Weight], weight: Weight) {
  spec rest = stack.filter(plate => plate != weight)
  spec count = stack.count(plate => plate == weight)
  claim rest.size == stack.size - count
  claim end_weight_of(rest) == end_weight_of(stack) - count * weight.units
  claim every other: Weight {
    if other != weight {
      rest.count(plate => plate == other) == stack.count(plate => plate == other)
    }
  }
}

// The table knows the end weight of any stack that the lightest `kinds` can make. Taking the
// heaviest of those kinds out of the stack leaves one that the row before knows.
proof fn table_has_stack(loader: Loader, kinds: Int, stack: [Weight]) {
  require 0 <= kinds <= loader.supply.size
  decreases kinds

  claim if can_supply(loader.supply[..kinds], stack)
      and stack.size <= max_plates
      and end_weight_of(stack) <= loader.max_end_weight() {
    end_weight_of(stack) >= 0 and loader.fewest[kinds][end_weight_of(stack)] <= stack.size
  }

  if not can_supply(loader.supply[..kinds], stack) { return }
  if stack.size > max_plates or end_weight_of(stack) > loader.max_end_weight() { return }
  if kinds == 0 { return }

  pairs = loader.supply[kinds - 1]
  lighter = loader.fewest[kinds - 1]
  most = min(pairs.count, max_plates)
  count = stack.count(plate => plate == pairs.weight)
  if count > pairs.count {
    table_has_stack(loader, kinds - 1, stack)
    return
  }

  rest = stack.filter(plate => plate != pairs.weight)
  without_weight(stack, pairs.weight)
  table_has_stack(loader, kinds - 1, rest)
  no_count_is_better(lighter, pairs, most, end_weight_of(stack), count)
}

// How many of these plates are in the set that `fewest_with` counts.
spec fn best_count(lighter: [u8], pairs: Pairs, most: Int, end_weight: Int) -> Int {
  require 0 <= end_weight < lighter.size and most >= 0
  decreases most

  claim 0 <= result <= most and 0 <= result * pairs.weight.units <= end_weight
  claim fewest_with(lighter, pairs, most, end_weight)
    == lighter[end_weight - result * pairs.weight.units] + result

  if most == 0 { return 0 }
  if fewest_with(lighter, pairs, most, end_weight)
      < fewest_with(lighter, pairs, most - 1, end_weight) {
    return most
  }

  best_count(lighter, pairs, most - 1, end_weight)
}

proof fn one_kind_differs(supply: [Pairs], before: Loading, after: Loading, kind: Int) {
  require 0 <= kind < supply.size <= max_plate_kinds
  require every other in 0..max_plate_kinds { other == kind or before[other] == after[other] }

  spec added = after[kind] - before[kind]
  claim plate_count(after) == plate_count(before) + added
  claim weight_made(supply, after)
    == weight_made(supply, before) + added * supply[kind].weight.units

  sum_differs_at(
    range_list(0, supply.size),
    kind,
    other => before[other] * supply[other].weight.units,
    other => after[other] * supply[other].weight.units,
  )
}
