fn pairs(weight: Weight, count: Size) -> Pairs { Pairs { weight, count } }

test "an end weight is found even if the heaviest plate is no part of it" {
  loader = Loader([pairs(20, 1), pairs(15, 2)], 3000)
  expect loader.heaviest(3000) == 3000
  expect loader.loadings(3000).map(loading => (loading[0], loading[1])) == [(2, 0)]
  expect loader.heaviest(2999) == 2000
}

test "with no plates, only the empty bar can be made" {
  loader = Loader([], 500)
  expect loader.heaviest(500) == 0 and loader.loadings(0) == [no_plates]
}

test "an end weight never takes more plates than fit" {
  expect Loader([pairs(1, 1000)], 9000).heaviest(9000) == 100 * max_plates
}

test "an end weight that can be made in very many ways is offered in a bounded number" {
  supply = List.filled_by(max_plate_kinds, kind => pairs(Weight.units(100 + kind), 50))
  expect Loader(supply, 2150).loadings(2150).size == max_loadings
}

type Few = Int where 0 <= it <= 4
type Light = Int where 1 <= it <= 12

test "the end weights and their loadings match a list of every combination" (
  kinds: [(Light, Few); 4],
) {
  loader = Loader(kinds.map(((units, count)) => pairs(Weight.units(units), count)), 60)
  var combinations: List<(Int, Int, Loading)> = [(0, 0, no_plates)]
  for kind, free in loader.supply {
    for (end_weight, size, loading) in copy combinations {
      for count in 1..=free.count {
        var more = loading
        more[kind] = u8(count)
        combinations.push((end_weight + count * free.weight.units, size + count, more))
      }
    }
  }

  for limit in 0..=60 {
    heaviest = loader.heaviest(limit)
    expect heaviest
      == combinations.map(way => way.0).filter(end_weight => end_weight <= limit).max()

    ways = combinations.filter(way => way.0 == heaviest)
    smallest = ways.map(way => way.1).min() else panic("there's a way to make it")
    expected = ways.filter(way => way.1 <= smallest + max_spare_plates).map(way => way.2)
    expect loader.loadings(heaviest).sorted() == expected.sorted()
  }
}
