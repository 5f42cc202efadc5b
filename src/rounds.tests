const ann_and_bo: Lifters = [Lifter { name: "ann", target: 75 }, Lifter { name: "bo", target: 60 }]

fn sample_round() -> Round {
  free = [
    Pairs { weight: 20, count: 1 },
    Pairs { weight: 10, count: 1 },
    Pairs { weight: 5, count: 1 },
  ]
  Round.plan(1, 20, [10], ann_and_bo, free)
}

test "each turn says what to change, and a lighter weight is marked" {
  round = sample_round()
  expect round.instruction(0) == Instruction {
    lifter: ann_and_bo[1],
    weight: 60,
    is_substitute: false,
    change: Change { remove: [10], add: [20] },
    stack: [20],
  }

  expect round.instruction(1) == Instruction {
    lifter: ann_and_bo[0],
    weight: 70,
    is_substitute: true,
    change: Change { remove: [], add: [5] },
    stack: [20, 5],
  }
}

test "a round needs a plate once for all of its turns, and needs the plates that it starts with" {
  round = sample_round()
  expect round.pairs_held(20) == 1 and round.pairs_held(10) == 1
  expect round.pairs_held(15) == 0
}

test "a plan that skips a lifter or overloads one is caught" {
  ann = Turn { lifter: 0, stack: [20, 5] }
  bo = Turn { lifter: 1, stack: [20] }
  expect is_fair(20, ann_and_bo, [bo, ann])
  expect not is_fair(20, ann_and_bo, [bo])
  expect not is_fair(20, ann_and_bo, [bo, bo])
  expect not is_fair(20, ann_and_bo, [ann, Turn { ..ann, lifter: 1 }])
}
