// Why everyone in an amended round has exactly one turn.
part of rounds

// Numbering the listed lifters after the kept ones leaves everyone with exactly one turn.
proof fn join_turns(kept: [Turn], planned: [Turn], renumbered: [Turn]) {
  require every at, turn in kept { turn.lifter == at }
  require every lifter in 0..planned.size { planned.count(turn => turn.lifter == lifter) == 1 }
  require renumbered.size == planned.size
  require every at, turn in renumbered { turn.lifter == kept.size + planned[at].lifter }

  claim every lifter in 0..kept.size + planned.size {
    (kept + renumbered).count(turn => turn.lifter == lifter) == 1
  } by {
    count_in_order(kept, lifter)
    count_renumbered(planned, renumbered, kept.size, lifter)
    count_join(kept, renumbered, turn => turn.lifter == lifter)
    listed = lifter - kept.size
    prove planned.count(turn => turn.lifter == listed) == Int(listed >= 0) by { cases listed >= 0 }
    prove renumbered.count(turn => turn.lifter == lifter) == Int(listed >= 0)
  }
}

proof fn count_in_order(turns: [Turn], lifter: Int) {
  require every at, turn in turns { turn.lifter == at }
  decreases turns.size

  claim turns.count(turn => turn.lifter == lifter) == Int(0 <= lifter < turns.size)

  if turns.size > 0 { count_in_order(turns[..turns.size - 1], lifter) }
}

proof fn count_renumbered(before: [Turn], after: [Turn], offset: Int, lifter: Int) {
  require after.size == before.size
  require every at, turn in after { turn.lifter == offset + before[at].lifter }
  decreases before.size

  claim after.count(turn => turn.lifter == lifter)
    == before.count(turn => turn.lifter == lifter - offset)

  rest = before.size - 1
  if rest >= 0 {
    count_renumbered(before[..rest], after[..rest], offset, lifter)
  }
}
