// Why everyone in an amended round has exactly one turn.
part of rounds

// Numbering the listed lifters after the kept ones leaves everyone with exactly one turn.
proof fn join_turns(kept: [Turn], planned: [Turn], renumbered: [Turn]) {
  require every at, turn in kept { turn.lifter == at }
  require every lifter in 0..planned.size { planned.count(turn => turn.lifter == lifter) == 1 }
  require renumbered.size == planned.size
  require every at, turn in renumbered { turn.lifter == kept.size + planned[at].lifter }

  claim every lifter in 0..kept.size + planned.size {
    (kept + renumbered).count(turn => turn.lifter == lifter) == 1
  } by {
    // A kept lifter has none of the new turns, and a listed one has one.
    listed = lifter - kept.size
    prove planned.count(turn => turn.lifter == listed) == Int(listed >= 0)
  }
}
