// How a round is saved, and how one that an older server saved is read.
part of rounds

pub Round is store.Row {
  version = 2

  fn upgrade(take old: RoundV1) -> Round {
    origin = old.origin()
    Round {
      number: old.number,
      bar: old.bar,
      start: old.start,
      lifters: old.lifters,
      turns: old.turns,
      edition: old.edition,
      origin,
      loaded: old.loaded,
      shortage: match (origin, old.shortage) {
        (:back(_, _), some(:open(_, free))) => Shortage { free }
        else => none
      },
    }
  }
}

type RoundV1 {
  number: RoundNumber,
  bar: Weight,
  start: Stack,
  lifters: Lifters,
  turns: List<Turn>,
  edition: Edition = 0,
  kept: Size = 0,  // the turn named by the amend or back that made this edition
  loaded: Size = 0,
  is_from_back: Bool = false,
  shortage: ShortageV1? = none,  // none unless that back was short of plates
}
  claim @kept <= @loaded <= @turns.size
  claim @turns.size == @lifters.size
  claim every lifter in 0..@lifters.size { @turns.count(turn => turn.lifter == lifter) == 1 }
  claim every turn in @turns {
    turn.lifter < @lifters.size
      and stacks.loaded_weight(@bar, turn.stack) <= @lifters[turn.lifter].target
  }

pub RoundV1 is store.Row

// A shortage was kept as `over` once it had ended, to answer a repeat of its back.
type ShortageV1 = open(plate: Weight, free: List<Pairs>) | over(plate: Weight)

fn RoundV1.origin(self) -> Origin {
  if @edition == 0 { return :plan }
  if not @is_from_back { return :amend(@kept) }
  match @shortage {
    none => :back(@kept, none)
    some(:open(plate, _)) | some(:over(plate)) => :back(@kept, plate)
  }
}
