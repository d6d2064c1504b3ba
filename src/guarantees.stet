// What a player can count on, stated of `Board.as_of`, which the wall calls. Each rule compares two
// looks at a board, and names a harm in place of restating how the clocks work.
part proofs/guarantees

import ./board { Board, Ruling }
import ./control { Control }
import ./replay { Event, Press }
import ./story {
  beyond, canceled_at, events_at, in_order, presses_by, rulings_by, sheet_at, story_of, up_to,
}
import ./timekeeper { sheet_after, stopwatch_after }

// Once a press is late, no later press, pause or result takes the loss back. It takes a cancel or a
// restore of a press up to that one, or finding something that happened before it.
pub proof fn a_settled_loss_stands(
  first: Board,
  now: Moment,
  second: Board,
  later: Moment,
  late: Moment,
) {
  require second.pairing == first.pairing and later >= late
  require presses_by(second.log.presses, late) == presses_by(first.log.presses, late)
  require rulings_by(second.rulings, late) == rulings_by(first.rulings, late)
  require every press: Press {
    press.at > late or canceled_at(second, later).has(press) == canceled_at(first, now).has(press)
  }

  claim if first.as_of(now).game.late_press == late {
    second.as_of(later).game.late_press == late
      and second.as_of(later).game.mover == first.as_of(now).game.mover
  }

  if sheet_at(first, now).late_press == late { sheet_is_settled(first, now, second, later, late) }
}

// Canceling or restoring a press leaves the total of the two clocks the same, at that moment and at
// any other. No other ruling changes the time played until it was made.
pub proof fn a_ruling_conserves_time(before: Board, after: Board, ruling: Ruling, now: Moment) {
  require is_ruled(before, after, ruling)
  require ruling.action is :cancel(_) | :restore(_) or now == ruling.at

  claim after.as_of(now).game.total_used() == before.as_of(now).game.total_used()

  if ruling.action is not :cancel(_) | :restore(_) { ruling_comes_last(before, after, ruling) }
}

spec fn is_ruled(before: Board, after: Board, ruling: Ruling) -> Bool {
  after.pairing == before.pairing
    and after.log.presses == before.log.presses
    and after.rulings == before.rulings + [ruling]
}
