// What a player can count on, stated of `Board.as_of`, which the wall calls, or of the `replay`
// inside it. Each rule compares two looks at a game, and names a harm in place of restating how the
// clocks work.
part round_guarantees, proofs/guarantees

import ./board { Board, Pairing, RoundNumber, Ruling }
import ./control { Control }
import ./day { Day }
import ./game { Game, Side }
import ./replay { Event, Press, replay }
import ./span { Span }
import ./story {
  beyond, canceled_at, events_at, in_order, log_at, presses_by, rulings_by, sheet_at, story_of,
  struck_out_at, up_to,
}
import ./timekeeper { Account, Sheet, Stopwatch, sheet_after, sheets_after, stopwatch_after }

// Once a press is late, no later press, pause or result takes the loss back. It takes a ruling on
// a press up to that one, or finding something that happened before it.
pub proof fn a_settled_loss_stands(
  first: Board,
  now: Moment,
  second: Board,
  later: Moment,
  late: Moment,
) {
  require second.pairing == first.pairing and later >= late
  require presses_by(log_at(second, later), late) == presses_by(log_at(first, now), late)
  require rulings_by(second.rulings, late) == rulings_by(first.rulings, late)
  require every press: Press {
    press.at > late or canceled_at(second, later).has(press) == canceled_at(first, now).has(press)
  }

  claim if first.as_of(now).game.late_press == late {
    second.as_of(later).game.late_press == late
      and second.as_of(later).game.mover == first.as_of(now).game.mover
  }

  if sheet_at(first, now).late_press == late { sheet_is_settled(first, now, second, later, late) }
}

// Looking at the same events later can't change whether a press was late, or whose.
pub proof fn looking_later_changes_no_loss(
  control: Control,
  events: [Event],
  canceled: Set<Press>,
  now: Moment,
  later: Moment,
) {
  require in_order(events)

  claim if replay(control, events, canceled, now) returns first
      and replay(control, events, canceled, later) returns second {
    first.game.late_press == second.game.late_press and first.game.mover == second.game.mover
  }
}

// Whichever presses are canceled, the two clocks add up to the same. The next rule is about one
// more ruling on a board, and doesn't cover this one, which is about any events and any two sets.
pub proof fn canceling_conserves_time(
  control: Control,
  events: [Event],
  canceled: Set<Press>,
  canceled_instead: Set<Press>,
  now: Moment,
) {
  require in_order(events)

  claim if replay(control, events, canceled, now) returns first
      and replay(control, events, canceled_instead, now) returns second {
    first.game.total_used() == second.game.total_used()
  }
}

// Canceling or restoring a press leaves the total of the two clocks the same, at that moment and at
// any other. No pause or result changes the time played until it was made.
pub proof fn a_ruling_conserves_time(before: Board, after: Board, ruling: Ruling, now: Moment) {
  require is_ruled(before, after, ruling)
  require ruling.action is not :strike_out(_) | :bring_back(_)
  require ruling.action is :cancel(_) | :restore(_) or now == ruling.at

  claim after.as_of(now).game.total_used() == before.as_of(now).game.total_used()

  log_is_unchanged(before, after, ruling, now)
  if ruling.action is not :cancel(_) | :restore(_) { ruling_comes_last(before, after, ruling) }
}

// A manager whose log was late may record a loss that the whole log would have refused. With the
// whole log read, the same press is late as if that had never been recorded, or none is.
pub proof fn a_mistaken_loss_hides_no_late_press(
  prompt: Board,
  hasty: Board,
  ruling: Ruling,
  now: Moment,
) {
  require is_ruled(prompt, hasty, ruling) and now >= ruling.at

  claim if prompt.refusal(ruling.action, ruling.at) == :has_time_left {
    hasty.as_of(now).game.late_press == prompt.as_of(now).game.late_press
      and (hasty.as_of(now).game.late_press is none
        or hasty.as_of(now).game.mover == prompt.as_of(now).game.mover)
  }

  control = prompt.pairing.control
  past = events_at(prompt, ruling.at)
  effect = story.effect_of(ruling, control, past, rulings_by(prompt.rulings, ruling.at))
  if effect is some(:mistaken_loss(loser)) and prompt.rulings.all(each => each.at <= ruling.at) {
    mistake = Event { at: ruling.at, what: :mistaken_loss(loser) }
    presses = beyond(events_at(prompt, now), ruling.at)
    only_presses_follow(prompt, ruling.at, now)
    ruling_is_inserted(prompt, hasty, ruling, mistake.what, now)
    presses_ignore_mistake(control, past, mistake, presses, canceled_at(prompt, now), now)
  }
}

// Until the next ruling, a pause or a result costs neither player anything and starts no game,
// whoever presses. The exception is a mistaken loss on time that stopped a game in play.
pub proof fn a_held_clock_stands_still(board: Board, now: Moment, later: Moment, side: Side) {
  require later >= now and every ruling in board.rulings { ruling.at <= now or ruling.at > later }

  spec first = board.as_of(now).game
  spec second = board.as_of(later).game
  spec is_held = first.hold is not :free and first.in_doubt is none
  claim if is_held { second.used(side) == first.used(side) }
  claim if is_held { micros_left(second, side) >= micros_left(first, side) }
  claim if is_held {
    (second.started is none) == (first.started is none)
      and second.hold == first.hold
      and second.late_press == first.late_press
  }

  // After a result, nobody can move either.
  claim if is_held and not first.is_in_pause() {
    second.player(side) == first.player(side)
      and second.move_in_progress(side) == first.move_in_progress(side)
  }

  only_presses_follow(board, now, later)
  control = board.pairing.control
  presses = beyond(events_at(board, later), now)
  watch = stopwatch_after(events_at(board, now))
  watch_later = stopwatch_after(events_at(board, later))
  time_left_is_on_sheet(first, sheet_at(board, now), watch.run_to(now), side)
  time_left_is_on_sheet(second, sheet_at(board, later), watch_later.run_to(later), side)
  if watch.hold is not :free and watch.in_doubt is none {
    held_presses_cost_nothing(
      control,
      events_at(board, now),
      presses,
      canceled_at(board, now),
      side,
    )
  }
}

// A result that's taken back costs the players nothing. When the game is reopened, it's just as if
// the manager had paused it in place of recording that result, whoever has pressed since.
pub proof fn a_result_taken_back_was_a_pause(
  board: Board,
  recorded: Board,
  reopened: Board,
  paused: Board,
  record: Ruling,
  reopen: Ruling,
) {
  require record.action is :record(_) and reopen.action is :reopen and reopen.at >= record.at
  require is_ruled(board, recorded, record) and is_ruled(recorded, reopened, reopen)
  require is_ruled(board, paused, Ruling { ..record, action: :pause })

  // The whole log bears the result out, and it's the first in its row.
  require story.is_allowed(board, record.action, record.at)
  require not story.is_allowed(board, :reopen, record.at)

  spec first = reopened.as_of(reopen.at).game
  spec second = paused.as_of(reopen.at).game
  claim is_alike(first, second)

  (control, now) = (board.pairing.control, reopen.at)
  (past, presses) = (events_at(board, record.at), beyond(events_at(board, now), record.at))
  if record.action is :record(outcome) {
    ended = Event { at: record.at, what: :hold(:ended(outcome)) }
    pause = Event { at: record.at, what: :hold(:paused) }
    only_presses_follow(board, record.at, now)
    ruling_is_inserted(board, recorded, record, ended.what, now)
    ruling_is_inserted(board, paused, Ruling { ..record, action: :pause }, pause.what, now)
    ruling_is_inserted(recorded, reopened, reopen, :reopen, now)
    nothing_is_beyond(story_of(control, log_at(recorded, now), recorded.rulings), now)
    prove events_at(reopened, now) == past + [ended] + presses + [Event { at: now, what: :reopen }]
    second_sheet_is_paused(control, past, ended, pause, presses, canceled_at(board, now))
    watch = stopwatch_after(events_at(paused, now)).run_to(now)
    prove events_at(reopened, now)[..events_at(reopened, now).size - 1] == past + [ended] + presses
    prove sheet_at(reopened, now) == sheet_at(paused, now)
    prove stopwatch_after(events_at(reopened, now)).run_to(now) == watch
    one_sheet_is_one_game(first, second, sheet_at(paused, now), watch)
  }
}

// A board is as it would be if its struck-out presses had never been logged, and the manager had
// made just the other rulings. So a press that's brought back is as it was, too.
pub proof fn a_struck_out_press_has_no_effect(board: Board, plain: Board, now: Moment) {
  require plain.pairing == board.pairing and plain.rulings == other_rulings(board.rulings)
  require plain.log.presses
    == board.log.presses.filter(press => not struck_out_at(board, now).has(press))

  spec first = board.as_of(now).game
  spec second = plain.as_of(now).game
  claim is_alike(first, second)

  striking_tells_no_story(board.pairing.control, log_at(board, now), board.rulings)
  striking_cancels_nothing(board.rulings, now)
  prove log_at(plain, now) == log_at(board, now)
  prove events_at(plain, now) == events_at(board, now)
  watch = stopwatch_after(events_at(board, now)).run_to(now)
  one_sheet_is_one_game(first, second, sheet_at(board, now), watch)
}

spec fn other_rulings(rulings: [Ruling]) -> [Ruling] {
  rulings.filter(ruling => ruling.action is not :strike_out(_) | :bring_back(_))
}

// The games have the same clocks and result, and have lasted as long.
spec fn is_alike(first: Game, second: Game) -> Bool {
  first.status() == second.status() and first.length() == second.length() and every side: Side {
    first.player(side) == second.player(side)
      and first.move_in_progress(side) == second.move_in_progress(side)
  }
}

spec fn micros_left(game: Game, side: Side) -> Int {
  reserve = game.player(side).reserve
  thinking = game.move_in_progress(side) else 0s
  reserve.main.micros() + game.control.byoyomi.micros() * reserve.periods - thinking.micros()
}

spec fn is_ruled(before: Board, after: Board, ruling: Ruling) -> Bool {
  after.pairing == before.pairing
    and after.log.presses == before.log.presses
    and after.rulings == before.rulings + [ruling]
}
