// What a board's presses and rulings add up to. Like the timekeeper, this is only for claims.
import ./board { Action, Board, Ruling }
import ./control { Control }
import ./replay { Event, Happening, Press, presses_in }
import ./timekeeper {
  Sheet, presses_before_start, sheet_after, starters_in, stopwatch_after, time_in_play,
}

pub spec fn in_order(events: [Event]) -> Bool {
  every later in 0..events.size {
    every earlier in 0..later { events[earlier].at <= events[later].at }
  }
}

pub spec fn up_to(events: [Event], time: Moment) -> [Event] {
  events.filter(event => event.at <= time)
}

pub spec fn beyond(events: [Event], time: Moment) -> [Event] {
  events.filter(event => event.at > time)
}

pub spec fn presses_by(presses: [Press], time: Moment) -> [Press] {
  presses.filter(press => press.at <= time)
}

pub spec fn rulings_by(rulings: [Ruling], time: Moment) -> [Ruling] {
  rulings.filter(ruling => ruling.at <= time)
}

// The presses whose last correction was a cancel.
pub spec fn canceled_by(rulings: [Ruling]) -> [Press] {
  last = rulings.last() else return []
  earlier = canceled_by(rulings[..rulings.size - 1])
  match last.action {
    :cancel(press) => earlier + [press]
    :restore(press) => earlier.filter(each => each != press)
    else => earlier
  }
}

// The presses that were struck out, and haven't been brought back since.
pub spec fn struck_out_by(rulings: [Ruling]) -> [Press] {
  last = rulings.last() else return []
  earlier = struck_out_by(rulings[..rulings.size - 1])
  match last.action {
    :strike_out(press) => earlier + [press]
    :bring_back(press) => earlier.filter(each => each != press)
    else => earlier
  }
}

pub spec fn struck_out_at(board: Board, now: Moment) -> [Press] {
  struck_out_by(rulings_by(board.rulings, now))
}

// The log as it would be if no press that's struck out had been logged.
pub spec fn log_at(board: Board, now: Moment) -> [Press] {
  without(board.log.presses, struck_out_at(board, now))
}

pub spec fn without(presses: [Press], gone: [Press]) -> [Press] {
  presses.filter(press => not gone.has(press))
}

// What a ruling does to the clocks, given the events and the rulings before it.
pub spec fn effect_of(
  ruling: Ruling,
  control: Control,
  events: [Event],
  rulings: [Ruling],
) -> Happening? {
  match ruling.action {
    :pause => :hold(:paused)
    :reopen => :reopen
    :resume => :hold(:free)
    :cancel(_) | :restore(_) | :strike_out(_) | :bring_back(_) => none
    :record(:time_loss(side))
      if not sheet_after(control, events, canceled_by(rulings))
        .is_out_of_time(control, side, time_in_play(events, ruling.at)) => :mistaken_loss(side)
    :record(outcome) => :hold(:ended(outcome))
  }
}

pub spec fn as_events(presses: [Press]) -> [Event] {
  presses.map(press => Event { at: press.at, what: :press(press.side) })
}

// Every press, and each ruling on the clocks after all that happened by its instant.
pub spec fn story_of(control: Control, presses: [Press], rulings: [Ruling]) -> [Event] {
  last = rulings.last() else return as_events(presses)
  earlier = rulings[..rulings.size - 1]
  events = story_of(control, presses, earlier)
  what = effect_of(last, control, up_to(events, last.at), rulings_by(earlier, last.at))
    else return events
  up_to(events, last.at) + [Event { at: last.at, what }] + beyond(events, last.at)
}

pub spec fn events_at(board: Board, now: Moment) -> [Event] {
  up_to(story_of(board.pairing.control, log_at(board, now), board.rulings), now)
}

pub spec fn canceled_at(board: Board, now: Moment) -> [Press] {
  canceled_by(rulings_by(board.rulings, now))
}

pub spec fn sheet_at(board: Board, now: Moment) -> Sheet {
  sheet_after(board.pairing.control, events_at(board, now), canceled_at(board, now))
}

pub spec fn is_allowed(board: Board, action: Action, now: Moment) -> Bool {
  if board.rulings.any(ruling => ruling.at > now) { return false }

  (watch, sheet) = (stopwatch_after(events_at(board, now)).run_to(now), sheet_at(board, now))
  match action {
    :pause => watch.hold is :free
    :resume => watch.hold is :paused
    :reopen => watch.hold is :ended(_)
    :record(:time_loss(side)) => sheet.is_out_of_time(board.pairing.control, side, watch.played)
    :record(_) => sheet.late_press is none
    :cancel(press) => can_correct(board, press, now) and not canceled_at(board, now).has(press)
    :restore(press) => can_correct(board, press, now) and canceled_at(board, now).has(press)
    :strike_out(press) => starters_in(events_at(board, now)).has(press)
    :bring_back(press) => struck_out_at(board, now).has(press)
  }
}

// The press has been made, isn't struck out, and isn't the one that started the game.
spec fn can_correct(board: Board, press: Press, now: Moment) -> Bool {
  made = presses_by(log_at(board, now), now)
  made.has(press) and made.get(presses_before_start(events_at(board, now))) != press
}

pub proof fn presses_up_to(events: [Event], time: Moment) {
  claim presses_in(up_to(events, time)) == presses_by(presses_in(events), time)

  if events.size > 0 { presses_up_to(events[..events.size - 1], time) }
}
