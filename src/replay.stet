// Rebuilds a game from its beginning. Nothing is patched up afterward: a press that arrives late or
// is canceled just changes what's replayed.
import ./control { Control }
import ./game { Fate, Game, Hold, Side }
import ./timekeeper {
  is_kept_right, presses_before_start, sheet_after, starters_in, stopwatch_after, time_in_play,
}

pub data Press { at: Moment, side: Side }

pub type Happening =
  | press(Side)
  | hold(Hold)
  // A loss on time that was recorded while the log was late, against a player who had time left.
  | mistaken_loss(Side)

pub data Event { at: Moment, what: Happening }

// `spent` is how long the move had taken, if it was that player's move.
pub data JudgedPress { press: Press, fate: Fate, spent: Duration? }

// `starters` are the presses that set the clocks going: the one that started the game, and each
// that set a mistaken loss aside.
pub data Replay { game: Game, presses: List<JudgedPress> = [], starters: List<Press> = [] }

pub spec fn presses_in(events: [Event]) -> [Press] {
  events.filter_map(event => if event.what is :press(side) {
    Press { at: event.at, side }
  } else {
    none
  })
}

// Every press is listed. One starts the game, and any other is marked if it's canceled.
pub spec fn lists_all(listed: [JudgedPress], events: [Event], canceled: [Press]) -> Bool {
  (presses, start) = (presses_in(events), presses_before_start(events))
  listed.size == presses.size and every index, judged in listed {
    judged.press == presses[index]
      and (judged.fate is :started) == (index == start)
      and (judged.fate is :canceled) == (index != start and canceled.has(judged.press))
  }
}

// Returns the game as of `now`. The events have to be in order of time, and none after `now`.
pub fn replay(control: Control, events: [Event], canceled: Set<Press>, now: Moment) -> Replay {
  // The two clocks hold all the time of play, and none of a pause.
  claim result.game.total_used().micros() == time_in_play(events, now)

  // Each clock has its own player's time, and every press that counts is judged.
  claim result.game.control == control and is_kept_right(result.game, events, canceled.keys(), now)
  spec sheet = sheet_after(control, events, canceled.keys())
  spec played = time_in_play(events, now)
  claim every side: Side {
    result.game.used(side).micros() == sheet.account(side).used + sheet.thinking(side, played)
  }

  claim every side: Side {
    (result.game.time_left(side) < 0s) == sheet.is_out_of_time(control, side, played)
  }

  claim lists_all(result.presses, events, canceled.keys())
  claim result.starters == starters_in(events)

  if events.is_empty() { return Replay { game: Game.new(control, now) } }
  var replayed = apply_events(control, events, canceled)
  replayed.game.advance(now)
  replayed
}

// This decides every press, and isn't told the time, so it can't matter when a press was read.
fn apply_events(control: Control, events: [Event], canceled: Set<Press>) -> Replay {
  require not events.is_empty()

  claim result.game.at == events[events.size - 1].at
  claim stopwatch_after(events).agrees_with(result.game)
  claim result.game.control == control
  claim sheet_after(control, events, canceled.keys()).agrees_with(result.game)
  claim lists_all(result.presses, events, canceled.keys())
  claim result.starters == starters_in(events)

  // A loss is only ever settled by the loser's own press, and never by a canceled one.
  claim if result.game.late_press is some(at) {
    events.has(Event { at, what: :press(result.game.mover) })
      and not canceled.has(Press { at, side: result.game.mover })
  }

  var game = Game.new(control, events[0].at), presses = List<JudgedPress>()
  var starters = List<Press>()
  for done, event in events {
    invariant done == 0 or game.at == events[done - 1].at
    invariant stopwatch_after(events[..done]).agrees_with(game)
    invariant game.control == control
    invariant sheet_after(control, events[..done], canceled.keys()).agrees_with(game)
    invariant lists_all(presses, events[..done], canceled.keys())
    invariant starters == starters_in(events[..done])
    invariant 0 <= presses_before_start(events[..done]) <= presses.size
    invariant (presses_before_start(events[..done]) == presses.size) == (game.started is none)
    invariant if game.late_press is some(at) {
      game.started is not none
        and events.has(Event { at, what: :press(game.mover) })
        and not canceled.has(Press { at, side: game.mover })
    }

    game.advance(event.at)
    match event.what {
      :hold(hold) => game.set_hold(hold)
      :mistaken_loss(loser) => game.record_mistaken_loss(loser)
      :press(side) => {
        was_ticking = game.is_ticking()
        game.notice_play()
        press = Press { at: event.at, side }
        spent = game.move_in_progress(side)
        presses.push(JudgedPress { press, fate: game.press(side, canceled.has(press)), spent })
        if game.is_ticking() and not was_ticking { starters.push(press) }
      }
    }
  }

  Replay { game, presses, starters }
}

// The next two functions only state rules about a pair of replays, and the program never calls
// them.

// Whichever presses are canceled, the two clocks add up to the same.
pub fn canceling_conserves_time(
  control: Control,
  events: [Event],
  canceled: Set<Press>,
  canceled_instead: Set<Press>,
  now: Moment,
) -> Bool {
  claim result

  before = replay(control, events, canceled, now).game
  after = replay(control, events, canceled_instead, now).game
  before.total_used() == after.total_used()
}

// Looking at the same events later can't change whether a press was late, or whose.
pub fn looking_later_changes_no_loss(
  control: Control,
  events: [Event],
  canceled: Set<Press>,
  now: Moment,
  later: Moment,
) -> Bool {
  claim result

  first = replay(control, events, canceled, now).game
  second = replay(control, events, canceled, later).game
  first.late_press == second.late_press and first.mover == second.mover
}
