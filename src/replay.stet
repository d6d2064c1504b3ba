// Rebuilds a game from its beginning. Nothing is patched up afterward: a press that arrives late or
// is canceled just changes what's replayed.
import ./control { Control }
import ./game { Fate, Game, Hold, Side }
import ./story { in_order }
import ./timekeeper {
  Sheet, Stopwatch, is_kept_right, presses_before_start, sheet_after, sheets_after, starters_in,
  stopwatch_after, time_in_play,
}

pub data Press { at: Moment, side: Side }

pub type Happening =
  | press(Side)
  | hold(Hold)
  // A loss on time that was recorded while the log was late, against a player who had time left.
  | mistaken_loss(Side)
  // The game is paused, and so it was for all the time that it has stood under a result.
  | reopen

pub data Event { at: Moment, what: Happening }

// `spent` is how long the move had taken, if it was that player's move.
pub data JudgedPress { press: Press, fate: Fate, spent: Duration? }

// `starters` are the presses that set the clocks going: the one that started the game, and each
// that set a mistaken loss aside.
pub data Replay { game: Game, presses: List<JudgedPress> = [], starters: List<Press> = [] }

pub spec fn presses_in(events: [Event]) -> [Press] {
  events.filter_map(event => if event.what is :press(side) {
    Press { at: event.at, side }
  } else {
    none
  })
}

// Every press is listed. One starts the game, and any other is marked if it's canceled.
pub spec fn lists_all(listed: [JudgedPress], events: [Event], canceled: [Press]) -> Bool {
  (presses, start) = (presses_in(events), presses_before_start(events))
  listed.size == presses.size and every index, judged in listed {
    judged.press == presses[index]
      and (judged.fate is :started) == (index == start)
      and (judged.fate is :canceled) == (index != start and canceled.has(judged.press))
  }
}

// Returns the game as of `now`. The events have to be in order of time, and none after `now`.
pub fn replay(control: Control, events: [Event], canceled: Set<Press>, now: Moment) -> Replay {
  proved require in_order(events)

  // The two clocks hold all the time of play, and none of a pause.
  claim result.game.total_used().micros() == time_in_play(events, now)

  // Each clock has its own player's time, and every press that counts is judged.
  claim result.game.control == control and is_kept_right(result.game, events, canceled.keys(), now)
  spec sheet = sheet_after(control, events, canceled.keys())
  spec played = time_in_play(events, now)
  claim every side: Side {
    result.game.used(side).micros() == sheet.account(side).used + sheet.thinking(side, played)
  }

  claim every side: Side {
    (result.game.time_left(side) < 0s) == sheet.is_out_of_time(control, side, played)
  }

  claim lists_all(result.presses, events, canceled.keys())
  claim result.starters == starters_in(events)

  if events.is_empty() { return Replay { game: Game.new(control, now) } }
  var replayed = apply_events(control, events, canceled)
  replayed.game.advance(now)
  replayed
}

// This decides every press, and isn't told the time, so it can't matter when a press was read.
fn apply_events(control: Control, events: [Event], canceled: Set<Press>) -> Replay {
  require not events.is_empty()
  proved require in_order(events)

  claim never panics
  claim result.game.at == events[events.size - 1].at
  claim stopwatch_after(events).agrees_with(result.game)
  claim result.game.control == control
  claim sheet_after(control, events, canceled.keys()).agrees_with(result.game)
  claim lists_all(result.presses, events, canceled.keys())
  claim result.starters == starters_in(events)

  // A loss is only ever settled by the loser's own press, and never by a canceled one.
  claim if result.game.late_press is some(at) {
    events.has(Event { at, what: :press(result.game.mover) })
      and not canceled.has(Press { at, side: result.game.mover })
  }

  var replayed = Replay { game: Game.new(control, events[0].at) }

  // While a result stands, this is the game as it would be if that had been a pause.
  var if_reopened: Replay? = none
  for done, event in events {
    spec watch = stopwatch_after(events[..done])
    spec sheets = sheets_after(control, events[..done], canceled.keys())

    invariant done == 0 or replayed.game.at == events[done - 1].at
    invariant watch.agrees_with(replayed.game)
    invariant replayed.game.control == control and replayed.game.moves <= done
    invariant sheets.standing.agrees_with(replayed.game)
    invariant lists_all(replayed.presses, events[..done], canceled.keys())
    invariant replayed.starters == starters_in(events[..done])
    invariant 0 <= presses_before_start(events[..done]) <= replayed.presses.size
    invariant (presses_before_start(events[..done]) == replayed.presses.size)
      == (replayed.game.started is none)
    invariant if replayed.game.late_press is some(at) {
      replayed.game.started is not none
        and events.has(Event { at, what: :press(replayed.game.mover) })
        and not canceled.has(Press { at, side: replayed.game.mover })
    }

    invariant (if_reopened is not none) == watch.has_result()
    invariant if if_reopened is some(paused) {
      paused.game.at == replayed.game.at
        and paused.game.control == control
        and paused.game.moves <= done
        and paused.starters == replayed.starters
        and watch.after(:reopen).agrees_with(paused.game)
    }

    invariant if if_reopened is some(paused) { sheets.if_reopened.agrees_with(paused.game) }
    invariant if if_reopened is some(paused) {
      lists_all(paused.presses, events[..done], canceled.keys())
    }

    spec next = sheets_after(control, events[..done + 1], canceled.keys())
    prove events[..done + 1][..done] == events[..done]
    replayed.game.advance(event.at)
    if edit if_reopened is some(paused) { paused.game.advance(event.at) }
    match event.what {
      :press(side) => {
        spec ran = watch.run_to(event.at)
        replayed.add_press(side, canceled)
        prove next.standing == after_press(sheets.standing, ran, control, side, canceled)
        prove next.standing.agrees_with(replayed.game)
        if edit if_reopened is some(paused) {
          paused.add_press(side, canceled)
          prove next.if_reopened
            == after_press(sheets.if_reopened, ran.after(:reopen), control, side, canceled)
          prove next.if_reopened.agrees_with(paused.game)
        }
      }
      :hold(hold) => {
        if hold is not :ended(_) {
          if_reopened = none
        } else if if_reopened is none {
          if_reopened = as_paused(replayed)
        }

        replayed.game.set_hold(hold)
      }
      :mistaken_loss(loser) => replayed.game.record_mistaken_loss(loser)
      :reopen => replayed = if_reopened.take() else as_paused(replayed)
    }

    prove next.standing.agrees_with(replayed.game)
  }

  replayed
}

spec fn after_press(
  sheet: Sheet,
  watch: Stopwatch,
  control: Control,
  side: Side,
  canceled: Set<Press>,
) -> Sheet {
  press = Press { at: watch.at, side }
  sheet.after(control, press, canceled.has(press), watch.after(:press(side)))
}

// Judges a press that was made at the time that the game has reached.
fn Replay.add_press(edit self, side: Side, canceled: Set<Press>) {
  proved require @game.moves < Size.largest()

  claim every sheet: Sheet {
    every watch: Stopwatch {
      if sheet.agrees_with(old @game) and watch.agrees_with(old @game) and watch.at == @game.at {
        after_press(sheet, watch, @game.control, side, canceled).agrees_with(@game)
      }
    }
  }

  was_ticking = @game.is_ticking()
  @game.notice_play()
  press = Press { at: @game.at, side }
  spent = @game.move_in_progress(side)
  @presses.push(JudgedPress { press, fate: @game.press(side, canceled.has(press)), spent })
  if @game.is_ticking() and not was_ticking { @starters.push(press) }
}

fn as_paused(take replayed: Replay) -> Replay {
  replayed.game.set_hold(:paused)
  replayed
}
