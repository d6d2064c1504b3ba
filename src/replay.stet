// Rebuilds a game from its beginning. Nothing is patched up afterward: a press that arrives late or
// is canceled just changes what's replayed.
part proofs/replay

import ./control { Control }
import ./game { Fate, Game, Hold, Side }
import ./story { in_order }
import ./timekeeper {
  Sheet, Sheets, Stopwatch, is_kept_right, presses_before_start, sheet_after, sheets_after,
  starters_in, stopwatch_after, time_in_play,
}

pub data Press { at: Moment, side: Side }

pub type Happening =
  | press(Side)
  | hold(Hold)
  // A loss on time that was recorded while the log was late, against a player who had time left.
  | mistaken_loss(Side)
  // The game is paused, and so it was for all the time that it has stood under a result.
  | reopen

pub data Event { at: Moment, what: Happening }

// `spent` is how long the move had taken, if it was that player's move.
pub data JudgedPress { press: Press, fate: Fate, spent: Duration? }

// `starters` are the presses that set the clocks going: the one that started the game, and each
// that set a mistaken loss aside.
pub data Replay { game: Game, presses: List<JudgedPress> = [], starters: List<Press> = [] }

pub spec fn presses_in(events: [Event]) -> [Press] {
  events.filter_map(event => if event.what is :press(side) {
    Press { at: event.at, side }
  } else {
    none
  })
}

// Every press is listed. One starts the game, and any other is marked if it's canceled.
pub spec fn lists_all(listed: [JudgedPress], events: [Event], canceled: [Press]) -> Bool {
  (presses, start) = (presses_in(events), presses_before_start(events))
  listed.size == presses.size and every index, judged in listed {
    judged.press == presses[index]
      and (judged.fate is :started) == (index == start)
      and (judged.fate is :canceled) == (index != start and canceled.has(judged.press))
  }
}

// Returns the game as of `now`. The events have to be in order of time, and none after `now`.
pub fn replay(control: Control, events: [Event], canceled: Set<Press>, now: Moment) -> Replay {
  proved require in_order(events)

  // The two clocks hold all the time of play, and none of a pause.
  claim result.game.total_used().micros() == time_in_play(events, now)

  // Each clock has its own player's time, and every press that counts is judged.
  claim result.game.control == control and is_kept_right(result.game, events, canceled.keys(), now)
  spec sheet = sheet_after(control, events, canceled.keys())
  spec played = time_in_play(events, now)
  claim every side: Side {
    result.game.used(side).micros() == sheet.account(side).used + sheet.thinking(side, played)
  }

  claim every side: Side {
    (result.game.time_left(side) < 0s) == sheet.is_out_of_time(control, side, played)
  }

  claim lists_all(result.presses, events, canceled.keys())
  claim result.starters == starters_in(events)

  if events.is_empty() { return Replay { game: Game.new(control, now) } }
  var replayed = apply_events(control, events, canceled)
  replayed.game.advance(now)
  replayed
}

// This decides every press, and isn't told the time, so it can't matter when a press was read.
fn apply_events(control: Control, events: [Event], canceled: Set<Press>) -> Replay {
  require not events.is_empty()
  proved require in_order(events)

  claim never panics
  claim result.game.at == events[events.size - 1].at
  claim stopwatch_after(events).agrees_with(result.game)
  claim result.game.control == control
  claim sheet_after(control, events, canceled.keys()).agrees_with(result.game)
  claim lists_all(result.presses, events, canceled.keys())
  claim result.starters == starters_in(events)

  // A loss is only ever settled by the loser's own press, and never by a canceled one.
  claim if result.game.late_press is some(at) {
    events.has(Event { at, what: :press(result.game.mover) })
      and not canceled.has(Press { at, side: result.game.mover })
  }

  var replays = Replays { standing: Replay { game: Game.new(control, events[0].at) } }
  for done, event in events {
    invariant replays.are_in_step(control, events[..done])
    invariant replays.keep_time(control, events[..done], canceled)
    invariant replays.list_presses(events[..done], canceled)
    invariant replays.standing.has_own_late_press(events, canceled)

    proof one_more_event(control, events, done, canceled)
    replays.apply(event, canceled)
  }

  replays.standing
}

// While a result stands, `if_reopened` is the game as it would be if that had been a pause.
data Replays { standing: Replay, if_reopened: Replay? = none }

fn Replays.apply(edit self, event: Event, canceled: Set<Press>) {
  proved require @has_room()

  claim @keep_up_from(old self, event, canceled)

  @standing.game.advance(event.at)
  if edit @if_reopened is some(paused) { paused.game.advance(event.at) }
  match event.what {
    :press(side) => {
      @standing.add_press(side, canceled)
      if edit @if_reopened is some(paused) { paused.add_press(side, canceled) }
    }
    :hold(hold) => {
      if hold is not :ended(_) {
        @if_reopened = none
      } else if @if_reopened is none {
        @if_reopened = as_paused(@standing)
      }

      @standing.game.set_hold(hold)
    }
    :mistaken_loss(loser) => @standing.game.record_mistaken_loss(loser)
    :reopen => @standing = @if_reopened.take() else as_paused(@standing)
  }
}

// Judges a press that was made at the time that the game has reached.
fn Replay.add_press(edit self, side: Side, canceled: Set<Press>) {
  proved require @game.moves < Size.largest()

  claim keeps_to_sheet(old @game, @game, side, canceled)

  was_ticking = @game.is_ticking()
  @game.notice_play()
  press = Press { at: @game.at, side }
  spent = @game.move_in_progress(side)
  @presses.push(JudgedPress { press, fate: @game.press(side, canceled.has(press)), spent })
  if @game.is_ticking() and not was_ticking { @starters.push(press) }
}

fn as_paused(take replayed: Replay) -> Replay {
  replayed.game.set_hold(:paused)
  replayed
}
