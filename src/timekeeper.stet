// The rules of the clocks, as a timekeeper with a stopwatch and a sheet would apply them. This is
// only for claims, and shares no arithmetic with the code. Lengths are in microseconds.
import ./control { Control }
import ./game { Game, Hold, Player, Side }
import ./replay { Event, Happening, Press }

// Measures the time of play. It knows nothing of whose move it is, or of what was canceled.
pub spec data Stopwatch {
  started: Bool = false,
  at: Moment = Moment.epoch(),
  hold: Hold = :free,
  played: Int = 0,
  // While only a mistaken loss has it stopped, how long it has been stopped.
  in_doubt: Int? = none,
  // A pause lasts until a resume or a result, and a mistaken loss isn't one.
  is_paused: Bool = false,
}

pub spec fn Stopwatch.run_to(self, until: Moment) -> Stopwatch {
  passed = if @started { (until - @at).micros() } else { 0 }
  Stopwatch {
    ..self,
    at: until,
    played: @played + if @hold is :free { passed } else { 0 },
    in_doubt: if @in_doubt is some(held) { some(held + passed) } else { none },
  }
}

pub spec fn Stopwatch.after(self, what: Happening) -> Stopwatch {
  match what {
    :press(_) => match @in_doubt {
      some(held) => Stopwatch { started: true, at: @at, played: @played + held }
      none => Stopwatch { ..self, started: @started or @hold is :free }
    }
    :hold(hold) => Stopwatch { ..self, hold, in_doubt: none, is_paused: hold is :paused }
    :reopen => Stopwatch { ..self, hold: :paused, in_doubt: none, is_paused: true }
    :mistaken_loss(loser) => Stopwatch {
      ..self,
      hold: :ended(:time_loss(loser)),
      in_doubt: if @hold is :free { some(0) } else { @in_doubt },
    }
  }
}

// A result has stopped it. A mistaken loss is only one if it came straight after another.
pub spec fn Stopwatch.has_result(self) -> Bool {
  @hold is not :free and not @is_paused and @in_doubt is none
}

pub spec fn stopwatch_after(events: [Event]) -> Stopwatch {
  claim result.in_doubt is none or result.hold is not :free
  claim if result.is_paused { result.in_doubt is none and result.hold is not :free }
  claim if result.hold is :paused { result.is_paused }

  last = events.last() else return Stopwatch {}
  stopwatch_after(events[..events.size - 1]).run_to(last.at).after(last.what)
}

// How many presses didn't start the game, because the clocks were held.
pub spec fn presses_before_start(events: [Event]) -> Int {
  last = events.last() else return 0
  is_early = last.what is :press(_) and not stopwatch_after(events).started
  presses_before_start(events[..events.size - 1]) + if is_early { 1 } else { 0 }
}

// The presses at which the stopwatch began to run.
pub spec fn starters_in(events: [Event]) -> [Press] {
  last = events.last() else return []
  earlier = events[..events.size - 1]
  (before, after) = (stopwatch_after(earlier), stopwatch_after(events))
  began = after.started and after.hold is :free and not (before.started and before.hold is :free)
  if began and last.what is :press(side) {
    starters_in(earlier) + [Press { at: last.at, side }]
  } else {
    starters_in(earlier)
  }
}

// The time since the start, less pauses and the time after a result.
pub spec fn time_in_play(events: [Event], until: Moment) -> Int {
  stopwatch_after(events).run_to(until).played
}

pub spec fn Stopwatch.agrees_with(self, game: Game) -> Bool {
  @started == (game.started is not none)
    and (not @started or @at == game.at)
    and @hold == game.hold
    and @is_paused == (game.hold is :paused or game.is_pause_disputed)
    and @played == game.sente.used.micros() + game.gote.used.micros() + game.thinking.micros()
    and @in_doubt == game.in_doubt?.micros()
}

// What a player's finished moves have taken.
pub spec data Account { used: Int = 0, lost_periods: Int = 0 }

pub spec fn Account.main_left(self, control: Control) -> Int {
  max(control.main.micros() - @used, 0)
}

// The longest that the player's next move may take.
pub spec fn Account.allowance(self, control: Control) -> Int {
  @main_left(control) + control.byoyomi.micros() * (control.periods - @lost_periods)
}

// A move loses each period that it runs past, and what's left of the last one isn't written down.
pub spec fn Account.after_move(self, control: Control, spent: Int) -> Account {
  (overtime, period) = (spent - @main_left(control), control.byoyomi.micros())
  lost = if overtime > 0 and period > 0 { (overtime - 1) / period } else { 0 }
  Account { used: @used + spent, lost_periods: @lost_periods + lost }
}

pub spec fn Account.agrees_with(self, control: Control, player: Player) -> Bool {
  @used == player.used.micros() and @lost_periods == control.periods - player.reserve.periods
}

pub spec data Sheet {
  // This is none until the game starts.
  mover: Side? = none,
  sente: Account = Account {},
  gote: Account = Account {},
  late_press: Moment? = none,
}

pub spec fn Sheet.account(self, side: Side) -> Account {
  if side is :sente { @sente } else { @gote }
}

// Whatever time of play isn't in a finished move belongs to the player on move.
pub spec fn Sheet.thinking(self, side: Side, played: Int) -> Int {
  if @mover == side { played - @sente.used - @gote.used } else { 0 }
}

pub spec fn Sheet.is_out_of_time(self, control: Control, side: Side, played: Int) -> Bool {
  @thinking(side, played) > @account(side).allowance(control)
}

// `watch` is the stopwatch just after the press.
pub spec fn Sheet.after(
  self,
  control: Control,
  press: Press,
  is_canceled: Bool,
  watch: Stopwatch,
) -> Sheet {
  side = press.side
  other: Side = if side is :sente { :gote } else { :sente }
  if @mover is none and watch.hold is :free { return Sheet { ..self, mover: other } }

  is_open = watch.hold is :free or watch.is_paused
  counts = @mover == side and not is_canceled and is_open and @late_press is none
  if not counts { return self }
  if @is_out_of_time(control, side, watch.played) {
    return if watch.is_paused { self } else { Sheet { ..self, late_press: press.at } }
  }

  moved = @account(side).after_move(control, @thinking(side, watch.played))
  match side {
    :sente => Sheet { ..self, mover: other, sente: moved }
    :gote => Sheet { ..self, mover: other, gote: moved }
  }
}

// The timekeeper keeps a second sheet, which takes the first one's place if the game is reopened.
// Presses under a result go on it as if they had been made in a pause.
pub spec data Sheets { standing: Sheet = Sheet {}, if_reopened: Sheet = Sheet {} }

pub spec fn sheets_after(control: Control, events: [Event], canceled: [Press]) -> Sheets {
  claim result.standing.late_press is none or result.standing.mover is not none
  claim result.if_reopened.late_press == result.standing.late_press
  claim result.if_reopened == result.standing
    or (stopwatch_after(events).has_result() and result.standing.late_press is none)

  last = events.last() else return Sheets {}
  sheets = sheets_after(control, events[..events.size - 1], canceled)
  match last.what {
    :press(side) => {
      (press, watch) = (Press { at: last.at, side }, stopwatch_after(events))
      as_pause = if watch.has_result() { watch.after(:reopen) } else { watch }
      Sheets {
        standing: sheets.standing.after(control, press, canceled.has(press), watch),
        if_reopened: sheets.if_reopened.after(control, press, canceled.has(press), as_pause),
      }
    }
    :reopen => Sheets { ..sheets, standing: sheets.if_reopened }
    :hold(:free | :paused) => Sheets { ..sheets, if_reopened: sheets.standing }
    :hold(:ended(_)) | :mistaken_loss(_) => sheets
  }
}

pub spec fn sheet_after(control: Control, events: [Event], canceled: [Press]) -> Sheet {
  sheets_after(control, events, canceled).standing
}

pub spec fn Sheet.agrees_with(self, game: Game) -> Bool {
  @mover == (if game.started is none { none } else { some(game.mover) })
    and @sente.agrees_with(game.control, game.sente)
    and @gote.agrees_with(game.control, game.gote)
    and @late_press == game.late_press
}

// The game is just as the timekeeper has it at `now`: whose move it is, each player's time and
// periods, whether the clocks are held, and which press was late.
pub spec fn is_kept_right(game: Game, events: [Event], canceled: [Press], now: Moment) -> Bool {
  stopwatch_after(events).run_to(now).agrees_with(game)
    and sheet_after(game.control, events, canceled).agrees_with(game)
}

// A sheet depends only on which of its own presses are canceled.
pub proof fn only_own_cancels_matter(
  control: Control,
  events: [Event],
  canceled: [Press],
  instead: [Press],
) {
  require every event in events {
    if event.what is :press(side) {
      canceled.has(Press { at: event.at, side }) == instead.has(Press { at: event.at, side })
    }
  }

  claim sheets_after(control, events, canceled) == sheets_after(control, events, instead)

  if events.size > 0 {
    only_own_cancels_matter(control, events[..events.size - 1], canceled, instead)
  }
}
