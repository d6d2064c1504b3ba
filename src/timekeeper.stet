// The rules of the clocks, as a timekeeper with a stopwatch would apply them. This is only for
// claims, and shares no arithmetic with the code that it checks. Lengths are in microseconds.
import ./game { Game, Hold, Side }
import ./replay { Event, Happening }

// Measures the time of play. It knows nothing of whose move it is, or of what was canceled.
pub spec data Stopwatch {
  started: Bool = false,
  at: Moment = Moment.epoch(),
  hold: Hold = :free,
  played: Int = 0,
  // While only a mistaken loss has it stopped: whose press would show that play went on, and how
  // long it has been stopped.
  awaited: Side? = none,
  in_doubt: Int = 0,
}

pub spec fn Stopwatch.run_to(self, until: Moment) -> Stopwatch {
  passed = if @started { (until - @at).micros() } else { 0 }
  Stopwatch {
    ..self,
    at: until,
    played: @played + if @hold is :free { passed } else { 0 },
    in_doubt: if @awaited is none { 0 } else { @in_doubt + passed },
  }
}

pub spec fn Stopwatch.after(self, what: Happening) -> Stopwatch {
  match what {
    :press(side) if @awaited == side => {
      Stopwatch { started: true, at: @at, played: @played + @in_doubt }
    }
    :press(_) => Stopwatch { ..self, started: true }
    :hold(hold) => Stopwatch { ..self, hold, awaited: none, in_doubt: 0 }
    :mistaken_loss(loser, on_move) => Stopwatch {
      ..self,
      hold: :ended(:time_loss(loser)),
      awaited: if @hold is :free or @awaited is not none { on_move } else { none },
    }
  }
}

pub spec fn stopwatch_after(events: [Event]) -> Stopwatch {
  last = events.last() else return Stopwatch {}
  stopwatch_after(events[..events.size - 1]).run_to(last.at).after(last.what)
}

// The time since the first press, less pauses and the time after a result.
pub spec fn time_in_play(events: [Event], until: Moment) -> Int {
  stopwatch_after(events).run_to(until).played
}

pub spec fn Stopwatch.agrees_with(self, game: Game) -> Bool {
  @started == (game.started is not none)
    and (not @started or @at == game.at)
    and @hold == game.hold
    and @played == game.sente.used.micros() + game.gote.used.micros() + game.thinking.micros()
    and @awaited == game.doubt?.awaited
    and @in_doubt == (game.doubt?.held else 0s).micros()
}
