// The rules of the clocks, as a timekeeper with a stopwatch would apply them. This is only for
// claims, and shares no arithmetic with the code that it checks. Lengths are in microseconds.
import ./game { Game, Hold }
import ./replay { Event, Happening }

// Measures the time of play. It knows nothing of whose move it is, or of what was canceled.
pub spec data Stopwatch {
  started: Bool = false,
  at: Moment = Moment.epoch(),
  hold: Hold = :free,
  played: Int = 0,
  // While only a mistaken loss has it stopped, how long it has been stopped.
  in_doubt: Int? = none,
}

pub spec fn Stopwatch.run_to(self, until: Moment) -> Stopwatch {
  passed = if @started { (until - @at).micros() } else { 0 }
  Stopwatch {
    ..self,
    at: until,
    played: @played + if @hold is :free { passed } else { 0 },
    in_doubt: if @in_doubt is some(held) { some(held + passed) } else { none },
  }
}

pub spec fn Stopwatch.after(self, what: Happening) -> Stopwatch {
  match what {
    :press(_) => match @in_doubt {
      some(held) => Stopwatch { started: true, at: @at, played: @played + held }
      none => Stopwatch { ..self, started: true }
    }
    :hold(hold) => Stopwatch { ..self, hold, in_doubt: none }
    :mistaken_loss(loser) => Stopwatch {
      ..self,
      hold: :ended(:time_loss(loser)),
      in_doubt: if @hold is :free { some(0) } else { @in_doubt },
    }
  }
}

pub spec fn stopwatch_after(events: [Event]) -> Stopwatch {
  last = events.last() else return Stopwatch {}
  stopwatch_after(events[..events.size - 1]).run_to(last.at).after(last.what)
}

// The time since the first press, less pauses and the time after a result.
pub spec fn time_in_play(events: [Event], until: Moment) -> Int {
  stopwatch_after(events).run_to(until).played
}

pub spec fn Stopwatch.agrees_with(self, game: Game) -> Bool {
  @started == (game.started is not none)
    and (not @started or @at == game.at)
    and @hold == game.hold
    and @played == game.sente.used.micros() + game.gote.used.micros() + game.thinking.micros()
    and @in_doubt == game.in_doubt?.micros()
}
