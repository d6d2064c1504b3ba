// What holds after each event of a replay, which is how its claims are proved.
part of replay

// One more move can be counted.
spec fn Replays.has_room(self) -> Bool {
  @standing.game.moves < Size.largest()
    and (if @if_reopened is some(paused) { paused.game.moves < Size.largest() })
}

// Both games have reached the last event, and have no more moves than there are events.
spec fn Replays.are_in_step(self, control: Control, past: [Event]) -> Bool {
  game = @standing.game
  (past.is_empty() or game.at == past[past.size - 1].at)
    and game.control == control
    and game.moves <= past.size
    and (if @if_reopened is some(paused) { paused.game.moves <= past.size })
}

spec fn Replays.keep_time(self, control: Control, past: [Event], canceled: Set<Press>) -> Bool {
  @agree_with(sheets_after(control, past, canceled.keys()), stopwatch_after(past))
}

// Each game agrees with its own sheet, and there's a second game exactly while a result stands.
spec fn Replays.agree_with(self, sheets: Sheets, watch: Stopwatch) -> Bool {
  watch.agrees_with(@standing.game)
    and sheets.standing.agrees_with(@standing.game)
    and match @if_reopened {
      none => not watch.has_result() and sheets.if_reopened == sheets.standing
      some(paused) => watch.has_result()
        and paused.game.at == @standing.game.at
        and paused.game.control == @standing.game.control
        and watch.after(:reopen).agrees_with(paused.game)
        and sheets.if_reopened.agrees_with(paused.game)
    }
}

// If the games agreed with the timekeeper before this event, they still do.
spec fn Replays.keep_up_from(self, before: Replays, event: Event, canceled: Set<Press>) -> Bool {
  every sheets: Sheets {
    every watch: Stopwatch {
      if before.agree_with(sheets, watch) {
        @agree_with(
          after_event(sheets, watch, @standing.game.control, event, canceled),
          watch.run_to(event.at).after(event.what),
        )
      }
    }
  }
}

// The same for one game and one press.
spec fn keeps_to_sheet(before: Game, after: Game, side: Side, canceled: Set<Press>) -> Bool {
  every sheet: Sheet {
    every watch: Stopwatch {
      if sheet.agrees_with(before) and watch.agrees_with(before) and watch.at == after.at {
        after_press(sheet, watch, after.control, side, canceled).agrees_with(after)
      }
    }
  }
}

spec fn Replays.list_presses(self, past: [Event], canceled: Set<Press>) -> Bool {
  Replay { game, presses, starters } = @standing
  lists_all(presses, past, canceled.keys())
    and starters == starters_in(past)
    and 0 <= presses_before_start(past) <= presses.size
    and (presses_before_start(past) == presses.size) == (game.started is none)
    and (if @if_reopened is some(paused) {
      lists_all(paused.presses, past, canceled.keys()) and paused.starters == starters
    })
}

// A late press is one that the loser made, and that isn't canceled.
spec fn Replay.has_own_late_press(self, events: [Event], canceled: Set<Press>) -> Bool {
  if @game.late_press is some(at) {
    @game.started is not none
      and events.has(Event { at, what: :press(@game.mover) })
      and not canceled.has(Press { at, side: @game.mover })
  }
}

proof fn one_more_event(control: Control, events: [Event], done: Size, canceled: Set<Press>) {
  require done < events.size

  spec (past, event) = (events[..done], events[done])
  spec watch = stopwatch_after(past)
  claim events[..done + 1][..done] == past
  claim stopwatch_after(events[..done + 1]) == watch.run_to(event.at).after(event.what)
  claim sheets_after(control, events[..done + 1], canceled.keys())
    == after_event(sheets_after(control, past, canceled.keys()), watch, control, event, canceled)
}

// One step of the timekeeper's `sheets_after`, as `one_more_event` shows.
spec fn after_event(
  sheets: Sheets,
  watch: Stopwatch,
  control: Control,
  event: Event,
  canceled: Set<Press>,
) -> Sheets {
  ran = watch.run_to(event.at)
  match event.what {
    :press(side) => {
      as_pause = if ran.has_result() { ran.after(:reopen) } else { ran }
      Sheets {
        standing: after_press(sheets.standing, ran, control, side, canceled),
        if_reopened: after_press(sheets.if_reopened, as_pause, control, side, canceled),
      }
    }
    :reopen => Sheets { ..sheets, standing: sheets.if_reopened }
    :hold(:free | :paused) => Sheets { ..sheets, if_reopened: sheets.standing }
    :hold(:ended(_)) | :mistaken_loss(_) => sheets
  }
}

spec fn after_press(
  sheet: Sheet,
  watch: Stopwatch,
  control: Control,
  side: Side,
  canceled: Set<Press>,
) -> Sheet {
  press = Press { at: watch.at, side }
  sheet.after(control, press, canceled.has(press), watch.after(:press(side)))
}
