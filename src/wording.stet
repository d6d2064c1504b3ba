// How times and results are written on the screen.
import ./board { BoardNumber }
import ./control { Control, Face }
import ./game { Game, Outcome }

// Rounds up, so that a clock shows 0 only when nothing is left.
fn whole_seconds(time: Duration) -> Int { time.round_up(1s).seconds() }

pub fn clock_time(time: Duration) -> Text {
  seconds = whole_seconds(time)
  rest = (seconds % 60).zero_pad(2)
  if seconds < 3600 { return "{seconds / 60}:{rest}" }
  "{seconds / 3600}:{(seconds / 60 % 60).zero_pad(2)}:{rest}"
}

// For disputes, where a millisecond can decide the game.
pub fn exact_seconds(time: Duration) -> Text {
  ms = time.round_up(1ms).ms()
  "{ms / 1000}.{(ms % 1000).zero_pad(3)}s"
}

// Returns the part of a clock that's counting down.
pub fn countdown(face: Face) -> Text {
  match face {
    :main(left, _) => clock_time(left)
    :byoyomi(left, _) => "{whole_seconds(left)}s"
    :out => "FLAG"
  }
}

// Returns what follows the countdown: the byoyomi to come, and the periods if there are several.
pub fn overtime(control: Control, face: Face) -> Text {
  match face {
    :main(_, 0) | :out => ""
    :main(_, periods) => "+{control.byoyomi.seconds()}{period_count(control, periods)}"
    :byoyomi(_, periods) => period_count(control, periods)
  }
}

fn period_count(control: Control, periods: Size) -> Text {
  if control.periods > 1 { "×{periods}" } else { "" }
}

pub fn outcome_text(outcome: Outcome) -> Text {
  match outcome {
    :win(side) => "{side.name} won"
    :draw => "draw"
    :time_loss(side) => "{side.name} lost on time"
  }
}

pub fn status_text(game: Game) -> Text {
  match game.status() {
    :waiting => "not started"
    :running | :paused => "{game.mover.name} to move"
    :flag_down => "{game.mover.name}'s flag is down"
    :disputed => "result disputed"
    :over(outcome) => outcome_text(outcome)
  }
}

pub fn boards(numbers: [BoardNumber]) -> Text {
  noun = if numbers.size == 1 { "board" } else { "boards" }
  "{noun} {numbers.map(number => "{number}").join(", ")}"
}

// Messages that share a line take turns, and each is shown for this long.
const turn_time = 1500ms

// Returns the one whose turn it is, or none if there are none.
pub fn in_turn<T>(messages: [T], now: Moment) -> read T? {
  if messages.is_empty() { return none }
  messages[((now - Moment.epoch()) / turn_time).floor_mod(messages.size)]
}

expect exact_seconds(30s + 1us) == "30.001s"
expect clock_time(59s + 1ms) == "1:00"
expect clock_time(1h + 5s) == "1:00:05"
expect countdown(:byoyomi(1ms, 1)) == "1s"
