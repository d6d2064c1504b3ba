// A time allowance, and what one move takes from it.
import time

// Main time, and then `periods` periods of `byoyomi` each. With no periods it's sudden death.
pub data Control { main: Duration, byoyomi: Duration = 0s, periods: Size = 0 }
  where main >= 0s and (if periods == 0 { byoyomi == 0s } else { byoyomi > 0s })

// All that a player keeps from one move to the next. It has no place for part of a period, so
// unused byoyomi can't carry over.
pub data Reserve { main: Duration, periods: Size } where main >= 0s

// What a clock shows. `periods` includes the one that's running.
pub type Face = main(left: Duration, periods: Size) | byoyomi(left: Duration, periods: Size) | out

pub fn Control.full_reserve(self) -> Reserve { Reserve { main: @main, periods: @periods } }

// Returns the longest that a move can take and still be in time.
pub fn Control.allowance(self, reserve: Reserve) -> Duration {
  reserve.main + @byoyomi * reserve.periods
}

// Returns what's left after a move that was in time. Main time goes first, and then each period
// that the move ran past.
pub fn Control.after_move(self, reserve: Reserve, spent: Duration) -> Reserve {
  require 0s <= spent <= @allowance(reserve)

  claim result.main == max(reserve.main - spent, 0s)
  claim if spent <= reserve.main + @byoyomi { result.periods == reserve.periods }

  // The move ended inside the first of the periods that are left.
  claim if spent > reserve.main {
    lost = reserve.periods - result.periods
    result.periods >= 1 and @byoyomi * lost < spent - reserve.main <= @byoyomi * (lost + 1)
  }

  // No way of moving gains time.
  claim result.main <= reserve.main and result.periods <= reserve.periods

  if spent <= reserve.main { return Reserve { ..reserve, main: reserve.main - spent } }

  // A period that's used to its last instant isn't lost.
  lost_periods = (spent - reserve.main - 1us) / @byoyomi
  Reserve { main: 0s, periods: reserve.periods - lost_periods }
}

// Returns what the clock shows when the move has taken `spent` so far.
pub fn Control.face(self, reserve: Reserve, spent: Duration) -> Face {
  require spent >= 0s

  claim (result is :out) == (spent > @allowance(reserve))
  claim if result is :main(left, _) { left == reserve.main - spent }
  claim if result is :byoyomi(left, _) { 0s <= left <= @byoyomi }

  // It shows all the time that the player has left, and no more.
  claim if result is :main(_, periods) { periods == reserve.periods }
  claim if result is :byoyomi(left, periods) {
    left.micros() + @byoyomi.micros() * (periods - 1)
      == reserve.main.micros() + @byoyomi.micros() * reserve.periods - spent.micros()
  }

  // A move in byoyomi starts with exactly one period on the clock.
  claim if spent == 0s and reserve.main == 0s and reserve.periods > 0 {
    result == :byoyomi(@byoyomi, reserve.periods)
  }

  if spent > @allowance(reserve) { return :out }
  if spent < reserve.main or reserve.periods == 0 {
    return :main(reserve.main - spent, reserve.periods)
  }

  periods = @after_move(reserve, spent).periods
  used_of_period = spent - reserve.main - @byoyomi * (reserve.periods - periods)
  :byoyomi(@byoyomi - used_of_period, periods)
}

// A length needs its unit, since a bare 15 could be minutes or seconds.
fn read_length(text: Str) -> Duration? {
  length = try time.parse_duration(text)
  if length < 0s or length % 1s != 0s { none } else { length }
}

fn length_text(length: Duration) -> Text {
  if length % 1m == 0s { "{length / 1m}m" } else { "{length / 1s}s" }
}

// A control is written as 10m, 15m+30s or 40m+3x60s.
pub Control is Shown, FromText {
  misfit = "must be a time allowance, such as 10m, 15m+30s or 40m+3x60s"

  fn text(self) -> Text {
    match @periods {
      0 => length_text(@main)
      1 => "{length_text(@main)}+{@byoyomi / 1s}s"
      else => "{length_text(@main)}+{@periods}x{@byoyomi / 1s}s"
    }
  }

  fn read(text: Str) -> Control? {
    (main_text, overtime) = text.trim().cut('+')
    main = try read_length(main_text)
    overtime_text = overtime else return if main > 0s { Control { main } } else { none }

    (count_text, period_text) = match overtime_text.cut('x') {
      (count, some(period)) => (count, period)
      (period, none) => ("1", period)
    }

    periods = try Size.of(try count_text.parse_digits(10))
    byoyomi = try read_length(period_text)
    if periods == 0 or byoyomi == 0s { return none }
    Control { main, byoyomi, periods }
  }
}
