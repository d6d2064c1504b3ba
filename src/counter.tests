import ./control { Face }

// A player's clock that counts down a second at a time, as a timekeeper would.
pub data Counter { main: Int, period: Int, periods: Int, used: Int = 0, is_out: Bool = false }

pub fn Counter.tick(edit self, byoyomi: Int) {
  @used += 1
  if @main > 0 {
    @main -= 1
  } else if @period > 0 {
    @period -= 1
  } else if @periods > 1 {
    (@periods, @period) = (@periods - 1, byoyomi - 1)
  } else {
    @is_out = true
  }
}

pub fn Counter.face(self) -> Face {
  if @is_out { return :out }
  periods = Size.of(@periods) else panic("the last period is never taken away")
  if @main > 0 or periods == 0 {
    :main(1s * @main, periods)
  } else {
    :byoyomi(1s * @period, periods)
  }
}
