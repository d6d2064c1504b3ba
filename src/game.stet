// One game's pair of clocks. There are no ports here, so the caller says what time it is.
import ./control { Control, Face, Reserve }

pub table Side | mark: Str {
  sente        | "▲"
  gote         | "△"
}

pub fn Side.opponent(self) -> Side {
  if self is :sente { :gote } else { :sente }
}

pub type Outcome = win(Side) | draw | time_loss(Side)

// Where the manager's rulings have left the clocks.
pub type Hold = free | paused | ended(Outcome)

// What became of a press.
pub type Fate = started | moved | late | canceled | out_of_turn | while_stopped | struck_out

// `used` is the time of the player's finished moves.
pub data Player { reserve: Reserve, used: Duration = 0s }

pub type Game {
  pub readonly control: Control,
  // The clocks are right as of this moment.
  pub readonly at: Moment,
  pub readonly started: Moment? = none,
  pub readonly hold: Hold = :free,
  pub readonly sente: Player,
  pub readonly gote: Player,
  pub readonly mover: Side = :sente,
  // The time of the move in progress. A late move never ends, so that time past a flag is still
  // accounted for, and can go back to the right clock if a press is canceled.
  pub readonly thinking: Duration = 0s,
  // The time since the start for which the clocks were held.
  pub readonly stopped: Duration = 0s,
  pub readonly moves: Size = 0,
  // When the mover pressed too late, which settles a loss on time.
  pub readonly late_press: Moment? = none,
  // While a mistaken loss on time is all that holds the clocks, how long it has held them.
  pub readonly in_doubt: Duration? = none,
  // Whether a mistaken loss on time was recorded during a pause, which goes on for the players.
  pub readonly is_pause_disputed: Bool = false,
  // Whether the last ruling on the clocks was a mistaken loss, which the players played through.
  pub readonly is_loss_set_aside: Bool = false,
}
  // Every moment since the start is on exactly one clock, or was held by the manager.
  claim @sente.used >= 0s and @gote.used >= 0s and @thinking >= 0s and @stopped >= 0s
  claim @sente.used.micros() + @gote.used.micros() + @thinking.micros() + @stopped.micros()
    == if @started is some(start) { (@at - start).micros() } else { 0 }

  claim if @in_doubt is some(held) { 0s <= held <= @stopped and @hold is :ended(:time_loss(_)) }
  claim if @is_pause_disputed { @in_doubt is none and @hold is :ended(:time_loss(_)) }

  // Each player's main time is short by just what they have used.
  claim @sente.reserve.main == max(@control.main - @sente.used, 0s)
  claim @gote.reserve.main == max(@control.main - @gote.used, 0s)

pub fn Game.new(control: Control, at: Moment) -> Game {
  player = Player { reserve: control.full_reserve() }
  Game { control, at, sente: player, gote: player }
}

pub fn Game.player(self, side: Side) -> Player {
  if side is :sente { @sente } else { @gote }
}

// Returns all the time on this player's clock, including a move in progress.
pub fn Game.used(self, side: Side) -> Duration { @player(side).used + @spent_on_move(side) }

pub fn Game.total_used(self) -> Duration { @used(:sente) + @used(:gote) }

// Returns how long this player's move has taken, or none if it isn't their move.
pub fn Game.move_in_progress(self, side: Side) -> Duration? {
  if @started is not none and side == @mover { @thinking } else { none }
}

fn Game.spent_on_move(self, side: Side) -> Duration { @move_in_progress(side) else 0s }

pub fn Game.face(self, side: Side) -> Face {
  @control.face(@player(side).reserve, @spent_on_move(side))
}

// Returns how long until this player's flag would fall. It's negative once it has.
pub fn Game.time_left(self, side: Side) -> Duration {
  @control.allowance(@player(side).reserve) - @spent_on_move(side)
}

pub fn Game.is_flag_down(self) -> Bool { @time_left(@mover) < 0s }

pub fn Game.is_in_pause(self) -> Bool { @hold is :paused or @is_pause_disputed }

pub fn Game.is_ticking(self) -> Bool { @started is not none and @hold is :free }

// Returns how long the game has lasted, leaving out pauses and any time after a flag fell.
pub fn Game.length(self) -> Duration { @used(:sente) + @used(:gote) + min(@time_left(@mover), 0s) }

// Lets time pass.
pub fn Game.advance(edit self, to: Moment) {
  require to >= @at

  // Time alone never settles a loss, and changes nobody's reserve.
  claim self
    == Game { ..old self, at: to, thinking: @thinking, stopped: @stopped, in_doubt: @in_doubt }
  claim @thinking
    == old @thinking + if @started is not none and @hold is :free { to - old @at } else { 0s }

  if @started is not none {
    if @hold is :free { @thinking += to - @at } else { @stopped += to - @at }
    if @in_doubt is some(held) { @in_doubt = held + (to - @at) }
  }

  @at = to
}

pub fn Game.set_hold(edit self, hold: Hold) {
  (@hold, @in_doubt, @is_pause_disputed, @is_loss_set_aside) = (hold, none, false, false)
}

// Records a loss on time that the whole log would have refused. It stops the clocks, since the
// players have probably stopped too, unless a press follows.
pub fn Game.record_mistaken_loss(edit self, loser: Side) {
  in_doubt = if @hold is :free { some(0s) } else { @in_doubt }
  was_in_pause = @is_in_pause()
  @set_hold(:ended(:time_loss(loser)))
  (@in_doubt, @is_pause_disputed) = (in_doubt, was_in_pause)
}

// A press shows that play went on through a mistaken loss, so this puts the clocks where they would
// be without that ruling. A canceled press does too, or canceling it would lose that time.
pub fn Game.notice_play(edit self) {
  held = @in_doubt else return
  (@thinking, @stopped) = (@thinking + held, @stopped - held)
  (@hold, @in_doubt, @is_loss_set_aside) = (:free, none, true)
}

// Applies a press that was made at `@at`. As on a real clock, the first press starts the opponent's
// time, unless the clocks are held, and a press by the player who is waiting does nothing. Players
// don't see the instant of a pause, so a move still counts during one, unless the flag is down.
pub fn Game.press(edit self, side: Side, is_canceled: Bool = false) -> Fate {
  spec reserve = (old self).player(side).reserve
  spec is_too_slow = old @thinking > reserve.main + (old @control).byoyomi * reserve.periods
  spec counts = old @started is not none
    and not is_canceled
    and (old @hold is :free or ((old self).is_in_pause() and not is_too_slow))
    and old @late_press is none
    and side == old @mover

  // A press that counts is late exactly when the move took more than the player had.
  claim (result is :late) == (counts and is_too_slow)
  claim (result is :moved) == (counts and result is not :late)
  claim @late_press == if result is :late { some(@at) } else { old @late_press }

  // Only a move in time, or the start, hands the turn over.
  claim @mover == if result is :moved | :started { side.opponent() } else { old @mover }

  // A press moves no time from one clock to the other, and gives no period back.
  claim @used(:sente) == (old self).used(:sente) and @used(:gote) == (old self).used(:gote)
  claim @sente.reserve.periods <= old @sente.reserve.periods
  claim @gote.reserve.periods <= old @gote.reserve.periods

  // Once main time is gone, a move leaves exactly one fresh period on the clock.
  claim if result is :moved and @player(side).used >= @control.main and reserve.periods > 0 {
    @face(side) is :byoyomi(left, _) and left == @control.byoyomi
  }

  // The start can't be canceled, since the time after it would be lost.
  if @started is none and @hold is :free {
    (@started, @mover) = (some(@at), side.opponent())
    return :started
  }

  if is_canceled { return :canceled }
  takes_moves = @hold is :free or (@is_in_pause() and not @is_flag_down())
  if not takes_moves or @started is none or @late_press is not none { return :while_stopped }
  if side != @mover { return :out_of_turn }
  if @is_flag_down() {
    @late_press = @at
    return :late
  }

  player = @player(side)
  moved = Player {
    reserve: @control.after_move(player.reserve, @thinking),
    used: player.used + @thinking,
  }

  if side is :sente { @sente = moved } else { @gote = moved }
  (@mover, @thinking, @moves) = (side.opponent(), 0s, @moves + 1)
  :moved
}

pub type Status =
  | waiting
  | running
  | paused
  | flag_down  // The mover's time has run out, but a press in time may still be on its way.
  | disputed   // A loss on time was recorded, and the timestamps don't bear it out.
  | over(Outcome)

pub fn Game.status(self) -> Status {
  // A late press loses, whatever was recorded.
  claim if @late_press is not none { result == :over(:time_loss(@mover)) }

  // Without one, it takes both the manager's word and a clock that has run out.
  claim if @late_press is none and result is :over(:time_loss(side)) {
    @face(side) is :out and @hold == :ended(:time_loss(side))
  }

  // Any other result stands as it was recorded, and nothing else ends a game.
  claim if @late_press is none {
    every outcome: Outcome {
      is_disputed = outcome is :time_loss(side) and @face(side) is not :out
      (result == :over(outcome)) == (@hold == :ended(outcome) and not is_disputed)
    }
  }

  if @late_press is not none { return :over(:time_loss(@mover)) }
  match @hold {
    :ended(:time_loss(side)) if @time_left(side) >= 0s => :disputed
    :ended(outcome) => :over(outcome)
    _ if @is_flag_down() => :flag_down
    :paused => :paused
    :free => if @started is none { :waiting } else { :running }
  }
}

// The game has an outcome, even if that's a late press that the manager hasn't recorded yet. It has
// a row in results.csv, and the top line counts it as "finished".
pub fn Game.is_decided(self) -> Bool { @status() is :over(_) }

// The manager has recorded that outcome too. Only then does its card say "finished", and may the
// next round start.
pub fn Game.is_finished(self) -> Bool {
  claim result == has_result_that_stands(self)

  @status() is :over(outcome) and @hold == :ended(outcome)
}

// The manager has recorded a result, and the presses bear it out.
pub spec fn has_result_that_stands(game: Game) -> Bool {
  game.hold is :ended(outcome) and game.status() == :over(outcome)
}
