// Returns a game of 1m+2x30s in which sente's clock has just started.
fn started_game() -> Game {
  var game = Game.new(Control { main: 1m, byoyomi: 30s, periods: 2 }, Moment.epoch())
  _ = game.press(:gote)
  game
}

fn Game.wait(edit self, time: Duration) { @advance(@at + time) }

fn Game.move_in(edit self, time: Duration) -> Fate {
  @wait(time)
  @press(@mover)
}

test "nothing runs until the first press, which starts the opponent's clock" {
  var game = Game.new(Control { main: 1m }, Moment.epoch())
  game.wait(1h)
  expect game.status() is :waiting and game.length() == 0s

  side = each(Side.all)
  expect game.press(side) is :started
  game.wait(10s)
  expect game.face(side) == :main(1m, 0) and game.face(side.opponent()) == :main(50s, 0)
}

test "quick moves in byoyomi bank nothing" {
  var game = started_game()
  _ = game.move_in(70s)
  for _ in 0..21 { expect game.move_in(1s) is :moved }
  expect game.face(:sente) == :byoyomi(30s, 2)
  expect game.move_in(60s + 1ms) is :late
}

test "a press at the last instant is in time" {
  var game = started_game()
  expect game.move_in(2m) is :moved and game.face(:sente) == :byoyomi(30s, 1)
}

test "a flag falls by itself, and a late press settles the loss" {
  var game = started_game()
  game.wait(2m + 1ms)
  expect game.status() is :flag_down
  expect game.press(:gote) is :out_of_turn and game.status() is :flag_down
  expect game.move_in(5s) is :late and game.status() == :over(:time_loss(:sente))
  expect game.move_in(5s) is :while_stopped and game.length() == 2m

  game.set_hold(:ended(:win(:sente)))
  expect game.status() == :over(:time_loss(:sente))
}

test "a pause costs nothing, and doesn't renew the period" {
  var game = started_game()
  game.wait(80s)
  game.set_hold(:paused)
  game.wait(1h)
  expect game.press(:gote) is :out_of_turn and game.status() is :paused

  game.set_hold(:free)
  expect game.face(:sente) == :byoyomi(10s, 2) and game.length() == 80s and game.stopped == 1h
}

test "a recorded loss on time stands only if that player's clock ran out" {
  var game = started_game()
  (wait, loser) = (each(2m, 121s), each(Side.all))
  game.wait(wait)
  game.set_hold(:ended(:time_loss(loser)))
  game.wait(1h)
  stands = wait == 121s and loser is :sente
  expect game.status() == if stands { :over(:time_loss(:sente)) } else { :disputed }
}

test "a game that ended over the board isn't lost by a flag that fell afterward" {
  var game = started_game()
  game.wait(5m)
  game.set_hold(:ended(:draw))
  expect game.status() == :over(:draw)
}
