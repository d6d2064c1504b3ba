import ./board { Action }
import ./game { Game }
import ./samples { at, deliver, log_text, press, two_rounds }

fn Day.game_at(self, round: RoundNumber, number: BoardNumber, seconds: Int) -> Game {
  standings = @round(round, at(seconds)).standings(at(seconds))
  standings.first_where(each => each.pairing.board == number)?.game else panic("no such board")
}

fn Day.rule_at(edit self, round: RoundNumber, number: BoardNumber, seconds: Int, action: Action) {
  @rule(Ruling { at: at(seconds), round, board: number, action })
}

test "each game begins with full clocks and no rulings" {
  today = two_rounds()
  expect today.round(2, at(105))
      .standings(at(105))
      .map(each => (each.pairing.board, each.game.status()))
    == [(1, :waiting), (3, :waiting)]

  second = today.game_at(2, 1, 135)
  expect (second.status(), second.used(:sente), second.used(:gote)) == (:running, 10s, 5s)
  expect today.game_at(1, 1, 135).status() == :over(:win(:sente))
}

test "a press at the very instant of a start belongs to the round before" {
  var today = two_rounds()
  (delay, counts) = each((0ms, [3, 0]), (1ms, [2, 1]))
  deliver(edit today, 1, "{log_text([0, 20])}{at(100) + delay} gote\n")
  expect [1, 2].map(round => today.board(round, 1, at(105)).log.presses.size) == counts
}

test "an earlier round's clocks stop for good, and rulings take effect where they stopped" {
  var today = two_rounds()
  deliver(edit today, 2, log_text([0, 29, 50, 70, 90]))
  expect today.game_at(1, 2, 150) == today.game_at(1, 2, 1000)

  last = press(90, :gote)
  for turn, action in [Action.cancel(last), Action.restore(last), Action.cancel(last)] {
    today.rule_at(1, 2, 1000 + turn, action)
    expect today.game_at(1, 2, 1000 + turn).time_left(:gote) == if turn == 1 { 30s } else { 0s }
  }

  expect today.rule_at(1, 2, 1005, :record(:time_loss(:gote))) fails :has_time_left
  today.rule_at(1, 2, 1010, :record(:draw))
  drawn = today.game_at(1, 2, 1010)
  expect (drawn.status(), drawn.length()) == (:over(:draw), 100s)
}

test "a game of an earlier round can't be paused, resumed or reopened" {
  var today = two_rounds()
  expect today.rule_at(1, 1, each(99, 150), each(:pause, :resume, :reopen)) fails :round_is_over
}

test "a ruling on an earlier round waits for its time, and allows none before it" {
  var today = two_rounds()
  today.rule_at(1, 1, 200, :record(:draw))
  expect today.game_at(1, 1, 150).status() == :over(:win(:sente))
  expect today.rule_at(1, 1, 150, :record(:win(:gote))) fails :clock_behind
}

test "a wall whose clock is behind a start says so, and makes no ruling" {
  var today = two_rounds()
  expect today.standings(at(90)).all(each => each.warnings.has("wall clock behind"))
  expect today.rule_at(each(1, 2), 1, 90, :record(:draw)) fails :before_start
}

test "no ruling can name another round's press" {
  var today = two_rounds()
  expect today.rule_at(1, 1, 150, :cancel(press(130, :sente))) fails :no_such_press
  expect today.rule_at(2, 1, 150, :cancel(press(20, :sente))) fails :no_such_press
  expect today.rule_at(2, 1, 150, :strike_out(press(0, :gote))) fails :not_a_starter
}
