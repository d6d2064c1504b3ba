import ./board { Action }
import ./game { Game }
import ./samples { at, deliver, log_text, press, two_rounds }

fn Day.game_at(self, round: RoundNumber, number: BoardNumber, seconds: Int) -> Game {
  standings = @round(round, at(seconds)).standings(at(seconds))
  standings.first_where(each => each.pairing.board == number)?.game else panic("no such board")
}

fn Day.rule_at(edit self, round: RoundNumber, number: BoardNumber, seconds: Int, action: Action) {
  @rule(Ruling { at: at(seconds), round, board: number, action })
}

test "each game begins with full clocks and no rulings" {
  today = two_rounds()
  expect today.round(2, at(105))
      .standings(at(105))
      .map(each => (each.pairing.board, each.game.status()))
    == [(1, :waiting), (3, :waiting)]

  second = today.game_at(2, 1, 135)
  expect (second.status(), second.used(:sente), second.used(:gote)) == (:running, 10s, 5s)
  expect today.game_at(1, 1, 135).status() == :over(:win(:sente))
}

test "a press at the very instant of a start belongs to the round before" {
  var today = two_rounds()
  (delay, counts) = each((0ms, [3, 0]), (1ms, [2, 1]))
  deliver(edit today, 1, "{log_text([0, 20])}{at(100) + delay} gote\n")
  expect [1, 2].map(round => today.board(round, 1, at(105)).log.presses.size) == counts
}

test "an earlier round's clocks stop for good, and rulings take effect where they stopped" {
  var today = two_rounds()
  deliver(edit today, 2, log_text([0, 29, 50, 70, 90]))
  expect today.game_at(1, 2, 150) == today.game_at(1, 2, 1000)

  last = press(90, :gote)
  for turn, action in [Action.cancel(last), Action.restore(last), Action.cancel(last)] {
    today.rule_at(1, 2, 1000 + turn, action)
    expect today.game_at(1, 2, 1000 + turn).time_left(:gote) == if turn == 1 { 30s } else { 0s }
  }

  expect today.rule_at(1, 2, 1005, :record(:time_loss(:gote))) fails :has_time_left
  today.rule_at(1, 2, 1010, :record(:draw))
  drawn = today.game_at(1, 2, 1010)
  expect (drawn.status(), drawn.length()) == (:over(:draw), 100s)
}

test "a game of an earlier round can't be paused, resumed or reopened" {
  var today = two_rounds()
  expect today.rule_at(1, 1, each(99, 150), each(:pause, :resume, :reopen)) fails :round_is_over
}

test "a ruling on an earlier round waits for its time, and allows none before it" {
  var today = two_rounds()
  today.rule_at(1, 1, 200, :record(:draw))
  expect today.game_at(1, 1, 150).status() == :over(:win(:sente))
  expect today.rule_at(1, 1, 150, :record(:win(:gote))) fails :clock_behind
}

test "a wall whose clock is behind a start says so, and makes no ruling" {
  var today = two_rounds()
  expect today.standings(at(90)).all(each => each.warnings.has("wall clock behind"))
  expect today.rule_at(each(1, 2), 1, 90, :record(:draw)) fails :before_start
}

test "no ruling can name another round's press" {
  var today = two_rounds()
  expect today.rule_at(1, 1, 150, :cancel(press(130, :sente))) fails :no_such_press
  expect today.rule_at(2, 1, 150, :cancel(press(20, :sente))) fails :no_such_press
  expect today.rule_at(2, 1, 150, :strike_out(press(0, :gote))) fails :not_a_starter
}

// Returns the warnings on board 1's card in each round.
fn Day.warnings_at(self, seconds: Int) -> List<List<Text>> {
  @standings(at(seconds)).filter(each => each.pairing.board == 1).map(each => each.warnings)
}

test "a card warns of lost presses only if they're its own" {
  var today = two_rounds()
  today.feeds[1].lost = [press(20, :sente)]
  expect today.warnings_at(135) == [["log lost presses"], []]
  today.feeds[1].lost = [press(120, :gote)]
  expect today.warnings_at(135) == [[], ["log lost presses"]]
}

type Stamp = Int where 0 <= it <= 8

// A line with no stamp is damaged.
type FewLines = List<Stamp?> where it.size <= 7

test "each round's card warns of just the damage and disorder that may be its own" (
  lines: FewLines,
) {
  // Each round has three seconds.
  var today = Day { starts: [at(2), at(5)] }
  for round in 1..=3 { today.pairings[round] = two_rounds().pairings[1] }
  text = lines.map(line => if line is some(second) { log_text([second]) } else { "oops\n" })
  deliver(edit today, 1, text.join(""))

  var presses = List<(Int, Int)>()
  for place, line in lines {
    if line is some(second) and not lines[..place].has(line) { presses.push((place, second)) }
  }

  for round, warnings in today.warnings_at(9) {
    var expected = List<Text>()
    for place, line in lines {
      is_old = presses.any(((later, second)) => later > place and second / 3 < round)
      if line is none and not is_old and expected.is_empty() {
        expected.push("bad log line {place + 1}")
      }
    }

    for (place, first) in presses {
      for (later, second) in presses {
        if later > place and second < first and [first / 3, second / 3].has(round) {
          expected.push_unique("clock went back")
        }
      }
    }

    expect warnings == expected
  }
}
