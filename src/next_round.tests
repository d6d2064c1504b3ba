import ./board { Action, Ruling }
import ./samples {
  at, called_round, deliver, first_round, log_text, minute_before, start_at, two_rounds,
}

test "a round waits for every game that has started, and names them" {
  var today = first_round()
  (seconds, expected) = each((35, Obstacle.unfinished([1, 2])), (42, Obstacle.unfinished([1])))
  today.rulings.retain(ruling => ruling.at <= at(seconds))
  expect obstacle(today, start_at(seconds)) == expected
}

test "a game that's disputed, or lost by a late press that isn't recorded, isn't finished" {
  var today = first_round()
  deliver(edit today, 1, log_text([0, 31]))
  deliver(edit today, 2, log_text([0, 29]))
  expect obstacle(today, start_at(100)) == :unfinished([1, 2])
}

test "a board that hasn't started is named, and doesn't hold up the round even if it's paused" {
  var today = first_round()
  today.rulings.retain(ruling => ruling.board == 1)
  deliver(edit today, 2, "")
  if each(false, true) { today.rule(Ruling { at: at(50), board: 2, action: :pause }) }
  expect unplayed_boards(today, start_at(100)) == [2]
  begin(edit today, start_at(100))
  expect today.current_round() == 2
}

test "the current round needs a finished game, and no other round counts" {
  var today = two_rounds()
  expect obstacle(today, start_at(105, 3)) == :none_finished

  deliver(edit today, 2, log_text([0, 29]))
  today.rule(Ruling { at: at(105), round: 2, board: 3, action: :record(:win(:gote)) })
  expect obstacle(today, start_at(105, 3)) is none
}

test "a round can start at the instant of the last ruling, but not before it or twice" {
  var today = first_round()
  expect begin(edit today, start_at(44)) fails :clock_behind
  begin(edit today, start_at(45))
  expect begin(edit today, start_at(46)) fails :already_started
  expect today.starts == [at(45)] and today.standings(at(99)).all(each => each.game.is_finished())
  expect obstacle(two_rounds(), start_at(99, 3)) == :clock_behind
}

test "a start can be set back as far as the last ruling, and only blames a clock that's behind" {
  expect obstacle(first_round(), minute_before(105)) is none
  expect obstacle(first_round(), minute_before(each(45, 104))) == :before_ruling
  expect obstacle(first_round(), minute_before(44)) == :clock_behind
  expect obstacle(two_rounds(), minute_before(each(100, 159), 3)) == :before_current_round
  expect obstacle(two_rounds(), minute_before(99, 3)) == :clock_behind
}

// This board sat out round 1, and then logged these presses.
fn after_sitting_out(number: BoardNumber, times: [Int]) -> Day {
  var today = called_round()
  today.rulings.retain(ruling => ruling.board != number)
  deliver(edit today, number, log_text(times))
  today
}

test "a new game on a board that sat out doesn't hold up a start from before it" {
  // By round 1's control, the press at 1040 is late.
  var today = after_sitting_out(1, [1000, each(1010, 1040)])
  expect obstacle(today, start_at(1050)) == :unfinished([1])
  expect unplayed_boards(today, minute_before(1050)) == [1]
  begin(edit today, minute_before(1050))
  expect today.standings(at(1050)).map(each => each.game.status())
    == [:waiting, :over(:time_loss(:sente))]
}

test "a start can't be set back over a game on a board that isn't in the new round" {
  today = after_sitting_out(2, [1000, 1040])
  expect obstacle(today, minute_before(999)) is none
  expect obstacle(today, minute_before(each(1000, 1039, 1040, 1059))) == :drops_games([2])
  expect obstacle(today, minute_before(1060)) == :unfinished([2])
}

type Second = Int where 0 <= it <= 12
type FewSeconds = List<Second> where it.size <= 4

test "a start drops no game that the wall shows as begun on a board that the new round leaves out" (
  seconds: FewSeconds,
  actions: [(Second, Action); 2],
  from: Second,
  asked: Second,
) {
  // These are tens of seconds, and board 2 isn't in round 2.
  var today = after_sitting_out(2, seconds.map(second => 1000 + 10 * second))
  for (second, action) in actions {
    today.rule(Ruling { at: at(1000 + 10 * second), board: 2, action }) catch _ {}
  }

  start = Start { ..start_at(1000 + 10 * asked), at: at(1000 + 10 * min(from, asked)) }
  shown = today.standings(start.asked)[1].game
  begin(edit today, start) catch _ { return }
  expect today.standings(start.asked)[1].game.started == shown.started
}

test "with two lists of boards, a start needs both, and a wall's own reason comes first" {
  var today = first_round(), corrected = first_round()
  deliver(edit corrected, 2, log_text([0, 29]))
  expect begin_if_both_allow(edit today, corrected, start_at(100)) fails :unfinished([2])
  deliver(edit today, 1, log_text([0, 31]))
  expect begin_if_both_allow(edit today, corrected, start_at(100)) fails :unfinished([1])
  expect begin_if_both_allow(edit today, first_round(), start_at(100)) fails :unfinished([1])

  today = first_round()
  begin_if_both_allow(edit today, first_round(), start_at(100))
  expect today.starts == [at(100)]
}
