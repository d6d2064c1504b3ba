import ./board { Board }
import ./round { Round }
import ./samples { at, board_with, rule }

fn order_at(take boards: List<Board>, seconds: Int) -> List<Int> {
  in_wall_order(Round { boards }.standings(at(seconds))).map(standing => standing.pairing.board)
}

test "boards are ordered from those that need the manager to those that are finished" {
  var finished = board_with(1, "2m", [0]), paused = board_with(4, "10m", [0])
  rule(edit finished, 90, :record(:draw))
  rule(edit paused, 90, :pause)
  boards = [
    finished,
    board_with(2, "0m+30s", []),
    board_with(3, "10m", [0]),
    paused,
    board_with(5, "1m+3x30s", [0]),
    board_with(6, "2m", [0]),
    board_with(7, "1m", [0]),
  ]

  expect order_at(boards, 100) == [7, 6, 5, 4, 3, 2, 1]
}

test "trouble begins at one minute, even for the player who is waiting" {
  expect order_at([board_with(1, "10m", [0]), board_with(2, "2m", [0, 59])], 60) == [1, 2]
  expect order_at([board_with(1, "10m", [0]), board_with(2, "2m", [0, 60])], 60) == [2, 1]
}

test "boards in byoyomi don't trade places at every move" {
  boards = [board_with(1, "0m+30s", [0, 20, 40]), board_with(2, "0m+30s", [0, 29, 35])]
  expect order_at(boards, each(0..60)) == [1, 2]
}

test "a loss on time stays in front until it's recorded" {
  var lost = board_with(2, "1m", [0, 61])
  expect order_at([board_with(1, "0m+99s", [0]), lost], 70) == [2, 1]
  rule(edit lost, 70, :record(:time_loss(:sente)))
  expect order_at([board_with(1, "0m+99s", [0]), lost], 70) == [1, 2]
}

test "a board that's paused before it starts isn't in time trouble" {
  var early = board_with(1, "0m+10s", [])
  rule(edit early, 0, :pause)
  expect order_at([early, board_with(2, "0m+30s", [0])], 5) == [2, 1]
}
