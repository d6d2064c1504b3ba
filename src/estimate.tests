import ./board { Board }
import ./round { Round }
import ./samples { at, board_with, control_of, rule }

fn games_of(allowance: Str, minutes: [Int]) -> List<PastGame> {
  minutes.map(count => PastGame { control: control_of(allowance), length: 1m * count })
}

fn estimate_at(past: [PastGame], take boards: List<Board>, minutes: Int) -> Estimate {
  History.new(past).estimate(Round { boards }.standings(at(minutes * 60)))
}

test "games that were already over, or had another control, don't count" {
  past = games_of("2h", [90, 5, 10, 30, 50, 70]) + games_of("3h", [31, 32, 33, 34])
  expect estimate_at(past, [board_with(1, "2h", [0])], 30)
    == Estimate { waits: Waits { likely: 40m, cautious: 60m, fewest_matches: 3 }, unmatched: [] }
}

test "a round of many games is likely to last longer than one game" {
  past = games_of("2h", [10, 20, 30, 40])
  boards = List.filled_by(3, index => board_with(index + 1, "2h", [0]))
  expect estimate_at(past, boards[..1], 0).waits?.likely == 20m
  expect estimate_at(past, boards, 0).waits?.likely == 40m
}

test "a game that has outlasted every past one is named, and not guessed at" {
  boards = [board_with(1, "2h", [0]), board_with(2, "2h", [600]), board_with(3, "3h", [])]
  found = estimate_at(games_of("2h", [40]), boards, 40)
  expect found.unmatched == [1, 3] and found.waits?.likely == 10m
  expect estimate_at([], boards, 40) == Estimate { waits: none, unmatched: [1, 2, 3] }
}

test "a pause isn't part of a game's length, and a finished game isn't waited for" {
  var paused = board_with(1, "2h", [0]), finished = board_with(2, "2h", [0])
  rule(edit paused, 600, :pause)
  rule(edit finished, 60, :record(:draw))
  expect estimate_at(games_of("2h", [40]), [paused, finished], 99).waits?.likely == 30m
  expect estimate_at([], [finished], 99) == Estimate { waits: none, unmatched: [] }
}

type Minute = Int where 0 <= it <= 12
type FewLengths = List<Minute> where it.size <= 10

test "the waits agree with trying every combination" (lengths: FewLengths, played: [Minute; 3]) {
  var ends = List<Int>()
  for first in lengths {
    for second in lengths {
      for third in lengths {
        left = [first - played[0], second - played[1], third - played[2]]
        if left.all(wait => wait > 0) { ends.push(max(left[0], max(left[1], left[2]))) }
      }
    }
  }

  boards = List.filled_by(3, index => board_with(index + 1, "2h", [-60 * played[index]]))
  found = estimate_at(games_of("2h", lengths.map(length => Int(length))), boards, 0)
  expect found.unmatched.is_empty() == not ends.is_empty()
  if ends.is_empty() { return }

  ends.sort()
  expect found.waits?.likely == 1m * ends[ends.size.ceil_div(2) - 1]
  expect found.waits?.cautious == 1m * ends[(ends.size * 9).ceil_div(10) - 1]
}
