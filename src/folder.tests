import sim
import system { FakeDisk }
import tasks
import ./board { Action, Refusal }
import ./estimate { History, PastGame }
import ./next_round { Obstacle }
import ./results
import ./sample_folder {
  finished_round, first_rows, one_game_in_play, results_csv, ruling_at, second_round, two_boards,
  warnings, write,
}
import ./samples { at, log_text, minute_before, press, round_1, round_2, start_at }
import ./unusable { Unusable }

with Fs, Disk, FileInfo, FileControl = FakeDisk.new()

type WallNumber = Int where 0 <= it <= 1
type Listing = usual | shorter_control | another_board | another_order

table Losable | file: Str {
  rulings     | "rulings.json"
  log         | "board-7.log"
  kept        | "board-7.kept"
}

type HallStep =
  | list(Listing)
  | open(WallNumber)
  | look(WallNumber)
  | rule(WallNumber, Action)
  | move
  | back_up(Losable)
  // The file goes back to its backup, or is removed if it has none.
  | lose(Losable)

fn Listing.text(self) -> Text {
  match self {
    :usual => two_boards
    :shorter_control => two_boards.replace("15m+30s", "2s")
    :another_board => "{two_boards}9,Mori,Kato,5m\n"
    :another_order => "board,sente,gote,control\n2,Abe,Ono,10m\n7,\"Sato, K.\",伊藤,15m+30s\n"
  }
}

fn take_step(step: HallStep, edit walls: List<Day>, seconds: Int) {
  match step {
    :list(listing) => write("boards.csv", listing.text())
    :open(number) => walls[number] = load("day")
    :look(number) => refresh("day", edit walls[number], at(seconds))
    :rule(number, action) => {
      make_ruling("day", edit walls[number], ruling_at(seconds, action)) catch Refusal(_) {}
    }
    :move => io.append_lines("day/board-7.log", log_text([seconds, seconds + 1]))
    :back_up(losable) => copy_or_remove(losable.file, "{losable.file}.bak")
    :lose(losable) => copy_or_remove("{losable.file}.bak", losable.file)
  }
}

fn copy_or_remove(from: Str, to: Str) {
  io.copy_file("day/{from}", "day/{to}") catch io.Error { reason: :missing, .. } {
    io.remove("day/{to}")
  }
}

// Pairings

test "boards are loaded in order, and one with no log hasn't started" {
  write("boards.csv", two_boards)
  write("board-7.log", log_text([0, 5]))
  loaded = load("day")
  expect loaded.standings(at(9)).map(each => (each.pairing.board, each.game.status()))
    == [(2, :waiting), (7, :running)]
  expect loaded.board(1, 7, at(0)).pairing.sente == "Sato, K." and warnings(loaded, 9) == [[], []]
}

test "a list of boards that's empty, repeats one or has a bad cell is refused" {
  rows = each("", "1,A,B,5m\n1,C,D,5m\n", "0,A,B,5m\n", "1,A,B,5\n", "1,A,B\n")
  write("boards.csv", "board,sente,gote,control\n{rows}")
  expect load("day") fails Unusable { .. }
}

test "a started round's file is treated as boards.csv is" {
  var current = second_round()
  is_faulty = each(false, true)
  write("round-2.csv", round_2.replace("10m", if is_faulty { "15" } else { "15m" }))
  refresh("day", edit current, at(105))
  expect current.problems.size == 1 and current.problems[0].contains("round-2.csv")
  expect results_csv() == results.to_csv([]) and current.pairings[2] == samples.pairings_in(round_2)
  if is_faulty { expect load("day") fails Unusable { .. } }
}

test "a wall that can't read a new round's file still ends the old one, and tries again" {
  var desk = finished_round(), hall = load("day")
  start_round("day", edit desk, start_at(100))
  io.remove("day/round-2.csv")
  refresh("day", edit hall, at(105))
  expect hall.current_round() == 2 and hall.problems[0].contains("round-2.csv")

  write("round-2.csv", round_2)
  refresh("day", edit hall, at(105))
  expect hall == load("day")
}

// Making a ruling

test "a ruling is judged by presses that the wall hasn't read yet" {
  var current = one_game_in_play()
  write("board-7.log", log_text([0, 5, 900]))
  expect make_ruling(
    "day",
    edit current,
    ruling_at(999, :record(:time_loss(:gote))),
  ) fails Refusal.has_time_left
}

test "a ruling from a wall that hasn't noticed a start goes to the round that it showed" {
  var desk = finished_round(), hall = load("day")
  start_round("day", edit desk, start_at(100))
  expect make_ruling("day", edit hall, ruling_at(101, :reopen, 1)) fails Refusal.round_is_over
  make_ruling("day", edit hall, ruling_at(101, :record(:win(:gote)), 1))
  expect load("day").standings(at(105)).map(each => each.game.status())
    == [:over(:win(:gote)), :over(:time_loss(:sente)), :waiting, :waiting]
}

test "a struck-out press is in no wall's clocks, results or estimate, even after a restart" {
  write("boards.csv", two_boards)
  write("board-7.log", log_text([0]) + log_text([960, 965]))
  var desk = load("day"), hall = load("day")
  make_ruling("day", edit desk, ruling_at(975, :pause))
  refresh("day", edit hall, at(975))
  expect results_csv().contains("sente lost on time")

  make_ruling("day", edit desk, ruling_at(980, :strike_out(press(0, :gote))))
  refresh("day", edit hall, at(980))
  expect results_csv() == results.to_csv([])

  Disk.restart(0)
  history =
    History.new([PastGame { control: desk.board(1, 7, at(0)).pairing.control, length: 100s }])
  for wall in [desk, hall, load("day")] {
    standings = wall.standings(at(990))
    expect (standings[1].game.used(:sente), standings[1].game.used(:gote)) == (5s, 10s)
    expect history.estimate(standings).waits?.likely == 85s
  }
}

// Starting a round

test "a new round is the same on every wall, whether or not the log starts again" {
  var desk = finished_round(), hall = load("day")
  start_round("day", edit desk, start_at(100))
  write("board-1.log", log_text(each([0, 20, 120, 130], [120, 130])))
  write("board-3.log", log_text([125]))
  refresh("day", edit desk, at(135))
  refresh("day", edit hall, at(135))
  expect results_csv().lines()[1..] == first_rows
  for wall in [desk, hall, load("day")] {
    shown = wall.current_games(at(135))
    expect shown.map(each => (each.pairing.board, each.game.used(:sente), each.game.used(:gote)))
      == [(1, 10s, 5s), (3, 10s, 0s)]
    expect wall.problems.is_empty() and shown.all(each => each.warnings.is_empty())
  }
}

test "a round doesn't start while its file is missing or faulty, and does once that's mended" {
  var current = finished_round()
  write("round-2.csv", round_2.replace("10m", "15"))
  expect start_round("day", edit current, start_at(90)) fails Unusable { .. }
  io.remove("day/round-2.csv")
  expect start_round("day", edit current, start_at(90)) fails io.Error { .. }
  expect load("day").current_round() == 1

  write("round-2.csv", round_2)
  start_round("day", edit current, start_at(90))
  expect load("day").current_round() == 2
}

test "a start is judged by presses and rulings that the wall hasn't read yet" {
  var desk = finished_round(), hall = load("day")
  if each(false, true) {
    write("board-2.log", log_text([0, 29]))
  } else {
    make_ruling("day", edit hall, ruling_at(99, :reopen, 2))
  }

  expect start_round("day", edit desk, start_at(100)) fails Obstacle.unfinished([2])
}

test "a start from an earlier time is judged by the rulings and the file as they are now" {
  write("boards.csv", "{round_1}3,Mori,Kato,0m+30s\n")
  write("round-2.csv", round_2)
  write("board-3.log", log_text([1000, 1040]))
  var desk = load("day"), hall = load("day")
  make_ruling("day", edit desk, ruling_at(45, :record(:draw), 1))
  write("round-2.csv", round_1)
  expect start_round("day", edit desk, minute_before(1050)) fails Obstacle.drops_games([3])

  write("round-2.csv", round_2)
  make_ruling("day", edit hall, ruling_at(1000, :record(:draw), 2))
  expect start_round("day", edit desk, minute_before(1050)) fails Obstacle.before_ruling
}

test "a wall with an old list of boards can't cut off a game that it doesn't show" {
  var current = finished_round()
  write("boards.csv", "{round_1}9,Mori,Kato,5m\n")
  write("board-9.log", log_text([50]))
  expect start_round("day", edit current, start_at(100)) fails Obstacle.unfinished([9])
}

test "walls that start a round and rule at once start it at most once, even if the power fails" {
  opened = finished_round()
  ruling = ruling_at(100, each(:reopen, :record(:draw)), 1)
  accepted = simulate(() => tasks.map([0, 1, 2], wall => {
    var own = copy opened
    {
      if wall == 2 {
        make_ruling("day", edit own, ruling)
      } else {
        start_round("day", edit own, start_at(100 + wall))
      }
    } catch _ {
      return false
    }

    true
  }))

  Disk.restart(Sim.below(9))
  saved = load("day")
  expect saved.starts.size <= 1 and opened.rulings.all(each => saved.rulings.has(each))
  expect saved.feeds[1].log == opened.feeds[1].log
  for wall in 0..2 {
    if accepted[wall] { expect saved.starts == [at(100 + wall)] }
  }

  if accepted[2] { expect saved.rulings.has(ruling) }
  if ruling.action is :reopen {
    expect saved.starts.is_empty() or not saved.rulings.has(ruling)
  }
}

test "walls that start a round from different times at once end up with one of them" {
  opened = finished_round()
  write("board-1.log", log_text([0, 20, 1000, 1010]))
  walls = tasks.map([1050, 1065], seconds => {
    var own = copy opened
    start_round("day", edit own, minute_before(seconds)) catch Obstacle.already_started {}
    refresh("day", edit own, at(1070))
    own
  })

  saved = load("day")
  expect saved.starts == [at(990)] or saved.starts == [at(1005)]
  for wall in walls { expect wall.standings(at(1070)) == saved.standings(at(1070)) }
}

// Two walls, whatever happens to their folder

test "a wall writes the results that a new one would, or else leaves them and says so" (
  steps: List<HallStep>,
) {
  var walls = List.filled(2, one_game_in_play())
  for turn, step in steps {
    (seconds, before) = (10 * (turn + 1), results_csv())
    take_step(step, edit walls, seconds)
    :look(number) = step else continue

    newest = load("day")
    is_right = results_csv() == results.to_csv(newest.standings(at(seconds)))
    if walls[number].pairings == newest.pairings {
      expect is_right and walls[number].problems.is_empty()
    } else {
      expect is_right or results_csv() == before
      expect is_right or not walls[number].problems.is_empty()
    }
  }
}

test "a wall that has just looked at its folder could be closed with nothing lost" (
  steps: List<HallStep>,
) {
  var walls = List.filled(2, one_game_in_play())
  for turn, step in steps {
    take_step(step, edit walls, 10 * (turn + 1))
    :look(number) = step else continue

    (shown, reopened) = (walls[number].board(1, 7, at(0)), load("day"))
    expect reopened.board(1, 7, at(0)).rulings == shown.rulings
    expect shown.log.presses.all(each => reopened.feeds[7].log.presses.has(each))
  }
}
