import sim
import system { FakeDisk }
import tasks
import ./board { Action, Refusal }
import ./samples { at, log_text, press }

const two_boards = "board,sente,gote,control\n7,\"Sato, K.\",伊藤,15m+30s\n2,Abe,Ono,10m\n"

with Fs, Disk, FileInfo, FileControl = FakeDisk.new()

fn write(name: Str, text: Str) { Fs.files["round/{name}"] = copy text.bytes }

fn warnings(current: Round, seconds: Int) -> List<Text?> {
  current.standings(at(seconds)).map(standing => standing.warning)
}

test "boards are loaded in order, and one with no log hasn't started" {
  write("boards.csv", two_boards)
  write("board-7.log", log_text([0, 5]))
  loaded = load("round")
  expect loaded.standings(at(9)).map(each => (each.pairing.board, each.game.status()))
    == [(2, :waiting), (7, :running)]
  expect loaded.boards[1].pairing.sente == "Sato, K." and warnings(loaded, 9) == [none, none]
}

test "a list of boards that's empty, repeats one or has a bad cell is refused" {
  rows = each("", "1,A,B,5m\n1,C,D,5m\n", "0,A,B,5m\n", "1,A,B,5\n", "1,A,B\n")
  write("boards.csv", "board,sente,gote,control\n{rows}")
  expect load("round") fails Unusable { .. }
}

test "a log that goes missing keeps its presses, and warns until it's back" {
  write("boards.csv", two_boards)
  write("board-7.log", log_text([0, 5]))
  var loaded = load("round")
  io.remove("round/board-7.log")
  refresh("round", edit loaded, at(9))
  expect loaded.boards[1].log.presses.size == 2 and warnings(loaded, 9)[1] is not none

  write("board-7.log", log_text([0, 5, 8]))
  refresh("round", edit loaded, at(9))
  expect loaded.boards[1].log.presses.size == 3 and warnings(loaded, 9) == [none, none]
}

test "damage and presses from the future are pointed out" {
  write("boards.csv", two_boards)
  write("board-2.log", "{log_text([0])}oops\n")
  write("board-7.log", log_text([0, 60]))
  expect warnings(load("round"), 9) == ["bad log line 2", "press in future"]
}

fn started_round() -> Round {
  write("boards.csv", two_boards)
  write("board-7.log", log_text([0, 5]))
  load("round")
}

fn ruling_at(seconds: Int, action: Action, number: BoardNumber = 7) -> Ruling {
  Ruling { at: at(seconds), board: number, action }
}

test "every kind of ruling is read back as it was made" {
  var current = started_round()
  knock = press_log.parse("1970-01-01T00:00:06.000001Z gote").presses[0]
  write("board-7.log", log_text([0, 5]) + press_log.line_for(knock))
  actions: List<Action> = [
    :pause,
    :cancel(knock),
    :restore(knock),
    :record(:draw),
    :reopen,
    :resume,
  ]
  for action in actions { make_ruling("round", edit current, ruling_at(9, action)) }
  make_ruling("round", edit current, ruling_at(9999, :record(:time_loss(:sente))))
  expect current.rulings().size == 7 and load("round") == current
}

test "a ruling is judged by presses that the wall hasn't read yet" {
  var current = started_round()
  write("board-7.log", log_text([0, 5, 900]))
  expect make_ruling(
    "round",
    edit current,
    ruling_at(999, :record(:time_loss(:gote))),
  ) fails Refusal.has_time_left
}

test "a ruling that can't be saved doesn't take effect" {
  var current = started_round()
  Fs.free_bytes = 0
  expect make_ruling("round", edit current, ruling_at(9, :pause)) fails io.Error { .. }
  expect current.rulings().is_empty()
}

test "damaged rulings are neither ignored nor written over" {
  var current = started_round()
  make_ruling("round", edit current, ruling_at(9, :pause))
  write("rulings.json", "oops")
  refresh("round", edit current, at(9))
  expect current.problem is not none and current.rulings().size == 1
  expect make_ruling("round", edit current, ruling_at(10, :resume)) fails Unusable { .. }
  expect load("round") fails Unusable { .. }
  expect Fs.files["round/rulings.json"] == "oops"
}

test "rulings whose file was removed are saved again with the next" {
  var current = started_round()
  make_ruling("round", edit current, ruling_at(9, :pause))
  io.remove("round/rulings.json")
  refresh("round", edit current, at(9))
  expect current.problem is not none
  make_ruling("round", edit current, ruling_at(10, :resume))
  expect load("round").rulings().size == 2
}

test "walls that rule at once lose none of each other's rulings, even if the power fails" {
  opened = started_round()
  wanted = [ruling_at(9, :pause), ruling_at(9, :pause, 2), ruling_at(9, :cancel(press(5, :sente)))]
  accepted = simulate(() => tasks.map(wanted, ruling => {
    var own = copy opened
    make_ruling("round", edit own, ruling) catch _ { return false }
    true
  }))

  Disk.restart(Sim.below(9))
  saved = load("round").rulings()
  for index, ruling in wanted {
    if accepted[index] { expect saved.has(ruling) }
  }
}

test "of two walls that pause one board at once, one is refused" {
  opened = started_round()
  accepted = tasks.map([1, 2], _ => {
    var own = copy opened
    make_ruling("round", edit own, ruling_at(9, :pause)) catch Refusal.already_paused {
      return false
    }

    true
  })

  expect accepted.count(is_accepted => is_accepted) == 1 and load("round").rulings().size == 1
}

test "results.csv follows the rulings, and a failure to write it is reported until it's written" {
  var current = started_round()
  make_ruling("round", edit current, ruling_at(9, :record(:draw)))
  room = replace(edit Fs.free_bytes, 0)
  refresh("round", edit current, at(9))
  expect current.problem is not none

  Fs.free_bytes = room
  refresh("round", edit current, at(9))
  expect current.problem is none and io.read_text("round/results.csv").contains("draw,9")

  make_ruling("round", edit current, ruling_at(10, :reopen))
  refresh("round", edit current, at(10))
  expect not io.read_text("round/results.csv").contains("draw")
}

test "a log that starts again, as after a board's restart, is pointed out" {
  var current = started_round()
  write("board-7.log", log_text([8]))
  refresh("round", edit current, at(9))
  expect warnings(current, 9) == [none, "log lost presses"]
}

test "a wall whose clock is behind its rulings says so" {
  var current = started_round()
  make_ruling("round", edit current, ruling_at(60, :pause))
  expect warnings(current, 9) == [none, "wall clock behind"]
}
