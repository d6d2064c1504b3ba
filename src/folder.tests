import system { FakeDisk }
import ./samples { at, log_text }

const two_boards = "board,sente,gote,control\n7,\"Sato, K.\",伊藤,15m+30s\n2,Abe,Ono,10m\n"

with Fs, Disk, FileInfo, FileControl = FakeDisk.new()

fn write(name: Str, text: Str) { Fs.files["round/{name}"] = copy text.bytes }

fn warnings(current: Round, seconds: Int) -> List<Text?> {
  current.standings(at(seconds)).map(standing => standing.warning)
}

test "boards are loaded in order, and one with no log hasn't started" {
  write("boards.csv", two_boards)
  write("board-7.log", log_text([0, 5]))
  loaded = load("round")
  expect loaded.standings(at(9)).map(each => (each.pairing.board, each.game.status()))
    == [(2, :waiting), (7, :running)]
  expect loaded.boards[1].pairing.sente == "Sato, K." and warnings(loaded, 9) == [none, none]
}

test "a list of boards that's empty, repeats one or has a bad cell is refused" {
  rows = each("", "1,A,B,5m\n1,C,D,5m\n", "0,A,B,5m\n", "1,A,B,5\n", "1,A,B\n")
  write("boards.csv", "board,sente,gote,control\n{rows}")
  expect load("round") fails Unusable { .. }
}

test "a log that goes missing keeps its presses, and warns until it's back" {
  write("boards.csv", two_boards)
  write("board-7.log", log_text([0, 5]))
  var loaded = load("round")
  io.remove("round/board-7.log")
  read_logs("round", edit loaded)
  expect loaded.boards[1].log.presses.size == 2 and warnings(loaded, 9)[1] is not none

  write("board-7.log", log_text([0, 5, 8]))
  read_logs("round", edit loaded)
  expect loaded.boards[1].log.presses.size == 3 and warnings(loaded, 9) == [none, none]
}

test "damage and presses from the future are pointed out" {
  write("boards.csv", two_boards)
  write("board-2.log", "{log_text([0])}oops\n")
  write("board-7.log", log_text([0, 60]))
  expect warnings(load("round"), 9) == ["bad log line 2", "press in future"]
}
