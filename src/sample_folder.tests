// Folders on a fake disk, for the tests of the files. Times are in seconds since the day began.
import io
import system { FakeDisk }
import ./board { Action, BoardNumber, Ruling }
import ./day { Day }
import ./folder { load, make_ruling, start_round }
import ./results
import ./samples { at, log_text, round_1, round_2, start_at }

with Fs, Disk, FileInfo, FileControl = FakeDisk.new()

pub const two_boards = "board,sente,gote,control\n7,\"Sato, K.\",伊藤,15m+30s\n2,Abe,Ono,10m\n"

pub const first_rows = [
  "1,Sato,Ito,0m+30s,sente won,45,1",
  "2,Abe,Ono,0m+30s,sente lost on time,30,1",
]

pub fn write(name: Str, text: Str) { Fs.files["day/{name}"] = copy text.bytes }

pub fn results_csv() -> Text {
  io.read_text("day/results.csv") catch io.Error { reason: :missing, .. } { results.to_csv([]) }
}

// Board 7 is on its second move, and board 2 hasn't started.
pub fn one_game_in_play() -> Day {
  write("boards.csv", two_boards)
  write("board-7.log", log_text([0, 5]))
  load("day")
}

// Both games of round 1 are finished, and the files of two more rounds are there.
pub fn finished_round() -> Day {
  write("boards.csv", round_1)
  for name in ["round-2.csv", "round-3.csv"] { write(name, round_2) }
  write("board-1.log", log_text([0, 20]))
  write("board-2.log", log_text([0]))
  var current = load("day")
  for ruling in samples.first_round().rulings { make_ruling("day", edit current, ruling) }
  current
}

pub fn second_round() -> Day {
  var current = finished_round()
  start_round("day", edit current, start_at(100))
  current
}

pub fn ruling_at(seconds: Int, action: Action, number: BoardNumber = 7) -> Ruling {
  Ruling { at: at(seconds), board: number, action }
}

pub fn warnings(current: Day, seconds: Int) -> List<List<Text>> {
  current.standings(at(seconds)).map(standing => standing.warnings)
}
