// The files of a round's folder, which README.md describes.
import csv
import io
import ./board { Board, BoardNumber, Pairing }
import ./press_log
import ./round { Round }

pub data Unusable { message: LogLine }

pub Unusable is Shown {
  fn text(self) -> LogLine { @message }
}

fn pairings_path(folder: Path) -> Path { "{folder}/boards.csv" }
fn log_path(folder: Path, number: BoardNumber) -> Path { "{folder}/board-{number}.log" }

fn read_pairings(folder: Path) -> List<Pairing> {
  text = io.read_text(pairings_path(folder))
  pairings = csv.decode<Pairing>(text, ',') catch e { fail Unusable { message: "boards.csv: {e}" } }
  if pairings.is_empty() { fail Unusable { message: "boards.csv lists no boards" } }

  var seen = Set<BoardNumber>()
  for pairing in pairings {
    if not seen.add(pairing.board) {
      fail Unusable { message: "boards.csv lists board {pairing.board} twice" }
    }
  }

  pairings.sorted_by(pairing => pairing.board)
}

pub fn load(folder: Path) -> Round {
  var loaded = Round { boards: read_pairings(folder).map(pairing => Board { pairing }) }
  read_logs(folder, edit loaded)
  loaded
}

// A board whose log can't be read keeps the presses that it had, and gets a warning.
pub fn read_logs(folder: Path, edit current: Round) {
  current.unreadable.clear()
  for edit each in current.boards {
    number = each.pairing.board
    bytes = io.read(log_path(folder, number)) catch e {
      has_not_started = e.reason is :missing and each.log.presses.is_empty()
      if not has_not_started { current.unreadable[number] = "{e.reason}" }
      continue
    }

    each.log = press_log.parse(bytes)
  }
}
