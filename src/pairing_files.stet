// The files that list each round's boards: boards.csv, round-2.csv and so on.
import csv
import io
import ./board { BoardNumber, Pairing, RoundNumber }
import ./day { Day, Upcoming, keeps_presses, keeps_rulings }
import ./unusable { Unusable }

fn name_of(round: RoundNumber) -> LogLine {
  if round == 1 { "boards.csv" } else { "round-{round}.csv" }
}

pub fn path_of(folder: Path, round: RoundNumber) -> Path { "{folder}/{name_of(round)}" }

// Returns one round's pairings, in order of board.
pub fn read_round(folder: Path, round: RoundNumber) -> List<Pairing> {
  (name, text) = (name_of(round), io.read_text(path_of(folder, round)))
  pairings = csv.decode<Pairing>(text, ',') catch e { fail Unusable { message: "{name}: {e}" } }
  if pairings.is_empty() { fail Unusable { message: "{name} lists no boards" } }

  var seen = Set<BoardNumber>()
  for pairing in pairings {
    if not seen.add(pairing.board) {
      fail Unusable { message: "{name} lists board {pairing.board} twice" }
    }
  }

  pairings.sorted_by(pairing => pairing.board)
}

// Reads the next round's file, and that of any round that has started and is new to this wall.
pub fn catch_up(folder: Path, edit current: Day) {
  claim keeps_rulings(old current, current) and keeps_presses(old current, current)

  next = current.current_round() + 1
  current.upcoming = Upcoming.pairings(read_round(folder, next)) catch e { :fault("{e}") }

  for round in 1..next {
    if not current.pairings.has(round) { current.pairings[round] = read_round(folder, round) }
  }
}

// Fails if the file of a round that has started no longer lists what this wall took from it.
pub fn check_unchanged(folder: Path, current: Day) {
  for round in 1..=current.current_round() {
    if read_round(folder, round) != current.pairings_of(round) {
      fail Unusable { message: "{name_of(round)} has changed. Restart this wall." }
    }
  }
}
