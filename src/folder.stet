// The files of a day's folder, which README.md describes.
import io
import ./board { Ruling }
import ./day { Day, keeps_presses, keeps_rulings }
import ./log_files
import ./next_round { Start }
import ./pairing_files
import ./result_files
import ./rulings_file { rulings_path }

// How long a ruling or a start waits for another wall to finish saving. The screen is frozen
// meanwhile.
const lock_wait = 2s

pub fn load(folder: Path) -> Day {
  var loaded = Day {}
  rulings_file.catch_up(folder, edit loaded)
  pairing_files.catch_up(folder, edit loaded)
  log_files.catch_up(folder, edit loaded)
  loaded
}

// Catches up with the boards and with rulings from another wall, and keeps results.csv up to date.
pub fn refresh(folder: Path, edit current: Day, now: Moment) {
  claim keeps_rulings(old current, current) and keeps_presses(old current, current)

  current.problems.clear()
  log_files.catch_up(folder, edit current)
  var has_rulings = true
  rulings_file.catch_up(folder, edit current) catch e {
    current.problems.push("Can't keep the rulings: {e}")
    has_rulings = false
  }

  known = Set.of(current.board_numbers())
  pairing_files.catch_up(folder, edit current) catch e {
    current.problems.push("Can't read the pairings: {e}")
    return
  }

  // The pairings may have brought in a board whose log hasn't been read yet.
  if current.board_numbers().any(number => not known.has(number)) {
    log_files.catch_up(folder, edit current)
  }

  if not has_rulings { return }
  result_files.write_results(folder, current, now) catch e {
    current.problems.push("Can't write the results: {e}")
  }
}

// Judges a ruling against what's on the disk now, and applies it only once it's saved.
pub fn make_ruling(folder: Path, edit current: Day, ruling: Ruling) {
  claim if fails { identical(current, old current) }
  claim if succeeds { io.update(path: rulings_path(folder)) returned _ }
  claim keeps_rulings(old current, current) and keeps_presses(old current, current)

  var unruled = copy current
  log_files.catch_up(folder, edit unruled)
  current =
    rulings_file.save_change(folder, unruled, lock_wait, (edit latest) => latest.rule(ruling))
}

// The same for a start.
pub fn start_round(folder: Path, edit current: Day, start: Start) {
  claim if fails { identical(current, old current) }
  claim if succeeds { io.update(path: rulings_path(folder)) returned _ }
  claim keeps_rulings(old current, current) and keeps_presses(old current, current)

  var before = current
  pairings = pairing_files.read_round(folder, start.round)
  before.pairings[start.round] = pairings
  before.upcoming = :pairings(pairings)
  log_files.catch_up(folder, edit before)
  listed = as_listed_now(folder, before)
  current = rulings_file.save_change(folder, before, lock_wait, (edit latest) => {
    restarted = Day { ..listed, rulings: latest.rulings, starts: latest.starts }
    next_round.begin(edit latest, start)
    if next_round.obstacle(restarted, start) is some(found) { fail found }
  })
}

// The current round's file may have been corrected since this wall took it, and a start mustn't cut
// off a game that only newer walls show. If it can't be read, there's no other list to go by.
fn as_listed_now(folder: Path, take current: Day) -> Day {
  round = current.current_round()
  listed = pairing_files.read_round(folder, round) catch _ { return current }
  if listed != current.pairings_of(round) {
    current.pairings[round] = listed
    log_files.catch_up(folder, edit current)
  }

  current
}
