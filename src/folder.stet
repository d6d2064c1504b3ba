// What a wall does with a day's folder, and in what order. README.md describes the files, and each
// kind has a module of its own.
import io
import ./board { Ruling }
import ./day { Day, keeps_presses, keeps_rulings }
import ./log_files
import ./next_round { Start }
import ./pairing_files
import ./result_files
import ./rulings_file { rulings_path }

// How long a ruling or a start waits for another wall to finish saving. The screen is frozen
// meanwhile.
const lock_wait = 2s

pub fn load(folder: Path) -> Day {
  var loaded = Day {}
  rulings_file.catch_up(folder, edit loaded)
  pairing_files.catch_up(folder, edit loaded)
  log_files.catch_up(folder, edit loaded)
  loaded
}

// Catches up with the boards and with rulings from another wall, and keeps results.csv up to date.
pub fn refresh(folder: Path, edit current: Day, now: Moment) {
  claim keeps_rulings(old current, current) and keeps_presses(old current, current)

  current.problems.clear()
  log_files.catch_up(folder, edit current)
  var has_rulings = true
  rulings_file.catch_up(folder, edit current) catch e {
    current.problems.push("Can't keep the rulings: {e}")
    has_rulings = false
  }

  known = Set.of(current.board_numbers())
  pairing_files.catch_up(folder, edit current) catch e {
    current.problems.push("Can't read the pairings: {e}")
    return
  }

  // The pairings may have brought in a board whose log hasn't been read yet.
  if current.board_numbers().any(number => not known.has(number)) {
    log_files.catch_up(folder, edit current)
  }

  if not has_rulings { return }
  result_files.write_results(folder, current, now) catch e {
    current.problems.push("Can't write the results: {e}")
  }
}

// Judges a ruling against what's on the disk now, and applies it only once it's saved.
pub fn make_ruling(folder: Path, edit current: Day, ruling: Ruling) {
  claim if fails { identical(current, old current) }
  claim if succeeds { io.update(path: rulings_path(folder)) returned _ }
  claim keeps_rulings(old current, current) and keeps_presses(old current, current)

  var reread = copy current
  log_files.catch_up(folder, edit reread)
  current =
    rulings_file.save_change(folder, reread, lock_wait, (edit latest) => latest.rule(ruling))
}

// Judges a start against what's on the disk now, and applies it only once it's saved. The new round
// gets its pairings from its file as it is at this moment.
pub fn start_round(folder: Path, edit current: Day, start: Start) {
  claim if fails { identical(current, old current) }
  claim if succeeds { io.update(path: rulings_path(folder)) returned _ }
  claim keeps_rulings(old current, current) and keeps_presses(old current, current)

  var reread = copy current
  pairings = pairing_files.read_round(folder, start.round)
  reread.pairings[start.round] = pairings
  reread.upcoming = :pairings(pairings)
  log_files.catch_up(folder, edit reread)
  corrected = with_corrected_boards(folder, reread)
  current = rulings_file.save_change(folder, reread, lock_wait, (edit latest) => match corrected {
    none => next_round.begin(edit latest, start)
    some(other) => next_round.begin_if_both_allow(edit latest, other, start)
  })
}

// If the current round's file has been corrected since this wall took it, this returns the day as a
// newer wall would have it. If the file can't be read, there's no other list to go by.
fn with_corrected_boards(folder: Path, current: Day) -> Day? {
  round = current.current_round()
  listed = pairing_files.read_round(folder, round) catch _ { return none }
  if listed == current.pairings_of(round) { return none }

  var corrected = copy current
  corrected.pairings[round] = listed
  log_files.catch_up(folder, edit corrected)
  corrected
}
