// The files of a day's folder, which README.md describes.
import io
import json { Json }
import ./board { Ruling }
import ./day { Day, Starts, keeps_presses, keeps_rulings }
import ./log_files
import ./next_round { Start }
import ./pairing_files
import ./result_files
import ./unusable { Unusable }

// How long a ruling waits for another wall to finish saving. The screen is frozen meanwhile.
const lock_wait = 2s

// The same for a refresh, whose saves are tried again at the next one.
const refresh_lock_wait = 200ms

// The starts share the rulings' file, so that each is judged against the other under one lock.
data SavedRulings { rulings: List<Ruling>, starts: Starts = [] }
SavedRulings is Json { is_saved = true }

fn rulings_path(folder: Path) -> Path { "{folder}/rulings.json" }

pub fn load(folder: Path) -> Day {
  var loaded = Day {}
  sync_rulings(folder, edit loaded)
  pairing_files.catch_up(folder, edit loaded)
  log_files.catch_up(folder, edit loaded)
  loaded
}

// Catches up with the boards and with rulings from another wall, and keeps results.csv up to date.
pub fn refresh(folder: Path, edit current: Day, now: Moment) {
  claim keeps_rulings(old current, current) and keeps_presses(old current, current)

  current.problems.clear()
  log_files.catch_up(folder, edit current)
  var has_rulings = true
  sync_rulings(folder, edit current) catch e {
    current.problems.push("Can't keep the rulings: {e}")
    has_rulings = false
  }

  known = Set.of(current.board_numbers())
  pairing_files.catch_up(folder, edit current) catch e {
    current.problems.push("Can't read the pairings: {e}")
    return
  }

  // The pairings may have brought in a board whose log hasn't been read yet.
  if current.board_numbers().any(number => not known.has(number)) {
    log_files.catch_up(folder, edit current)
  }

  if not has_rulings { return }
  result_files.write_results(folder, current, now) catch e {
    current.problems.push("Can't write the results: {e}")
  }
}

// A file that's missing has no rulings.
fn decode_rulings(contents: [u8]?) -> SavedRulings {
  bytes = contents else return SavedRulings { rulings: [] }
  json.decode_saved<SavedRulings>(bytes) catch e { fail Unusable { message: "rulings.json: {e}" } }
}

// Takes in the saved rulings and starts, and puts back any on the wall that the file has lost.
fn sync_rulings(folder: Path, edit current: Day) {
  saved = decode_rulings(io.read(rulings_path(folder))) catch io.Error { reason: :missing, .. } {
    decode_rulings(none)
  }

  current.catch_up(saved.rulings, saved.starts)
  if current.rulings.size == saved.rulings.size and current.starts == saved.starts { return }
  current = save_change(folder, current, refresh_lock_wait, (edit _) => {})
}

// Returns the day with all that other walls have saved and then this change, once that's saved too.
fn save_change<E>(
  folder: Path,
  current: Day,
  wait: Duration,
  change: readonly fn(edit Day) fails E,
) -> Day {
  var changed = copy current
  io.update(rulings_path(folder), wait: wait, contents => {
    // `io.update` may call this again, so each call starts from the wall's own rulings.
    changed = current
    saved = decode_rulings(contents)
    changed.catch_up(saved.rulings, saved.starts)
    change(edit changed)
    json.encode(SavedRulings { rulings: changed.rulings, starts: changed.starts }).into_bytes()
  })

  changed
}

// Judges a ruling against what's on the disk now, and applies it only once it's saved.
pub fn make_ruling(folder: Path, edit current: Day, ruling: Ruling) {
  claim if fails { identical(current, old current) }
  claim if succeeds { io.update(path: rulings_path(folder)) returned _ }
  claim keeps_rulings(old current, current) and keeps_presses(old current, current)

  var unruled = copy current
  log_files.catch_up(folder, edit unruled)
  current = save_change(folder, unruled, lock_wait, (edit latest) => latest.rule(ruling))
}

// The same for a start.
pub fn start_round(folder: Path, edit current: Day, start: Start) {
  claim if fails { identical(current, old current) }
  claim if succeeds { io.update(path: rulings_path(folder)) returned _ }
  claim keeps_rulings(old current, current) and keeps_presses(old current, current)

  var before = current
  pairings = pairing_files.read_round(folder, start.round)
  before.pairings[start.round] = pairings
  before.upcoming = :pairings(pairings)
  log_files.catch_up(folder, edit before)
  listed = as_listed_now(folder, before)
  current = save_change(folder, before, lock_wait, (edit latest) => {
    restarted = Day { ..listed, rulings: latest.rulings, starts: latest.starts }
    next_round.begin(edit latest, start)
    if next_round.obstacle(restarted, start) is some(found) { fail found }
  })
}

// The current round's file may have been corrected since this wall took it, and a start mustn't cut
// off a game that only newer walls show. If it can't be read, there's no other list to go by.
fn as_listed_now(folder: Path, take current: Day) -> Day {
  round = current.current_round()
  listed = pairing_files.read_round(folder, round) catch _ { return current }
  if listed != current.pairings_of(round) {
    current.pairings[round] = listed
    log_files.catch_up(folder, edit current)
  }

  current
}
