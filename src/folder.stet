// The files of a round's folder, which README.md describes.
import csv
import io
import json { Json }
import ./board { BoardNumber, Pairing, Ruling }
import ./day { Day, Feed, keeps_presses, keeps_rulings }
import ./estimate { History, PastGame }
import ./press_log { PressLog }
import ./results

pub data Unusable { message: LogLine }

pub Unusable is Shown {
  fn text(self) -> LogLine { @message }
}

// How long a ruling waits for another wall to finish saving. The screen is frozen meanwhile.
const lock_wait = 2s

// The same for a refresh, whose saves are tried again at the next one.
const refresh_lock_wait = 200ms

data SavedRulings { rulings: List<Ruling> }
SavedRulings is Json { is_saved = true }

fn rulings_path(folder: Path) -> Path { "{folder}/rulings.json" }
fn results_path(folder: Path) -> Path { "{folder}/results.csv" }
pub fn pairings_path(folder: Path) -> Path { "{folder}/boards.csv" }
pub fn log_path(folder: Path, number: BoardNumber) -> Path { "{folder}/board-{number}.log" }
fn copy_path(folder: Path, number: BoardNumber) -> Path { "{folder}/board-{number}.kept" }

fn read_pairings(folder: Path) -> List<Pairing> {
  text = io.read_text(pairings_path(folder))
  pairings = csv.decode<Pairing>(text, ',') catch e { fail Unusable { message: "boards.csv: {e}" } }
  if pairings.is_empty() { fail Unusable { message: "boards.csv lists no boards" } }

  var seen = Set<BoardNumber>()
  for pairing in pairings {
    if not seen.add(pairing.board) {
      fail Unusable { message: "boards.csv lists board {pairing.board} twice" }
    }
  }

  pairings.sorted_by(pairing => pairing.board)
}

pub fn load(folder: Path) -> Day {
  var loaded = Day {}
  loaded.pairings[1] = read_pairings(folder)
  sync_rulings(folder, edit loaded)
  read_logs(folder, edit loaded)
  loaded
}

pub fn load_history(paths: [Path]) -> History {
  var games = List<PastGame>()
  for index, path in paths {
    if paths[..index].any(earlier => io.is_same_file(earlier, path)) { continue }
    text = io.read_text(path)
    found = results.past_games(text) catch e { fail Unusable { message: "{path}: {e}" } }
    games.append(found)
  }

  History.new(games)
}

// Catches up with the boards and with rulings from another wall, and keeps results.csv up to date.
pub fn refresh(folder: Path, edit current: Day, now: Moment) {
  claim keeps_rulings(old current, current) and keeps_presses(old current, current)

  current.problems.clear()
  read_logs(folder, edit current)
  sync_rulings(folder, edit current) catch e {
    current.problems.push("Can't keep the rulings: {e}")
    return
  }

  write_results(folder, current, now) catch e {
    current.problems.push("Can't write the results: {e}")
  }
}

fn write_results(folder: Path, current: Day, now: Moment) {
  // By an old control, a game that was won could be written as lost on time.
  if read_pairings(folder) != current.pairings_of(1) {
    fail Unusable { message: "boards.csv has changed. Restart this wall." }
  }

  path = results_path(folder)
  wanted = results.to_csv(current.standings(now))
  found = io.read(path) catch io.Error { reason: :missing, .. } { results.to_csv([]).into_bytes() }
  if found != wanted { io.save(path, wanted) }
}

// The wall is about to rewrite results.csv. If that has any line that this round doesn't give, this
// keeps a copy of the file, and returns the copy's name.
pub fn keep_old_results(folder: Path, loaded: Day, now: Moment) -> Text? {
  found = io.read(results_path(folder)) catch io.Error { reason: :missing, .. } { return none }
  if results.covers(results.to_csv(loaded.standings(now)), found) { return none }

  var number = 1
  loop {
    name = "results-old-{number}.csv"
    io.save_new("{folder}/{name}", found) catch io.Error { reason: :exists, .. } {}
    if io.read("{folder}/{name}") == found { return name }
    number += 1
  }
}

// A file that's missing has no rulings.
fn decode_rulings(contents: [u8]?) -> List<Ruling> {
  bytes = contents else return []
  saved = json.decode_saved<SavedRulings>(bytes) catch e {
    fail Unusable { message: "rulings.json: {e}" }
  }

  saved.rulings
}

fn encode_rulings(current: Day) -> List<u8> {
  json.encode(SavedRulings { rulings: current.rulings }).into_bytes()
}

// Takes in the saved rulings, and puts back any on the wall that the file has lost.
fn sync_rulings(folder: Path, edit current: Day) {
  path = rulings_path(folder)
  saved = decode_rulings(io.read(path)) catch io.Error { reason: :missing, .. } { [] }
  current.catch_up(saved)
  if current.rulings.size == saved.size { return }

  io.update(path, wait: refresh_lock_wait, contents => {
    // Another wall may have ruled meanwhile.
    current.catch_up(decode_rulings(contents))
    encode_rulings(current)
  })
}

// Judges a ruling against what's on the disk now, and applies it only once it's saved.
pub fn make_ruling(folder: Path, edit current: Day, ruling: Ruling) {
  claim if fails { identical(current, old current) }
  claim if succeeds { io.update(path: rulings_path(folder)) returned _ }
  claim keeps_rulings(old current, current) and keeps_presses(old current, current)

  var unruled = current
  read_logs(folder, edit unruled)
  var ruled = unruled
  io.update(rulings_path(folder), wait: lock_wait, contents => {
    // `io.update` may call this again, so each call starts from the wall's own rulings.
    ruled = unruled
    ruled.catch_up(decode_rulings(contents))
    ruled.rule(ruling)
    encode_rulings(ruled)
  })

  current = ruled
}

// A board whose log can't be read, or has lost presses, keeps those that it had and gets a warning.
fn read_logs(folder: Path, edit current: Day) {
  claim keeps_rulings(old current, current) and keeps_presses(old current, current)

  var copy_failure: io.Error? = none
  for number in current.pairings_of(1).map(pairing => pairing.board) {
    edit feed = current.feeds.get_or_insert(number, Feed {})
    feed.failure = none
    found = press_log.parse(io.read(log_path(folder, number))) catch e {
      feed.failure = e
      PressLog.empty()
    }

    feed.log.catch_up(found)
    update_copy(folder, number, edit feed) catch e { copy_failure = e }
    feed.lost = if found.presses.size < feed.log.presses.size { feed.log.not_in(found) } else { [] }
  }

  if copy_failure is some(e) { current.problems.push("Can't keep the presses: {e}") }
}

// A board that restarts may begin its log again, so the walls keep a copy that only grows. This
// takes the presses that only the copy has, and adds those that it lacks.
fn update_copy(folder: Path, number: BoardNumber, edit copied: Feed) {
  claim every press in old copied.log.presses { copied.log.presses.has(press) }

  path = copy_path(folder, number)
  kept = press_log.parse(io.read(path)) catch io.Error { reason: :missing, .. } { PressLog.empty() }
  take_in_copy(edit copied.log, kept)
  if copied.log.presses.size == kept.presses.size == copied.copied_presses { return }

  io.update(path, wait: refresh_lock_wait, contents => {
    // Another wall may have added to it meanwhile.
    take_in_copy(edit copied.log, press_log.parse(contents else []))
    copied.log.to_text().into_bytes()
  })

  copied.copied_presses = copied.log.presses.size
}

// The copy goes first, so that every wall puts presses with the same time in the same order.
fn take_in_copy(edit log: PressLog, take kept: PressLog) {
  kept.catch_up(log)
  log = kept
}
