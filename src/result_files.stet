// The day's results.csv, the copies that are kept of older ones, and files of past games.
import io
import ./day { Day }
import ./estimate { History, PastGame }
import ./pairing_files
import ./results { OwnRow, PastFiles }
import ./unusable { Unusable }

fn results_path(folder: Path) -> Path { "{folder}/results.csv" }

// Brings results.csv up to date.
pub fn write_results(folder: Path, current: Day, now: Moment) {
  // By an old control, a game that was won could be written as lost on time.
  pairing_files.check_unchanged(folder, current)

  path = results_path(folder)
  wanted = results.to_csv(current.standings(now))
  found = io.read(path) catch io.Error { reason: :missing, .. } { results.to_csv([]).into_bytes() }
  if found != wanted { io.save(path, wanted) }
}

// The wall is about to rewrite results.csv. If that has any line that this day doesn't give, this
// keeps a copy of the file, and returns the copy's name.
pub fn keep_old_results(folder: Path, loaded: Day, now: Moment) -> Text? {
  found = io.read(results_path(folder)) catch io.Error { reason: :missing, .. } { return none }
  if results.covers(results.to_csv(loaded.standings(now)), found) { return none }

  var number = 1
  loop {
    name = "results-old-{number}.csv"
    io.save_new("{folder}/{name}", found) catch io.Error { reason: :exists, .. } {}
    if io.read("{folder}/{name}") == found { return name }
    number += 1
  }
}

// A file that's named twice counts once.
pub fn load_past(folder: Path, paths: [Path]) -> PastFiles {
  var games = List<PastGame>(), own = List<OwnRow>()
  for index, path in paths {
    if paths[..index].any(earlier => io.is_same_file(earlier, path)) { continue }
    text = io.read_text(path)
    is_own = io.is_same_file(path, results_path(folder))
    {
      if is_own { own = results.own_rows(text) } else { games.append(results.past_games(text)) }
    } catch e {
      fail Unusable { message: "{path}: {e}" }
    }
  }

  PastFiles { others: History.new(games), own }
}
