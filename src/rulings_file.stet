// rulings.json, which has the manager's rulings and the rounds' starts.
import io
import json { Json }
import ./board { Ruling }
import ./day { Day, Starts }
import ./unusable { Unusable }

// How long putting back what the file has lost waits for another wall. The next refresh tries
// again.
const put_back_wait = 200ms

// The starts share the rulings' file, so that each is judged against the other under one lock.
data SavedRulings { rulings: List<Ruling>, starts: Starts = [] }
SavedRulings is Json { is_saved = true }

pub fn rulings_path(folder: Path) -> Path { "{folder}/rulings.json" }

// A file that's missing has no rulings.
fn decode_rulings(contents: [u8]?) -> SavedRulings {
  bytes = contents else return SavedRulings { rulings: [] }
  json.decode_saved<SavedRulings>(bytes) catch e { fail Unusable { message: "rulings.json: {e}" } }
}

// Takes in the saved rulings and starts, and puts back any on the wall that the file has lost.
pub fn catch_up(folder: Path, edit current: Day) {
  saved = decode_rulings(io.read(rulings_path(folder))) catch io.Error { reason: :missing, .. } {
    decode_rulings(none)
  }

  current.catch_up(saved.rulings, saved.starts)
  if current.rulings.size == saved.rulings.size and current.starts == saved.starts { return }
  current = save_change(folder, current, put_back_wait, (edit _) => {})
}

// Returns the day with all that other walls have saved and then this change, once that's saved too.
pub fn save_change<E>(
  folder: Path,
  current: Day,
  wait: Duration,
  change: readonly fn(edit Day) fails E,
) -> Day {
  var changed = copy current
  io.update(rulings_path(folder), wait: wait, contents => {
    // `io.update` may call this again, so each call starts from the wall's own rulings.
    changed = current
    saved = decode_rulings(contents)
    changed.catch_up(saved.rulings, saved.starts)
    change(edit changed)
    json.encode(SavedRulings { rulings: changed.rulings, starts: changed.starts }).into_bytes()
  })

  changed
}
