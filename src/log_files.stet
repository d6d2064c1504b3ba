// Each board's log, and the walls' copy of it.
import io
import ./board { BoardNumber }
import ./day { Day, Feed, keeps_presses, keeps_rulings }
import ./press_log { PressLog }

// How long to wait for another wall to finish copying. The next refresh tries again.
const lock_wait = 200ms

pub fn log_path(folder: Path, number: BoardNumber) -> Path { "{folder}/board-{number}.log" }
fn copy_path(folder: Path, number: BoardNumber) -> Path { "{folder}/board-{number}.kept" }

// Reads and copies every board's log. A board whose log can't be read, or has lost presses, keeps
// those that it had and gets a warning.
pub fn catch_up(folder: Path, edit current: Day) {
  claim keeps_rulings(old current, current) and keeps_presses(old current, current)

  var copy_failure: io.Error? = none
  for number in current.board_numbers() {
    edit feed = current.feeds.get_or_insert(number, Feed {})
    feed.failure = none
    found = press_log.parse(io.read(log_path(folder, number))) catch e {
      feed.failure = e
      PressLog.empty()
    }

    feed.log.catch_up(found)
    update_copy(folder, number, edit feed) catch e { copy_failure = e }
    feed.lost = if found.presses.size < feed.log.presses.size { feed.log.not_in(found) } else { [] }
  }

  if copy_failure is some(e) { current.problems.push_unique("Can't keep the presses: {e}") }
}

// A board that restarts may begin its log again, so the walls keep a copy that only grows. This
// takes the presses that only the copy has, and adds those that it lacks.
fn update_copy(folder: Path, number: BoardNumber, edit copied: Feed) {
  claim every press in old copied.log.presses { copied.log.presses.has(press) }

  path = copy_path(folder, number)
  kept = press_log.parse(io.read(path)) catch io.Error { reason: :missing, .. } { PressLog.empty() }
  take_in_copy(edit copied.log, kept)
  if copied.log.presses.size == kept.presses.size == copied.copied_presses { return }

  io.update(path, wait: lock_wait, contents => {
    // Another wall may have added to it meanwhile.
    take_in_copy(edit copied.log, press_log.parse(contents else []))
    copied.log.to_text().into_bytes()
  })

  copied.copied_presses = copied.log.presses.size
}

// The copy goes first, so that every wall puts presses with the same time in the same order.
fn take_in_copy(edit log: PressLog, take kept: PressLog) {
  kept.catch_up(log)
  log = kept
}
