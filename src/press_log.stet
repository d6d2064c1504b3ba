// Reads the log that a board writes, which has a line such as `2027-01-08T10:00:07.250Z sente` for
// each press.
import time
import ./game { Side }
import ./replay { Press }
import ./span { Span }

pub type PressLog {
  // These are in order of time. Those with the same time keep the log's order.
  pub readonly presses: List<Press> = [],
  pub readonly first_bad_line: Int? = none,
  // The presses that are on a later line than one with a later stamp.
  pub readonly went_back: List<Press> = [],
}
  claim @presses.all_distinct(press => press)
  claim every later in 0..@presses.size {
    every earlier in 0..later { @presses[earlier].at <= @presses[later].at }
  }

pub fn PressLog.empty() -> PressLog { PressLog {} }

// Takes in a newer reading of the log. Its presses follow any here that have the same time, and
// only its damage and disorder are reported.
pub fn PressLog.catch_up(edit self, newer: PressLog) {
  // No press is forgotten or made up, whatever has happened to the file.
  claim every press: Press {
    @presses.has(press) == ((old @presses).has(press) or newer.presses.has(press))
  }

  (@first_bad_line, @went_back) = (newer.first_bad_line, newer.went_back)
  if newer.presses == @presses { return }
  @presses.append(newer.not_in(self))
  @presses.sort_by(press => press.at)
}

pub fn PressLog.not_in(self, other: PressLog) -> List<Press> {
  known = Set.of(other.presses)
  @presses.filter(press => not known.has(press))
}

// Returns one round's share of the log.
pub fn PressLog.during(self, round: Span) -> PressLog {
  PressLog { ..self, presses: @presses.filter(press => round.has(press.at)) }
}

pub fn PressLog.to_text(self) -> Text { @presses.map(line_for).join("") }

const byte_order_mark = "\u{feff}"

// A damaged line is noted and skipped, since one shouldn't take a game's clocks off the wall.
pub fn parse(bytes: [u8]) -> PressLog {
  var log = PressLog {}, seen = Set<Press>()
  var latest: Moment? = none
  lines = (bytes.strip_prefix(byte_order_mark) else bytes).split('\n').list()
  for index, line in lines {
    invariant log.presses.all_distinct(press => press)
    invariant every press in log.presses { seen.has(press) }

    // The board may be partway through writing a last line that has no line break.
    is_finished = index + 1 < lines.size
    if parse_line(line) is some(press) {
      // A board that sends a line again hasn't been pressed again.
      if not seen.add(press) { continue }
      log.presses.push(press)
      if latest is some(stamp) and press.at < stamp {
        log.went_back.push(press)
      } else {
        latest = press.at
      }
    } else if is_finished and not line.trim().is_empty() and log.first_bad_line is none {
      log.first_bad_line = index + 1
    }
  }

  log.presses.sort_by(press => press.at)
  log
}

fn parse_line(line: [u8]) -> Press? {
  [stamp, side] = line.words().list() else return none
  Press { at: try time.parse(stamp), side: try Side.from_name(try side.utf8()) }
}

pub fn line_for(press: Press) -> Text { "{press.at} {press.side.name}\n" }
