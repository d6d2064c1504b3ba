// Reads the log that a board writes, which has a line such as `2027-01-08T10:00:07.250Z sente` for
// each press.
import time
import ./game { Side }
import ./replay { Press }
import ./span { Span }

// `earliest_after` is the earliest stamp of the presses on later lines.
data BadLine { number: Int, earliest_after: Moment? }

pub type PressLog {
  // These are in order of time. Those with the same time keep the log's order.
  pub readonly presses: List<Press> = [],
  bad_lines: List<BadLine> = [],
  // The presses that are on a later line than one with a later stamp.
  pub readonly went_back: List<Press> = [],
  // The presses that the clock went back from, which are the other half of each such pair.
  went_back_from: List<Press> = [],
}
  claim @presses.all_distinct(press => press)
  claim every later in 0..@presses.size {
    every earlier in 0..later { @presses[earlier].at <= @presses[later].at }
  }

pub fn PressLog.empty() -> PressLog { PressLog {} }

pub fn PressLog.first_bad_line(self) -> Int? { @bad_lines.first()?.number }

pub fn PressLog.has_gone_back(self) -> Bool {
  not @went_back.is_empty() or not @went_back_from.is_empty()
}

// Takes in a newer reading of the log. Its presses follow any here that have the same time, and
// only its damage and disorder are reported.
pub fn PressLog.catch_up(edit self, newer: PressLog) {
  // No press is forgotten or made up, whatever has happened to the file.
  claim every press: Press {
    @presses.has(press) == ((old @presses).has(press) or newer.presses.has(press))
  }

  @bad_lines = newer.bad_lines
  (@went_back, @went_back_from) = (newer.went_back, newer.went_back_from)
  if newer.presses == @presses { return }
  @presses.append(newer.not_in(self))
  @presses.sort_by(press => press.at)
}

pub fn PressLog.not_in(self, other: PressLog) -> List<Press> {
  known = Set.of(other.presses)
  @presses.filter(press => not known.has(press))
}

// Returns one round's share of the log. A damaged line has no stamp, so it may be this round's
// unless an earlier round's press follows it.
pub fn PressLog.during(self, round: Span) -> PressLog {
  PressLog {
    presses: @presses.filter(press => round.has(press.at)),
    bad_lines: @bad_lines.filter(
      line => not (line.earliest_after is some(at) and round.follows(at))
    ),
    went_back: @went_back.filter(press => round.has(press.at)),
    went_back_from: @went_back_from.filter(press => round.has(press.at)),
  }
}

pub fn PressLog.to_text(self) -> Text { lines_for(@presses) }

const byte_order_mark = "\u{feff}"

// A damaged line is noted and skipped, since one shouldn't take a game's clocks off the wall.
pub fn parse(bytes: [u8]) -> PressLog {
  var log = PressLog {}, seen = Set<Press>()
  var latest: Moment? = none
  var damage = List<(Int, Size)>()  // A line's number, and how many presses come before it.
  lines = (bytes.strip_prefix(byte_order_mark) else bytes).split('\n').list()
  for index, line in lines {
    invariant log.presses.all_distinct(press => press)
    invariant every press in log.presses { seen.has(press) }

    // The board may be partway through writing a last line that has no line break.
    is_finished = index + 1 < lines.size
    if parse_line(line) is some(press) {
      // A board that sends a line again hasn't been pressed again.
      if not seen.add(press) { continue }
      log.presses.push(press)
      if latest is some(stamp) and press.at < stamp {
        log.went_back.push(press)
      } else {
        latest = press.at
      }
    } else if is_finished and not line.trim().is_empty() {
      damage.push((index + 1, log.presses.size))
    }
  }

  earliest = earliest_stamps(log.presses)
  log.bad_lines =
    damage.map(((number, place)) => BadLine { number, earliest_after: earliest.get(place) })
  for place, press in log.presses {
    if earliest[place] < press.at { log.went_back_from.push(press) }
  }

  log.presses.sort_by(press => press.at)
  log
}

// Returns the earliest stamp from each of these presses on.
fn earliest_stamps(presses: [Press]) -> List<Moment> {
  var stamps = presses.map(press => press.at)
  for place in reverse 1..stamps.size { stamps[place - 1] = min(stamps[place - 1], stamps[place]) }
  stamps
}

fn parse_line(line: [u8]) -> Press? {
  [stamp, side] = line.words().list() else return none
  Press { at: try time.parse(stamp), side: try Side.from_name(try side.utf8()) }
}

pub fn line_for(press: Press) -> Text { "{press.at} {press.side.name}\n" }

pub fn lines_for(presses: [Press]) -> Text { presses.map(line_for).join("") }
