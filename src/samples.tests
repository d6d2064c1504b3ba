// Boards for other modules' tests. Times are in seconds since the day began.
import csv
import ./board { Action, Board, BoardNumber, Pairing, RoundNumber, Ruling }
import ./control { Control }
import ./day { Day, Feed }
import ./game { Side }
import ./next_round { Start }
import ./press_log { PressLog }
import ./replay { Press }

pub fn at(seconds: Int) -> Moment { Moment.epoch() + 1s * seconds }
pub fn press(seconds: Int, side: Side) -> Press { Press { at: at(seconds), side } }
pub fn control_of(text: Str) -> Control { Control.read(text) else panic("{text} isn't a control") }

// Gote starts the clock at the first of these times, and then the players take turns.
pub fn log_text(times: [Int]) -> Text {
  var text = ""
  for turn, seconds in times {
    text.add(press_log.line_for(press(seconds, if turn % 2 == 0 { :gote } else { :sente })))
  }

  text
}

pub fn log_of(presses: [Press]) -> PressLog { press_log.parse(press_log.lines_for(presses)) }

pub fn board_with(number: BoardNumber, allowance: Str, times: [Int]) -> Board {
  Board {
    pairing: Pairing { board: number, sente: "Sato", gote: "Ito", control: control_of(allowance) },
    log: press_log.parse(log_text(times)),
  }
}

pub fn rule(edit ruled: Board, seconds: Int, action: Action) {
  if ruled.refusal(action, at(seconds)) is some(refusal) { fail refusal }
  ruled.rulings.push(Ruling { at: at(seconds), board: ruled.pairing.board, action })
}

// Returns a day in its first round. `next` is what round 2's file lists.
pub fn day_of(boards: [Board], next: [Pairing] = []) -> Day {
  Day {
    pairings: Map.of_pairs([(1, boards.map(each => each.pairing))]),
    upcoming: :pairings(next),
    feeds: Map.of(boards, each => (each.pairing.board, Feed { log: each.log })),
    rulings: boards.flat_map(each => each.rulings),
  }
}

// The board's log has now been read as this text.
pub fn deliver(edit current: Day, number: BoardNumber, log: Str) {
  current.feeds[number] = Feed { log: press_log.parse(log) }
}

// These are the files of a short day, and `first_round` is that day at 45 seconds.
pub const round_1 = "board,sente,gote,control\n1,Sato,Ito,0m+30s\n2,Abe,Ono,0m+30s\n"
pub const round_2 = "board,sente,gote,control\n1,Ito,Abe,10m\n3,Ono,Sato,0m+30s\n"

pub fn pairings_in(file: Str) -> List<Pairing> {
  csv.decode<Pairing>(file, ',') catch e { panic("{e}") }
}

pub fn first_round() -> Day {
  var played = Day {
    upcoming: :pairings(pairings_in(round_2)),
    rulings: [
      Ruling { at: at(40), board: 2, action: :record(:time_loss(:sente)) },
      Ruling { at: at(45), board: 1, action: :record(:win(:sente)) },
    ],
  }

  played.pairings[1] = pairings_in(round_1)
  deliver(edit played, 1, log_text([0, 20]))
  deliver(edit played, 2, log_text([0]))
  played
}

// Round 2 started at 100, and its board 1 has had two presses. Round 3 has the same pairings.
pub fn two_rounds() -> Day {
  var played = Day { ..first_round(), starts: [at(100)] }
  played.pairings[2] = pairings_in(round_2)
  deliver(edit played, 1, log_text([0, 20, 120, 130]))
  played
}

// The players have begun round 2, though it hasn't been started on the wall.
pub fn called_round() -> Day {
  var played = first_round()
  deliver(edit played, 1, log_text([0, 20, 1000, 1010]))
  deliver(edit played, 3, log_text([1020, 1040]))
  played
}

pub fn start_at(seconds: Int, round: RoundNumber = 2) -> Start {
  Start { at: at(seconds), asked: at(seconds), round }
}

pub fn minute_before(seconds: Int, round: RoundNumber = 2) -> Start {
  Start { at: at(seconds - 60), asked: at(seconds), round }
}
