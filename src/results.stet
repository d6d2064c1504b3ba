// The table of a day's decided games, which later days read as past games.
import csv
import ./board { RoundNumber }
import ./control { Control }
import ./estimate { History, PastGame }
import ./round { Standing }
import ./wording

const header: List<Text> = ["board", "sente", "gote", "control", "result", "seconds", "round"]

pub fn to_csv(standings: [Standing]) -> Text {
  var writer = csv.Writer.for_people(',', line_ending: :lf)
  writer.write_row(header)
  for standing in standings {
    Standing { pairing, game, .. } = standing
    :over(outcome) = game.status() else continue
    writer.write_row([
      "{pairing.board}",
      pairing.sente,
      pairing.gote,
      "{pairing.control}",
      wording.outcome_text(outcome),
      "{game.length().seconds()}",
      "{standing.round}",
    ])
  }

  writer.take_text()
}

// Whether `own`, which came from `to_csv`, has all that a file does. One from before there were
// rounds lacks the last column, and its games are the first round's.
pub fn covers(own: Str, file: [u8]) -> Bool {
  lines = own.split('\n').list()
  file.split('\n').all(found => lines.any(line => {
    found == line.bytes or found == (line.strip_suffix(",round") else line.trim_suffix(",1")).bytes
  }))
}

// A game of over a thousand years is a mistake in the file.
pub type Seconds = Int where 0 <= it <= 1000 * 365 * 86_400

data PastRow { control: Control, seconds: Seconds }
PastRow is csv.Csv

pub fn past_games(text: Str) -> List<PastGame> {
  rows = csv.decode<PastRow>(text, ',')
  rows.map(row => PastGame { control: row.control, length: 1s * row.seconds })
}

pub data OwnRow { control: Control, seconds: Seconds, round: RoundNumber = 1 }
pub OwnRow is csv.Csv

pub fn own_rows(text: Str) -> List<OwnRow> {
  csv.decode<OwnRow>(text, ',', csv.RecordOptions { allow_missing: ["round"] })
}

// The past games that a wall was given. If the folder's own results.csv was among them, its rows
// are kept apart, so that they can give way to the games themselves once their round is over.
pub data PastFiles { others: History, own: List<OwnRow> = [] }

// Returns the past games for the current round, which include the rows of every earlier one.
pub fn PastFiles.history_for(self, current: RoundNumber, standings: [Standing]) -> History {
  earlier = standings
    .filter(each => each.round < current and each.game.is_decided())
    .map(each => PastGame {
      control: each.pairing.control,
      length: each.game.length().round_down(1s),
    })

  rest = @own
    .filter(row => row.round >= current)
    .map(row => PastGame { control: row.control, length: 1s * row.seconds })
  @others.including(earlier + rest)
}
