// The table of a day's finished games, which later days read as past games.
import csv
import ./control { Control }
import ./estimate { PastGame }
import ./round { Standing }
import ./wording

const header: List<Text> = ["board", "sente", "gote", "control", "result", "seconds", "round"]

pub fn to_csv(standings: [Standing]) -> Text {
  var writer = csv.Writer.for_people(',', line_ending: :lf)
  writer.write_row(header)
  for standing in standings {
    Standing { pairing, game, .. } = standing
    :over(outcome) = game.status() else continue
    writer.write_row([
      "{pairing.board}",
      pairing.sente,
      pairing.gote,
      "{pairing.control}",
      wording.outcome_text(outcome),
      "{game.length().seconds()}",
      "{standing.round}",
    ])
  }

  writer.take_text()
}

// Whether `own`, which came from `to_csv`, has all that a file does. One from before there were
// rounds lacks the last column, and its games are the first round's.
pub fn covers(own: Str, file: [u8]) -> Bool {
  lines = own.split('\n').list()
  file.split('\n').all(found => lines.any(line => {
    found == line.bytes or found == (line.strip_suffix(",round") else line.trim_suffix(",1")).bytes
  }))
}

// A game of over a thousand years is a mistake in the file.
type Seconds = Int where 0 <= it <= 1000 * 365 * 86_400

data PastRow { control: Control, seconds: Seconds }
PastRow is csv.Csv

pub fn past_games(text: Str) -> List<PastGame> {
  rows = csv.decode<PastRow>(text, ',')
  rows.map(row => PastGame { control: row.control, length: 1s * row.seconds })
}
