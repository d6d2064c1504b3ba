// The table of a round's finished games, which later rounds read as past games.
import csv
import ./control { Control }
import ./estimate { PastGame }
import ./round { Standing }
import ./wording

const header: List<Text> = ["board", "sente", "gote", "control", "result", "seconds"]

pub fn to_csv(standings: [Standing]) -> Text {
  var writer = csv.Writer.for_people(',', line_ending: :lf)
  writer.write_row(header)
  for standing in standings {
    Standing { pairing, game, .. } = standing
    :over(outcome) = game.status() else continue
    writer.write_row([
      "{pairing.board}",
      pairing.sente,
      pairing.gote,
      "{pairing.control}",
      wording.outcome_text(outcome),
      "{game.length().seconds()}",
    ])
  }

  writer.take_text()
}

// A game of over a thousand years is a mistake in the file.
type Seconds = Int where 0 <= it <= 1000 * 365 * 86_400

data PastRow { control: Control, seconds: Seconds }
PastRow is csv.Csv

pub fn past_games(text: Str) -> List<PastGame> {
  rows = csv.decode<PastRow>(text, ',')
  rows.map(row => PastGame { control: row.control, length: 1s * row.seconds })
}
