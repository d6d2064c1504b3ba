// When the day may go on to its next round.
import ./board { BoardNumber, RoundNumber }
import ./day { Day }
import ./game { Game }
import ./round { Standing }
import ./urgency { urgency_of }
import ./wording

// This names its round, so that two walls that ask at once can't start two.
pub data Start { at: Moment, round: RoundNumber }

pub type Obstacle = already_started | clock_behind | unfinished(List<BoardNumber>) | none_finished

pub fn Obstacle.message(self) -> Text {
  match self {
    :already_started => "it has already started."
    :clock_behind => "it can't start, as a ruling is dated later. Is the clock behind?"
    :unfinished(boards) => "it can't start. Not finished: {wording.boards(boards)}."
    :none_finished => "it can't start, as no game of the current round is finished."
  }
}

fn is_finished(standing: Standing) -> Bool {
  claim result == is_settled(standing.game)

  urgency_of(standing) is :finished
}

// Returns the boards that neither started nor have a result.
pub fn unplayed(standings: [Standing]) -> List<BoardNumber> {
  standings
    .filter(each => each.game.started is none and not is_finished(each))
    .map(each => each.pairing.board)
}

// The manager has recorded a result, and the presses bear it out.
spec fn is_settled(game: Game) -> Bool {
  game.hold is :ended(outcome) and game.status() == :over(outcome)
}

pub fn obstacle(today: Day, start: Start) -> Obstacle? {
  require start.round <= today.current_round() + 1

  // The next round can start exactly when nothing is dated later, every game of the current one
  // that has started is finished, and at least one game is.
  spec games = today.round(today.current_round(), start.at).standings(start.at)
  claim (result is none)
    == (start.round == today.starts.size + 2
      and today.starts.all(earlier => earlier <= start.at)
      and today.rulings.all(ruling => ruling.at <= start.at)
      and games.all(each => each.game.started is none or is_settled(each.game))
      and games.any(each => is_settled(each.game)))

  if start.round <= today.current_round() { return :already_started }
  ending = today.round(today.current_round(), start.at)
  if ending.span.is_dated_after(start.at) or today.rulings.any(ruling => ruling.at > start.at) {
    return :clock_behind
  }

  standings = ending.standings(start.at)
  prove standings == games
  unfinished = standings.filter(each => each.game.started is not none and not is_finished(each))
  if not unfinished.is_empty() {
    return :unfinished(unfinished.map(each => each.pairing.board))
  }

  if standings.any(is_finished) { none } else { :none_finished }
}

// Fails with an Obstacle if the round can't start.
pub fn begin(edit today: Day, start: Start) {
  claim fails == (obstacle(old today, start) is not none)

  // It adds one start, which is that round's, and touches no press or ruling.
  claim today.starts == if succeeds { old today.starts + [start.at] } else { old today.starts }
  claim if succeeds { today.current_round() == start.round }
  claim identical(today, Day { ..old today, starts: today.starts })

  if obstacle(today, start) is some(found) { fail found }

  // allow(slow-guard): a day has few rounds.
  today.starts = today.starts + [start.at]
}
