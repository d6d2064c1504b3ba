// When the day may go on to its next round, and what the manager should know before it does.
import ./board { BoardNumber, Pairing, RoundNumber }
import ./day { Day }
import ./game { has_result_that_stands }
import ./round { Standing }
import ./span { Span }
import ./wording

// This names its round, so that two walls that ask at once can't start two. The round begins
// `at`, which may be some minutes before the manager `asked`.
pub data Start { at: Moment, asked: Moment, round: RoundNumber }

pub type Obstacle =
  | already_started
  | clock_behind
  | before_current_round
  | before_ruling
  | unfinished(List<BoardNumber>)
  | none_finished
  | drops_games(List<BoardNumber>)

pub fn Obstacle.message(self) -> Text {
  match self {
    :already_started => "it has already started."
    :clock_behind => "it can't start, as a ruling is dated later. Is the clock behind?"
    :before_current_round => "it can't start from then, as the current round started later."
    :before_ruling => "it can't start from then, as a ruling is dated later."
    :unfinished(boards) => "it can't start. Not finished: {wording.boards(boards)}."
    :none_finished => "it can't start, as no game of the current round is finished."
    :drops_games(boards) => {
      games = if boards.size == 1 { "game" } else { "games" }
      "it can't start from then, as it would drop the {games} on {wording.boards(boards)}."
    }
  }
}

// Returns those of these boards whose game would have a press by `now`, if it began at `from`.
pub fn pressed_since(
  today: Day,
  pairings: [Pairing],
  from: Moment,
  now: Moment,
) -> List<BoardNumber> {
  claim every number: BoardNumber {
    result.has(number)
      == (pairings.any(pairing => pairing.board == number)
        and today.feeds.get(number) is some(feed)
        and feed.log.presses.any(press => from < press.at <= now))
  }

  since = Span { start: from, end: now }
  pairings.map(pairing => pairing.board).filter(number => {
    today.feeds.get(number) is some(feed) and feed.log.presses.any(press => since.has(press.at))
  })
}

// The game began after this time, on a board that the next round has no game for.
spec fn is_dropped(today: Day, standing: Standing, time: Moment) -> Bool {
  (standing.game.started is some(started) and started > time)
    and (today.upcoming is :pairings(next)
      and every pairing in next { pairing.board != standing.pairing.board })
}

// Returns the boards whose game this start would drop, since their presses would be in no game.
fn dropped_boards(today: Day, start: Start) -> List<BoardNumber> {
  claim result.is_empty()
    == (start.asked <= start.at
      or not today.round(today.current_round(), start.asked)
        .standings(start.asked)
        .any(each => is_dropped(today, each, start.at)))

  if start.asked <= start.at { return [] }
  games = today.current_games(start.asked)
  :pairings(next) = today.upcoming else return []
  games
    .filter(each => each.game.started is some(started) and started > start.at)
    .filter(each => not next.any(pairing => pairing.board == each.pairing.board))
    .map(each => each.pairing.board)
}

// Returns the boards that had neither started nor a result by this start. They don't hold it up.
// One whose game would be dropped isn't among them, though it hadn't started then.
pub fn unplayed_boards(today: Day, start: Start) -> List<BoardNumber> {
  dropped = dropped_boards(today, start)
  today.current_games(start.at)
    .filter(each => each.game.started is none and not each.game.is_finished())
    .map(each => each.pairing.board)
    .filter(number => not dropped.has(number))
}

fn has_anything_after(today: Day, time: Moment) -> Bool {
  today.starts.any(start => start > time) or today.rulings.any(ruling => ruling.at > time)
}

pub fn obstacle(today: Day, start: Start) -> Obstacle? {
  require start.round <= today.current_round() + 1

  // The next round can start exactly when nothing is dated later, every game of the current one
  // that has started is finished, and at least one game is. If it's from an earlier time, it also
  // mustn't drop a game.
  spec games = today.round(today.current_round(), start.at).standings(start.at)
  claim (result is none)
    == (start.round == today.starts.size + 2
      and today.starts.all(earlier => earlier <= start.at)
      and today.rulings.all(ruling => ruling.at <= start.at)
      and games.all(each => each.game.started is none or has_result_that_stands(each.game))
      and games.any(each => has_result_that_stands(each.game))
      and (start.asked <= start.at
        or not today.round(today.current_round(), start.asked)
          .standings(start.asked)
          .any(each => is_dropped(today, each, start.at))))

  if start.round <= today.current_round() { return :already_started }
  if has_anything_after(today, start.at) {
    if has_anything_after(today, start.asked) { return :clock_behind }
    span = today.span_of(today.current_round())
    return if span.is_dated_after(start.at) { :before_current_round } else { :before_ruling }
  }

  standings = today.current_games(start.at)
  unfinished =
    standings.filter(each => each.game.started is not none and not each.game.is_finished())
  prove unfinished.is_empty()
    == games.all(each => each.game.started is none or has_result_that_stands(each.game))
  if not unfinished.is_empty() {
    return :unfinished(unfinished.map(each => each.pairing.board))
  }

  if not standings.any(each => each.game.is_finished()) { return :none_finished }

  dropped = dropped_boards(today, start)
  if dropped.is_empty() { none } else { :drops_games(dropped) }
}

// Fails with an Obstacle if the round can't start.
pub fn begin(edit today: Day, start: Start) {
  claim fails == (obstacle(old today, start) is not none)

  // It adds one start, which is that round's, and touches no press or ruling.
  claim today.starts == if succeeds { old today.starts + [start.at] } else { old today.starts }
  claim if succeeds { today.current_round() == start.round }
  claim identical(today, Day { ..old today, starts: today.starts })

  if obstacle(today, start) is some(found) { fail found }

  // allow(slow-guard): a day has few rounds.
  today.starts = today.starts + [start.at]
}

// A wall may have an old list of the current round's boards, and a start mustn't cut off a game
// that only newer walls show. So this also judges it by `corrected`, which is the day with the new
// list.
pub fn begin_if_both_allow(edit today: Day, corrected: Day, start: Start) {
  newer = Day { ..corrected, rulings: today.rulings, starts: today.starts }
  if obstacle(newer, start) is some(found) { fail obstacle(today, start) else found }
  begin(edit today, start)
}
