// All that a wall has read from its folder, and how that's shared out among the day's games.
import io
import ./board { Board, BoardNumber, Pairing, Refusal, RoundNumber, Ruling }
import ./press_log { PressLog }
import ./replay { Press }
import ./round { Round, Standing }
import ./span { Span }
import ./story

// What has come from one board's log.
pub data Feed {
  // Every press that has been read, even if the board's own file has lost it since.
  log: PressLog = PressLog.empty(),
  lost: List<Press> = [],
  // How many of those presses are known to be safe in the wall's own copy.
  copied_presses: Size = 0,
  // Why the file couldn't be read last time.
  failure: io.Error? = none,
}

// When round 2 started, then round 3, and so on.
pub type Starts = List<Moment> where it.is_sorted(), "must be in order of time"

// The next round's file, as it was last read.
pub type Upcoming = pairings(List<Pairing>) | fault(Text)

pub data Day {
  starts: Starts = [],
  // The rounds that have started, less any whose file this wall hasn't been able to read yet.
  pairings: Map<RoundNumber, List<Pairing>> = Map(),
  upcoming: Upcoming = :pairings([]),
  feeds: Map<BoardNumber, Feed> = Map(),
  // Each board's rulings are in the order that they were made.
  rulings: List<Ruling> = [],
  // What went wrong last time with the files that aren't any one board's.
  problems: List<Text> = [],
}

pub fn Day.current_round(self) -> RoundNumber { @starts.size + 1 }

pub fn Day.span_of(self, number: RoundNumber) -> Span {
  require number <= @current_round()

  Span { start: @starts.get(number - 2), end: @starts.get(number - 1) }
}

pub fn Day.pairings_of(self, number: RoundNumber) -> [Pairing] {
  if @pairings.get(number) is some(found) { found } else { [] }
}

// Returns each board that's in any round, once. That includes the next round, since it may turn out
// to have begun already.
pub fn Day.board_numbers(self) -> List<BoardNumber> {
  var rounds = @pairings.values()
  if @upcoming is :pairings(next) { rounds.push(next) }
  Set.of(rounds.flat_map(round => round.map(pairing => pairing.board))).keys()
}

pub fn Day.round(self, number: RoundNumber, now: Moment) -> Round {
  boards = @pairings_of(number).map(pairing => @board_for(number, pairing, now))
  Round { number, span: @span_of(number), boards }
}

pub fn Day.current_games(self, now: Moment) -> List<Standing> {
  @round(@current_round(), now).standings(now)
}

// Returns every game of the day, in order of round and then of board.
pub fn Day.standings(self, now: Moment) -> List<Standing> {
  var all = List<Standing>()
  for number in 1..=@current_round() { all.append(@round(number, now).standings(now)) }
  all
}

pub fn Day.board(self, round: RoundNumber, number: BoardNumber, now: Moment) -> Board {
  pairing = @pairings_of(round).first_where(each => each.board == number)
    else panic("a board's number comes from its round, whose boards never change")
  @board_for(round, pairing, now)
}

pub fn Day.board_for(self, round: RoundNumber, pairing: Pairing, now: Moment) -> Board {
  // Each game gets its own rulings, in their order.
  spec own = @rulings.filter(ruling => ruling.round == round and ruling.board == pairing.board)
  claim result.rulings == own.map(ruling => as_applied(ruling, @span_of(round), now))

  span = @span_of(round)
  rulings = @rulings
    .filter(ruling => ruling.round == round and ruling.board == pairing.board)
    .map(ruling => as_applied(ruling, span, now))
  feed = @feeds.get(pairing.board) else return Board { pairing, rulings }
  log = feed.log.during(span)
  has_not_started = feed.failure?.reason is some(:missing) and log.presses.is_empty()
  Board {
    pairing,
    log,
    has_lost_presses: feed.lost.any(press => span.has(press.at)),
    unreadable: if has_not_started { none } else { feed.failure.map(e => "{e.reason}") },
    rulings,
  }
}

// A ruling that was made after its round ended takes effect where the clocks stopped. One that's
// dated in the future still waits for its time.
fn as_applied(ruling: Ruling, span: Span, now: Moment) -> Ruling {
  if ruling.at <= now { Ruling { ..ruling, at: span.reached(ruling.at) } } else { ruling }
}

// The wall still has every game and ruling that it had, and no start has been taken back or put
// off.
pub spec fn keeps_rulings(before: Day, after: Day) -> Bool {
  every ruling in before.rulings { after.rulings.has(ruling) }
    and after.starts.size >= before.starts.size
    and every index, start in before.starts { after.starts[index] <= start }
    and every round, boards in before.pairings {
      round > before.current_round() or (after.pairings.get(round) is some(kept) and kept == boards)
    }
}

// Every board still has every press that it had.
pub spec fn keeps_presses(before: Day, after: Day) -> Bool {
  every number, was in before.feeds {
    after.feeds.get(number) is some(feed)
      and every press in was.log.presses { feed.log.presses.has(press) }
  }
}

// Takes in the saved rulings and starts, and keeps any on the wall that the file has lost.
pub fn Day.catch_up(edit self, saved: [Ruling], saved_starts: Starts) {
  claim keeps_rulings(old self, self)
  claim every ruling: Ruling {
    @rulings.has(ruling) == (saved.has(ruling) or (old @rulings).has(ruling))
  }

  known = Set.of(saved)
  lost = @rulings.filter(ruling => not known.has(ruling))
  @rulings = (saved + lost).sorted_by(ruling => ruling.at)
  @starts = merged(@starts, saved_starts)
}

// A round can have been started again while the file was lost, and then the earlier start stands.
fn merged(first: Starts, second: Starts) -> Starts {
  List.filled_by(max(first.size, second.size), index => {
    min(first.get(index) else second[index], second.get(index) else first[index])
  })
}

pub fn Day.refusal(self, ruling: Ruling) -> Refusal? {
  // An earlier round takes the usual rulings, as things stood when it ended, but its clocks are
  // never held or let go.
  claim if ruling.round < @current_round() {
    end = @starts[ruling.round - 1]
    (result is none)
      == (ruling.at >= end
        and ruling.action is not :pause | :resume | :reopen
        and story.is_allowed(@board(ruling.round, ruling.board, ruling.at), ruling.action, end))
  } else {
    (result is none)
      == (@starts.all(start => start <= ruling.at)
        and story.is_allowed(
          @board(ruling.round, ruling.board, ruling.at),
          ruling.action,
          ruling.at,
        ))
  }

  span = @span_of(ruling.round)
  if span.is_over() and ruling.action is :pause | :resume | :reopen { return :round_is_over }
  if span.is_dated_after(ruling.at) { return :before_start }
  @board(ruling.round, ruling.board, ruling.at).refusal(ruling.action, span.reached(ruling.at))
}

// Fails with a Refusal if the ruling makes no sense for its game.
pub fn Day.rule(edit self, ruling: Ruling) {
  claim fails == ((old self).refusal(ruling) is not none)
  claim @rulings == if succeeds { old @rulings + [ruling] } else { old @rulings }

  if @refusal(ruling) is some(refusal) { fail refusal }
  @rulings.push(ruling)
}
