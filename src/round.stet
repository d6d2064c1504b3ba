// All the boards of one round.
import ./board { Board, Pairing, RoundNumber }
import ./game { Game }
import ./replay { Press, Replay }
import ./span { Span }

// A board's clock may be this far ahead of the wall's before that's worth a warning.
const tolerated_skew = 2s

pub data Round { number: RoundNumber = 1, span: Span = Span {}, boards: List<Board> }

// One board as it stands at some moment.
pub data Standing {
  round: RoundNumber,
  is_round_over: Bool,
  pairing: Pairing,
  game: Game,
  starters: List<Press>,
  went_back: List<Press>,
  has_gone_back: Bool,
  warnings: List<Text>,
}

pub fn Round.standings(self, now: Moment) -> List<Standing> {
  @boards.map(each => @standing(each, now))
}

fn Round.standing(self, of: Board, now: Moment) -> Standing {
  Replay { game, starters, .. } = of.as_of(@span.reached(now))
  Standing {
    round: @number,
    is_round_over: @span.is_over(),
    pairing: of.pairing,
    game,
    starters,
    went_back: of.log.went_back,
    has_gone_back: of.log.has_gone_back(),
    warnings: @warnings(of, game, now),
  }
}

// Returns every reason to doubt this board's clocks.
fn Round.warnings(self, of: Board, game: Game, now: Moment) -> List<Text> {
  var found = List<Text>()
  if of.unreadable is some(reason) {
    found.push("log: {reason}")
  } else if of.has_lost_presses {
    found.push("log lost presses")
  }

  if of.log.first_bad_line() is some(line) { found.push("bad log line {line}") }
  if of.log.has_gone_back() { found.push("clock went back") }

  horizon = now + tolerated_skew
  if @span.is_dated_after(horizon) or of.rulings.any(ruling => ruling.at > horizon) {
    found.push("wall clock behind")
  }

  if of.log.presses.last() is some(last) and last.at > horizon { found.push("press in future") }
  if game.is_loss_set_aside and game.late_press is none { found.push("loss set aside") }
  found
}
