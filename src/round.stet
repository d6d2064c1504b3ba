// All the boards of one round.
import ./board { Board, BoardNumber, Pairing, Ruling }
import ./game { Game }
import ./replay { Press, Replay }

// A board's clock may be this far ahead of the wall's before that's worth a warning.
const tolerated_skew = 2s

pub data Round {
  boards: List<Board>,
  // The boards whose logs couldn't be read last time, and why.
  unreadable: Map<BoardNumber, Text> = Map(),
  // What went wrong last time with the files that aren't any one board's.
  problems: List<Text> = [],
}

pub fn Round.board(self, number: BoardNumber) -> read Board {
  @boards.first_where(each => each.pairing.board == number)
    else panic("a board's number comes from this round, whose boards never change")
}

pub fn Round.rulings(self) -> List<Ruling> {
  claim every each in @boards {
    every ruling in each.rulings { result.has(ruling) }
  }

  @boards.flat_map(each => each.rulings)
}

fn Round.set_rulings(edit self, rulings: [Ruling]) {
  // Each board gets its own rulings, in their order, and nothing else about it changes.
  claim @boards.size == old @boards.size
  claim every index, was in old @boards {
    own = rulings.filter(ruling => ruling.board == was.pairing.board)
    @boards[index] == Board { ..was, rulings: @boards[index].rulings }
      and @boards[index].rulings == own
  }

  claim every index, was in old @boards {
    every ruling in rulings {
      ruling.board != was.pairing.board or @boards[index].rulings.has(ruling)
    }
  }

  by_board = rulings.group_by(ruling => ruling.board)
  for edit each in @boards { each.rulings = by_board.get(each.pairing.board) else [] }
}

// Every board still has every ruling that it had.
pub spec fn keeps_rulings(before: Round, after: Round) -> Bool {
  after.boards.size == before.boards.size and every index, was in before.boards {
    after.boards[index].pairing == was.pairing and every ruling in was.rulings {
      ruling.board != was.pairing.board or after.boards[index].rulings.has(ruling)
    }
  }
}

// Every board still has every press that it had.
pub spec fn keeps_presses(before: Round, after: Round) -> Bool {
  after.boards.size == before.boards.size and every index, was in before.boards {
    every press in was.log.presses { after.boards[index].log.presses.has(press) }
  }
}

// Takes in the saved rulings, and returns what the file should hold. That's more than `saved` if
// the file has lost any that are on the wall.
pub fn Round.catch_up(edit self, saved: [Ruling]) -> List<Ruling> {
  claim keeps_rulings(old self, self)
  claim every ruling: Ruling {
    result.has(ruling) == (saved.has(ruling) or (old @boards).any(each => each.rulings.has(ruling)))
  }

  known = Set.of(saved)
  lost = @rulings().filter(ruling => not known.has(ruling))
  all = (saved + lost).sorted_by(ruling => ruling.at)
  prove every each in @boards {
    every earlier in each.rulings { all.has(earlier) }
  }

  @set_rulings(all)
  all
}

// Fails with a Refusal if the ruling makes no sense for its board.
pub fn Round.rule(edit self, ruling: Ruling) {
  claim fails == ((old self).board(ruling.board).refusal(ruling.action, ruling.at) is not none)
  claim keeps_rulings(old self, self)
  claim if succeeds { @board(ruling.board).rulings.has(ruling) }

  if @board(ruling.board).refusal(ruling.action, ruling.at) is some(refusal) { fail refusal }
  @set_rulings(@rulings() + [ruling])
}

// One board as it stands at some moment.
pub data Standing {
  pairing: Pairing,
  game: Game,
  starters: List<Press>,
  went_back: List<Press>,
  warnings: List<Text>,
}

pub fn Round.standings(self, now: Moment) -> List<Standing> {
  @boards.map(each => @standing(each, now))
}

pub fn Round.standing(self, of: Board, now: Moment) -> Standing {
  Replay { game, starters, .. } = of.as_of(now)
  Standing {
    pairing: of.pairing,
    game,
    starters,
    went_back: of.log.went_back,
    warnings: @warnings(of, game, now),
  }
}

// Returns every reason to doubt this board's clocks.
fn Round.warnings(self, of: Board, game: Game, now: Moment) -> List<Text> {
  var found = List<Text>()
  if @unreadable.get(of.pairing.board) is some(reason) {
    found.push("log: {reason}")
  } else if of.has_lost_presses {
    found.push("log lost presses")
  }

  if of.log.first_bad_line is some(line) { found.push("bad log line {line}") }
  if not of.log.went_back.is_empty() { found.push("clock went back") }

  horizon = now + tolerated_skew
  if of.rulings.any(ruling => ruling.at > horizon) { found.push("wall clock behind") }
  if of.log.presses.last() is some(last) and last.at > horizon { found.push("press in future") }
  if game.is_loss_set_aside and game.late_press is none { found.push("loss set aside") }
  found
}
