// All that a wall has read from its folder, and how that's shared out among the games.
import io
import ./board { Board, BoardNumber, Pairing, Ruling }
import ./press_log { PressLog }
import ./replay { Press }
import ./round { Round }

// What has come from one board's log.
pub data Feed {
  // Every press that has been read, even if the board's own file has lost it since.
  log: PressLog = PressLog.empty(),
  lost: List<Press> = [],
  // How many of those presses are known to be safe in the wall's own copy.
  copied_presses: Size = 0,
  // Why the file couldn't be read last time.
  failure: io.Error? = none,
}

pub data Day {
  pairings: List<Pairing>,
  feeds: Map<BoardNumber, Feed> = Map(),
  // Each board's rulings are in the order that they were made.
  rulings: List<Ruling> = [],
  // What went wrong last time with the files that aren't any one board's.
  problems: List<Text> = [],
}

pub fn Day.round(self) -> Round {
  Round { boards: @pairings.map(pairing => @board_for(pairing)) }
}

pub fn Day.board(self, number: BoardNumber) -> Board {
  pairing = @pairings.first_where(each => each.board == number)
    else panic("a board's number comes from its round, whose boards never change")
  @board_for(pairing)
}

fn Day.board_for(self, pairing: Pairing) -> Board {
  // Each board gets its own rulings, in their order.
  claim result.rulings == @rulings.filter(ruling => ruling.board == pairing.board)

  rulings = @rulings.filter(ruling => ruling.board == pairing.board)
  feed = @feeds.get(pairing.board) else return Board { pairing, rulings }
  has_not_started = feed.failure?.reason is some(:missing) and feed.log.presses.is_empty()
  Board {
    pairing,
    log: feed.log,
    has_lost_presses: not feed.lost.is_empty(),
    unreadable: if has_not_started { none } else { feed.failure.map(e => "{e.reason}") },
    rulings,
  }
}

// The wall still has every ruling that it had.
pub spec fn keeps_rulings(before: Day, after: Day) -> Bool {
  every ruling in before.rulings { after.rulings.has(ruling) }
}

// Every board still has every press that it had.
pub spec fn keeps_presses(before: Day, after: Day) -> Bool {
  every number, was in before.feeds {
    after.feeds.get(number) is some(feed)
      and every press in was.log.presses { feed.log.presses.has(press) }
  }
}

// Takes in the saved rulings, and keeps any on the wall that the file has lost.
pub fn Day.catch_up(edit self, saved: [Ruling]) {
  claim every ruling: Ruling {
    @rulings.has(ruling) == (saved.has(ruling) or (old @rulings).has(ruling))
  }

  known = Set.of(saved)
  lost = @rulings.filter(ruling => not known.has(ruling))
  @rulings = (saved + lost).sorted_by(ruling => ruling.at)
}

// Fails with a Refusal if the ruling makes no sense for its board.
pub fn Day.rule(edit self, ruling: Ruling) {
  claim fails == ((old self).board(ruling.board).refusal(ruling.action, ruling.at) is not none)
  claim @rulings == if succeeds { old @rulings + [ruling] } else { old @rulings }

  if @board(ruling.board).refusal(ruling.action, ruling.at) is some(refusal) { fail refusal }
  @rulings.push(ruling)
}
