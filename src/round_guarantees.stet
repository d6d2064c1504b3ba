// What a player can count on from one round to the next.
part of guarantees

// A moment is in round 1, or one further on for each start that came before it.
spec fn round_at(today: Day, time: Moment) -> Int { 1 + today.starts.count(start => start < time) }

spec fn presses_read(today: Day, pairing: Pairing) -> [Press] {
  if today.feeds.get(pairing.board) is some(feed) { feed.log.presses } else { [] }
}

spec fn own_presses(today: Day, round: RoundNumber, pairing: Pairing) -> [Press] {
  presses_read(today, pairing).filter(press => round_at(today, press.at) == round)
}

spec fn own_rulings(today: Day, round: RoundNumber, pairing: Pairing) -> [Ruling] {
  today.rulings.filter(ruling => ruling.round == round and ruling.board == pairing.board)
}

// Each press that has been read is in its board's game of the round that its stamp gives, and in no
// other round's.
pub proof fn a_press_has_one_round(
  today: Day,
  round: RoundNumber,
  pairing: Pairing,
  press: Press,
  now: Moment,
) {
  require round <= today.current_round()

  claim 1 <= round_at(today, press.at) <= today.current_round()
  claim today.board_for(round, pairing, now).log.presses.has(press)
    == (presses_read(today, pairing).has(press) and round_at(today, press.at) == round)

  board_has_own_presses(today, round, pairing, now)
}

// Two days that differ only in other games' presses and rulings give this game the same clocks and
// result.
pub proof fn no_round_changes_another(
  today: Day,
  other: Day,
  round: RoundNumber,
  pairing: Pairing,
  now: Moment,
) {
  require other.starts == today.starts and round <= today.current_round()
  require own_presses(other, round, pairing) == own_presses(today, round, pairing)
  require own_rulings(other, round, pairing) == own_rulings(today, round, pairing)

  spec (first, second) =
    (today.board_for(round, pairing, now), other.board_for(round, pairing, now))
  spec reached = today.span_of(round).reached(now)
  claim is_alike(first.as_of(reached).game, second.as_of(reached).game)

  board_has_own_presses(today, round, pairing, now)
  board_has_own_presses(other, round, pairing, now)
  one_past_is_one_game(first, second, reached)
}

// A start leaves every game of the day with the clocks and the result that it had at that instant,
// however much later it's looked at.
pub proof fn a_start_keeps_every_game(
  before: Day,
  after: Day,
  start: Moment,
  round: RoundNumber,
  pairing: Pairing,
  later: Moment,
) {
  require after.starts == before.starts + [start] and round <= before.current_round()
  require identical(after.feeds, before.feeds) and after.rulings == before.rulings
  require later >= start and every ruling in before.rulings { ruling.at <= start }

  spec first = before.board_for(round, pairing, start)
  spec second = after.board_for(round, pairing, later)
  spec reached = before.span_of(round).reached(start)
  claim after.span_of(round).reached(later) == reached
  claim if first.as_of(reached) returns was and second.as_of(reached) returns kept {
    is_alike(was.game, kept.game)
  }

  // The two spans differ only after the start, so both boards have the same presses until then.
  board_has_its_span(after, round, pairing, later)
  board_has_its_span(before, round, pairing, start)
  an_end_keeps_the_past(
    presses_read(before, pairing),
    before.span_of(round),
    after.span_of(round),
    reached,
  )
  prove presses_by(first.log.presses, reached) == presses_by(second.log.presses, reached)
  one_past_is_one_game(first, second, reached)
}

// Until it's ruled on, a game's clocks hold all the time since the first press after its round's
// start, whenever that start was made or that press was read.
pub proof fn clocks_count_from_the_first_press(
  today: Day,
  pairing: Pairing,
  first: Press,
  now: Moment,
) {
  spec round = today.current_round()

  require own_presses(today, round, pairing).first() == first and first.at <= now
  require own_rulings(today, round, pairing).is_empty()

  spec board = today.board_for(round, pairing, now)
  claim if board.as_of(today.span_of(round).reached(now)) returns played {
    played.game.total_used() == now - first.at
  }

  board_has_own_presses(today, round, pairing, now)
  unruled_game_runs(board, first, now)
}
