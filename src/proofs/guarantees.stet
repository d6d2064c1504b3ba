// The lemmas behind the guarantees.
part of guarantees

proof fn splits_in_two(events: [Event], time: Moment) {
  require in_order(events)
  claim events == up_to(events, time) + beyond(events, time)
  claim in_order(up_to(events, time)) and in_order(beyond(events, time))
}

proof fn story_is_in_order(board: Board, now: Moment, rulings: [Ruling]) {
  claim in_order(story_of(board.pairing.control, log_at(board, now), rulings))

  if rulings.last() is some(last) {
    earlier = rulings[..rulings.size - 1]
    story_is_in_order(board, now, earlier)
    splits_in_two(story_of(board.pairing.control, log_at(board, now), earlier), last.at)
  }
}

proof fn cuts_commute(events: [Event], time: Moment, later: Moment) {
  require time <= later
  claim up_to(up_to(events, later), time) == up_to(events, time)
  claim up_to(up_to(events, time), later) == up_to(events, time)
  claim up_to(beyond(events, time), later) == beyond(up_to(events, later), time)
  claim up_to(beyond(events, later), time).is_empty()

  if events.size > 0 { cuts_commute(events[..events.size - 1], time, later) }
}

proof fn rulings_cut_twice(rulings: [Ruling], time: Moment, later: Moment) {
  require time <= later
  claim rulings_by(rulings_by(rulings, later), time) == rulings_by(rulings, time)

  if rulings.size > 0 { rulings_cut_twice(rulings[..rulings.size - 1], time, later) }
}

proof fn presses_cut(presses: [Press], time: Moment) {
  claim up_to(story.as_events(presses), time) == story.as_events(presses_by(presses, time))

  if presses.size > 0 { presses_cut(presses[..presses.size - 1], time) }
}

proof fn insertion_cut(events: [Event], event: Event, time: Moment) {
  spec past = up_to(events, time)
  claim up_to(up_to(events, event.at) + [event] + beyond(events, event.at), time)
    == if event.at <= time {
      up_to(past, event.at) + [event] + beyond(past, event.at)
    } else {
      past
    }

  cuts_commute(events, min(event.at, time), max(event.at, time))
}

// The story up to some time depends on nothing that's stamped after it.
proof fn past_ignores_future(control: Control, presses: [Press], rulings: [Ruling], time: Moment) {
  claim up_to(story_of(control, presses, rulings), time)
    == story_of(control, presses_by(presses, time), rulings_by(rulings, time))

  if rulings.last() is some(last) {
    earlier = rulings[..rulings.size - 1]
    events = story_of(control, presses, earlier)
    past_ignores_future(control, presses, earlier, time)
    effect = story.effect_of(last, control, up_to(events, last.at), rulings_by(earlier, last.at))
    if effect is some(what) { insertion_cut(events, Event { at: last.at, what }, time) }
    if last.at <= time {
      cuts_commute(events, last.at, time)
      rulings_cut_twice(earlier, last.at, time)
    }
  } else {
    presses_cut(presses, time)
  }
}

// Nothing more is written on a sheet that has a late press.
proof fn late_press_closes_sheet(
  control: Control,
  events: [Event],
  more: [Event],
  canceled: [Press],
) {
  require sheet_after(control, events, canceled).late_press is not none
  claim sheet_after(control, events + more, canceled) == sheet_after(control, events, canceled)

  if more.size > 0 {
    late_press_closes_sheet(control, events, more[..more.size - 1], canceled)
  }
}

proof fn sheet_closed_at_late_press(
  control: Control,
  events: [Event],
  canceled: [Press],
  late: Moment,
) {
  require in_order(events) and sheet_after(control, events, canceled).late_press == late
  claim sheet_after(control, up_to(events, late), canceled)
    == sheet_after(control, events, canceled)
  claim events.size > 0 and late <= events[events.size - 1].at

  earlier = events[..events.size - 1]
  if sheet_after(control, earlier, canceled).late_press is not none {
    sheet_closed_at_late_press(control, earlier, canceled, late)
  }
}

proof fn sheet_is_settled(first: Board, now: Moment, second: Board, later: Moment, late: Moment) {
  require second.pairing == first.pairing and later >= late
  require presses_by(log_at(second, later), late) == presses_by(log_at(first, now), late)
  require rulings_by(second.rulings, late) == rulings_by(first.rulings, late)
  require every press: Press {
    press.at > late or canceled_at(second, later).has(press) == canceled_at(first, now).has(press)
  }

  require sheet_at(first, now).late_press == late
  claim sheet_at(second, later) == sheet_at(first, now)

  control = first.pairing.control
  first_story = story_of(control, log_at(first, now), first.rulings)
  second_story = story_of(control, log_at(second, later), second.rulings)

  // Both stories are in order, and so are the parts of them that the two looks see.
  story_is_in_order(first, now, first.rulings)
  story_is_in_order(second, later, second.rulings)
  splits_in_two(first_story, now)
  splits_in_two(second_story, later)

  // The first sheet was closed by the events up to the late press.
  sheet_closed_at_late_press(control, events_at(first, now), canceled_at(first, now), late)
  cuts_commute(first_story, late, now)

  // The second look begins with the same events, which close its sheet too.
  past_ignores_future(control, log_at(first, now), first.rulings, late)
  past_ignores_future(control, log_at(second, later), second.rulings, late)
  common = up_to(first_story, late)
  timekeeper.only_own_cancels_matter(
    control,
    common,
    canceled_at(first, now),
    canceled_at(second, later),
  )
  cuts_commute(second_story, late, later)
  splits_in_two(events_at(second, later), late)
  late_press_closes_sheet(
    control,
    common,
    beyond(events_at(second, later), late),
    canceled_at(second, later),
  )
}

proof fn log_is_unchanged(before: Board, after: Board, ruling: Ruling, now: Moment) {
  require is_ruled(before, after, ruling) and ruling.action is not :strike_out(_) | :bring_back(_)
  claim log_at(after, now) == log_at(before, now)
}

proof fn ruling_comes_last(before: Board, after: Board, ruling: Ruling) {
  require is_ruled(before, after, ruling) and log_at(after, ruling.at) == log_at(before, ruling.at)
  claim timekeeper.time_in_play(events_at(after, ruling.at), ruling.at)
    == timekeeper.time_in_play(events_at(before, ruling.at), ruling.at)

  control = before.pairing.control
  events = story_of(control, log_at(before, ruling.at), before.rulings)
  past = events_at(before, ruling.at)
  if story.effect_of(ruling, control, past, rulings_by(before.rulings, ruling.at)) is some(what) {
    cuts_commute(events, ruling.at, ruling.at)
  }
}

spec fn are_presses(events: [Event]) -> Bool {
  every event in events { event.what is :press(_) }
}

proof fn holds_come_from_rulings(control: Control, presses: [Press], rulings: [Ruling]) {
  claim every event in story_of(control, presses, rulings) {
    event.what is :press(_) or rulings.any(ruling => ruling.at == event.at)
  }

  if rulings.size > 0 {
    holds_come_from_rulings(control, presses, rulings[..rulings.size - 1])
  }
}

proof fn only_presses_follow(board: Board, now: Moment, later: Moment) {
  require later >= now and every ruling in board.rulings { ruling.at <= now or ruling.at > later }
  claim events_at(board, later) == events_at(board, now) + beyond(events_at(board, later), now)
  claim are_presses(beyond(events_at(board, later), now))
  claim canceled_at(board, later) == canceled_at(board, now)
  claim log_at(board, later) == log_at(board, now)

  filter_same(board.rulings, ruling => ruling.at <= now, ruling => ruling.at <= later)
  prove log_at(board, later) == log_at(board, now)
  events = story_of(board.pairing.control, log_at(board, now), board.rulings)
  story_is_in_order(board, now, board.rulings)
  splits_in_two(events, later)
  splits_in_two(events_at(board, later), now)
  cuts_commute(events, now, later)
  holds_come_from_rulings(board.pairing.control, log_at(board, now), board.rulings)
}

proof fn time_left_is_on_sheet(game: Game, sheet: Sheet, watch: Stopwatch, side: Side) {
  require sheet.agrees_with(game) and watch.agrees_with(game)

  spec thinking = sheet.thinking(side, watch.played)
  claim thinking >= 0
  claim micros_left(game, side) == sheet.account(side).allowance(game.control) - thinking
}

proof fn a_move_costs_only_its_time(account: Account, control: Control, spent: Int) {
  require spent >= 0
  claim account.after_move(control, spent).allowance(control) >= account.allowance(control) - spent
}

proof fn held_presses_cost_nothing(
  control: Control,
  events: [Event],
  presses: [Event],
  canceled: [Press],
  side: Side,
) {
  spec (watch, watch_later) = (stopwatch_after(events), stopwatch_after(events + presses))
  spec sheet = sheet_after(control, events, canceled)
  spec sheet_later = sheet_after(control, events + presses, canceled)
  spec thinking = sheet.thinking(side, watch.played)
  spec thinking_later = sheet_later.thinking(side, watch.played)

  require are_presses(presses) and watch.hold is not :free and watch.in_doubt is none

  claim watch_later.hold == watch.hold and watch_later.in_doubt is none
  claim watch_later.played == watch.played and watch_later.is_paused == watch.is_paused
  claim watch_later.started == watch.started and sheet_later.late_press == sheet.late_press
  claim sheet_later.account(side).used + thinking_later == sheet.account(side).used + thinking
  claim if thinking >= 0 {
    thinking_later >= 0
      and sheet_later.account(side).allowance(control) - thinking_later
        >= sheet.account(side).allowance(control) - thinking
  }

  claim watch.is_paused or sheet_later == sheet

  if presses.size > 0 {
    earlier = presses[..presses.size - 1]
    held_presses_cost_nothing(control, events, earlier, canceled, side)
    before = sheet_after(control, events + earlier, canceled)
    spent = before.thinking(side, watch.played)
    if spent >= 0 {
      a_move_costs_only_its_time(before.account(side), control, spent)
    }
  }
}

proof fn ruling_is_inserted(
  before: Board,
  after: Board,
  ruling: Ruling,
  what: replay.Happening,
  now: Moment,
) {
  spec past = events_at(before, ruling.at)

  require is_ruled(before, after, ruling) and now >= ruling.at
  require log_at(before, now) == log_at(before, ruling.at)
  require story.effect_of(
    ruling,
    before.pairing.control,
    past,
    rulings_by(before.rulings, ruling.at),
  ) == what

  claim events_at(after, now)
    == past + [Event { at: ruling.at, what }] + beyond(events_at(before, now), ruling.at)
  claim canceled_at(after, now) == canceled_at(before, now)

  log_is_unchanged(before, after, ruling, now)
  events = story_of(before.pairing.control, log_at(before, now), before.rulings)
  insertion_cut(events, Event { at: ruling.at, what }, now)
  cuts_commute(events, ruling.at, now)
}

// What a press at this time would find: whether the game has started, whether it's in play or
// paused, and how long it has been in play.
spec fn as_pressed(watch: Stopwatch, time: Moment) -> (Bool, Bool, Bool, Int) {
  ran = watch.run_to(time)
  is_in_play = ran.hold is :free or ran.in_doubt is not none
  (ran.started, is_in_play, ran.is_paused, ran.played + (ran.in_doubt else 0))
}

proof fn presses_ignore_mistake(
  control: Control,
  past: [Event],
  mistake: Event,
  presses: [Event],
  canceled: [Press],
  time: Moment,
) {
  spec (hasty, prompt) = (past + [mistake] + presses, past + presses)

  require mistake.what is :mistaken_loss(_) and are_presses(presses)

  claim sheet_after(control, hasty, canceled) == sheet_after(control, prompt, canceled)
  claim as_pressed(stopwatch_after(hasty), time) == as_pressed(stopwatch_after(prompt), time)

  if presses.last() is some(last) {
    earlier = presses[..presses.size - 1]
    presses_ignore_mistake(control, past, mistake, earlier, canceled, last.at)
    prove hasty[..hasty.size - 1] == past + [mistake] + earlier
    prove prompt[..prompt.size - 1] == past + earlier
  }
}

proof fn nothing_is_beyond(events: [Event], time: Moment) {
  claim beyond(up_to(events, time), time).is_empty()
}

proof fn second_sheet_is_paused(
  control: Control,
  past: [Event],
  ended: Event,
  pause: Event,
  presses: [Event],
  canceled: [Press],
) {
  spec (recorded, paused) = (past + [ended] + presses, past + [pause] + presses)

  require ended.what is :hold(:ended(_)) and pause == Event { at: ended.at, what: :hold(:paused) }
  require not stopwatch_after(past).has_result() and are_presses(presses)

  claim stopwatch_after(recorded).has_result()
  claim stopwatch_after(recorded).after(:reopen) == stopwatch_after(paused)
  claim sheets_after(control, recorded, canceled).if_reopened
    == sheet_after(control, paused, canceled)

  if presses.size > 0 {
    earlier = presses[..presses.size - 1]
    second_sheet_is_paused(control, past, ended, pause, earlier, canceled)
    prove recorded[..recorded.size - 1] == past + [ended] + earlier
  }
}

proof fn striking_cancels_nothing(rulings: [Ruling], time: Moment) {
  spec others = rulings_by(other_rulings(rulings), time)
  claim story.canceled_by(others) == story.canceled_by(rulings_by(rulings, time))
  claim story.struck_out_by(others).is_empty()

  if rulings.size > 0 { striking_cancels_nothing(rulings[..rulings.size - 1], time) }
}

proof fn striking_tells_no_story(control: Control, presses: [Press], rulings: [Ruling]) {
  claim story_of(control, presses, other_rulings(rulings)) == story_of(control, presses, rulings)

  if rulings.last() is some(last) {
    earlier = rulings[..rulings.size - 1]
    striking_tells_no_story(control, presses, earlier)
    striking_cancels_nothing(earlier, last.at)
  }
}

proof fn one_sheet_is_one_game(first: Game, second: Game, sheet: Sheet, watch: Stopwatch) {
  require sheet.agrees_with(first) and watch.agrees_with(first) and first.control == second.control
  require sheet.agrees_with(second) and watch.agrees_with(second)
  require sheet.late_press is none or sheet.mover is not none
  claim is_alike(first, second)
}

proof fn earlier_starts_come_first(starts: [Moment], time: Moment) {
  require starts.is_sorted()
  claim every index, start in starts {
    (start < time) == (index < starts.count(each => each < time))
  }

  if starts.size > 0 { earlier_starts_come_first(starts[..starts.size - 1], time) }
}

proof fn span_is_by_stamp(today: Day, round: RoundNumber, time: Moment) {
  require round <= today.current_round()
  claim today.span_of(round).has(time) == (round_at(today, time) == round)

  earlier_starts_come_first(today.starts, time)
}

proof fn board_has_own_presses(today: Day, round: RoundNumber, pairing: Pairing, now: Moment) {
  require round <= today.current_round()
  claim today.board_for(round, pairing, now).log.presses == own_presses(today, round, pairing)

  all = presses_read(today, pairing)
  prove every press in all {
    today.span_of(round).has(press.at) == (round_at(today, press.at) == round)
  } by {
    span_is_by_stamp(today, round, press.at)
  }
}

proof fn board_has_its_span(today: Day, round: RoundNumber, pairing: Pairing, now: Moment) {
  require round <= today.current_round()
  claim today.board_for(round, pairing, now).log.presses
    == made_in(presses_read(today, pairing), today.span_of(round))
}

spec fn made_in(presses: [Press], round: Span) -> [Press] {
  presses.filter(press => round.has(press.at))
}

proof fn an_end_keeps_the_past(presses: [Press], before: Span, after: Span, time: Moment) {
  require after.start == before.start
    and before.reached(time) == time
    and after.reached(time) == time
  claim presses_by(made_in(presses, before), time) == presses_by(made_in(presses, after), time)

  if presses.size > 0 {
    an_end_keeps_the_past(presses[..presses.size - 1], before, after, time)
  }
}

proof fn striking_commutes(presses: [Press], gone: [Press], time: Moment) {
  claim presses_by(story.without(presses, gone), time)
    == story.without(presses_by(presses, time), gone)

  if presses.size > 0 { striking_commutes(presses[..presses.size - 1], gone, time) }
}

// A game depends only on its control, its rulings and the presses that have been made.
proof fn one_past_is_one_game(first: Board, second: Board, now: Moment) {
  require first.pairing == second.pairing and first.rulings == second.rulings
  require presses_by(first.log.presses, now) == presses_by(second.log.presses, now)
  claim is_alike(first.as_of(now).game, second.as_of(now).game)

  striking_commutes(first.log.presses, struck_out_at(first, now), now)
  striking_commutes(second.log.presses, struck_out_at(first, now), now)
  past_ignores_future(first.pairing.control, log_at(first, now), first.rulings, now)
  past_ignores_future(first.pairing.control, log_at(second, now), first.rulings, now)
  watch = stopwatch_after(events_at(first, now)).run_to(now)
  one_sheet_is_one_game(first.as_of(now).game, second.as_of(now).game, sheet_at(first, now), watch)
}

proof fn presses_stop_no_watch(events: [Event]) {
  require are_presses(events) and events.size > 0

  spec (watch, last) = (stopwatch_after(events), events[events.size - 1])
  claim watch.started and watch.hold is :free and watch.in_doubt is none and watch.at == last.at
  claim watch.played == (last.at - events[0].at).micros()

  if events.size > 1 { presses_stop_no_watch(events[..events.size - 1]) }
}

proof fn unruled_game_runs(board: Board, first: Press, now: Moment) {
  require board.rulings.is_empty() and board.log.presses.first() == first and first.at <= now
  claim timekeeper.time_in_play(events_at(board, now), now) == (now - first.at).micros()

  prove log_at(board, now) == board.log.presses

  presses_cut(board.log.presses, now)
  presses_stop_no_watch(events_at(board, now))
}
