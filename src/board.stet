// A board's presses and the manager's rulings on it, and which rulings may be made.
import csv
import ./control { Control }
import ./game { Game, Outcome, Side }
import ./press_log { PressLog }
import ./replay { Event, Happening, JudgedPress, Press, Replay, lists_all, presses_in }
import ./story {
  canceled_at, canceled_by, events_at, in_order, rulings_by, sheet_at, story_of, presses_by, up_to,
  beyond, log_at, struck_out_by,
}
import ./timekeeper { is_kept_right, sheet_after, starters_in, time_in_play }

pub type BoardNumber = Int where it >= 1
pub type RoundNumber = Int where it >= 1

pub data Pairing { board: BoardNumber, sente: Text, gote: Text, control: Control }
pub Pairing is csv.Csv

pub fn Pairing.name(self, side: Side) -> Str {
  if side is :sente { @sente } else { @gote }
}

pub type Action =
  | pause
  | resume
  | record(Outcome)
  | reopen
  // A canceled press ends no move, but the time around it is still on the clocks.
  | cancel(Press)
  | restore(Press)
  // A press that's struck out was never logged, so any time that it began is gone.
  | strike_out(Press)
  | bring_back(Press)

// A ruling that was saved before there were rounds is the first round's.
pub data Ruling { at: Moment, round: RoundNumber = 1, board: BoardNumber, action: Action }

pub data Board {
  pairing: Pairing,
  // Every press of its round that has been read, even if the board's own file has lost it since.
  log: PressLog = PressLog.empty(),
  has_lost_presses: Bool = false,
  // Why the log couldn't be read last time.
  unreadable: Text? = none,
  // This board's rulings, in the order that they were made.
  rulings: List<Ruling> = [],
}

// A game that's reopened is paused, so that the players can sit down before a clock runs.
fn Action.happening(self) -> Happening? {
  match self {
    :pause => :hold(:paused)
    :resume => :hold(:free)
    :record(outcome) => :hold(:ended(outcome))
    :reopen => :reopen
    :cancel(_) | :restore(_) | :strike_out(_) | :bring_back(_) => none
  }
}

// Rebuilds the game. Whatever is stamped after `now` waits until its time comes.
pub fn Board.as_of(self, now: Moment) -> Replay {
  claim result.game.control == @pairing.control
  claim is_kept_right(result.game, events_at(self, now), canceled_at(self, now), now)
  claim every side: Side {
    (result.game.time_left(side) < 0s) == sheet_at(self, now)
      .is_out_of_time(@pairing.control, side, time_in_play(events_at(self, now), now))
  }

  claim presses_in(events_at(self, now)) == presses_by(log_at(self, now), now)
  claim lists_all(result.presses, events_at(self, now), canceled_at(self, now))
  claim result.starters == starters_in(events_at(self, now))

  struck_out = corrections(@rulings, now).struck_out
  events = @events(@log.presses.filter(press => not struck_out.has(press)))
  proof story.presses_up_to(events, now)
  rebuild(@pairing.control, events, @rulings, now)
}

fn rebuild(control: Control, events: [Event], rulings: [Ruling], now: Moment) -> Replay {
  proved require in_order(events)

  spec past = up_to(events, now)
  spec corrected = canceled_by(rulings_by(rulings, now))
  claim result.game.control == control and is_kept_right(result.game, past, corrected, now)
  claim every side: Side {
    (result.game.time_left(side) < 0s) == sheet_after(control, past, corrected)
      .is_out_of_time(control, side, time_in_play(past, now))
  }

  claim lists_all(result.presses, past, corrected)
  claim result.starters == starters_in(past)

  canceled = corrections(rulings, now).canceled
  proof timekeeper.only_own_cancels_matter(control, past, canceled.keys(), corrected)
  replay.replay(control, events[..count_by(events, now)], canceled, now)
}

// Returns these presses and the rulings on the clocks in order of time. A press comes before a
// ruling that was made at the same instant.
fn Board.events(self, presses: [Press]) -> List<Event> {
  proved require in_order(story.as_events(presses))

  claim in_order(result) and result == story_of(@pairing.control, presses, @rulings)
  claim presses_in(result) == presses

  var events = presses.map(press => Event { at: press.at, what: :press(press.side) })
  for done, ruling in @rulings {
    invariant in_order(events) and presses_in(events) == presses
    invariant events == story_of(@pairing.control, presses, @rulings[..done])

    var what = ruling.action.happening() else continue

    // A loss on time is judged again by the presses that have been read since. Only the rulings
    // before it count, so a later cancel can't restart a clock.
    if ruling.action is :record(:time_loss(loser)) {
      ruled_on = rebuild(@pairing.control, events, @rulings[..done], ruling.at).game
      if ruled_on.time_left(loser) >= 0s { what = :mistaken_loss(loser) }
    }

    events.insert(count_by(events, ruling.at), Event { at: ruling.at, what })
  }

  events
}

// Returns how many of the events had happened by this time.
fn count_by(events: [Event], time: Moment) -> Size {
  proved require in_order(events)

  claim result <= events.size
  claim every index, event in events { (index < result) == (event.at <= time) }
  claim events[..result] == up_to(events, time) and events[result..] == beyond(events, time)

  events.partition_point(event => event.at <= time)
}

// The presses that the manager has ruled on, and hasn't restored or brought back since.
data Corrections { canceled: Set<Press> = Set(), struck_out: Set<Press> = Set() }

spec fn Corrections.follow(self, rulings: [Ruling]) -> Bool {
  every press: Press {
    @canceled.has(press) == canceled_by(rulings).has(press)
      and @struck_out.has(press) == struck_out_by(rulings).has(press)
  }
}

fn corrections(rulings: [Ruling], now: Moment) -> Corrections {
  claim result.follow(rulings_by(rulings, now))

  var found = Corrections {}
  for done, ruling in rulings {
    invariant found.follow(rulings_by(rulings[..done], now))

    if ruling.at > now { continue }
    match ruling.action {
      :cancel(press) => _ = found.canceled.add(press)
      :restore(press) => _ = found.canceled.swap_remove(press)
      :strike_out(press) => _ = found.struck_out.add(press)
      :bring_back(press) => _ = found.struck_out.swap_remove(press)
      :pause | :resume | :record(_) | :reopen => {}
    }
  }

  found
}

// Returns every press that has been made, with those that are struck out in their places.
pub fn Board.listing(self, now: Moment) -> List<JudgedPress> {
  replayed = Map.of(@as_of(now).presses, judged => (judged.press, judged))
  @log.presses
    .filter(press => press.at <= now)
    .map(press => replayed.get(press) else JudgedPress { press, fate: :struck_out, spent: none })
}

// Returns the game as it would be if this ruling were made.
pub fn Board.preview(self, action: Action, now: Moment) -> Game {
  ruling = Ruling { at: now, board: @pairing.board, action }
  Board { ..self, rulings: @rulings + [ruling] }.as_of(now).game
}

pub table Refusal  | message: Str {
  clock_behind     | "it has a ruling from a later time. Is this computer's clock behind?"
  before_start     | "a round started at a later time. Is this computer's clock behind?"
  round_is_over    | "its round is over, so there's no pausing or reopening it."
  already_paused   | "it's already paused."
  not_paused       | "it isn't paused."
  has_result       | "its result is recorded. Reopen the game first."
  no_result        | "it has no result to take back."
  lost_on_time     | "a late press has lost the game on time."
  has_time_left    | "that player's clock hasn't run out."
  no_such_press    | "that press isn't in its log."
  is_first_press   | "the first press starts the game, and can't be canceled."
  already_canceled | "that press is already canceled."
  not_canceled     | "that press isn't canceled."
  not_a_starter    | "only a press that set the clocks going can be struck out."
  is_struck_out    | "that press is struck out."
  not_struck_out   | "that press isn't struck out."
}

pub fn Board.refusal(self, action: Action, now: Moment) -> Refusal? {
  // Every ruling that makes sense is accepted, and no other.
  claim (result is none) == story.is_allowed(self, action, now)

  spec sheet = sheet_at(self, now)
  spec played = time_in_play(events_at(self, now), now)
  claim if action is :record(:time_loss(side)) and @rulings.all(ruling => ruling.at <= now) {
    (result == :has_time_left) == not sheet.is_out_of_time(@pairing.control, side, played)
  }

  // Otherwise a resume could be dated before its pause.
  if @rulings.any(ruling => ruling.at > now) { return :clock_behind }

  Replay { game, presses, starters } = @as_of(now)
  struck_out = corrections(@rulings, now).struck_out
  match action {
    :pause => match game.hold {
      :free => none
      :paused => :already_paused
      :ended(_) => :has_result
    }
    :resume => match game.hold {
      :free => :not_paused
      :paused => none
      :ended(_) => :has_result
    }
    :reopen => if game.hold is :ended(_) { none } else { :no_result }
    :record(:time_loss(side)) => if game.time_left(side) < 0s { none } else { :has_time_left }
    :record(_) => if game.late_press is none { none } else { :lost_on_time }
    :bring_back(press) => if struck_out.has(press) { none } else { :not_struck_out }
    :strike_out(press) if starters.has(press) => none
    :strike_out(press) | :cancel(press) | :restore(press) if struck_out.has(press) => :is_struck_out
    :strike_out(_) => :not_a_starter
    :cancel(press) => match presses.first_where(judged => judged.press == press)?.fate {
      none => :no_such_press
      some(:started) => :is_first_press
      some(:canceled) => :already_canceled
      some(_) => none
    }
    :restore(press) => {
      is_canceled = presses.any(judged => judged.press == press and judged.fate is :canceled)
      if is_canceled { none } else { :not_canceled }
    }
  }
}
