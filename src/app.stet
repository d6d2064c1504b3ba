// The state of the interface. There are no ports here, so the caller says what time it is.
import ./board { Action, BoardNumber, RoundNumber, Ruling }
import ./day { Day }
import ./key_time { KeyTime }
import ./next_round { Start }
import ./replay { Press }
import ./wording

// Digits that are typed within this time of each other make one board's number.
pub const typing_gap = 1500ms

// A key mustn't reach a round that started after it was typed. This is too short for anyone to see
// a new screen.
const unseen_time = 50ms

// The screen is this far behind on any disk, so cards that move so soon after an arrow don't count.
const aiming_time = 200ms

pub data Notice { text: Text, is_error: Bool }

// The digits are none if the wall can't tell where the number began.
pub data Typed { digits: Text?, at: KeyTime }

// With no `from`, the next round starts at the instant of Enter.
pub type Dialog = result | presses(cursor: Press) | next_round(from: Moment?)

pub type Request = rule(Ruling) | start(Start)

pub data App {
  day: Day,
  // The round that's on the screen, which is the only one that keys act on.
  shown: RoundNumber = 1,
  // The last round whose start the screen has followed.
  followed: RoundNumber = 1,
  // When it did so, if that start was another wall's.
  followed_at: Moment? = none,
  // When the cards on the screen last changed places.
  cards_moved_at: Moment? = none,
  // When the wall last couldn't tell which board was meant, while it's still warning of that.
  unsure_since: Moment? = none,
  // Some keys couldn't be read. They may have led to another round, so no more are taken until the
  // manager has looked at the screen.
  has_lost_keys: Bool = false,
  // This is a number and not a place on the wall, because cards move.
  selected: BoardNumber? = none,
  // The number that the next digit may add to, even if it's no board's.
  typed: Typed? = none,
  // What to tell the manager, if the last number was no board's.
  missing: Text? = none,
  // A dialog for a ruling is about the selected board.
  dialog: Dialog? = none,
  // What the manager has just asked for, and `carry_out` hasn't yet tried.
  request: Request? = none,
  notice: Notice? = none,
}

pub fn App.select(edit self, number: BoardNumber?, time: KeyTime, now: Moment) {
  (@selected, @missing, @notice) = (number, none, none)

  // A key that was already waiting mustn't take the warning away before it's seen.
  if not came_after(@unsure_since, time.earliest, now) { @unsure_since = none }
}

fn App.lose_board(edit self, now: Moment) {
  (@selected, @missing, @notice, @unsure_since) = (none, none, none, some(now))
}

// An arrow goes by the chosen board and the cards' places, so the wall has to be sure of both.
pub fn App.select_by_arrow(edit self, number: BoardNumber, time: KeyTime, now: Moment) {
  have_moved = came_after(@cards_moved_at, time.earliest + aiming_time, now)
  if have_moved or (@unsure_since is not none and @selected is none) {
    @lose_board(now)
  } else {
    @select(number, time, now)
  }
}

// A board's number means another game in another round, so none stays chosen.
fn App.go_to(edit self, round: RoundNumber) {
  (@shown, @selected, @missing, @dialog) = (round, none, none, none)
}

pub fn App.is_on_earlier_round(self) -> Bool { @shown < @followed }

pub fn App.step_round(edit self, step: Int) {
  if RoundNumber.of(@shown + step) is some(round) and round <= @followed {
    @go_to(round)
    @notice = none
  }
}

// Goes to the current round, if another wall has just started it.
pub fn App.follow_start(edit self, now: Moment) {
  current = @day.current_round()
  if current == @followed { return }
  (@followed, @followed_at) = (current, some(now))
  @go_to(current)

  // The rest of a number that was begun in the old round isn't a number of its own.
  if edit @typed is some(typed) { typed.digits = none }

  // News of a ruling would seem to be about the new round's game.
  if @notice is some(notice) and not notice.is_error { @notice = none }
}

// Whether the screen changed after this time. A change that's dated in the future is from before
// the clock was set back.
fn came_after(change: Moment?, time: Moment, now: Moment) -> Bool {
  change is some(at) and time < at <= now
}

pub fn App.is_ignoring_keys(self, time: KeyTime, now: Moment) -> Bool {
  came_after(@followed_at, time.earliest - unseen_time, now)
}

pub fn App.ignore_key(edit self, is_digit: Bool, time: KeyTime) {
  if is_digit { @typed = Typed { digits: none, at: time } }
  @notice = Notice {
    text: "Round {@followed} started as you typed, so your last keys were ignored.",
    is_error: true,
  }
}

pub fn App.lose_keys(edit self) {
  @go_to(@shown)
  @has_lost_keys = true
  @notice = Notice {
    text: "The wall can't tell what your last keys were. Check the round, and press Space.",
    is_error: true,
  }
}

pub fn App.take_keys_again(edit self) { (@has_lost_keys, @notice) = (false, none) }

pub fn App.open_next_round(edit self) { (@dialog, @notice) = (some(:next_round(none)), none) }

pub fn App.set_start_back(edit self, minutes: Int, time: KeyTime) {
  from = if minutes == 0 { none } else { some(time.latest - 1m * minutes) }
  (@dialog, @notice) = (some(:next_round(from)), none)
}

// The dialog stays open until the round has started, since it has room for all of a long refusal.
pub fn App.ask_to_start(edit self, start: Start) { @request = :start(start) }

// Returns the digits that the key adds to, or none if that can't be told.
fn App.earlier_digits(self, time: KeyTime) -> Text? {
  typed = @typed else return ""
  if time.earliest - typed.at.latest > typing_gap { return "" }
  if 0s <= time.latest - typed.at.earliest <= typing_gap { typed.digits } else { none }
}

pub fn App.type_digit(edit self, digit: Int, time: KeyTime, now: Moment) {
  known = @earlier_digits(time).map(earlier => "{earlier}{digit}")
  @typed = Typed { digits: known, at: time }
  digits = known else return @lose_board(now)
  numbers = @day.pairings_of(@shown).map(pairing => pairing.board)
  @select(numbers.first_where(number => "{number}" == digits), time, now)
  if @selected is none { @missing = "There's no board {digits}." }

  // The beginning of a board's number is only a mistake if no more digits come.
  if not numbers.any(number => "{number}".starts_with(digits)) { @report_missing() }
}

pub fn App.end_number(edit self) {
  if @typed.take() is not none { @report_missing() }
}

pub fn App.report_missing(edit self) {
  if @missing is some(text) { @notice = Notice { text, is_error: true } }
}

// Returns the board that a key acts on, or else tells the manager to choose one.
fn App.target(edit self) -> BoardNumber? {
  if @selected is none {
    advice = "Choose a board first, by its number or the arrows."
    text = if @missing is some(reason) { "{reason} {advice}" } else { advice }
    @notice = Notice { text, is_error: true }
  }

  @selected
}

pub fn App.ask_for(edit self, action: Action, now: Moment) {
  if @target() is some(number) {
    @request = :rule(Ruling { at: now, round: @shown, board: number, action })
  }
}

pub fn App.open_result(edit self) {
  if @target() is not none { (@dialog, @notice) = (some(:result), none) }
}

// The cursor starts on the latest press, which is the one most often disputed.
pub fn App.open_presses(edit self, now: Moment) {
  number = @target() else return
  reached = @day.span_of(@shown).reached(now)
  if @day.board(@shown, number, now).listing(reached).last() is some(latest) {
    (@dialog, @notice) = (some(:presses(latest.press)), none)
  } else {
    @notice = Notice { text: "Board {number} has no presses yet.", is_error: true }
  }
}

pub fn App.conclude_with(edit self, action: Action, now: Moment) {
  @ask_for(action, now)
  @dialog = none
}

pub fn App.toggle_pause(edit self, now: Moment) {
  number = @target() else return
  is_paused = @day.board(@shown, number, now).as_of(now).game.hold is :paused
  @ask_for(if is_paused { :resume } else { :pause }, now)
}

// Passes a request to `attempt`, which returns why it wasn't granted, or none if it was.
pub fn App.carry_out(edit self, attempt: fn(edit Day, Request) -> Text?) {
  request = @request.take() else return
  refusal = attempt(edit @day, request)
  if request is :start(start) and refusal is none {
    @followed = start.round
    @go_to(start.round)
  }

  (subject, done) = match request {
    :start(start) => ("Round {start.round}", Text("started"))
    :rule(ruling) => (@game_name(ruling), done_text(ruling.action))
  }

  @notice = match refusal {
    some(reason) => Notice { text: "{subject}: {reason}", is_error: true }
    none => Notice { text: "{subject}: {done}.", is_error: false }
  }
}

fn App.game_name(self, ruling: Ruling) -> Text {
  if ruling.round == @day.current_round() { return "Board {ruling.board}" }
  "Round {ruling.round}, board {ruling.board}"
}

fn done_text(action: Action) -> Text {
  match action {
    :pause => "paused"
    :resume => "resumed"
    :record(outcome) => "recorded \"{wording.outcome_text(outcome)}\""
    :reopen => "reopened, and paused until you resume it"
    :cancel(press) => "canceled {press.side.name}'s press"
    :restore(press) => "restored {press.side.name}'s press"
    :strike_out(press) => "struck out {press.side.name}'s press"
    :bring_back(press) => "brought back {press.side.name}'s press"
  }
}
