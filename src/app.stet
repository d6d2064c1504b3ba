// The state of the interface. There are no ports here, so the caller says what time it is.
import ./aim { Aim }
import ./board { Action, BoardNumber, Ruling }
import ./day { Day }
import ./key_time { KeyTime }
import ./next_round { Start }
import ./replay { Press }
import ./wording

pub data Notice { text: Text, is_error: Bool }

// With no `from`, the next round starts at the instant of Enter.
pub type Dialog = result | presses(cursor: Press) | next_round(from: Moment?)

pub type Request = rule(Ruling) | start(Start)

pub data App {
  day: Day,
  aim: Aim,
  // A dialog for a ruling is about the chosen board.
  dialog: Dialog? = none,
  // What the manager has just asked for, and `carry_out` hasn't yet tried.
  request: Request? = none,
  notice: Notice? = none,
}

pub fn App.new(take today: Day) -> App {
  aim = Aim.new(today.current_round())
  App { day: today, aim }
}

pub fn App.warn(edit self, text: Str) { @notice = Notice { text, is_error: true } }

// Goes to the current round, if another wall has just started it.
pub fn App.follow_start(edit self, now: Moment) {
  current = @day.current_round()
  if current == @aim.latest_round { return }
  @aim.follow_start(current, now)
  @dialog = none

  // News of a ruling would seem to be about the new round's game.
  if @notice is some(notice) and not notice.is_error { @notice = none }
}

pub fn App.open_next_round(edit self) { (@dialog, @notice) = (some(:next_round(none)), none) }

pub fn App.set_start_back(edit self, minutes: Int, time: KeyTime) {
  from = if minutes == 0 { none } else { some(time.latest - 1m * minutes) }
  (@dialog, @notice) = (some(:next_round(from)), none)
}

// The dialog stays open until the round has started, since it has room for all of a long refusal.
pub fn App.ask_to_start(edit self, start: Start) { @request = :start(start) }

fn no_such_board(digits: Str) -> Text { "There's no board {digits}." }

pub fn App.report_wrong_number(edit self) {
  if @aim.wrong_number() is some(digits) { @warn(no_such_board(digits)) }
}

// Returns the board that a key acts on, or else tells the manager to choose one.
fn App.target(edit self) -> BoardNumber? {
  if @aim.board() is none {
    advice = "Choose a board first, by its number or the arrows."
    @warn(
      if @aim.wrong_number() is some(digits) { "{no_such_board(digits)} {advice}" } else { advice }
    )
  }

  @aim.board()
}

pub fn App.ask_for(edit self, action: Action, now: Moment) {
  if @target() is some(number) {
    @request = :rule(Ruling { at: now, round: @aim.round, board: number, action })
  }
}

pub fn App.open_result(edit self) {
  if @target() is not none { (@dialog, @notice) = (some(:result), none) }
}

// The cursor starts on the latest press, which is the one most often disputed.
pub fn App.open_presses(edit self, now: Moment) {
  number = @target() else return
  reached = @day.span_of(@aim.round).reached(now)
  if @day.board(@aim.round, number, now).listing(reached).last() is some(latest) {
    (@dialog, @notice) = (some(:presses(latest.press)), none)
  } else {
    @warn("Board {number} has no presses yet.")
  }
}

pub fn App.conclude_with(edit self, action: Action, now: Moment) {
  @ask_for(action, now)
  @dialog = none
}

pub fn App.toggle_pause(edit self, now: Moment) {
  number = @target() else return
  is_paused = @day.board(@aim.round, number, now).as_of(now).game.hold is :paused
  @ask_for(if is_paused { :resume } else { :pause }, now)
}

// Passes a request to `attempt`, which returns why it wasn't granted, or none if it was.
pub fn App.carry_out(edit self, attempt: fn(edit Day, Request) -> Text?) {
  request = @request.take() else return
  refusal = attempt(edit @day, request)
  if request is :start(start) and refusal is none {
    @aim.enter_round(start.round)
    @dialog = none
  }

  (subject, done) = match request {
    :start(start) => ("Round {start.round}", Text("started"))
    :rule(ruling) => (@game_name(ruling), done_text(ruling.action))
  }

  @notice = match refusal {
    some(reason) => Notice { text: "{subject}: {reason}", is_error: true }
    none => Notice { text: "{subject}: {done}.", is_error: false }
  }
}

fn App.game_name(self, ruling: Ruling) -> Text {
  if ruling.round == @day.current_round() { return "Board {ruling.board}" }
  "Round {ruling.round}, board {ruling.board}"
}

fn done_text(action: Action) -> Text {
  match action {
    :pause => "paused"
    :resume => "resumed"
    :record(outcome) => "recorded \"{wording.outcome_text(outcome)}\""
    :reopen => "reopened, and paused until you resume it"
    :cancel(press) => "canceled {press.side.name}'s press"
    :restore(press) => "restored {press.side.name}'s press"
    :strike_out(press) => "struck out {press.side.name}'s press"
    :bring_back(press) => "brought back {press.side.name}'s press"
  }
}
