// Where each key goes. One that can't be trusted is held back. An open dialog then either keeps the
// key or is closed by it, and any other key acts on the wall. So a ruling goes to the same game
// whether or not a board's dialog was left open. aim.stet has the rules for which game that is.
import extra/term_ui as ui
import extra/tui
import ./aim { typing_gap }
import ./app { App, Dialog }
import ./key_time { KeyTime }
import ./layout { Direction, Places }
import ./strokes

type Key =
  | digit(Int)
  | arrow(Direction)
  | step(Int)
  | next_round
  | escape
  | space
  | garbled
  // This may quit, suspend or redraw, but never acts on a game.
  | harmless
  | other

fn key_of(event: tui.Event) -> Key {
  match event {
    :key(:char('q'), _) | :key(_, :ctrl) => :harmless
    :key(:char(' '), _) => :space
    :key(key, :plain) => match key {
      :char(typed) if typed.to_digit(10) is some(digit) => :digit(Int(digit))
      :char(typed) if typed == strokes.garbled => :garbled
      :left => :arrow(:left)
      :right => :arrow(:right)
      :up => :arrow(:up)
      :down => :arrow(:down)
      :char('[') => :step(-1)
      :char(']') => :step(1)
      :char('n') => :next_round
      :escape => :escape
      else => :other
    }
    else => :other
  }
}

pub fn handle(edit state: App, places: Places, now: Moment, time_of: fn(tui.Event) -> KeyTime) {
  ui.intercept_keys(event => {
    (key, time) = (key_of(event), time_of(event))
    if key is not :digit(_) { end_number(edit state) }
    if key is :harmless { return false }
    hold_back(edit state, key, time, now) or navigate(edit state, key, time, places, now)
  })

  if state.aim.last_digit_at() is some(at) and ui.after("number {at}", typing_gap) {
    state.report_wrong_number()
  }

  // While a dialog is open, its own keys take the place of these.
  if ui.is_pressed(:char('p')) { state.toggle_pause(now) }
  if ui.is_pressed(:char('r')) { state.open_result() }
  if ui.is_pressed(:char('c')) { state.open_presses(now) }
  if ui.is_pressed(:char('q')) { ui.quit() }
}

// Takes the key and returns true, if the wall can't be sure which round it was meant for.
fn hold_back(edit state: App, key: Key, time: KeyTime, now: Moment) -> Bool {
  if key is :garbled {
    state.aim.lose_keys()
    state.dialog = none
    state.warn("The wall can't tell what your last keys were. Check the round, and press Space.")
  } else if state.aim.has_lost_keys {
    if key is :space {
      state.aim.take_keys_again()
      state.notice = none
    }
  } else if state.aim.may_mean_old_round(time, now) {
    if key is :digit(_) { state.aim.skip_digit(time) }
    state.warn(
      "Round {state.aim.latest_round} started as you typed, so your last keys were ignored."
    )
  } else {
    return false
  }

  true
}

// A dialog closes even if the key leads nowhere, since the next keys aren't meant for it.
fn closes(key: Key, dialog: Dialog) -> Bool {
  match (dialog, key) {
    (:next_round(_), _) | (:presses(_), :arrow(:up | :down)) => false
    (_, :digit(_) | :arrow(_) | :step(_) | :next_round) => true
    (_, :escape | :space | :garbled | :harmless | :other) => false
  }
}

// Takes the key and returns true, if it chooses a board, a round or the time of a start.
fn navigate(edit state: App, key: Key, time: KeyTime, places: Places, now: Moment) -> Bool {
  if state.dialog is some(:next_round(_)) and key is :digit(minutes) {
    state.set_start_back(minutes, time)
    return true
  }

  if state.dialog is some(dialog) and not closes(key, dialog) { return false }
  state.dialog = none
  match key {
    :digit(digit) => type_digit(edit state, digit, time, now)
    :arrow(direction) => if places.next(state.aim.board(), direction) is some(board) {
      state.aim.choose_by_arrow(board, time, now)
      state.notice = none
    }
    :escape => {
      state.aim.choose_none(time, now)
      state.notice = none
    }
    :step(step) => if state.aim.step(step) { state.notice = none }
    :next_round => state.open_next_round()
    :space | :garbled | :harmless | :other => return false
  }

  true
}

fn type_digit(edit state: App, digit: Int, time: KeyTime, now: Moment) {
  boards = state.day.pairings_of(state.aim.round).map(pairing => pairing.board)
  state.aim.type_digit(digit, boards, time, now)
  state.notice = none

  // The beginning of a board's number is only a mistake if no more digits come.
  digits = state.aim.wrong_number() else return
  if not boards.any(board => "{board}".starts_with(digits)) { state.report_wrong_number() }
}

fn end_number(edit state: App) {
  if state.aim.last_digit_at() is none { return }
  state.aim.end_number()
  state.report_wrong_number()
}
