// Where each key goes. It's first checked that the key can be trusted, then an open dialog gets it
// or is closed by it, and then it acts on the wall. So a ruling goes to the same game whether or
// not a board's dialog was left open.
import extra/term_ui as ui
import extra/tui
import ./app { App, Dialog, typing_gap }
import ./key_time { KeyTime }
import ./layout { Direction, Places }
import ./strokes

type Key =
  | digit(Int)
  | arrow(Direction)
  | step(Int)
  | next_round
  | escape
  | space
  | garbled
  // This may quit, suspend or redraw, but never acts on a game.
  | harmless
  | other

fn key_of(event: tui.Event) -> Key {
  match event {
    :key(:char('q'), _) | :key(_, :ctrl) => :harmless
    :key(:char(' '), _) => :space
    :key(key, :plain) => match key {
      :char(typed) if typed.to_digit(10) is some(digit) => :digit(Int(digit))
      :char(typed) if typed == strokes.garbled => :garbled
      :left => :arrow(:left)
      :right => :arrow(:right)
      :up => :arrow(:up)
      :down => :arrow(:down)
      :char('[') => :step(-1)
      :char(']') => :step(1)
      :char('n') => :next_round
      :escape => :escape
      else => :other
    }
    else => :other
  }
}

pub fn handle(edit state: App, places: Places, now: Moment, time_of: fn(tui.Event) -> KeyTime) {
  ui.intercept_keys(event => {
    (key, time) = (key_of(event), time_of(event))
    if key is not :digit(_) { state.end_number() }
    if key is :harmless { return false }
    hold_back(edit state, key, time, now) or navigate(edit state, key, time, places, now)
  })

  if state.typed is some(typed) and ui.after("number {typed.at.latest}", typing_gap) {
    state.report_missing()
  }

  // While a dialog is open, its own keys take the place of these.
  if ui.is_pressed(:char('p')) { state.toggle_pause(now) }
  if ui.is_pressed(:char('r')) { state.open_result() }
  if ui.is_pressed(:char('c')) { state.open_presses(now) }
  if ui.is_pressed(:char('q')) { ui.quit() }
}

// Takes the key and returns true, if the wall can't be sure which round it was meant for.
fn hold_back(edit state: App, key: Key, time: KeyTime, now: Moment) -> Bool {
  if key is :garbled {
    state.lose_keys()
  } else if state.has_lost_keys {
    if key is :space { state.take_keys_again() }
  } else if state.is_ignoring_keys(time, now) {
    state.ignore_key(key is :digit(_), time)
  } else {
    return false
  }

  true
}

// A dialog closes even if the key leads nowhere, since the next keys aren't meant for it.
fn closes(key: Key, dialog: Dialog) -> Bool {
  match (dialog, key) {
    (:next_round(_), _) | (:presses(_), :arrow(:up | :down)) => false
    (_, :digit(_) | :arrow(_) | :step(_) | :next_round) => true
    (_, :escape | :space | :garbled | :harmless | :other) => false
  }
}

// Takes the key and returns true, if it chooses a board, a round or the time of a start.
fn navigate(edit state: App, key: Key, time: KeyTime, places: Places, now: Moment) -> Bool {
  if state.dialog is some(:next_round(_)) and key is :digit(minutes) {
    state.set_start_back(minutes, time)
    return true
  }

  if state.dialog is some(dialog) and not closes(key, dialog) { return false }
  state.dialog = none
  match key {
    :digit(digit) => state.type_digit(digit, time, now)
    :arrow(direction) => if places.next(state.selected, direction) is some(number) {
      state.select_by_arrow(number, time, now)
    }
    :escape => state.select(none, time, now)
    :step(step) => state.step_round(step)
    :next_round => state.open_next_round()
    :space | :garbled | :harmless | :other => return false
  }

  true
}
