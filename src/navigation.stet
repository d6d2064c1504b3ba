// The keys that lead to another board or round. The wall and a board's dialogs all take them from
// here, so that a ruling goes to the same game whether or not a dialog was left open.
import extra/term_ui as ui
import extra/tui
import ./app { App }
import ./board { BoardNumber }
import ./layout { Direction, Slot }

// The boards in the order of their cards, and each card's slot.
pub data Places { order: List<BoardNumber> = [], slots: List<Slot> = [] }

table arrow_key(direction: Direction) -> tui.Key {
  :left  => :left
  :right => :right
  :up    => :up
  :down  => :down
}

// An open dialog keeps all keys from the wall, so it has to call this too. Each key closes it.
pub fn keys(edit state: App, places: Places, arrows: [Direction], now: Moment) {
  for digit in "0123456789".chars {
    if ui.is_pressed(:char(digit)) { state.type_digit(digit, now) }
  }

  Places { order, slots } = places
  selected = order.find_where(number => some(number) == state.selected)
  for direction in arrows {
    if ui.is_pressed(arrow_key(direction)) and not order.is_empty() {
      next = if selected is some(place) { layout.neighbor(slots, place, direction) } else { 0 }
      state.select_by_arrow(order[next], now)
    }
  }

  if ui.is_pressed(:char('n')) { state.open_next_round() }
  if ui.is_pressed(:char('[')) { state.step_round(-1) }
  if ui.is_pressed(:char(']')) { state.step_round(1) }
}
