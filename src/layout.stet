// Where each board's card goes on a screen of any size.
import ./board { BoardNumber }

// Twenty cards of this size fill a terminal of 80 by 24.
const card_width = 20
const card_height = 4

// On a wide screen, cards grow to this width before there are more than `usual_columns` of them.
const roomy_width = 30
const usual_columns = 5

// A large card has digits that can be read from across the hall.
const large_width = 40
const large_height = 7

pub data Slot { column: Int, row: Int, width: Size, height: Size }

pub fn Slot.is_large(self) -> Bool { @height == large_height }

// Returns `count` slots in reading order. The first rows are large, as far as that leaves room for
// the rest. If even small cards don't all fit, the last go below the screen.
pub fn arrange(count: Size, width: Size, height: Size) -> List<Slot> {
  large_across = width / large_width
  most_large_rows = if large_across == 0 { 0 } else { count.ceil_div(large_across) }
  for large_rows in reverse 0..=min(most_large_rows, height / large_height) {
    for gap in [1, 0] {
      slots = fill_rows(count, width, large_rows, gap)
      if slots.all(slot => slot.row + slot.height <= height) { return slots }
    }
  }

  fill_rows(count, width, 0, 0)
}

fn fill_rows(count: Size, width: Size, large_rows: Int, gap: Int) -> List<Slot> {
  small_across = max(min(width / card_width, max(usual_columns, width / roomy_width)), 1)
  var slots = List<Slot>(), row = 0, rows_placed = 0
  while slots.size < count {
    (across, height) = if rows_placed < large_rows {
      (width / large_width, large_height)
    } else {
      (small_across, card_height)
    }

    for index in 0..min(across, count - slots.size) {
      slots.push(Slot { column: index * (width / across), row, width: width / across, height })
    }

    (row, rows_placed) = (row + height + gap, rows_placed + 1)
  }

  slots
}

pub type Direction = left | right | up | down

// Returns the place that an arrow leads to. Left and right follow the reading order.
pub fn neighbor(slots: [Slot], place: Size, direction: Direction) -> Size {
  require place < slots.size

  here = slots[place]
  next_row = match direction {
    :left => return if place > 0 { place - 1 } else { place }
    :right => return if place + 1 < slots.size { place + 1 } else { place }
    :up => slots.last_where(slot => slot.row < here.row)?.row
    :down => slots.first_where(slot => slot.row > here.row)?.row
  }

  row = next_row else return place
  slots.find_min_by(slot => ((slot.row - row).abs(), (slot.column - here.column).abs()))
    else panic("there's a slot at `place`")
}

// Returns the first row to show, so that this slot is on the screen and no card loses its top.
pub fn first_row(slots: [Slot], shown: Slot, height: Size) -> Int {
  slots.first_where(slot => shown.row + shown.height - slot.row <= height)?.row else shown.row
}

// The boards in the order of their cards, and each card's slot.
pub data Places { order: List<BoardNumber> = [], slots: List<Slot> = [] }

// Returns the board that an arrow leads to. With none to start from, that's the first.
pub fn Places.next(self, from: BoardNumber?, direction: Direction) -> BoardNumber? {
  place = @order.find_where(number => some(number) == from) else return @order.first()
  @order[neighbor(@slots, place, direction)]
}
