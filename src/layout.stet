// Where each board's card goes on a screen of any size.

// Twenty cards of this size fill a terminal of 80 by 24.
const card_width = 20
const card_height = 4

// On a wide screen, cards grow to this width before there are more than `usual_columns` of them.
const roomy_width = 30
const usual_columns = 5

pub data Slot { column: Int, row: Int, width: Size, height: Size }

// Returns `count` slots in reading order. If there isn't room, the last go below the screen.
pub fn arrange(count: Size, width: Size, height: Size) -> List<Slot> {
  across = max(min(width / card_width, max(usual_columns, width / roomy_width)), 1)
  gap = if count.ceil_div(across) * (card_height + 1) <= height { 1 } else { 0 }
  List.filled_by(count, index => Slot {
    column: index % across * (width / across),
    row: index / across * (card_height + gap),
    width: width / across,
    height: card_height,
  })
}

pub type Direction = left | right | up | down

// Returns the place that an arrow leads to. Left and right follow the reading order.
pub fn neighbor(slots: [Slot], place: Size, direction: Direction) -> Size {
  require place < slots.size

  here = slots[place]
  next_row = match direction {
    :left => return if place > 0 { place - 1 } else { place }
    :right => return if place + 1 < slots.size { place + 1 } else { place }
    :up => slots.last_where(slot => slot.row < here.row)?.row
    :down => slots.first_where(slot => slot.row > here.row)?.row
  }

  row = next_row else return place
  slots.find_min_by(slot => ((slot.row - row).abs(), (slot.column - here.column).abs()))
    else panic("there's a slot at `place`")
}

// Returns the first row to show, so that this slot is on the screen and no card loses its top.
pub fn first_row(slots: [Slot], shown: Slot, height: Size) -> Int {
  slots.first_where(slot => shown.row + shown.height - slot.row <= height)?.row else shown.row
}
