import ./game { Fate, Status }
import ./samples { at, board_with, log_text, press, rule }

fn Board.status_at(self, seconds: Int) -> Status { @as_of(at(seconds)).game.status() }

type Second = Int where 0 <= it <= 40

// Presses, however late they're read

test "a press that was in time lifts the flag when it's read" {
  var board = board_with(1, "0m+30s", [0])
  expect board.status_at(45) is :flag_down
  board.log = press_log.parse(log_text([0, 29]))
  expect board.status_at(45) is :running
  expect board.as_of(at(45)).game.face(:gote) == :byoyomi(14s, 1)
}

test "a late press loses, even if play went on and it's read after another result" {
  var board = board_with(1, "0m+30s", [0])
  rule(edit board, 60, :record(:win(:sente)))
  board.log = press_log.parse(log_text([0, 31, 35, 40]))
  expect board.status_at(9999) == :over(:time_loss(:sente))
  expect rule(edit board, 9999, :record(:draw)) fails :lost_on_time
  expect rule(edit board, 9999, :record(:time_loss(:gote))) fails :has_time_left
  rule(edit board, 9999, :record(:time_loss(:sente)))
}

test "a press counts if it was made by the instant of a ruling, whenever it's read" {
  var board = board_with(1, "10m", [0])
  (action, last) = each((Action.pause, Fate.moved), (Action.record(:draw), Fate.while_stopped))
  rule(edit board, 20, action)
  board.log = press_log.parse(log_text([0, 20, 21]))
  expect board.as_of(at(99)).presses.map(judged => judged.fate) == [:started, :moved, last]
}

test "a press that's dated far in the future changes nothing yet" {
  expect board_with(1, "10m", [0, 99_999_999_999]).status_at(60) is :running
}

test "the order in which presses reach the log doesn't matter" (made: List<(Second, Side)>) {
  var lines = Map.of_pairs(made).map((second, side) => press_log.line_for(press(second, side)))
  var board = board_with(1, "5s+2x3s", [])
  rule(edit board, 10, :pause)
  rule(edit board, 15, :resume)
  board.log = press_log.parse(lines.join(""))
  shuffled = board.as_of(at(40))

  lines.sort()
  board.log = press_log.parse(lines.join(""))
  expect shuffled == board.as_of(at(40))
}

// Rulings of every kind

test "rulings that make no sense are refused" {
  var board = board_with(1, "10m", [0, 5])
  expect rule(edit board, 9, :resume) fails :not_paused
  expect rule(edit board, 9, :reopen) fails :no_result
  expect rule(edit board, 9, :record(:time_loss(:gote))) fails :has_time_left
  expect rule(edit board, 9, :cancel(press(0, :gote))) fails :is_first_press
  expect rule(edit board, 9, :cancel(press(5, :gote))) fails :no_such_press
  expect rule(edit board, 9, :restore(press(5, :sente))) fails :not_canceled
  rule(edit board, 9, :cancel(press(5, :sente)))
  expect rule(edit board, 9, :cancel(press(5, :sente))) fails :already_canceled
  rule(edit board, 9, :pause)
  expect rule(edit board, 9, :pause) fails :already_paused
  expect rule(edit board, 8, :resume) fails :clock_behind
  rule(edit board, 9, :record(:draw))
  expect rule(edit board, 9, each(:pause, :resume)) fails :has_result
}

test "only striking out changes the time played" (times: List<Second>, steps: List<(Action, u8)>) {
  var board = board_with(1, "5s+2x3s", times.map(time => Int(time)).sorted())
  for index, (drawn, choice) in steps {
    // A generated press is never in the log, so this picks one that is.
    chosen = board.log.presses.get(Int(choice) % 8) else press(0, :gote)
    action: Action = match drawn {
      :cancel(_) => :cancel(chosen)
      :restore(_) => :restore(chosen)
      :strike_out(_) => :strike_out(chosen)
      :bring_back(_) => :bring_back(chosen)
      else => drawn
    }

    now = index * 5
    before = board.as_of(at(now)).game.total_used()
    rule(edit board, now, action) catch Refusal(_) {}
    if action is not :strike_out(_) | :bring_back(_) {
      expect board.as_of(at(now)).game.total_used() == before
    }
  }
}

test "a press on a board that's paused or recorded before its game doesn't start the clocks" {
  // Someone knocks the clock at 5. The game really starts at 100.
  var board = board_with(1, "0m+30s", [5])
  actions: List<Action> = each([:pause], [:record(:win(:gote)), :reopen])
  for turn, action in actions { rule(edit board, 8 * turn, action) }
  rule(edit board, 10, :resume)
  expect board.status_at(99) is :waiting

  board.log = press_log.parse(log_text([5]) + log_text([100, 105]))
  replayed = board.as_of(at(110))
  expect replayed.presses.map(judged => judged.fate) == [:while_stopped, :started, :moved]
  expect (replayed.game.used(:sente), replayed.game.used(:gote)) == (5s, 5s)
  expect board.refusal(:cancel(press(100, :gote)), at(110)) == :is_first_press
}

// Canceling

test "canceling the press that set a clock running takes back the loss, and restoring undoes that" {
  // Sente knocks the clock at 5, and gote doesn't notice until 70.
  var board = board_with(1, "1m", [0, 5, 70])
  expect board.status_at(70) == :over(:time_loss(:gote))
  preview = board.preview(:cancel(press(5, :sente)), at(70))
  rule(edit board, 70, :cancel(press(5, :sente)))
  expect board.as_of(at(70)).game == preview
  expect (preview.used(:sente), preview.used(:gote)) == (70s, 0s) and preview.late_press is none

  rule(edit board, 71, :restore(press(5, :sente)))
  expect board.status_at(71) == :over(:time_loss(:gote))
}

test "canceling a press doesn't restart the clocks of a loss that was right when recorded" {
  var board = board_with(1, "1m", [0, 5, 80, 85])
  rule(edit board, 70, :record(:time_loss(:gote)))
  rule(edit board, 200, :cancel(press(5, :sente)))
  expect board.status_at(200) is :disputed and board.as_of(at(200)).game.total_used() == 70s
}

// Mistaken losses on time

test "a press that was in time disputes a loss that was recorded before it was read" {
  var board = board_with(1, "0m+30s", [0])
  rule(edit board, 40, :record(:time_loss(:sente)))
  expect board.status_at(50) == :over(:time_loss(:sente))

  board.log = press_log.parse(log_text([0, 29]))
  expect board.status_at(50) is :disputed
  rule(edit board, 500, :reopen)
  expect board.status_at(550) is :paused
  rule(edit board, 600, :resume)
  expect board.as_of(at(600)).game.face(:gote) == :byoyomi(19s, 1)
}

test "a late press loses, even after a loss was recorded against a press in time" {
  var board = board_with(1, "0m+30s", [0])
  for second in 40..each(41, 43) { rule(edit board, second, :record(:time_loss(:sente))) }
  board.log = press_log.parse(log_text([0, 29, 45, 90]))
  expect board.status_at(44) is :disputed and board.status_at(50) is :running
  expect board.status_at(99) == :over(:time_loss(:sente))
  expect board.as_of(at(99)).presses.map(judged => judged.fate) == [:started, :moved, :moved, :late]
}

test "a mistaken loss on time gives the opponent no extra time" {
  var board = board_with(1, "0m+30s", [0])
  rule(edit board, 40, :record(:time_loss(:sente)))
  reply = each(59, 60)
  board.log = press_log.parse(log_text([0, 29, reply]))
  expect board.status_at(60) == if reply == 59 { :running } else { :over(:time_loss(:gote)) }
}

test "a dispute stays open if the board was paused, whoever presses" {
  var board = board_with(1, "0m+30s", [0])
  rule(edit board, 40, :pause)
  rule(edit board, 40, :record(:time_loss(:sente)))
  board.log = press_log.parse(log_text([0, 29]) + press_log.line_for(press(45, each(Side.all))))
  expect board.status_at(999) is :disputed and board.as_of(at(999)).game.total_used() == 40s
}

test "a move after a mistaken loss counts, even if it looked out of turn until a cancel" {
  // Sente knocks the clock at 36, and really moves at 42.
  var board = board_with(1, "0m+30s", [0])
  rule(edit board, 40, :record(:time_loss(:sente)))
  board.log = press_log.parse(log_text([0, 29, 35, 36]) + log_text([35, 42, 45, 70]))
  rule(edit board, 70, :cancel(press(36, :sente)))
  expect board.status_at(70) is :running and board.as_of(at(70)).game.moves == 5
}

test "a move during a pause counts, even if a late log led to a loss being recorded in it" {
  var board = board_with(1, "0m+30s", [0])
  rule(edit board, 40, :pause)
  for second in 41..each(42, 44) { rule(edit board, second, :record(:time_loss(:sente))) }
  board.log = press_log.parse(log_text([0, 29, 45, 85, 95]))
  expect board.status_at(50) is :disputed
  rule(edit board, 50, :reopen)
  rule(edit board, 60, :resume)
  expect board.status_at(100) is :running and board.as_of(at(100)).game.moves == 4
}

// Reopening

test "a press under a result does nothing until the game is reopened, and then is a move" {
  var board = board_with(1, "0m+30s", [])
  board.log = press_log.parse(log_text([0, 15]) + press_log.line_for(press(25, :sente)))
  if each(false, true) { rule(edit board, 10, :pause) }
  rule(edit board, 10, :record(:draw))
  rule(edit board, 20, :reopen)
  expect board.as_of(at(19)).presses.map(judged => judged.fate) == [:started, :while_stopped]
  expect board.as_of(at(30)).presses.map(judged => judged.fate) == [:started, :moved, :out_of_turn]
}

test "reopening counts the moves under a result, though a mistaken loss came before or after it" {
  var board = board_with(1, "0m+30s", [0])
  (loss, draw) = (Action.record(:time_loss(:sente)), Action.record(:draw))
  for turn, action in each([loss, draw], [draw, loss]) { rule(edit board, 40 + turn, action) }
  board.log = press_log.parse(log_text([0, 29, 45]))
  expect board.as_of(at(50)).game.moves == 1
  rule(edit board, 50, :reopen)
  expect board.as_of(at(50)).game.moves == 2 and board.as_of(at(50)).game.total_used() == 40s
}

// Striking out

test "only a press that set the clocks going can be struck out, and it can't be corrected then" {
  var board = board_with(1, "10m", [0, 5])
  (start, move) = (press(0, :gote), press(5, :sente))
  expect rule(edit board, 9, :strike_out(each(move, press(0, :sente)))) fails :not_a_starter
  expect rule(edit board, 9, :bring_back(start)) fails :not_struck_out
  rule(edit board, 9, :strike_out(start))
  again: Action = each(:strike_out(start), :cancel(start), :restore(start))
  expect rule(edit board, 9, again) fails :is_struck_out
  expect rule(edit board, 9, :cancel(move)) fails :is_first_press
}

test "a loss that was recorded after a false start is judged again once that's struck out" {
  var board = board_with(1, "15m+30s", [])
  board.log = press_log.parse(log_text([0]) + log_text([960, 965]))
  rule(edit board, 975, :record(:time_loss(:sente)))
  rule(edit board, 980, :strike_out(press(0, :gote)))
  expect board.status_at(999) is :disputed and board.as_of(at(999)).game.total_used() == 15s
  rule(edit board, 999, :bring_back(press(0, :gote)))
  expect board.status_at(999) == :over(:time_loss(:sente))
}
