import ./board { Board }
import ./replay { Press }
import ./sample_wall { Wall, card_of, listed, narrow }
import ./samples { at, board_with, day_of, deliver, log_of, log_text, press, rule }

fn board_logging(lines: [Press]) -> Board {
  Board { ..board_with(1, "0m+30s", []), log: log_of(lines) }
}

type Stamp = Int where 0 <= it <= 5
type FewLines = List<(Stamp, Side)> where 1 <= it.size <= 7

// Clocks and titles

test "cards show main time followed by byoyomi, and who is on move, with trouble first" {
  var finished = board_with(4, "10m", [0])
  rule(edit finished, 30, :record(:win(:gote)))
  boards = [
    board_with(1, "15m+30s", [0, 20]),
    board_with(2, "0m+3x30s", [0, 40]),
    board_with(3, "10m", []),
    finished,
  ]

  var shown = Wall(day_of(boards), 65, (80, 8))
  screen = shown.screen()
  expect screen.contains("00:01:05  1 of 4 finished  1 in time trouble")
  expect screen.lines()[2..6] == [
    "  2 time trouble      1                   3 not started       4 finished",
    " ▲Sato         30s×2 ▲Sato      14:40+30 ▲Sato         10:00 ▲Sato          9:30",
    " △Ito          ▸5s×3 △Ito      ▸14:15+30 △Ito          10:00 △Ito          10:00",
    " move 2 · 0m+3x30s   move 2 · 15m+30s    10m                 gote won",
  ]
}

test "with room to spare, a card has large digits" {
  var shown = Wall(day_of([board_with(1, "1m+3x30s", [0, 20])]), 93)
  expect shown.screen().lines()[2..9] == [
    "  1 time trouble",
    " ▲ Sato             △ Ito",
    " ▄▄▄   ▄ ▄ ▄▄▄      ▄▄  ▄▄▄",
    " █ █ ▀ █▄█ █ █       █    █",
    " █▄█ ▀   █ █▄█      ▄█▄   █ s",
    "  main +30×3        ▸byoyomi ×3",
    " move 2 · 1m+3x30s",
  ]
}

test "a board whose flag is down shows whether it's paused" {
  var shown = Wall(day_of([board_with(1, "1m", [0])]), 70, narrow)
  expect shown.type_keys("1p").contains("▌ 1 FLAG, PAUSED")
  expect shown.type_keys("p").contains("▌ 1 FLAG DOWN")
}

test "a recorded loss that a late log contradicts is brought forward as disputed" {
  var shown = Wall(day_of([board_with(1, "0m+99s", [0]), board_with(2, "0m+30s", [0])]), 40, narrow)
  expect shown.type_keys("2rt").contains("▌ 2 finished")
  deliver(edit shown.state.day, 2, log_text([0, 29]))
  screen = shown.screen()
  expect screen.lines()[2] == "▌ 2 DISPUTED" and screen.contains("had time left")
}

// Warnings

test "a recorded loss that the players played through is set aside, and the card says so" {
  var shown = Wall(day_of([board_with(1, "0m+30s", [0])]), 40, narrow)
  _ = shown.type_keys("1rt")
  deliver(edit shown.state.day, 1, log_text([0, 29, 45]))
  shown.wait(10s)
  screen = shown.screen()
  expect screen.contains("▸25s") and screen.contains("! loss set aside")

  deliver(edit shown.state.day, 1, log_text([0, 29, 45, 90]))
  shown.wait(1m)
  late = shown.screen()
  expect late.contains("1 LATE PRESS") and late.contains("▌sente lost on time")
  expect shown.type_keys("rt").contains("▌ 1 finished")
}

test "a lasting warning hides neither a later one nor the result" {
  // The board has restarted, with its clock ten minutes fast.
  var shown = Wall(day_of([board_with(1, "10m", [0, 620])]), 20, narrow)
  shown.state.day.feeds[1].lost = [press(0, :gote)]
  screens = shown.watch()
  expect screens.contains("! log lost presses") and screens.contains("! press in future")
  _ = shown.type_keys("1rs")
  expect shown.watch().contains("▌sente won")
}

test "a clock that's set back is warned of, though the stamps still decide" {
  var board = board_logging([press(0, :gote), press(40, :sente), press(20, :sente)])
  rule(edit board, 45, :pause)
  expect card_of(board, 50) == ["1 PAUSED move 2", "▲Sato 30s", "△Ito ▸5s", "! clock went back"]
  expect listed(board, 50, "00:00:20.000").contains("clock went back")
  expect not listed(board, 50, "00:00:40.000").contains("clock went back")
}

test "a line that's sent again isn't a clock that went back" {
  board = board_logging([press(0, :gote), press(20, :sente), press(0, :gote)])
  expect card_of(board, 30)[3] == "move 2 · 0m+30s"
}

test "just the presses that are out of order are warned of and marked" (drawn: FewLines) {
  lines = drawn.map(((second, side)) => press(second, side))
  var went_back = List<Press>()
  for index, line in lines {
    earlier = lines[..index]
    if not earlier.has(line) and earlier.any(each => each.at > line.at) { went_back.push(line) }
  }

  board = board_logging(lines)
  expect (card_of(board, 9)[3] == "! clock went back") == not went_back.is_empty()
  for line in lines {
    stamp = "00:00:0{(line.at - at(0)).seconds()}.000  {line.side.mark}"
    expect listed(board, 9, stamp).contains("clock went back") == went_back.has(line)
  }
}
