import ./board { Board, Ruling }
import ./day { Day }
import ./estimate { PastGame }
import ./game { Side }
import ./replay { Press }
import ./sample_wall {
  Wall, card_of, escape, left, listed, narrow, squeezed, start_round, twenty_boards,
}
import ./samples {
  at, board_with, control_of, day_of, deliver, first_round, log_of, log_text, press, rule, start_at,
  two_rounds,
}

test "cards show main time followed by byoyomi, and who is on move, with trouble first" {
  var finished = board_with(4, "10m", [0])
  rule(edit finished, 30, :record(:win(:gote)))
  boards = [
    board_with(1, "15m+30s", [0, 20]),
    board_with(2, "0m+3x30s", [0, 40]),
    board_with(3, "10m", []),
    finished,
  ]

  var shown = Wall(day_of(boards), 65, (80, 8))
  screen = shown.screen()
  expect screen.contains("00:01:05  1 of 4 finished  1 in time trouble")
  expect screen.lines()[2..6] == [
    "  2 time trouble      1                   3 not started       4 finished",
    " ▲Sato         30s×2 ▲Sato      14:40+30 ▲Sato         10:00 ▲Sato          9:30",
    " △Ito          ▸5s×3 △Ito      ▸14:15+30 △Ito          10:00 △Ito          10:00",
    " move 2 · 0m+3x30s   move 2 · 15m+30s    10m                 gote won",
  ]
}

test "twenty boards fit on 80 by 24" {
  var shown = Wall(day_of(twenty_boards()), 0)
  expect shown.screen().count("move 1") == 20
}

test "a screen of any size can be drawn" (columns: u8, rows: u8) {
  var shown = Wall(day_of(twenty_boards()), 0, (Int(columns), Int(rows)))
  _ = shown.screen()
}

test "a small screen scrolls to the chosen board" {
  var shown = Wall(day_of(twenty_boards()), 0, (40, 12))
  expect shown.screen().contains("16 out of sight")
  expect shown.type_keys("20").contains("▌ 20")
  expect shown.type_keys(escape).lines().any(line => line.starts_with("  1 "))
}

test "the second line says when the round will end, and how far to trust that" {
  var shown = Wall(day_of([board_with(1, "2h", [0]), board_with(2, "2h", [300])]), 300)
  expect shown.screen().contains("No estimate: no past games like board 1 and 1 more")

  shown.past =
    List.filled_by(20, index => PastGame { control: control_of("2h"), length: 2m * index })
  expect shown.screen().contains("Round ends about 00:31, in 26 min (9 in 10 by 00:41)")
  shown.wait(25m)
  expect shown.screen().contains("Round ends about 00:38, in 8 min (a rough guess")
  shown.wait(10m)
  expect shown.screen().contains("about 00:41 or later: no past games like board 1")
  expect shown.type_keys("1rd2rd").contains("The round is over.")
}

test "with room to spare, a card has large digits" {
  var shown = Wall(day_of([board_with(1, "1m+3x30s", [0, 20])]), 93)
  expect shown.screen().lines()[2..9] == [
    "  1 time trouble",
    " ▲ Sato             △ Ito",
    " ▄▄▄   ▄ ▄ ▄▄▄      ▄▄  ▄▄▄",
    " █ █ ▀ █▄█ █ █       █    █",
    " █▄█ ▀   █ █▄█      ▄█▄   █ s",
    "  main +30×3        ▸byoyomi ×3",
    " move 2 · 1m+3x30s",
  ]
}

test "a recorded loss that a late log contradicts is brought forward as disputed" {
  var shown = Wall(day_of([board_with(1, "0m+99s", [0]), board_with(2, "0m+30s", [0])]), 40, narrow)
  expect shown.type_keys("2rt").contains("▌ 2 finished")
  deliver(edit shown.state.day, 2, log_text([0, 29]))
  screen = shown.screen()
  expect screen.lines()[2] == "▌ 2 DISPUTED" and screen.contains("had time left")
}

test "a recorded loss that the players played through is set aside, and the card says so" {
  var shown = Wall(day_of([board_with(1, "0m+30s", [0])]), 40, narrow)
  _ = shown.type_keys("1rt")
  deliver(edit shown.state.day, 1, log_text([0, 29, 45]))
  shown.wait(10s)
  screen = shown.screen()
  expect screen.contains("▸25s") and screen.contains("! loss set aside")

  deliver(edit shown.state.day, 1, log_text([0, 29, 45, 90]))
  shown.wait(1m)
  late = shown.screen()
  expect late.contains("1 LATE PRESS") and late.contains("▌sente lost on time")
  expect shown.type_keys("rt").contains("▌ 1 finished")
}

test "a lasting warning hides neither a later one nor the result" {
  // The board has restarted, with its clock ten minutes fast.
  var shown = Wall(day_of([board_with(1, "10m", [0, 620])]), 20, narrow)
  shown.state.day.feeds[1].lost = [press(0, :gote)]
  screens = shown.watch()
  expect screens.contains("! log lost presses") and screens.contains("! press in future")
  _ = shown.type_keys("1rs")
  expect shown.watch().contains("▌sente won")
}

test "a board whose flag is down shows whether it's paused" {
  var shown = Wall(day_of([board_with(1, "1m", [0])]), 70, narrow)
  expect shown.type_keys("1p").contains("▌ 1 FLAG, PAUSED")
  expect shown.type_keys("p").contains("▌ 1 FLAG DOWN")
}

fn board_logging(lines: [Press]) -> Board {
  Board { ..board_with(1, "0m+30s", []), log: log_of(lines) }
}

test "a clock that's set back is warned of, though the stamps still decide" {
  var board = board_logging([press(0, :gote), press(40, :sente), press(20, :sente)])
  rule(edit board, 45, :pause)
  expect card_of(board, 50) == ["1 PAUSED move 2", "▲Sato 30s", "△Ito ▸5s", "! clock went back"]
  expect listed(board, 50, "00:00:20.000").contains("clock went back")
  expect not listed(board, 50, "00:00:40.000").contains("clock went back")
}

test "a line that's sent again isn't a clock that went back" {
  board = board_logging([press(0, :gote), press(20, :sente), press(0, :gote)])
  expect card_of(board, 30)[3] == "move 2 · 0m+30s"
}

type Stamp = Int where 0 <= it <= 5
type FewLines = List<(Stamp, Side)> where 1 <= it.size <= 7

test "just the presses that are out of order are warned of and marked" (drawn: FewLines) {
  lines = drawn.map(((second, side)) => press(second, side))
  var went_back = List<Press>()
  for index, line in lines {
    earlier = lines[..index]
    if not earlier.has(line) and earlier.any(each => each.at > line.at) { went_back.push(line) }
  }

  board = board_logging(lines)
  expect (card_of(board, 9)[3] == "! clock went back") == not went_back.is_empty()
  for line in lines {
    stamp = "00:00:0{(line.at - at(0)).seconds()}.000  {line.side.mark}"
    expect listed(board, 9, stamp).contains("clock went back") == went_back.has(line)
  }
}

test "[ and ] step through the rounds, and the top lines stay about the current one" {
  var shown = Wall(two_rounds(), 680)
  deliver(edit shown.state.day, 3, log_text([120]))
  expect shown.screen().lines()[23].ends_with("n next round  [ ] rounds  q quit")
  screen = shown.type_keys("1[[")
  expect screen.lines()[..2] == [
    " Round 1 is over   00:11:20  now round 2:  1 in time trouble  1 to rule on",
    " (round 2) Round ends about 00:12 or later: no past games like board 1",
  ]

  expect screen.contains("2 finished") and shown.state.aim.board() is none
  expect shown.type_keys("]]").starts_with(" Round 2  00:11:20")
}

test "a late log disputes an earlier round's game, and the wall says so until it's ruled on" {
  var shown = Wall(two_rounds(), 150)
  deliver(edit shown.state.day, 2, log_text([0, 29]))
  expect shown.type_keys("p").contains("round 1: 1 to rule on")
  expect not shown.results().contains("2,Abe,Ono")
  expect shown.type_keys("[").contains("round 1: 1 to rule on")
  expect shown.cards().contains("2 DISPUTED ▲Abe 30s △Ono ▸19s")
  expect shown.type_keys(each("2p", "2ro")).contains("Round 1, board 2: its round is over")
  expect not shown.type_keys("rg").contains("round 1: 1 to rule on")
  expect shown.results().contains("2,Abe,Ono,0m+30s,gote won,40,1\n")
}

test "pausing is only offered in the current round, and trying it in another says why not" {
  var shown = Wall(two_rounds(), 150)
  keys = each("1", "1r", "1c")
  expect shown.type_keys(keys).count("p pause") == if keys == "1" { 1 } else { 2 }
  _ = shown.type_keys(escape)
  screen = shown.type_keys("[{keys}")
  expect screen.starts_with(" Round 1 is over") and not screen.contains("p pause")
  expect shown.type_keys("p").contains("Round 1, board 1: its round is over")
}

test "an earlier round's game that would be in play again has no result until it's given one" {
  var shown = Wall(two_rounds(), each(150, 1000))
  deliver(edit shown.state.day, 2, log_text([0, 29, 50, 70, 90]))
  expect shown.type_keys("[").contains("round 1: 1 to rule on")
  expect shown.cards().contains("2 NO RESULT ▲Abe ▸20s △Ono 30s")
  expect squeezed(shown.type_keys("2c")).contains("△ Ono 30s used 0:41 0s used 0:51")
  _ = shown.type_keys("\r{escape}")
  expect shown.cards().contains("2 NO RESULT ▲Abe 30s △Ono ▸0s")
  expect not shown.type_keys("2rd").contains("round 1: 1 to rule on")
  expect shown.results().contains("2,Abe,Ono,0m+30s,draw,100,1\n")
}

test "an earlier round's flag can be ruled on, and its presses struck out and brought back" {
  var shown = Wall(two_rounds(), 150)
  deliver(edit shown.state.day, 2, log_text([0, 29, 50]))
  screen = shown.type_keys("[")
  expect screen.contains("2 FLAG DOWN") and screen.contains("! loss set aside")
  expect shown.type_keys("2cx").contains("2 DISPUTED")
  expect shown.type_keys("cx").contains("2 FLAG DOWN")
  expect shown.type_keys("rt").contains("2 finished")
  expect shown.results().contains("2,Abe,Ono,0m+30s,sente lost on time,80,1\n")
}

test "a late press decides an earlier round's game, and leaves the current one as it was" {
  var shown = Wall(two_rounds(), 150)
  shown.state.day.rulings[1] = Ruling { at: at(70), board: 1, action: :record(:win(:gote)) }
  deliver(edit shown.state.day, 1, log_text([0, 20, 120, 130, 55]))
  expect shown.cards().contains("▲Ito 9:50 △Abe ▸9:40 ! clock went back")
  expect shown.results().contains("1,Sato,Ito,0m+30s,gote lost on time,50,1\n")
  expect shown.type_keys("[").contains("1 LATE PRESS")

  // These still take turns, though the card's clocks have stopped.
  screens = shown.watch()
  expect screens.contains("! clock went back") and screens.contains("gote lost on time")
}

test "a board that was left paused needs a ruling only if its game turns out to have started" {
  var shown = Wall(two_rounds(), 150)
  shown.state.day.rulings[0].action = :pause
  (log, title) = each(
    ("", "not started"),
    (log_text([20]), "NO RESULT"),
    (log_text([0]), "FLAG DOWN"),
    (log_text([0, 35]), "LATE PRESS"),
  )
  deliver(edit shown.state.day, 2, log)
  screen = shown.type_keys("[")
  expect screen.contains("2 {title}")
  expect screen.contains("round 1: 1 to rule on") != log.is_empty()
}

test "an earlier round's game counts as a past game for as long as it has a row" {
  var shown = Wall(two_rounds(), 150)
  shown.state.day.pairings[2].retain(pairing => pairing.board == 3)
  expect shown.screen().contains("Round ends about 00:03, in 1 min (a rough guess")

  // Only the game of 45 seconds is left.
  deliver(edit shown.state.day, 2, log_text([0, 29]))
  expect shown.screen().contains("Round ends about 00:04, in 1 min")
}

test "a finished game of the current round isn't a past game" {
  var shown = Wall(day_of([board_with(1, "10m", [0]), board_with(2, "10m", [])]), 60)
  expect shown.type_keys("1rd").contains("No estimate: no past games like board 2")
}

test "news of a ruling doesn't follow the wall into the next round" {
  var shown = Wall(first_round(), 100)
  expect shown.type_keys("1rg").contains("Board 1: recorded")
  start_round(edit shown.state.day, start_at(100))
  expect not shown.screen().contains("recorded")
}

// Returns each line that takes a turn at the foot of the wall.
fn Wall.reminders(edit self) -> List<Text> {
  lines = @watch().lines().map(line => Text(line))
  Set.of(lines.filter(line => line.contains(": 1 to rule on"))).keys().sorted()
}

test "reminders of more than three earlier rounds take turns" {
  var today = Day { starts: [at(100), at(200), at(300), at(400)] }
  for round in 1..=5 {
    today.pairings[round] = [board_with(2, "0m+30s", []).pairing]
  }

  deliver(edit today, 2, [10, 110, 210, 310].map(second => log_text([second])).join(""))
  var shown = Wall(today, 500)
  first = " round 1: 1 to rule on, round 2: 1 to rule on, round 3: 1 to rule on"
  expect shown.reminders() == [first, " round 4: 1 to rule on"]
  _ = shown.type_keys("[2rt")
  expect shown.reminders() == [first]
}
