import ./board { Ruling }
import ./day { Day }
import ./estimate { PastGame }
import ./sample_wall { Wall, escape, squeezed, start_round, twenty_boards }
import ./samples {
  at, board_with, control_of, day_of, deliver, first_round, log_text, start_at, two_rounds,
}

// Returns each line that takes a turn at the foot of the wall.
fn Wall.reminders(edit self) -> List<Text> {
  lines = @watch().lines().map(line => Text(line))
  Set.of(lines.filter(line => line.contains(": 1 to rule on"))).keys().sorted()
}

// Screens of every size

test "twenty boards fit on 80 by 24" {
  var shown = Wall(day_of(twenty_boards()), 0)
  expect shown.screen().count("move 1") == 20
}

test "a screen of any size can be drawn" (columns: u8, rows: u8) {
  var shown = Wall(day_of(twenty_boards()), 0, (Int(columns), Int(rows)))
  _ = shown.screen()
}

test "a small screen scrolls to the chosen board" {
  var shown = Wall(day_of(twenty_boards()), 0, (40, 12))
  expect shown.screen().contains("16 out of sight")
  expect shown.type_keys("20").contains("▌ 20")
  expect shown.type_keys(escape).lines().any(line => line.starts_with("  1 "))
}

// The estimate

test "the second line says when the round will end, and how far to trust that" {
  var shown = Wall(day_of([board_with(1, "2h", [0]), board_with(2, "2h", [300])]), 300)
  expect shown.screen().contains("No estimate: no past games like board 1 and 1 more")

  shown.past =
    List.filled_by(20, index => PastGame { control: control_of("2h"), length: 2m * index })
  expect shown.screen().contains("Round ends about 00:31, in 26 min (9 in 10 by 00:41)")
  shown.wait(25m)
  expect shown.screen().contains("Round ends about 00:38, in 8 min (a rough guess")
  shown.wait(10m)
  expect shown.screen().contains("about 00:41 or later: no past games like board 1")
  expect shown.type_keys("1rd2rd").contains("The round is over.")
}

test "an earlier round's game counts as a past game for as long as it has a row" {
  var shown = Wall(two_rounds(), 150)
  shown.state.day.pairings[2].retain(pairing => pairing.board == 3)
  expect shown.screen().contains("Round ends about 00:03, in 1 min (a rough guess")

  // Only the game of 45 seconds is left.
  deliver(edit shown.state.day, 2, log_text([0, 29]))
  expect shown.screen().contains("Round ends about 00:04, in 1 min")
}

test "a finished game of the current round isn't a past game" {
  var shown = Wall(day_of([board_with(1, "10m", [0]), board_with(2, "10m", [])]), 60)
  expect shown.type_keys("1rd").contains("No estimate: no past games like board 2")
}

// Earlier rounds

test "[ and ] step through the rounds, and the top lines stay about the current one" {
  var shown = Wall(two_rounds(), 680)
  deliver(edit shown.state.day, 3, log_text([120]))
  expect shown.screen().lines()[23].ends_with("n next round  [ ] rounds  q quit")
  screen = shown.type_keys("1[[")
  expect screen.lines()[..2] == [
    " Round 1 is over   00:11:20  now round 2:  1 in time trouble  1 to rule on",
    " (round 2) Round ends about 00:12 or later: no past games like board 1",
  ]

  expect screen.contains("2 finished") and shown.state.aim.board() is none
  expect shown.type_keys("]]").starts_with(" Round 2  00:11:20")
}

test "news of a ruling doesn't follow the wall into the next round" {
  var shown = Wall(first_round(), 100)
  expect shown.type_keys("1rg").contains("Board 1: recorded")
  start_round(edit shown.state.day, start_at(100))
  expect not shown.screen().contains("recorded")
}

test "pausing is only offered in the current round, and trying it in another says why not" {
  var shown = Wall(two_rounds(), 150)
  keys = each("1", "1r", "1c")
  expect shown.type_keys(keys).count("p pause") == if keys == "1" { 1 } else { 2 }
  _ = shown.type_keys(escape)
  screen = shown.type_keys("[{keys}")
  expect screen.starts_with(" Round 1 is over") and not screen.contains("p pause")
  expect shown.type_keys("p").contains("Round 1, board 1: its round is over")
}

test "a late log disputes an earlier round's game, and the wall says so until it's ruled on" {
  var shown = Wall(two_rounds(), 150)
  deliver(edit shown.state.day, 2, log_text([0, 29]))
  expect shown.type_keys("p").contains("round 1: 1 to rule on")
  expect not shown.results().contains("2,Abe,Ono")
  expect shown.type_keys("[").contains("round 1: 1 to rule on")
  expect shown.cards().contains("2 DISPUTED ▲Abe 30s △Ono ▸19s")
  expect shown.type_keys(each("2p", "2ro")).contains("Round 1, board 2: its round is over")
  expect not shown.type_keys("rg").contains("round 1: 1 to rule on")
  expect shown.results().contains("2,Abe,Ono,0m+30s,gote won,40,1\n")
}

test "an earlier round's game that would be in play again has no result until it's given one" {
  var shown = Wall(two_rounds(), each(150, 1000))
  deliver(edit shown.state.day, 2, log_text([0, 29, 50, 70, 90]))
  expect shown.type_keys("[").contains("round 1: 1 to rule on")
  expect shown.cards().contains("2 NO RESULT ▲Abe ▸20s △Ono 30s")
  expect squeezed(shown.type_keys("2c")).contains("△ Ono 30s used 0:41 0s used 0:51")
  _ = shown.type_keys("\r{escape}")
  expect shown.cards().contains("2 NO RESULT ▲Abe 30s △Ono ▸0s")
  expect not shown.type_keys("2rd").contains("round 1: 1 to rule on")
  expect shown.results().contains("2,Abe,Ono,0m+30s,draw,100,1\n")
}

test "an earlier round's flag can be ruled on, and its presses struck out and brought back" {
  var shown = Wall(two_rounds(), 150)
  deliver(edit shown.state.day, 2, log_text([0, 29, 50]))
  screen = shown.type_keys("[")
  expect screen.contains("2 FLAG DOWN") and screen.contains("! loss set aside")
  expect shown.type_keys("2cx").contains("2 DISPUTED")
  expect shown.type_keys("cx").contains("2 FLAG DOWN")
  expect shown.type_keys("rt").contains("2 finished")
  expect shown.results().contains("2,Abe,Ono,0m+30s,sente lost on time,80,1\n")
}

test "a late press decides an earlier round's game, and leaves the current one as it was" {
  var shown = Wall(two_rounds(), 150)
  shown.state.day.rulings[1] = Ruling { at: at(70), board: 1, action: :record(:win(:gote)) }
  deliver(edit shown.state.day, 1, log_text([0, 20, 120, 130, 55]))
  expect shown.cards().contains("▲Ito 9:50 △Abe ▸9:40 ! clock went back")
  expect shown.results().contains("1,Sato,Ito,0m+30s,gote lost on time,50,1\n")
  expect shown.type_keys("[").contains("1 LATE PRESS")

  // These still take turns, though the card's clocks have stopped.
  screens = shown.watch()
  expect screens.contains("! clock went back") and screens.contains("gote lost on time")
}

test "a board that was left paused needs a ruling only if its game turns out to have started" {
  var shown = Wall(two_rounds(), 150)
  shown.state.day.rulings[0].action = :pause
  (log, title) = each(
    ("", "not started"),
    (log_text([20]), "NO RESULT"),
    (log_text([0]), "FLAG DOWN"),
    (log_text([0, 35]), "LATE PRESS"),
  )
  deliver(edit shown.state.day, 2, log)
  screen = shown.type_keys("[")
  expect screen.contains("2 {title}")
  expect screen.contains("round 1: 1 to rule on") != log.is_empty()
}

test "reminders of more than three earlier rounds take turns" {
  var today = Day { starts: [at(100), at(200), at(300), at(400)] }
  for round in 1..=5 {
    today.pairings[round] = [board_with(2, "0m+30s", []).pairing]
  }

  deliver(edit today, 2, [10, 110, 210, 310].map(second => log_text([second])).join(""))
  var shown = Wall(today, 500)
  first = " round 1: 1 to rule on, round 2: 1 to rule on, round 3: 1 to rule on"
  expect shown.reminders() == [first, " round 4: 1 to rule on"]
  _ = shown.type_keys("[2rt")
  expect shown.reminders() == [first]
}
