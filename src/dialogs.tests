import ./app { Notice }
import ./sample_wall {
  Wall, down, escape, false_start, knocked_dispute, listed, narrow, squeezed, twenty_boards, up,
}
import ./samples {
  at, board_with, called_round, day_of, deliver, first_round, log_text, pairings_in, round_2, rule,
}

// Board 2's game began at 1000, long after board 1's had ended. Round 2 has these boards.
fn wall_with_late_game(next: [Int]) -> Wall {
  var finished = board_with(1, "10m", [])
  rule(edit finished, 45, :record(:win(:sente)))
  pairings = next.map(number => board_with(number, "10m", []).pairing)
  Wall(day_of([finished, board_with(2, "10m", [1000, 1020, 1040])], next: pairings), 1050)
}

// The result dialog

test "r records a result, which stops the clocks and can be corrected or taken back" {
  var shown = Wall(day_of([board_with(1, "10m", [0])]), 60, narrow)
  expect not shown.type_keys("1r{escape}s").contains("sente won")
  expect shown.type_keys("rs").contains("▌sente won")
  shown.wait(1h)
  expect shown.type_keys("rg").contains("▌gote won") and shown.type_keys("rd").contains("▌draw")

  screen = shown.type_keys("ro")
  expect screen.contains("1 PAUSED") and screen.contains("▸9:00")
}

test "a loss on time is offered only once the flag is down" {
  var shown = Wall(day_of([board_with(1, "1m", [0])]), 60)
  expect not shown.type_keys("1rt").contains("on time")
  shown.wait(1ms)
  expect shown.screen().contains("t  sente loses on time: Sato")
  expect shown.type_keys(escape).contains("over by 0:01")
  expect shown.type_keys("rt").contains("▌sente lost on time")
}

test "a late press can't be overruled by a result" {
  var shown = Wall(day_of([board_with(1, "1m", [0, 61])]), 70)
  screen = shown.type_keys("1rs")
  expect screen.contains("LATE PRESS") and screen.contains("a late press has lost the game")
  expect shown.type_keys("p").contains("LATE, PAUSED")
  expect shown.type_keys("rt").contains("▌ 1 finished")
}

// The list of presses

test "c shows what canceling a press would do, and Enter cancels or restores it" {
  var shown = Wall(day_of([board_with(1, "15m+30s", [0, 20, 50])]), 60)
  screen = shown.type_keys("1c")
  expect screen.contains("00:00:50.000  △ gote     30.000s")
  expect screen.contains("▲ Sato       14:30+30   used 0:30    14:40+30   used 0:20")
  expect screen.contains("△ Ito        14:30+30   used 0:30    14:20+30   used 0:40")

  shown.session.resize(narrow)
  expect shown.type_keys("\r").contains("▸14:20+30")
  shown.session.resize((80, 24))
  expect shown.type_keys("c").contains("CANCELED")
  shown.session.resize(narrow)
  expect shown.type_keys("\r").contains("▸14:30+30")
}

test "the dialog warns when canceling would drop a flag" {
  var shown = Wall(day_of([board_with(1, "0m+30s", [0, 20])]), 40)
  expect shown.type_keys("1c").contains("sente's flag is down")
}

test "a press that arrives while the dialog is open isn't the one canceled" {
  var shown = Wall(day_of([board_with(1, "10m", [0, 20])]), 60)
  _ = shown.type_keys("1c")
  deliver(edit shown.state.day, 1, log_text([0, 20, 59]))
  expect shown.type_keys("\r").contains("canceled sente's press")
}

test "an older press can be chosen, but not the first, nor one that has left the log" {
  var shown = Wall(day_of([board_with(1, "10m", [0, 20, 30]), board_with(2, "10m", [])]), 60)
  expect shown.type_keys("2c").contains("no presses yet")
  expect shown.type_keys("1c{down}{down}\r").contains("the first press starts the game")
  expect shown.type_keys("{up}\r").contains("canceled sente's press")

  _ = shown.type_keys("c")
  deliver(edit shown.state.day, 1, log_text([0, 20]))
  expect shown.type_keys("\r").contains("no longer in the log")
  expect shown.state.day.rulings.size == 1
}

test "the list says where x is allowed, and shows both clocks as they would be" {
  var shown = false_start()
  screen = shown.type_at(2, "")
  expect screen.count("x strikes out") == 1 and screen.contains("x strike out")
  expect listed(shown.board(), 980, "00:00:00.000").contains("started the game, x strikes out")
  expect screen.contains("▲ Sato       FLAG       used 16:15   14:55+30   used 0:05")
  expect screen.contains("△ Ito        15:00+30   used 0:00    14:50+30   used 0:10")
  expect not shown.type_at(each(0, 1), "").contains("if struck out")

  expect shown.type_at(2, "x").contains("struck out gote's press")
  expect shown.type_at(2, "").contains("if brought back")
  expect listed(shown.board(), 980, "00:16:00.000").contains("started the game, x strikes out")
}

test "a press that set a loss aside shows what Enter would do, and what x would" {
  var shown = knocked_dispute()
  screen = shown.type_at(0, "")
  for text in ["if canceled", "gote's flag is down", "if struck out", "result disputed", "close"] {
    expect screen.contains(text)
  }
}

test "x is refused on any other press, and so is Enter on one that's struck out" {
  var shown = false_start()
  _ = shown.type_at(2, "x")
  rulings = shown.state.day.rulings
  expect shown.type_at(0, "x").contains("only a press that set the clocks going can be struck out.")
  expect shown.type_at(2, "\r").contains("that press is struck out.")
  expect shown.state.day.rulings == rulings
}

// The next round

test "n shows the next round's pairings, and Enter starts it but Esc doesn't" {
  var shown = Wall(first_round(), 100)
  screen = squeezed(shown.type_keys("1n"))
  expect screen.contains("1 ▲Ito △Abe 10m") and screen.contains("3 ▲Ono △Sato 0m+30s")
  expect shown.type_keys("{escape}\r").starts_with(" Round 1  ")
  expect shown.type_keys("n\r").starts_with(" Round 2  00:01:40  0 of 2 finished")
  expect shown.screen().count("not started") == 2 and shown.state.aim.board() is none

  deliver(edit shown.state.day, 1, log_text([0, 20, 120, 130]))
  shown.wait(35s)
  expect shown.type_at(0, "").count(".000  ") == 2
  shown.session.resize(narrow)
  expect squeezed(shown.type_keys(escape)).contains("1 ▲Ito 9:50 △Abe ▸9:55 move 2 · 10m")
}

test "n names the boards that hold up the round, and those that haven't played" {
  boards = [board_with(1, "1m", [0]), board_with(2, "1m", [])]
  var shown = Wall(day_of(boards, next: pairings_in(round_2)), 35)
  expect shown.type_keys("n").contains("Not started, and no result: board 2.")
  expect shown.type_keys("\r").lines()[22] == " Round 2: it can't start. Not finished: board 1."
}

test "a late press counts as finished on the top line, but holds up the round until it's recorded" {
  board = board_with(1, "0m+30s", [0, 40])
  var shown = Wall(day_of([board], next: [board.pairing]), 100)
  screen = shown.screen()
  expect screen.contains("1 LATE PRESS") and screen.contains("1 of 1 finished  1 to rule on")
  expect shown.type_keys("n\r").lines()[22] == " Round 2: it can't start. Not finished: board 1."
  expect shown.type_keys("{escape}1rtn\r").contains("Round 2: started.")
}

test "twenty pairings and twenty unfinished boards fit on 80 by 24" {
  var shown = Wall(day_of(twenty_boards(), next: twenty_boards().map(each => each.pairing)), 0)
  screen = squeezed(shown.type_keys("n").replace("│", " "))
  expect screen.count("▲Sato △Ito 15m+30s") == 20 and screen.contains("close")
  expect screen.contains(List.filled_by(20, index => "{index + 1}").join(", "))
}

test "a refusal that's too long for the foot of the wall fits in the fullest dialog" {
  var boards = List.filled_by(20, index => board_with(index + 1, "15m+30s", [80]))
  rule(edit boards[0], 0, :record(:draw))
  var shown = Wall(day_of(boards, next: boards.map(each => each.pairing)), 90)
  _ = shown.type_keys("n1")
  shown.state.notice = Notice { text: "{"reason ".repeat(25)}and its end", is_error: true }
  screen = squeezed(shown.screen())
  expect screen.count("▲Sato △Ito 15m+30s") == 20
  expect screen.contains("and its end") and screen.contains("close")
  expect not shown.type_keys("0").contains("reason")
}

// A start from some minutes ago

test "each digit sets a start that stays fixed, to the millisecond, and chooses no board" {
  var shown = Wall(called_round(), 1050)
  minutes = each(1..=9)
  shown.wait(750ms)
  _ = shown.type_keys("n{minutes}")
  expect shown.state.aim.board() is none and shown.state.notice is none
  _ = shown.type_when(each(1065, 9000), "\r")
  expect shown.state.day.starts == [at(1050 - 60 * minutes) + 750ms]
}

test "0, or opening the dialog again, goes back to starting at Enter" {
  var shown = Wall(called_round(), 1050)
  expect not shown.type_keys(each("n10", "n1{escape}n")).contains("Start from")
  expect shown.type_when(1055, "\r").count("not started") == 2
  expect shown.state.day.starts == [at(1055)]
}

test "the dialog names just the new round's boards that have pressed since the chosen time" {
  var shown = Wall(called_round(), each(1070, 1075))
  deliver(edit shown.state.day, 2, log_text([0, 1070]))
  expect shown.type_keys("n1").contains("Pressed since then: board 3.")
  expect shown.type_when(1105, "1").contains("No board has a press since then.")

  deliver(edit shown.state.day, 1, log_text([0, 20, 1000, 1010, 1110]))
  expect shown.type_when(1109, "").contains("No board has a press since then.")
  expect shown.type_when(1110, "").contains("Pressed since then: board 1.")
}

test "the dialog judges the games as they stood at the chosen time" {
  var shown = Wall(called_round(), 1050)
  shown.state.day.rulings.retain(ruling => ruling.board == 2)
  deliver(edit shown.state.day, 1, log_text([1000, 1010]))
  expect shown.type_keys("n\r").contains("Not finished: board 1.")
  screen = shown.type_keys("1")
  expect screen.contains("Not started, and no result: board 1.") and not screen.contains("can't")
  _ = shown.type_keys("\r")
  expect shown.cards_at(1060).contains("▲Ito 9:50 △Abe ▸9:10")
}

test "a start can't be set back over a game in play on a board that isn't in the new round" {
  var shown = wall_with_late_game([1])
  screen = shown.type_keys("n1")
  expect screen.contains("it can't start from then, as it would drop the game on board 2.")
  expect not screen.contains("Not started")
  expect shown.type_keys("\r").lines()[22].ends_with("board 2.")
  expect shown.type_when(1060, escape).starts_with(" Round 1  ")
  expect shown.cards().contains("2 ▲Sato ▸9:20 △Ito 9:40 move 3")
}

test "a game in play goes on in the new round, if that has its board" {
  var shown = wall_with_late_game([1, 2])
  expect shown.type_keys("n1\r").contains("Round 2: started.")
    and shown.state.day.starts == [at(990)]
  expect shown.cards_at(1060).contains("2 ▲Sato ▸9:20 △Ito 9:40 move 3")
}

test "a start from before a ruling is refused, and its time stays set" {
  var shown = Wall(first_round(), 100)
  screen = shown.type_keys("n1\r")
  expect screen.count("it can't start from then, as a ruling is dated later.") == 2
  expect screen.contains("Start from 00:00:40.") and shown.state.day.starts.is_empty()
}

test "twenty pairings fit on 80 by 24 with a time, every board named, and the help" {
  boards = List.filled_by(20, index => board_with(index + 1, "15m+30s", [
    if index == 0 { 70 } else { 0 },
    80,
  ]))
  var shown = Wall(day_of(boards, next: boards.map(each => each.pairing)), 90)
  screen = squeezed(shown.type_keys("n1\r").replace("│", " "))
  numbers = List.filled_by(20, index => "{index + 1}")
  expect screen.count("▲Sato △Ito 15m+30s") == 20
  expect screen.contains("Pressed since then: boards {numbers.join(", ")}.")
  expect screen.contains("Not finished: boards {numbers[1..].join(", ")}. Not started")
  expect screen.contains("1-9 minutes ago 0 now") and screen.contains("close")
}
