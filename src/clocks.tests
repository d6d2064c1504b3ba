// What pauses, reopening, striking out and a round's start do to the clocks, as the manager reads
// them off a card. board.tests and day.tests have such rules with no screen.
import ./board { Action, Board, Ruling }
import ./game { Side }
import ./press_log
import ./replay { Press }
import ./sample_wall { Wall, card_of, false_start, knocked_dispute, listed }
import ./samples {
  at, board_with, called_round, day_of, deliver, log_of, log_text, press, rule, two_rounds,
}

fn Wall.card(self) -> List<Text> { card_of(@board(), (@now - at(0)).seconds()) }

// Sente's win was recorded by mistake at 17, and the log has these presses.
fn mistaken_win(times: [Int]) -> Wall {
  var shown = Wall(day_of([board_with(1, "0m+30s", times)]), 17)
  _ = shown.type_keys("1rs")
  shown
}

const properly_started: List<Text> = [
  "1 PAUSED", "▲Sato 14:55+30", "△Ito ▸14:50+30", "move 2 · 15m+30s",
]

// A recorded loss may be mistaken, as after a late log.
type Incident = press(Side) | canceled_press(Side) | pause | resume | loss(Side) | draw

type FewIncidents = List<Incident> where it.size <= 8

fn board_after(incidents: [Incident]) -> Board {
  var board = board_with(1, "0s+4s", []), presses = List<Press>()
  for turn, incident in incidents {
    if incident is :press(side) | :canceled_press(side) { presses.push(press(3 * turn, side)) }

    action: Action = match incident {
      :press(_) => continue
      :canceled_press(side) => :cancel(press(3 * turn, side))
      :pause => :pause
      :resume => :resume
      :loss(side) => :record(:time_loss(side))
      :draw => :record(:draw)
    }

    board.rulings.push(Ruling { at: at(3 * turn), board: 1, action })
  }

  Board { ..board, log: log_of(presses) }
}

fn is_ticking(board: Board, time: Moment) -> Bool {
  board.as_of(time + 1ms).game.total_used() > board.as_of(time).game.total_used()
}

// Pauses

test "a move that's made during a pause counts" {
  var board = board_with(1, "0m+30s", [0, 11])
  rule(edit board, 10, :pause)
  expect card_of(board, 50) == ["1 PAUSED", "▲Sato 30s", "△Ito ▸30s", "move 2 · 0m+30s"]
  expect listed(board, 50, "00:00:11.000").contains("10.000s")
  rule(edit board, 60, :resume)
  board.log = press_log.parse(log_text([0, 11, 85, 95]))
  expect card_of(board, 100) == ["1 time trouble", "▲Sato 30s", "△Ito ▸25s", "move 4 · 0m+30s"]
}

test "a move during a pause can be canceled like any other" {
  var board = board_with(1, "0m+30s", [])
  board.log = press_log.parse(log_text([0, 11]) + press_log.line_for(press(12, :sente)))
  rule(edit board, 10, :pause)
  for second in [11, 12] {
    expect card_of(board, 20) == ["1 PAUSED", "▲Sato 30s", "△Ito ▸30s", "move 2 · 0m+30s"]
    expect board.as_of(at(20)).game.total_used() == 10s
    rule(edit board, 20, :cancel(press(second, :sente)))
  }

  expect card_of(board, 20) == ["1 PAUSED", "▲Sato ▸20s", "△Ito 30s", "move 1 · 0m+30s"]
  expect board.as_of(at(20)).game.total_used() == 10s
}

test "a press during a pause does nothing if the flag was already down" {
  var board = board_with(1, "0m+30s", [0, 40])
  rule(edit board, 35, :pause)
  expect card_of(board, 50) == ["1 FLAG, PAUSED", "▲Sato ▸FLAG", "△Ito 30s", "over by 0:05"]
  expect listed(board, 50, "00:00:40.000").contains("ignored")
}

// Results that are taken back

test "a move that was made under a result counts once the game is reopened" {
  is_read_late = each(false, true)
  var shown = mistaken_win(if is_read_late { [0, 10] } else { [0, 10, 19] })
  if each(false, true) { _ = shown.type_when(20, "rd") }
  _ = shown.type_when(21, "ro")
  expect is_read_late or shown.card() == ["1 PAUSED", "▲Sato ▸30s", "△Ito 30s", "move 3 · 0m+30s"]
  _ = shown.type_when(22, "p")

  _ = shown.type_when(58, "")
  deliver(edit shown.state.day, 1, log_text([0, 10, 19, 39, 54]))
  _ = shown.type_when(60, "")
  expect shown.card()[1..] == ["▲Sato ▸24s", "△Ito 30s", "move 5 · 0m+30s"]
  game = shown.board().as_of(at(60)).game
  expect (game.used(:sente), game.used(:gote)) == (33s, 22s) and shown.results().lines().size == 1
}

test "presses under a result that stands do nothing" {
  var shown = mistaken_win([0, 10, 19, 39, 54])
  _ = shown.type_when(60, "")
  expect shown.card() == ["1 finished", "▲Sato 30s", "△Ito 23s", "sente won"]
  expect shown.results().contains("1,Sato,Ito,0m+30s,sente won,17,1\n")
}

test "a knock under a result can be canceled once the game is reopened" {
  var shown = mistaken_win([0, 10, 19])
  expect shown.type_when(21, "roc\r").contains("canceled gote's press")
  _ = shown.type_when(22, "p")
  _ = shown.type_when(25, "")
  expect shown.card()[1..] == ["▲Sato 30s", "△Ito ▸20s", "move 2 · 0m+30s"]
}

test "reopening a loss on time doesn't count a press that came after the flag" {
  var shown = Wall(day_of([board_with(1, "0m+30s", [0, 45])]), 40)
  _ = shown.type_keys("1rt")
  _ = shown.type_when(50, "ro")
  expect shown.card() == ["1 FLAG, PAUSED", "▲Sato ▸FLAG", "△Ito 30s", "over by 0:10"]
}

// Striking out

test "x strikes out a false start, and brings it back" {
  var shown = false_start()
  expect shown.card()[3] == "sente lost on time"
  _ = shown.type_at(2, "x")
  expect shown.card() == properly_started
  expect listed(shown.board(), 980, "00:00:00.000").contains("STRUCK OUT")
  _ = shown.type_at(2, "x")
  expect shown.card()[3] == "sente lost on time"
}

test "the press after a false start sets the clocks going, and can be struck out in turn" {
  var board = board_with(1, "15m+30s", [0, 2, 960, 965])
  rule(edit board, 975, :pause)
  var shown = Wall(day_of([board]), 980)
  _ = shown.type_at(3, "x")
  expect shown.card()[3] == "gote lost on time"
  _ = shown.type_at(2, "x")
  expect shown.card() == properly_started
}

test "a board whose only press is struck out hasn't started" {
  var shown = Wall(day_of([board_with(1, "15m+30s", [0])]), 100)
  _ = shown.type_at(0, "x")
  expect shown.card() == ["1 not started", "▲Sato 15:00+30", "△Ito 15:00+30", "15m+30s"]
  expect listed(shown.board(), 100, "00:00:00.000").contains("STRUCK OUT")

  deliver(edit shown.state.day, 1, log_text([0, 200]))
  shown.wait(110s)
  expect shown.card() == ["1", "▲Sato 15:00+30", "△Ito ▸14:50+30", "move 1 · 15m+30s"]
}

test "x strikes out a knock on a disputed board, even one that's canceled" {
  var shown = knocked_dispute()
  expect shown.card()[3] == "gote lost on time"
  if each(false, true) { _ = shown.type_at(0, "\r") }
  before = shown.board().as_of(at(160))

  _ = shown.type_at(0, "x")
  shown.wait(each(0s, 1h))
  expect shown.card() == ["1 DISPUTED", "▲Sato 30s", "△Ito ▸19s", "had time left"]
  _ = shown.type_at(0, "x")
  expect shown.board().as_of(shown.now).presses == before.presses
}

test "x undoes any press that set the clocks going, as if it had never been logged, and no other" (
  incidents: FewIncidents,
) {
  board = board_after(incidents)
  for row, chosen in board.log.presses.reversed() {
    others = board.log.presses.filter(each => each != chosen)
    never_logged = Board { ..board, log: log_of(others) }
    set_going = is_ticking(board, chosen.at) and not is_ticking(board, chosen.at - 1s)
    expected = if set_going { never_logged } else { board }

    var shown = Wall(day_of([board]), 30)
    _ = shown.type_at(row, "x")
    expect shown.board().as_of(at(30)).game == expected.as_of(at(30)).game
    _ = shown.type_at(row, "x")
    expect shown.board().as_of(at(30)).game == board.as_of(at(30)).game
  }
}

// Where a round begins

test "a press at the instant of the start is ignored in round 1, and a later one starts round 2" {
  var shown = Wall(two_rounds(), 105)
  is_later = each(false, true)
  stamp = at(100) + if is_later { 1ms } else { 0ms }
  deliver(edit shown.state.day, 1, "{log_text([0, 20])}{stamp} gote\n")
  expect shown.screen().contains("1 not started") != is_later
  expect shown.type_keys("[1c").contains("ignored: clocks stopped") != is_later
}

test "a round that's started from a minute ago has the presses since then" {
  var shown = Wall(called_round(), 1050)
  screen = shown.type_keys("n1")
  expect screen.contains("Start from 00:16:30. Pressed since then: boards 1, 3.")
  expect shown.type_when(1055, "\r").contains("Round 2: started.")
  expect shown.cards_at(1060).contains("▲Ito 9:50 △Abe ▸9:10 move 2")
  expect shown.cards().contains("▲Ono 30s △Sato ▸10s")
  expect shown.type_keys("[1c").count(".000  ") == 2
}

test "waiting before Enter doesn't change the clocks" {
  var shown = Wall(called_round(), 1050)
  _ = shown.type_keys("n1")
  expect shown.type_when(1065, "").contains("Start from 00:16:30.")
  _ = shown.type_keys("\r")
  expect shown.cards_at(1066).contains("▲Ito 9:50 △Abe ▸9:04")
}

test "a press at the chosen instant stays in round 1, unless another digit replaces that" {
  var shown = Wall(called_round(), 1060)
  expect shown.type_keys("n1").contains("Start from 00:16:40. Pressed since then: boards 1, 3.")
  (keys, start, clocks) =
    each(("\r", 1000, "▲Ito 10:00 △Abe ▸9:05"), ("2\r", 941, "▲Ito 9:50 △Abe ▸9:05"))
  _ = shown.type_when(1061, keys)
  expect shown.state.day.starts == [at(start)] and shown.cards_at(1065).contains(clocks)
}

test "a press can be late before its round is started on the wall" {
  var shown = Wall(called_round(), 1055)
  deliver(edit shown.state.day, 3, log_text([1020, 1051]))
  expect shown.type_keys("n1\r").contains("3 LATE PRESS")
  expect shown.results().contains("\n3,Ono,Sato,0m+30s,sente lost on time,30,2\n")
}

test "a start from too far back takes in a knock from the break, and striking that out mends it" {
  var board = board_with(1, "10m", [0])
  rule(edit board, 45, :record(:win(:sente)))
  var shown = Wall(day_of([board], next: [board.pairing]), 1050)
  deliver(edit shown.state.day, 1, log_text([0]) + log_text([950]) + log_text([1000, 1020]))
  _ = shown.type_keys("n2\r")
  expect shown.cards().contains("▲Sato 8:50 △Ito ▸9:30 move 2")
  _ = shown.type_at(2, "x")
  expect shown.cards_at(1060).contains("▲Sato 9:40 △Ito ▸9:20 move 2")
  expect shown.results().lines()[1..] == ["1,Sato,Ito,10m,sente won,45,1"]
}
