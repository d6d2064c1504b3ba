// Which game the keys mean, by the rules of keys.stet and aim.stet.
import random
import ./board { Action, Board, RoundNumber, Ruling }
import ./day { Day }
import ./sample_wall { Wall, down, escape, left, narrow, right, start_round, twenty_boards, up }
import ./samples {
  at, board_with, called_round, day_of, deliver, first_round, log_text, press, start_at, two_rounds,
}

fn wall_with_boards(numbers: [Int]) -> Wall {
  Wall(day_of(numbers.map(number => board_with(number, "15m+30s", [0]))), 0)
}

const sente_wins: Action = :record(:win(:sente))

// Twenty boards are in play in this round, and sente won on board 3 of any round before it.
fn busy_wall(round: RoundNumber = 1) -> Wall {
  boards = List.filled_by(20, index => board_with(index + 1, "15m+30s", [200, 210]))
  pairings = boards.map(each => each.pairing)
  var today = day_of(boards, next: pairings)
  for earlier in 1..round {
    today.rulings.push(Ruling { at: at(earlier), round: earlier, board: 3, action: sente_wins })
    today.starts.push(at(earlier))
    today.pairings[earlier + 1] = pairings
  }

  Wall(today, 300)
}

fn selected_after(keys: Str) -> Int? {
  var shown = Wall(day_of(twenty_boards()), 0)
  _ = shown.type_keys(keys)
  shown.state.aim.board()
}

fn Wall.ruled_boards(self) -> List<Int> { @state.day.rulings.map(ruling => Int(ruling.board)) }

// Types these keys slowly, and returns the round, board and action of each new ruling.
fn Wall.rulings_from(edit self, keys: Str) -> List<(Int, Int, Action)> {
  before = @state.day.rulings.size
  _ = @type_slowly(keys)
  @state.day.rulings[before..].map(ruling => (Int(ruling.round), Int(ruling.board), ruling.action))
}

// Handles keys that were typed between these two times, in milliseconds.
fn Wall.type_between(edit self, earliest: Int, latest: Int, keys: Str) -> Text {
  _ = @screen()
  @key_time = KeyTime { earliest: at(0) + 1ms * earliest, latest: at(0) + 1ms * latest }
  screen = @type_keys(keys)
  @key_time = none
  screen
}

// `active_events` leaves these out, since the wall takes them before any shortcut.
fn navigation_events() -> List<tui.Event> {
  others: List<tui.Key> = [:left, :right, :up, :down, :escape]
  all = "0123456789[]n".chars.map(key => tui.Key.char(key)) + others
  all.map(key => tui.Event.key(key, :plain))
}

// Most of these do nothing on a wall that has one round and no dialog open.
const other_keys: List<Text> = ["p", "p", "\x1b", "[", "]", "s", "\r", "z"]

const leaving_keys: List<Text> =
  "0123456789[]n".chars.map(key => "{key}") + [Text(left), Text(right), Text(up), Text(down)]

// A dialog may be left open after any of these.
const keys_in_dialog: List<Text> = ["p", "z", "x", "o", "\t", "\x1b[F"]

// Numbers and arrows

test "a board is chosen by its number, and a wrong number chooses none" {
  expect selected_after("12") == 12 and selected_after("1p2") == 2
  expect selected_after("25") is none and selected_after("3{escape}") is none

  var shown = Wall(day_of(twenty_boards()), 0)
  _ = shown.type_keys("1")
  shown.wait(2s)
  _ = shown.type_keys("2")
  expect shown.state.aim.board() == 2
}

test "digits after a wrong one are part of the same number, and choose no board" {
  var shown = Wall(day_of(twenty_boards()), 0)
  expect shown.type_slowly("412").contains("There's no board 412.")
  _ = shown.type_slowly("rs")
  expect shown.ruled_boards().is_empty()
}

test "a number goes on for a second and a half after each digit" {
  var shown = Wall(day_of(twenty_boards()), 0)
  (gap, paused) =
    each<(Duration, List<Int>)>((1100ms, []), (1500ms, []), (1501ms, [17]), (2s, [17]))
  _ = shown.type_keys("5")
  shown.wait(gap)
  _ = shown.type_keys("1")
  _ = shown.type_slowly("7p")
  expect shown.ruled_boards() == paused
}

test "any other key ends a number" {
  var shown = Wall(day_of(twenty_boards()), 0)
  (keys, paused) = each<(Text, List<Int>)>(("5p17p", [5, 17]), ("41{escape}12p", [12]))
  _ = shown.type_slowly(keys)
  expect shown.ruled_boards() == paused
}

test "a number may begin with digits that are no board's" {
  var shown = wall_with_boards([2, 12, 112])
  expect not shown.type_slowly("11").contains("no board")
  _ = shown.type_slowly("2p")
  expect shown.ruled_boards() == [112]
}

test "the chosen board has the whole of the last number, or the wall says that none has" (
  seed: u32,
) {
  boards = each<List<Int>>([1, 2, 10, 12, 21], [2, 12, 112])
  var shown = wall_with_boards(boards), rng = random.new(Int(seed))
  var number = "", is_open = false, paused = List<Int>()
  shown.session.resize((80, 5))
  for _ in 0..40 {
    gap = [300ms, 1500ms, 1501ms][rng.below(3)]
    is_digit = rng.below(4) > 0
    key = if is_digit { "{rng.below(3)}" } else { other_keys[rng.below(other_keys.size)] }
    is_missing = is_open and not boards.any(board => "{board}" == number)

    shown.wait(gap)
    if gap > 1500ms {
      expect not is_missing or shown.screen().contains("There's no board {number}.")
      is_open = false
    }

    if key == escape or (is_digit and not is_open) { number = "" }
    if is_digit { number.add(key) }
    is_open = is_digit
    meant = boards.first_where(board => "{board}" == number)
    if key == "p" and meant is some(board) { paused.push(board) }

    screen = shown.type_keys(key)
    expect shown.state.aim.board() == meant and shown.ruled_boards() == paused
    if is_missing and not is_digit and key != escape {
      expect screen.contains("There's no board {number}.")
    }
  }
}

test "the arrows move among the cards, and stop at the edges" {
  expect selected_after(down) == 1 and selected_after("1{up}{left}") == 1
  expect selected_after("4{right}{down}") == 9 and selected_after("7{up}{left}") == 2
  expect selected_after("20{right}{down}") == 20
}

test "a round whose file can't be read has no boards to choose" {
  var shown = Wall(Day { ..first_round(), starts: [at(100)] }, 105)
  expect shown.type_keys("{down}1p").contains("the pairings can't be read")
  expect shown.type_keys("n\r").contains("no game of the current round is finished")
}

// Rulings go to the chosen game

test "p pauses the chosen board even if its card has moved, and then resumes it" {
  var shown = Wall(day_of([board_with(1, "10m", [0]), board_with(2, "2m", [0])]), 0, narrow)
  expect shown.type_keys("p").contains("Choose a board first")
  _ = shown.type_keys("1")
  shown.wait(90s)
  expect shown.type_keys("p").contains("▌ 1 PAUSED")
  shown.wait(1h)
  screen = shown.type_keys("p")
  expect screen.contains("Board 1: resumed.") and screen.contains("▸8:30")
}

test "no keys on any screen make a ruling on a board that isn't chosen" (
  choices: List<u8>,
  columns: u8,
  rows: u8,
) {
  boards = [
    board_with(1, "0m+2x9s", [0, 5, 9]),
    board_with(2, "10m", [0, 1]),
    board_with(3, "1m", []),
  ]
  var shown = Wall(day_of(boards), 10, (Int(columns) / 2, Int(rows) / 4))
  _ = shown.screen()
  for choice in choices {
    before = shown.state
    events = shown.session.active_events() + navigation_events()
    shown.session.send_event(events[choice % events.size])
    shown.wait(1s)
    _ = shown.screen()
    for index, each in shown.state.day.round(1, shown.now).boards {
      expect each == before.day.round(1, shown.now).boards[index]
        or before.aim.board() == each.pairing.board
    }
  }
}

test "no keys make a ruling on any game but the chosen one of the round that's shown" (
  choices: List<u8>,
) {
  var shown = Wall(two_rounds(), 150)
  _ = shown.screen()
  for choice in choices {
    before = shown.state
    keys = ["1", "2", "3", "[", "]", "n", "\r", "c", "x", "r", "g", "o", "p", escape]
    shown.wait(2s)
    _ = shown.type_keys(keys[choice % keys.size])
    for ruling in shown.state.day.rulings[before.day.rulings.size..] {
      expect ruling.round == before.aim.round and before.aim.board() == ruling.board
    }
  }
}

// Keys that waited

test "digits that waited make the number that they would have, or none if their gap isn't known" {
  var shown = Wall(day_of(twenty_boards()), 20)
  (earliest, latest, board) =
    each<(Int, Int, Int?)>((400, 1500, 12), (400, 1501, none), (1600, 9000, none), (1601, 9000, 2))

  _ = shown.type_between(0, 100, "1")
  expect shown.type_between(earliest, latest, "2").contains("can't tell") == (board is none)
  expect shown.state.aim.board() == board
}

test "the wall says that it couldn't tell a board until the manager has seen that and chosen" {
  var shown = Wall(day_of(twenty_boards()), 20)
  _ = shown.type_between(0, 9000, "112p{right}p")
  expect shown.ruled_boards().is_empty()
  expect shown.type_between(9000, 9020, "5p").contains("can't tell") and shown.ruled_boards() == [5]
  expect not shown.type_keys(each("7", escape, right)).contains("can't tell")
}

test "an arrow that waited chooses no board if the cards have moved since, and nor does the next" {
  var shown = Wall(day_of([board_with(1, "10m", [0]), board_with(2, "2m", [0])]), 50)
  _ = shown.type_keys("1")
  has_moved = each(false, true)
  shown.wait(if has_moved { 11s } else { 9s })
  expect shown.type_between(51_000, 51_020, right).contains("can't tell") == has_moved
  _ = shown.type_keys("{right}p")
  expect shown.ruled_boards() == if has_moved { [] } else { [2] }
}

test "a digit that waited sets the start back from when it was typed" {
  var shown = Wall(called_round(), 1059)
  expect shown.type_between(1_049_980, 1_050_000, "n1").contains("Start from 00:16:30.")
}

// A start on another wall

test "a start on another wall closes any dialog, and its keys then rule on nothing" {
  var shown = Wall(first_round(), 100)
  _ = shown.type_keys(each("1", "1r", "1c", "1n"))
  start_round(edit shown.state.day, start_at(100))
  before = shown.state.day
  if each(false, true) { _ = shown.watch() }
  expect shown.type_keys("g\rxprg").starts_with(" Round 2") and shown.state.day == before
}

test "a number that another wall's start cuts in two chooses no board" {
  var shown = Wall(first_round(), 100)
  is_ignored = each(false, true)
  if not is_ignored { _ = shown.type_keys("1") }
  start_round(edit shown.state.day, start_at(100))
  _ = shown.type_keys(if is_ignored { "1" } else { "" })
  expect shown.type_slowly("3p").contains("can't tell") and shown.state.day.rulings.size == 2
  expect shown.type_slowly("3p").contains("Board 3: paused.")
}

// A dialog that's left open

test "a number closes a board's dialog, and the ruling goes to the board that was typed" {
  var shown = busy_wall()
  (keys, rulings) = each<(Text, List<(Int, Int, Action)>)>(
    ("5pc12p", [(1, 5, :pause), (1, 12, :pause)]),
    ("5r12rs", [(1, 12, sente_wins)]),
    ("5c12c\r", [(1, 12, :cancel(press(210, :sente)))]),
  )
  expect shown.rulings_from(keys) == rulings and shown.state.dialog is none
  expect not shown.results().contains("\n5,")
}

test "a key that leads nowhere still closes a board's dialog" {
  var shown = busy_wall()
  (keys, chosen) = each<(Text, Int?)>(("5r41s", none), ("5r[s", 5), ("5c]\r", 5), ("1r←s", 1))
  expect shown.rulings_from(keys).is_empty()
  expect shown.state.dialog is none and shown.state.aim.board() == chosen
  expect shown.screen().contains("There's no board 41.") == (chosen is none)
}

test "[ and ] close a board's dialog, and the ruling goes to the round that was typed" {
  var shown = busy_wall(2)
  expect shown.rulings_from(each("5r[3rg", "5c[3rg")) == [(1, 3, :record(:win(:gote)))]
  expect shown.results().contains("\n3,Sato,Ito,15m+30s,gote won,0,1\n")
  expect shown.rulings_from("3r]5p") == [(2, 5, :pause)]
}

test "an arrow that a board's dialog has no use for closes it, and chooses the next card" {
  var shown = busy_wall()
  (keys, board, action) =
    each<(Text, Int, Action)>(("5r→rs", 6, sente_wins), ("5r↓p", 9, :pause), ("5c→p", 6, :pause))
  expect shown.rulings_from(keys) == [(1, board, action)] and shown.state.dialog is none
}

test "an arrow closes a board's dialog on a screen of any size" (columns: u8, rows: u8) {
  var shown = Wall(day_of(twenty_boards()), 0, (Int(columns) / 2, Int(rows) / 8))
  _ = shown.type_keys(each("5r{up}", "5r{down}", "5r{left}", "5c{right}"))
  expect shown.state.dialog is none and shown.state.day.rulings.is_empty()
}

test "n closes a board's dialog, so Enter cancels no press" {
  var shown = busy_wall()
  expect shown.rulings_from("5cn\r").is_empty() and shown.state.day.starts.is_empty()
  screen = shown.screen()
  expect screen.contains("Start round 2?") and screen.contains("Not finished: boards 1, 2, 3")
}

test "the list keeps its up and down arrows, and p leaves either dialog open" {
  var shown = busy_wall()
  (keys, action) =
    each<(Text, Action)>(("5c↓↑\r", :cancel(press(210, :sente))), ("5cp", :pause), ("5rp", :pause))
  expect shown.rulings_from(keys) == [(1, 5, action)]
  expect (shown.state.dialog is not none) == (action is :pause)
}

test "other keys do nothing in a board's dialog, and nor do up and down with no list to move in" {
  var shown = busy_wall()
  _ = shown.type_keys(each("5r", "5c"))
  if shown.state.dialog is some(:presses(_)) and each(false, true) {
    deliver(edit shown.state.day, 5, log_text([200]))
    _ = shown.type_keys(each(up, down))
  }

  before = shown.state
  _ = shown.type_keys(each("r", "c", "q", "z", " ", "\t", "\x1b[1;2C"))
  expect shown.state == before and shown.state.aim.board() == 5 and not shown.session.has_quit()
}

test "no key but Esc leads out of the n dialog, and its digits set the start" {
  var shown = busy_wall(2)
  expect shown.rulings_from("n12").is_empty()
  from = shown.now - 2m
  expect shown.rulings_from("[]n←→↑↓p").is_empty()
  expect shown.state.dialog == some(:next_round(from))
  expect shown.state.aim.round == 2 and shown.state.aim.board() is none
}

test "a key that leads to another board or round does the same whether or not a dialog is open" (
  seed: u32,
) {
  var shown = busy_wall(2), rng = random.new(Int(seed))
  opener = each("r", "c")
  _ = shown.type_keys("{["", "["][rng.below(2)]}{1 + rng.below(20)}{opener}")
  for _ in 0..rng.below(3) {
    _ = shown.type_keys(keys_in_dialog[rng.below(keys_in_dialog.size)])
  }

  var plain = Wall {
    state: App { ..shown.state, dialog: none },
    session: ui.Session.new((80, 24)),
    now: shown.now,
  }

  // The list uses the last two.
  first = leaving_keys[rng.below(leaving_keys.size - if opener == "c" { 2 } else { 0 })]
  more = ["", "1", "2", "]", right][rng.below(5)]
  keys = "{first}{more}{["p", "rs", "c\r", "g", "\r"][rng.below(5)]}"

  // The keys may have waited for so long that the wall can't tell what they meant.
  time = KeyTime { earliest: shown.now - [0s, 9s][rng.below(2)], latest: shown.now }
  (shown.key_time, plain.key_time) = (some(time), some(time))
  expect shown.type_keys(keys) == plain.type_keys(keys) and shown.state == plain.state
}
