// These tests run the real main on a simulated machine, where waiting takes no time.
import json { Json }
import random
import tasks
import extra/tui
import server/scenarios {
  HostProcess, becomes_true, count_files_containing, power_loss, read_file, remove_file,
  set_disk_fault, run_command, start_command, write_file,
}
import ./board { Ruling }
import ./game { Side }
import ./samples { round_1, round_2 }

// The files

const two_boards = "board,sente,gote,control\n1,Sato,Ito,0m+30s\n2,Abe,Ono,15m+30s\n"
const last_day = "board,sente,gote,control,result,seconds\n1,Mori,Kato,15m+30s,draw,700\n"

fn pairings_file(boards: [Int]) -> Text {
  "board,sente,gote,control\n{boards.map(number => "{number},Abe,Ono,15m+30s\n").join("")}"
}

fn boards_up_to(last: Int) -> List<Int> { List.filled_by(Size(last), index => index + 1) }
fn clear_log(number: Int) { write_file("day/board-{number}.log", "") }

fn add_to_log(number: Int, text: Str) {
  path = "day/board-{number}.log"
  write_file(path, ((read_file(path) else "").bytes) + text)
}

fn log_press(number: Int, side: Side, at: Moment) { add_to_log(number, "{at} {side.name}\n") }

fn press_on(boards: [Int], side: Side) {
  for number in boards { log_press(number, side, Clock.now()) }
}

data Saved { rulings: List<Ruling>, starts: List<Moment> = [] }
Saved is Json

fn saved() -> Saved {
  json.decode<Saved>(read_file("day/rulings.json") else "") catch e { panic("{e}") }
}

// Returns the round and the board of each ruling, once the wall has caught up.
fn ruled_games() -> List<(Int, Int)> {
  set_disk_fault(:ok)
  _ = tasks.sleep(2s)
  saved().rulings.map(ruling => (Int(ruling.round), Int(ruling.board)))
}

fn results_csv() -> Text { read_file("day/results.csv") else "" }
fn wait_for_result(row: Str) { expect becomes_true(2s, () => results_csv().contains(row)) }

// The terminal

fn screen(wall: HostProcess) -> Text {
  var pane = tui.Pane.new(80, 24, 0)
  _ = pane.push(wall.terminal_output().bytes)
  pane.frame(0).text()
}

fn dialog_text(wall: HostProcess) -> Text {
  screen(wall).lines().filter(line => line.starts_with("│")).join("\n")
}

// Types the keys, and waits for the screen to show the text.
fn type_and_see(wall: HostProcess, keys: Str, expected: Str) {
  wall.type_text(keys)
  expect becomes_true(2s, () => screen(wall).contains(expected))
}

// Types these keys 0.3 seconds apart, without looking at the screen.
fn type_slowly(wall: HostProcess, keys: Str) {
  for key in keys.chars {
    wall.type_text("{key}")
    _ = tasks.sleep(300ms)
  }
}

// The wall made just these rulings, or else made none and says why.
fn expect_ruled_or_told(wall: HostProcess, meant: [(Int, Int)]) {
  ruled = ruled_games()
  expect ruled == meant or (ruled.is_empty() and screen(wall).contains("can't tell"))
}

// Walls to start from

fn start_wall() -> HostProcess {
  wall = start_command("day", has_terminal: true)
  type_and_see(wall, "", "of 2 finished")
  wall
}

// Returns a wall on which these boards are in play, in the last of this many rounds.
fn wall_in_play(boards: [Int], rounds: Size = 1) -> HostProcess {
  write_file("day/boards.csv", pairings_file(boards))
  for round in 2..=rounds { write_file("day/round-{round}.csv", pairings_file(boards)) }
  starts = List.filled_by(Size(rounds - 1), index => Clock.now() - 1m * (rounds - index))
  write_file("day/rulings.json", "\{\"rulings\":[],\"starts\":{json.encode(starts)}}")
  press_on(boards, :gote)
  wall = start_command("day", has_terminal: true)
  type_and_see(wall, "", "0 of {boards.size} finished")
  _ = tasks.sleep(1s)
  wall
}

// Returns a wall on which board 1 has a result, in a folder that has two more rounds' files.
fn wall_between_rounds() -> HostProcess {
  write_file("day/boards.csv", round_1)
  for number in 2..=3 { write_file("day/round-{number}.csv", round_2) }
  wall = start_wall()
  type_and_see(wall, "1rs", "1 of 2 finished")
  wall
}

// Returns a wall that's still in round 1, though round 2's players began in the last minute.
fn wall_after_the_call() -> HostProcess {
  wall = wall_between_rounds()
  _ = tasks.sleep(61s)
  log_press(1, :gote, Clock.now() - 50s)
  log_press(1, :sente, Clock.now() - 40s)
  log_press(3, :gote, Clock.now() - 30s)
  log_press(3, :sente, Clock.now() - 10s)
  wall
}

// What the drawn tests draw

// What may happen to a day's folder while no wall is open.
type Upset = nothing | other_players | results_added(List<u8>) | rulings_lost

type FewUpsets = List<Upset> where it.size <= 4

table Trouble     | message: Str {
  stray_key       | "Choose a board first"
  lost_presses    | "! log lost presses"
  bad_line        | "! bad log line"
  future_press    | "! press in future"
  clock_back      | "! clock went back"
  unwritable_copy | "Can't keep the presses"
  changed_boards  | "boards.csv has changed"
}

fn Trouble.cause(self, wall: HostProcess) {
  match self {
    :stray_key => wall.type_text("p")
    :lost_presses => clear_log(2)
    :bad_line => add_to_log(2, "oops\n")
    :future_press => log_press(2, :sente, Clock.now() + 1h)
    :clock_back => for ago in [1s, 2s] { log_press(2, :gote, Clock.now() - ago) }
    :unwritable_copy => write_file("day/board-1.kept/in the way", "")
    :changed_boards => write_file("day/boards.csv", two_boards.replace("Abe", "Mori"))
  }
}

// Boards press at any time, and the manager records draws without looking at the screen.
fn rule_blindly(
  wall: HostProcess,
  boards: [Int],
  rounds: Int,
  edit rng: random.Rng,
) -> List<(Int, Int)> {
  var meant = List<(Int, Int)>(), round = rounds
  for _ in 0..3 {
    var keys = List<(Text, Duration)>()

    // The manager may have left some board's dialog open.
    if rng.below(2) == 0 {
      opening = "{boards[rng.below(boards.size)]}{["r", "c"][rng.below(2)]}"
      for key in opening.chars { keys.push(("{key}", 300ms)) }
    }

    for _ in 0..rng.below(3) {
      is_back = rng.below(2) == 0
      if rng.below(3) > 0 { keys.push(("\x1b", 300ms)) }
      keys.push((if is_back { "[" } else { "]" }, 300ms))
      round = if is_back { max(round - 1, 1) } else { min(round + 1, rounds) }
    }

    // The manager may think better of a first digit, and wait before typing the real number.
    if rng.below(2) == 0 { keys.push(("1", [1700ms, 3s][rng.below(2)])) }
    board = boards[rng.below(boards.size)]
    for key in "{board}rd".chars { keys.push(("{key}", [300ms, 1300ms][rng.below(2)])) }
    for (key, gap) in keys {
      wall.type_text(key)
      _ = tasks.sleep(50ms)
      if rng.below(3) == 0 { press_on(boards, :sente) }
      _ = tasks.sleep(gap - 50ms)
    }

    meant.push((round, board))
  }

  meant
}

// Opening and quitting

test "--help prints the usage" with scenarios {
  scenarios.run(main, autostart: false, () => {
    help = run_command("--help")
    expect help.exit_code == 0 and help.stderr.is_empty()
    expect help.stdout == """
      usage: clockwall [options] ROUND [PAST...]
      Shows a wall of shogi clocks, and estimates when the round will end.
        ROUND   the folder that has boards.csv and each board's log
        PAST    files of past games, such as an earlier day's results.csv
        --demo  make up a round in the new folder ROUND, and play it
        -h, --help

      """
  })
}

test "it says so if there's no list of boards, or no terminal" with scenarios {
  scenarios.run(main, autostart: false, () => {
    missing = run_command("day")
    expect missing.exit_code == 1 and missing.stderr.contains("boards.csv")

    write_file("day/boards.csv", two_boards)
    piped = run_command("day")
    expect piped.exit_code == 1 and piped.stderr.contains("can't use the terminal")
  })
}

test "the demo plays on, and never touches a folder that's there" with scenarios {
  scenarios.run(main, autostart: false, () => {
    wall = start_command("--demo trial", has_terminal: true)
    type_and_see(wall, "", "Round ends about")
    before = read_file("trial/board-2.log")
    expect becomes_true(45s, () => read_file("trial/board-2.log") != before)
    expect screen(wall).contains("in time trouble") and not screen(wall).contains("!")

    write_file("day/boards.csv", two_boards)
    expect run_command("--demo day", has_terminal: true).exit_code == 1
    expect read_file("day/boards.csv") == some(two_boards)
  })
}

test "Ctrl-C isn't a success" with scenarios {
  scenarios.run(main, autostart: false, () => {
    write_file("day/boards.csv", two_boards)
    wall = start_wall()
    wall.type_text("\x03")
    expect wall.wait_for_exit(1s) == 130
  })
}

test "Ctrl-C quits from any dialog" with scenarios {
  scenarios.run(main, autostart: false, () => {
    wall = wall_in_play([1, 2, 3])
    (keys, title) =
      each(("1r", "Result of board 1"), ("1c", "Presses on board 1"), ("n", "Start round 2?"))
    type_and_see(wall, keys, title)
    wall.type_text("\x03")
    expect wall.wait_for_exit(1s) == 130
  })
}

test "q quits even while the wall is waiting for Space" with scenarios {
  scenarios.run(main, autostart: false, () => {
    wall = wall_in_play([1, 2, 3])
    type_and_see(wall, "1\x1b[c", "and press Space.")
    wall.type_text("q")
    expect wall.wait_for_exit(1s) == 0 and ruled_games().is_empty()
  })
}

test "the wall takes the last keys before its input ends" with scenarios {
  scenarios.run(main, autostart: false, () => {
    wall = wall_in_play([1, 2, 3])
    wall.type_text("2p")
    wall.close_input()
    expect wall.wait_for_exit(2s) == 130 and ruled_games() == [(1, 2)]
  })
}

// Logs, and troubles with the files

test "a flag that fell while a log was late is lifted by the press" with scenarios {
  scenarios.run(main, autostart: false, () => {
    start = Clock.now() - 40s
    write_file("day/boards.csv", two_boards)
    log_press(1, :gote, start)
    wall = start_wall()
    type_and_see(wall, "", "FLAG DOWN")

    log_press(1, :sente, start + 29s)
    type_and_see(wall, "", "move 2")
    expect not screen(wall).contains("FLAG")
    wall.type_text("q")
    expect wall.wait_for_exit(1s) == 0
  })
}

test "lines that end in a bare carriage return aren't presses" with scenarios {
  scenarios.run(main, autostart: false, () => {
    write_file("day/boards.csv", two_boards)
    add_to_log(1, "{Clock.now() - 20s} gote\r{Clock.now() - 10s} sente\r")
    wall = start_wall()
    _ = tasks.sleep(1s)
    expect screen(wall).contains("1 not started") and not screen(wall).contains("!")

    add_to_log(1, "\n")
    type_and_see(wall, "", "! bad log line 1")
    expect screen(wall).contains("1 not started")
  })
}

test "a loss on time survives a power cut that restarts both the board and the wall"
    with scenarios {
  scenarios.run(main, autostart: false, () => {
    write_file("day/boards.csv", two_boards)
    log_press(1, :gote, Clock.now() - 40s)
    log_press(1, :sente, Clock.now() - 9s)
    type_and_see(start_wall(), "", "LATE PRESS")

    power_loss()
    clear_log(1)
    wall = start_wall()
    type_and_see(wall, "", "LATE PRESS")
    type_and_see(wall, "", "log lost presses")
    type_and_see(wall, "1rs", "a late press has lost the game")
    wait_for_result("sente lost on time")
  })
}

test "an old message doesn't hide that the rulings are damaged" with scenarios {
  scenarios.run(main, autostart: false, () => {
    write_file("day/boards.csv", two_boards)
    wall = start_wall()
    type_and_see(wall, "p", "Choose a board first")
    write_file("day/rulings.json", "oops")
    type_and_see(wall, "", "Can't keep the rulings")
    expect screen(wall).contains("Choose a board first")
  })
}

test "of any troubles that come together, the wall shows each one and no other" (drawn: [Bool; 7])
    with scenarios {
  scenarios.run(main, autostart: false, () => {
    write_file("day/boards.csv", two_boards)
    log_press(2, :gote, Clock.now())
    wall = start_wall()
    for trouble in Trouble.all {
      if drawn[Int(trouble)] { trouble.cause(wall) }
    }

    var screens = ""
    for _ in 0..7 {
      _ = tasks.sleep(1s)
      screens.add(screen(wall))
    }

    for trouble in Trouble.all {
      expect screens.contains(trouble.message) == drawn[Int(trouble)]
    }
  })
}

// Rulings

test "a pause shows on a second wall, and survives a power cut" with scenarios {
  scenarios.run(main, autostart: false, () => {
    write_file("day/boards.csv", two_boards)
    log_press(2, :gote, Clock.now())
    (desk, hall) = (start_wall(), start_wall())
    type_and_see(desk, "2p", "2 PAUSED")
    type_and_see(hall, "", "2 PAUSED")

    power_loss()
    type_and_see(start_wall(), "", "2 PAUSED")
  })
}

test "a ruling that can't be saved says so, and isn't shown" with scenarios {
  scenarios.run(main, autostart: false, () => {
    write_file("day/boards.csv", two_boards)
    wall = start_wall()
    set_disk_fault(:full)
    type_and_see(wall, "2p", "couldn't be saved")
    expect not screen(wall).contains("PAUSED")

    set_disk_fault(:ok)
    type_and_see(wall, "p", "2 PAUSED")
  })
}

test "a false start that's struck out stays so on a new wall, until it's brought back"
    with scenarios {
  scenarios.run(main, autostart: false, () => {
    start = Clock.now() - 975s
    write_file("day/boards.csv", two_boards)
    log_press(2, :gote, start)
    log_press(2, :gote, start + 960s)
    log_press(2, :sente, start + 965s)
    row = "2,Abe,Ono,15m+30s,sente lost on time"
    wall = start_wall()
    type_and_see(wall, "2p", "LATE, PAUSED")
    wait_for_result(row)
    type_and_see(wall, "c\x1b[B\x1b[Bx", "move 2")
    expect results_csv() == "board,sente,gote,control,result,seconds,round\n"

    power_loss()
    next = start_wall()
    type_and_see(next, "", "move 2")
    type_and_see(next, "2cx", "only a press that set the clocks going")
    type_and_see(next, "\x1b[B\x1b[Bx", "brought back")
    type_and_see(next, "", "sente lost on time")
    wait_for_result(row)
  })
}

test "a move under a result that's taken back counts, even after a power cut" with scenarios {
  scenarios.run(main, autostart: false, () => {
    write_file("day/boards.csv", two_boards)
    log_press(1, :gote, Clock.now() - 17s)
    log_press(1, :sente, Clock.now() - 7s)
    wall = start_wall()
    type_and_see(wall, "1rs", "1 finished")
    log_press(1, :gote, Clock.now())
    _ = tasks.sleep(2s)
    type_and_see(wall, "ro", "move 3")

    power_loss()
    type_and_see(start_wall(), "", "move 3")
  })
}

// Results and past games

test "one day's results are the next one's past games" with scenarios {
  scenarios.run(main, autostart: false, () => {
    write_file("day/boards.csv", two_boards)
    log_press(2, :gote, Clock.now() - 10m)
    wall = start_wall()
    wall.type_text("2rgq")
    expect wall.wait_for_exit(2s) == 0
    expect results_csv().contains("2,Abe,Ono,15m+30s,gote won,600")

    write_file("next/boards.csv", "board,sente,gote,control\n1,Abe,Ito,15m+30s\n")
    type_and_see(start_command("next day/results.csv", has_terminal: true), "", "in 10 min")

    write_file("bad.csv", "control,seconds\n15m+30s,long\n")
    refused = run_command("next bad.csv")
    expect refused.exit_code == 1 and refused.stderr.contains("bad.csv")
  })
}

test "an earlier day's results aren't lost if its folder is used again" with scenarios {
  scenarios.run(main, autostart: false, () => {
    write_file("day/boards.csv", two_boards)
    write_file("day/results.csv", last_day)
    wall = start_command("day day/results.csv", has_terminal: true)
    type_and_see(wall, "", "Round ends about")
    expect becomes_true(2s, () => results_csv() != last_day)
    expect read_file("day/results-old-1.csv") == some(last_day)
    type_and_see(wall, "", "results-old-1.csv")
  })
}

test "opening a wall loses no result, whatever has happened to its folder" (upsets: FewUpsets)
    with scenarios {
  scenarios.run(main, autostart: false, () => {
    write_file("day/boards.csv", two_boards)
    var rows = List<Text>()
    for turn, upset in upsets {
      match upset {
        :nothing => {}
        :other_players => write_file("day/boards.csv", two_boards.replace("Abe", "Abe {turn}"))
        :results_added(junk) => {
          rows.push("result {turn}")
          write_file("day/results.csv", concat([results_csv(), junk, "result {turn}"]))
        }
        :rulings_lost => remove_file("day/rulings.json")
      }

      wall = start_wall()
      wall.type_text("2r")
      type_and_see(wall, "d", "recorded")
      wall.type_text("q")
      expect wall.wait_for_exit(1s) == 0
      rows.extend(results_csv().lines().map(row => Text(row)))
      for row in rows { expect count_files_containing(row) > 0 }
    }
  })
}

test "a file of past games counts once, however often it's named" with scenarios {
  scenarios.run(main, autostart: false, () => {
    write_file("day/boards.csv", "board,sente,gote,control\n1,Abe,Ito,10m\n")
    five_games = "control,seconds\n{"10m,600\n".repeat(5)}"
    write_file("past.csv", five_games)
    write_file("other.csv", five_games)
    (second, expected) =
      each(("past.csv", "rough guess"), ("./past.csv", "rough guess"), ("other.csv", "9 in 10"))
    type_and_see(start_command("day past.csv {second}", has_terminal: true), "", expected)
  })
}

test "an earlier round's game counts once, even if the folder's own results are named"
    with scenarios {
  scenarios.run(main, autostart: false, () => {
    for name in ["boards", "round-2"] {
      write_file("day/{name}.csv", "board,sente,gote,control\n1,Abe,Ito,15m+30s\n")
    }

    log_press(1, :gote, Clock.now() - 10m)
    write_file("past.csv", "control,seconds\n15m+30s,1200\n15m+30s,1800\n")
    desk = start_command("day", has_terminal: true)
    type_and_see(desk, "1rd", "recorded")
    named = each("day past.csv", "day past.csv ./day/results.csv")
    hall = start_command(named, has_terminal: true)
    type_and_see(hall, "", "The round is over.")

    type_and_see(desk, "n\r", "in 10 min (a rough guess")
    type_and_see(hall, "", "in 20 min")
    type_and_see(start_command(named, has_terminal: true), "", "in 20 min")
  })
}

// Starting a round

test "two walls start one round, which a third wall's ruling doesn't reach" with scenarios {
  scenarios.run(main, autostart: false, () => {
    walls = [wall_between_rounds(), start_wall(), start_wall()]
    for wall in walls[..2] { type_and_see(wall, "n", "Start round 2?") }
    type_and_see(walls[2], "1r", "Result of board 1")
    for index, key in ["\r", "\r", "g"] { walls[index].type_text(key) }
    for wall in walls { type_and_see(wall, "", "3 not started") }

    power_loss()
    shown = screen(start_wall())
    expect shown.starts_with(" Round 2") and shown.count("not started") == 2
  })
}

test "a start is refused with the reason, until the file is mended and it can be saved"
    with scenarios {
  scenarios.run(main, autostart: false, () => {
    wall = wall_between_rounds()
    remove_file("day/round-2.csv")
    type_and_see(wall, "n\r", "no such file")
    write_file("day/round-2.csv", round_2.replace("10m", "15"))
    type_and_see(wall, "\r", "allowance")
    write_file("day/round-2.csv", round_2)
    set_disk_fault(:full)
    type_and_see(wall, "\r", "rulings.json")
    expect screen(wall).starts_with(" Round 1")

    set_disk_fault(:ok)
    type_and_see(wall, "\r", "Round 2: started.")
  })
}

test "a round that's started from a minute ago is the same on a second wall, and after a power cut"
    with scenarios {
  scenarios.run(main, autostart: false, () => {
    (desk, hall) = (wall_after_the_call(), start_wall())
    type_and_see(desk, "n1", "Pressed since then: boards 1, 3.")
    type_and_see(desk, "\r", "Round 2: started.")
    is_restarted = each(false, true)
    if is_restarted { power_loss() }
    for wall in if is_restarted { [start_wall(), start_wall()] } else { [desk, hall] } {
      expect becomes_true(2s, () => screen(wall).count("move 2") == 2)
      _ = tasks.sleep(1s)
      type_and_see(wall, "1c", "10.000s")
      type_and_see(wall, "\x1b3c", "20.000s")
    }
  })
}

test "the dialog says why a start was refused, and keeps its time until that's mended"
    with scenarios {
  scenarios.run(main, autostart: false, () => {
    wall = wall_after_the_call()
    is_disk_full = each(false, true)
    if is_disk_full {
      set_disk_fault(:full)
    } else {
      write_file("day/round-2.csv", round_2.replace("10m", "15"))
    }

    type_and_see(wall, "n1\r", "it couldn't be started")
    _ = tasks.sleep(each(8s, 15s))
    expect dialog_text(wall).contains(if is_disk_full { "rulings.json" } else { "round-2.csv" })
    expect dialog_text(wall).contains("Start from") and not dialog_text(wall).contains("No board")

    set_disk_fault(:ok)
    write_file("day/round-2.csv", round_2)
    type_and_see(wall, "\r", "Round 2: started.")
    type_and_see(wall, "1c", "10.000s")
    type_and_see(wall, "\x1b3c", "20.000s")
  })
}

test "in a forgotten n dialog, a board's number sets the start, and q doesn't quit" with scenarios {
  scenarios.run(main, autostart: false, () => {
    write_file("day/round-2.csv", pairings_file([12]))
    wall = wall_in_play([12])
    type_and_see(wall, "12rs", "1 of 1 finished")
    _ = tasks.sleep(9m)
    type_slowly(wall, "n1")
    from = Clock.now() - 2m
    type_slowly(wall, "2cq")
    _ = tasks.sleep(5s)
    expect screen(wall).contains("Start round 2?")

    type_and_see(wall, "\r", "Round 2: started.")
    expect ruled_games() == [(1, 12)]
    expect saved().starts is [start] and from <= start <= from + 50ms
  })
}

// Keys that wait for a slow disk

test "a wait for the disk doesn't cut a number in two" with scenarios {
  scenarios.run(main, autostart: false, () => {
    wall = wall_in_play(boards_up_to(20))
    set_disk_fault(:slow(50ms))
    wall.type_text("1")
    _ = tasks.sleep(50ms)
    press_on(boards_up_to(20), :sente)
    _ = tasks.sleep(250ms)
    type_slowly(wall, "2rs")
    _ = tasks.sleep(5s)
    expect_ruled_or_told(wall, [(1, 12)])
  })
}

test "a wait for the disk doesn't join two numbers" with scenarios {
  scenarios.run(main, autostart: false, () => {
    wall = wall_in_play(boards_up_to(20))
    set_disk_fault(:slow(250ms))
    press_on(boards_up_to(20)[1..], :sente)
    _ = tasks.sleep(300ms)
    wall.type_text("1")
    _ = tasks.sleep(3s)
    type_slowly(wall, "2p")
    _ = tasks.sleep(15s)
    expect_ruled_or_told(wall, [(1, 2)])
  })
}

test "two numbers aren't joined while a wall opens on a slow disk" with scenarios {
  scenarios.run(main, autostart: false, () => {
    write_file("day/boards.csv", pairings_file(boards_up_to(20)))
    write_file("day/rulings.json", `{"rulings":[]}`)
    press_on(boards_up_to(20), :gote)
    set_disk_fault(:slow(250ms))
    wall = start_command("day", has_terminal: true)
    type_slowly(wall, "1")
    _ = tasks.sleep(3s)
    type_slowly(wall, "2p")
    _ = tasks.sleep(15s)
    expect_ruled_or_told(wall, [(1, 2)])
  })
}

test "a number that waits for the disk closes a board's dialog, and its board isn't resumed"
    with scenarios {
  scenarios.run(main, autostart: false, () => {
    wall = wall_in_play(boards_up_to(20))
    press_on(boards_up_to(20), :sente)
    _ = tasks.sleep(1s)
    set_disk_fault(:slow(50ms))
    type_slowly(wall, "5pc")
    press_on(boards_up_to(20), :gote)
    type_slowly(wall, "12p")
    _ = tasks.sleep(5s)
    expect ruled_games() == [(1, 5), (1, 12)]
    expect screen(wall).contains(" 5 PAUSED") and screen(wall).contains("12 PAUSED")
  })
}

test "an arrow that waits for the disk isn't aimed at cards that have moved since" with scenarios {
  scenarios.run(main, autostart: false, () => {
    wall = wall_in_play(boards_up_to(20))
    type_slowly(wall, "5")
    set_disk_fault(:slow(50ms))

    // A late log brings board 9 to the front, but the screen still has it below board 5.
    press_on(boards_up_to(20), :sente)
    clear_log(9)
    log_press(9, :gote, Clock.now() - 850s)
    _ = tasks.sleep(300ms)
    wall.type_text("\x1b[B")
    type_slowly(wall, "p")
    _ = tasks.sleep(5s)
    expect_ruled_or_told(wall, [(1, 9)])
  })
}

test "Esc and a step to another round both count, though they wait for the disk" with scenarios {
  scenarios.run(main, autostart: false, () => {
    wall = wall_in_play(boards_up_to(20), rounds: 2)
    type_slowly(wall, "[3rs")
    (before, step, round, wait) = each(("]", "[", 1, 3s), ("]", "[", 1, 0s), ("", "]", 2, 0s))
    type_slowly(wall, before)
    set_disk_fault(:slow(50ms))
    press_on(boards_up_to(20), :sente)
    _ = tasks.sleep(250ms)
    type_slowly(wall, "\x1b{step}")
    _ = tasks.sleep(wait)
    expect wait == 0s or screen(wall).starts_with(" Round 1 is over")

    type_slowly(wall, "3rg")
    expect ruled_games() == [(1, 3), (round, 3)]
    rows = results_csv().lines().map(row => Text(row))
    expect rows.size == 1 + round and rows[round].contains("gote won")
  })
}

test "keys that wait behind a slow disk don't reach a round that started meanwhile" with scenarios {
  scenarios.run(main, autostart: false, () => {
    wall = wall_between_rounds()
    rulings = read_file("day/rulings.json") else ""
    log_press(1, :gote, Clock.now())
    set_disk_fault(:slow(250ms))
    write_file("day/rulings.json", rulings.replace(`"starts":[`, "\"starts\":[\"{Clock.now()}\""))
    _ = tasks.sleep(each(0s, 500ms))
    expect screen(wall).starts_with(" Round 1")
    wall.type_text("2rg1rg")
    expect becomes_true(30s, () => screen(wall).contains("your last keys were ignored"))

    set_disk_fault(:ok)
    _ = tasks.sleep(1s)
    expect screen(wall).starts_with(" Round 2") and screen(wall).count("not started") == 2
    type_and_see(wall, "1p", "1 PAUSED")
  })
}

test "after keys that can't be told apart, the wall takes no more until Space" with scenarios {
  scenarios.run(main, autostart: false, () => {
    wall = wall_in_play([1, 2, 3], rounds: 2)
    type_and_see(wall, "1\x1b[c", "can't tell what your last keys were")
    type_slowly(wall, "p\x1b3rg[")
    expect screen(wall).starts_with(" Round 2") and screen(wall).contains("and press Space.")
    type_slowly(wall, " p[3rg")
    expect ruled_games() == [(1, 3)]
  })
}

test "however slow the disk is, a ruling goes to the game that was typed, or the wall says why not" (
  seed: u32,
) with scenarios {
  scenarios.run(main, autostart: false, () => {
    (boards, sync) = ([1, 2, 12, 21], each(0ms, 50ms, 250ms))
    var rng = random.new(Int(seed))
    wall = wall_in_play(boards, rounds: 3)
    if sync > 0ms { set_disk_fault(:slow(sync)) }
    meant = rule_blindly(wall, boards, 3, edit rng)
    ruled = ruled_games()

    var matched = 0
    for game in meant {
      if ruled.get(matched) == game { matched += 1 }
    }

    expect matched == ruled.size
    expect ruled == meant or (sync > 0ms and wall.terminal_output().contains("can't tell"))
  })
}
