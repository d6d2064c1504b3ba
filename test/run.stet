// Types into the built program, PROGRAM, on a terminal of its own, and checks what it draws.
//
// The day is a very large one. Whole screens are tested with no terminal, on src/sample_wall.tests.
import exec
import io
import net
import settings
import tasks
import extra/tui

// Plays the program's output on `screen`, which is a terminal emulator, until that shows `text`.
fn wait_for(terminal: net.Conn, edit screen: tui.Pane, text: Str) {
  while not screen.frame(0).text().contains(text) {
    output = tasks.limit_waits(10s, () => terminal.next()) catch _ { none }
    _ = screen.push(output else panic("it didn't show {text}, but {screen.frame(0).text()}"))
  }
}

// This has no room for large digits, so the clocks can be read as text.
const columns = 39

const end_key = "\x1b[F"
const right_key = "\x1b[C"

// Board 1 is left to start later. The others have far more moves than any real game.
fn make_day() {
  io.make_folders("day")
  var boards = "board,sente,gote,control\n1,Sato,Ito,15m+30s\n"
  start = Clock.now() - 5000s
  for number in 2..=20 {
    boards.add("{number},Abe,Ono,3h+60s\n")
    presses = List.filled_by(5000, turn => "{start + 1s * turn} {["gote", "sente"][turn % 2]}\n")
    io.save("day/board-{number}.log", presses.join(""))
  }

  io.save("day/boards.csv", boards)
  io.save("day/round-2.csv", boards)
  past = List.filled_by(200_000, index => "{["15m+30s", "3h+60s"][index % 2]},{index / 10}\n")
  io.save("past.csv", "control,seconds\n{past.join("")}")
}

fn main() {
  program = settings.program("PROGRAM") else panic("PROGRAM isn't set")
  options = exec.Start {
    input: :terminal,
    output: :terminal,
    rows: 90,
    columns,
    input_permit: exec.any_input(),
  }

  make_day()
  :started(child) = exec.start("{program} day past.csv", options) else panic("it didn't start")
  terminal = Exec.stream(child, :input) else panic("it has no terminal")
  var screen = tui.Pane.new(columns, 90, 0)
  for text in ["not started", "move 5000", "Round ends about"] {
    wait_for(terminal, edit screen, text)
  }

  io.append_lines("day/board-1.log", "{Clock.now()} gote\n")
  wait_for(terminal, edit screen, "▸14:")
  results = List.filled_by(20, index => "{index + 1}rs").join("")
  steps = [
    ("17p", "17 PAUSED"),
    ("c\r", "move 4999"),
    ("c{end_key}x", "move 4998"),
    ("rs", "1 of 20 finished"),
    ("ro", "0 of 20 finished"),
    ("5c12p", "12 PAUSED"),
    ("5r{right_key}p", "6 PAUSED"),
    (results[..], "The round is over."),
    ("n9", "17, 18, 19, 20."),
    ("\r", "\n Round 2: it can't start from then"),
    ("0\r", "Round 2: started."),
    ("[2rd", "Round 1, board 2: recorded"),
    ("\x1b]", " Round 2  "),
    ("\x1b[13rg", "Round 1, board 13: recorded"),
    ("3c]5p", "Board 5: paused."),
  ]

  for (keys, text) in steps {
    terminal.add(keys.bytes)
    wait_for(terminal, edit screen, text)
  }

  terminal.add("q".bytes)

  // Read to the end, since it can't end while the terminal's buffer is full.
  while tasks.limit_waits(10s, () => terminal.next()) is not none {}
  if not exec.wait_for_end(child) is :exited(0) { panic("it didn't end cleanly") }
  for row in ["17,Abe,Ono,180m+60s,sente won", "\n2,Abe,Ono,180m+60s,draw"] {
    if not io.read_text("day/results.csv").contains(row) { panic("{row} wasn't written") }
  }
}
