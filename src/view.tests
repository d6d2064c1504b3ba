// A Session runs the view with no terminal.
import ./board { Board }
import ./round { Round }
import ./samples { at, board_with, rule }

type Wall { state: App, session: ui.Session, now: Moment }

fn wall_of(take boards: List<Board>, seconds: Int, size: (Int, Int) = (80, 24)) -> Wall {
  Wall { state: App { round: Round { boards } }, session: ui.Session.new(size), now: at(seconds) }
}

fn Wall.screen(edit self) -> Text {
  frame = @session.render((edit provider) => with ui.View = edit provider {
    show(edit @state, Zone.new_utc(), @now)
  })

  frame.text()
}

fn twenty_boards() -> List<Board> {
  List.filled_by(20, index => board_with(index + 1, "15m+30s", [0]))
}

test "cards show main time followed by byoyomi, and who is on move, with trouble first" {
  var finished = board_with(4, "10m", [0])
  rule(edit finished, 30, :record(:win(:gote)))
  boards = [
    board_with(1, "15m+30s", [0, 20]),
    board_with(2, "0m+3x30s", [0, 40]),
    board_with(3, "10m", []),
    finished,
  ]

  var shown = wall_of(boards, 65)
  screen = shown.screen()
  expect screen.contains("00:01:05  1 of 4 finished  1 in time trouble")
  expect screen.lines()[1..5] == [
    "  2 time trouble      1                   3 not started       4 finished",
    " ▲Sato         30s×2 ▲Sato      14:40+30 ▲Sato         10:00 ▲Sato          9:30",
    " △Ito          ▸5s×3 △Ito      ▸14:15+30 △Ito          10:00 △Ito          10:00",
    " move 2 · 0m+3x30s   move 2 · 15m+30s    10m                 gote won",
  ]
}

test "twenty boards fit on 80 by 24" {
  var shown = wall_of(twenty_boards(), 0)
  expect shown.screen().count("move 1") == 20
}

test "a screen of any size can be drawn" (columns: u8, rows: u8) {
  var shown = wall_of(twenty_boards(), 0, (Int(columns), Int(rows)))
  _ = shown.screen()
}
