import system { FakeDisk }
import ./folder { load, make_ruling, refresh }
import ./sample_folder { first_rows, one_game_in_play, results_csv, ruling_at, two_boards, write }
import ./samples { at, log_text, round_1 }

with Fs, Disk, FileInfo, FileControl = FakeDisk.new()

test "results.csv follows the rulings, and a failure to write it is reported until it's written" {
  var current = one_game_in_play()
  make_ruling("day", edit current, ruling_at(9, :record(:draw)))
  room = replace(edit Fs.free_bytes, 0)
  refresh("day", edit current, at(9))
  expect not current.problems.is_empty()

  Fs.free_bytes = room
  refresh("day", edit current, at(9))
  expect current.problems.is_empty() and io.read_text("day/results.csv").contains("draw,9")

  make_ruling("day", edit current, ruling_at(10, :reopen))
  refresh("day", edit current, at(10))
  expect not io.read_text("day/results.csv").contains("draw")
}

test "only other results are set aside, and just once however often the wall is opened" {
  var current = one_game_in_play()
  make_ruling("day", edit current, ruling_at(9, :record(:draw)))
  refresh("day", edit current, at(9))
  make_ruling("day", edit current, ruling_at(10, :record(:draw), 2))
  expect keep_old_results("day", current, at(99)) is none

  for (text, number) in [("first", 1), ("first", 1), ("second", 2)] {
    write("results.csv", text)
    expect keep_old_results("day", current, at(99)) == some("results-old-{number}.csv")
    expect io.read_text("day/results-old-{number}.csv") == text
  }
}

test "a wall that was opened before boards.csv was corrected writes no wrong result" {
  write("boards.csv", two_boards.replace("15m+30s", "1m"))
  write("board-7.log", log_text([0, 90]))
  var hall = load("day")

  write("boards.csv", two_boards)
  var desk = load("day")
  make_ruling("day", edit desk, ruling_at(100, :record(:win(:sente))))
  refresh("day", edit desk, at(100))
  refresh("day", edit hall, at(100))
  expect io.read_text("day/results.csv").contains("15m+30s,sente won")
  expect not hall.problems.is_empty() and desk.problems.is_empty()
}

test "a folder from before there were rounds opens as round 1, with no complaint" {
  write("boards.csv", round_1)
  write("board-1.log", log_text([0, 20]))
  write(
    "rulings.json",
    `{"rulings":[{"at":"1970-01-01T00:00:45Z","board":1,"action":{"record":{"win":"sente"}}}]}`,
  )
  write("results.csv", "board,sente,gote,control,result,seconds\n1,Sato,Ito,0m+30s,sente won,45\n")
  var current = load("day")
  expect keep_old_results("day", current, at(50)) is none
  refresh("day", edit current, at(50))
  expect results_csv().lines()[1..] == first_rows[..1]
}
