import sim
import system { FakeDisk }
import tasks
import ./folder { load, refresh }
import ./sample_folder {
  finished_round, one_game_in_play, second_round, two_boards, warnings, write,
}
import ./samples { at, log_text, press, round_2 }

with Fs, Disk, FileInfo, FileControl = FakeDisk.new()

// Warnings

test "damage and presses from the future are pointed out" {
  write("boards.csv", two_boards)
  write("board-2.log", "{log_text([0])}oops\n")
  write("board-7.log", log_text([0, 60]))
  expect warnings(load("day"), 9) == [["bad log line 2"], ["press in future"]]
}

test "every wall warns of a clock that went back, for as long as the log shows it" {
  var first = one_game_in_play()
  write("board-7.log", log_text([0, 5, 3]))
  for _ in 0..2 {
    refresh("day", edit first, at(9))
    expect warnings(each(first, load("day")), 9) == [[], ["clock went back"]]
  }

  write("board-7.log", log_text([0]) + log_text([3, 5]))
  refresh("day", edit first, at(9))
  expect warnings(first, 9) == [[], []]
}

test "a log that goes missing keeps its presses, and warns until it's back" {
  write("boards.csv", two_boards)
  write("board-7.log", log_text([0, 5]))
  var loaded = load("day")
  io.remove("day/board-7.log")
  refresh("day", edit loaded, at(9))
  expect loaded.feeds[7].log.presses.size == 2 and not warnings(loaded, 9)[1].is_empty()

  write("board-7.log", log_text([0, 5, 8]))
  refresh("day", edit loaded, at(9))
  expect loaded.feeds[7].log.presses.size == 3 and warnings(loaded, 9) == [[], []]
}

test "a log that starts again, as after a board's restart, is pointed out" {
  var current = one_game_in_play()
  write("board-7.log", log_text([8]))
  refresh("day", edit current, at(9))
  expect warnings(current, 9) == [[], ["log lost presses"]]
}

test "a log that's removed between rounds is only missed by the round that had presses" {
  var current = second_round()
  io.remove("day/board-1.log")
  refresh("day", edit current, at(110))
  expect warnings(current, 110).map(found => found.size) == [1, 0, 0, 0]
}

// A log that starts again loses nothing

test "a settled loss and its result outlast a log that starts again, and a restart" {
  var current = one_game_in_play()
  write("board-7.log", log_text([0, 5, 999]))
  refresh("day", edit current, at(999))
  written = io.read_text("day/results.csv")
  expect written.contains("gote lost on time")

  // The new log may grow longer than the old one was.
  write("board-7.log", log_text(each([], [1000], [1000, 1001, 1002, 1003])))
  if each(false, true) {
    Disk.restart(0)
    current = load("day")
  }

  refresh("day", edit current, at(1010))
  expect current.standings(at(1010))[1].game.status() == :over(:time_loss(:gote))
  expect io.read_text("day/results.csv") == written
}

test "a game goes on where it was when its log starts again, and every wall warns of that" {
  var first = one_game_in_play(), second = load("day")
  write("board-7.log", log_text([0, 5, 8, 9]))
  refresh("day", edit first, at(9))

  // The second wall never saw the last two presses in the board's own log.
  write("board-7.log", log_text([12, 13, 14, 15, 16]))
  refresh("day", edit second, at(20))
  refresh("day", edit first, at(20))
  for wall in [first, second, load("day")] {
    expect wall.feeds[7].log == press_log.parse(log_text([0, 5, 8, 9, 12, 13, 14, 15, 16]))
    expect warnings(wall, 20) == [[], ["log lost presses"]]
  }
}

test "a log that's missing at a restart keeps its presses" {
  _ = one_game_in_play()
  io.remove("day/board-7.log")
  restarted = load("day")
  expect restarted.feeds[7].log.presses.size == 2 and not warnings(restarted, 9)[1].is_empty()
}

test "presses with the same time keep their order if the log starts again between them" {
  var current = one_game_in_play()
  write("board-7.log", log_text([0, 5, 5]))
  refresh("day", edit current, at(9))
  write("board-7.log", log_text([5]))
  expect load("day").feeds[7].log == current.feeds[7].log
}

test "the log of a board that's only in the next round is read as soon as it's listed, and kept" {
  var current = finished_round()
  write("board-9.log", log_text([1020, 1040]))
  write("round-2.csv", "{round_2}9,Mori,Kato,5m\n")
  refresh("day", edit current, at(1045))
  write("board-9.log", "")
  for wall in [current, load("day")] {
    expect wall.feeds[9].log.presses == [press(1020, :gote), press(1040, :sente)]
    expect wall.problems.is_empty() and warnings(wall, 1045) == [[], []]
  }
}

// The copies

test "a press that can't be copied still counts, and that's reported until it's copied" {
  var current = one_game_in_play()
  write("board-7.log", log_text([0, 5, 8]))
  room = replace(edit Fs.free_bytes, 0)
  for _ in 0..2 {
    refresh("day", edit current, at(9))
    expect not current.problems.is_empty() and current.feeds[7].log.presses.size == 3
  }

  Fs.free_bytes = room
  refresh("day", edit current, at(9))
  expect current.problems.is_empty() and io.read_text("day/board-7.kept") == log_text([0, 5, 8])
}

test "a damaged copy is mended from the log" {
  write("board-7.kept", log_text([0, 5])[..each(30..=60)])
  _ = one_game_in_play()
  write("board-7.log", "")
  expect load("day").feeds[7].log.presses == [press(0, :gote), press(5, :sente)]
}

test "a press from any date is copied just once" {
  var current = one_game_in_play()
  stamp = each("0000-01-01T00:00:00+09:00", "9999-12-31T23:59:59.999999999-09:00")
  write("board-7.log", "{stamp} gote\n")
  refresh("day", edit current, at(9))
  kept = io.read_text("day/board-7.kept")
  refresh("day", edit current, at(9))
  expect io.read_text("day/board-7.kept") == kept and load("day") == current
}

test "presses that only a wall still has are copied again if their copy is removed" {
  var current = one_game_in_play()
  write("board-7.log", "")
  io.remove("day/board-7.kept")
  refresh("day", edit current, at(9))
  expect load("day").feeds[7].log.presses == [press(0, :gote), press(5, :sente)]
}

test "a wall whose log looks whole takes in presses that another wall puts back" {
  var first = one_game_in_play()
  write("board-7.log", log_text([12, 13]))
  io.remove("day/board-7.kept")
  var second = load("day")
  refresh("day", edit first, at(20))
  refresh("day", edit second, at(20))
  expect second.feeds[7].log == press_log.parse(log_text([0, 5, 12, 13]))
}

test "walls that copy presses at once keep them all, even if the power fails" {
  opened = one_game_in_play()
  write("board-7.log", log_text([0, 5, 8]))
  copied = simulate(() => tasks.map([1, 2], _ => {
    var own = copy opened.feeds[7]
    own.log = press_log.parse(log_text([0, 5, 8]))
    update_copy("day", 7, edit own) catch _ { return false }
    true
  }))

  Disk.restart(Sim.below(9))
  write("board-7.log", "")
  kept = load("day").feeds[7].log.presses
  expect kept.first_items(2) == [press(0, :gote), press(5, :sente)]
  if copied.has(true) { expect kept[2..] == [press(8, :gote)] }
}
