import sim
import system { FakeDisk }
import tasks
import ./board { Action, Refusal }
import ./folder { load, make_ruling, refresh, start_round }
import ./press_log
import ./sample_folder { finished_round, one_game_in_play, ruling_at, warnings, write }
import ./samples { at, log_text, press, start_at }

with Fs, Disk, FileInfo, FileControl = FakeDisk.new()

// Saving

test "every kind of ruling is read back as it was made" {
  var current = one_game_in_play()
  knock = press_log.parse("1970-01-01T00:00:06.000001Z gote").presses[0]
  write("board-7.log", log_text([0, 5]) + press_log.line_for(knock))
  actions: List<Action> = [
    :pause,
    :cancel(knock),
    :restore(knock),
    :strike_out(press(0, :gote)),
    :bring_back(press(0, :gote)),
    :record(:draw),
    :reopen,
    :resume,
  ]
  for action in actions { make_ruling("day", edit current, ruling_at(9, action)) }
  make_ruling("day", edit current, ruling_at(9999, :record(:time_loss(:sente))))
  expect current.rulings.size == 9 and load("day") == current
}

test "a ruling that can't be saved doesn't take effect" {
  var current = one_game_in_play()
  Fs.free_bytes = 0
  expect make_ruling("day", edit current, ruling_at(9, :pause)) fails io.Error { .. }
  expect current.rulings.is_empty()
}

test "a wall whose clock is behind its rulings says so" {
  var current = one_game_in_play()
  make_ruling("day", edit current, ruling_at(60, :pause))
  expect warnings(current, 9) == [[], ["wall clock behind"]]
}

// Damage

test "damaged rulings are neither ignored nor written over" {
  var current = one_game_in_play()
  make_ruling("day", edit current, ruling_at(9, :pause))
  write("rulings.json", "oops")
  refresh("day", edit current, at(9))
  expect not current.problems.is_empty() and current.rulings.size == 1
  expect make_ruling("day", edit current, ruling_at(10, :resume)) fails Unusable { .. }
  expect load("day") fails Unusable { .. }
  expect Fs.files["day/rulings.json"] == "oops"
}

test "starts that are out of order are damage" {
  _ = finished_round()
  write("rulings.json", `{"rulings":[],"starts":["1970-01-01T00:02:00Z","1970-01-01T00:01:00Z"]}`)
  expect load("day") fails Unusable { .. }
}

// Putting back what the file has lost

test "a result outlasts its wall, even if rulings.json was removed after the last ruling" {
  var current = one_game_in_play()
  make_ruling("day", edit current, ruling_at(9, :record(:draw)))
  io.remove("day/rulings.json")
  refresh("day", edit current, at(9))
  expect load("day").rulings == [ruling_at(9, :record(:draw))]
}

test "a wall forgets no ruling if another wall starts the file again" {
  var first = one_game_in_play()
  make_ruling("day", edit first, ruling_at(9, :pause))
  io.remove("day/rulings.json")
  var second = load("day")
  make_ruling("day", edit second, ruling_at(10, :pause, 2))

  if each(false, true) {
    refresh("day", edit first, at(10))
    expect first.rulings.size == 2 and load("day").rulings == first.rulings
  }

  make_ruling("day", edit first, ruling_at(11, :resume))
  refresh("day", edit first, at(11))
  expect first.problems.is_empty()
    and load("day").rulings
      == [ruling_at(9, :pause), ruling_at(10, :pause, 2), ruling_at(11, :resume)]
}

test "rulings that an older file lacks are put back in their order" {
  var current = one_game_in_play()
  make_ruling("day", edit current, ruling_at(9, :pause))
  backup = io.read_text("day/rulings.json")
  make_ruling("day", edit current, ruling_at(10, :resume))
  write("rulings.json", backup)
  var second = load("day")
  make_ruling("day", edit second, ruling_at(11, :record(:draw)))

  make_ruling("day", edit current, ruling_at(12, :reopen))
  expect load("day").rulings.map(ruling => ruling.action)
    == [:pause, :resume, :record(:draw), :reopen]
}

test "rulings that can't be put back are reported, and are saved again with the next" {
  var current = one_game_in_play()
  make_ruling("day", edit current, ruling_at(9, :pause))
  io.remove("day/rulings.json")
  room = replace(edit Fs.free_bytes, 0)
  refresh("day", edit current, at(9))
  expect not current.problems.is_empty()

  Fs.free_bytes = room
  make_ruling("day", edit current, ruling_at(10, :resume))
  expect load("day").rulings.size == 2
}

test "a start that the file has lost is put back, even if it was made again meanwhile" {
  var current = finished_round()
  backup = io.read_text("day/rulings.json")
  start_round("day", edit current, start_at(100))
  write("rulings.json", backup)
  var other = load("day")
  if each(false, true) { start_round("day", edit other, start_at(110)) }
  refresh("day", edit current, at(110))
  refresh("day", edit other, at(110))
  for wall in [current, other, load("day")] { expect wall.starts == [at(100)] }
}

// Several walls at once

test "of two walls that pause one board at once, one is refused" {
  opened = one_game_in_play()
  accepted = tasks.map([1, 2], _ => {
    var own = copy opened
    make_ruling("day", edit own, ruling_at(9, :pause)) catch Refusal.already_paused { return false }

    true
  })

  expect accepted.count(is_accepted => is_accepted) == 1 and load("day").rulings.size == 1
}

test "of two walls that strike out one press at once, one is refused" {
  opened = one_game_in_play()
  accepted = tasks.map([1, 2], _ => {
    var own = copy opened
    make_ruling(
      "day",
      edit own,
      ruling_at(9, :strike_out(press(0, :gote))),
    ) catch Refusal.is_struck_out {
      return false
    }

    true
  })

  expect accepted.count(is_accepted => is_accepted) == 1 and load("day").rulings.size == 1
}

test "walls that rule at once lose none of each other's rulings, even if the power fails" {
  opened = one_game_in_play()
  wanted = [ruling_at(9, :pause), ruling_at(9, :pause, 2), ruling_at(9, :cancel(press(5, :sente)))]
  accepted = simulate(() => tasks.map(wanted, ruling => {
    var own = copy opened
    make_ruling("day", edit own, ruling) catch _ { return false }
    true
  }))

  Disk.restart(Sim.below(9))
  saved = load("day").rulings
  for index, ruling in wanted {
    if accepted[index] { expect saved.has(ruling) }
  }
}

test "putting rulings back loses none that another wall makes at the same time" {
  var opened = one_game_in_play()
  other = copy opened
  make_ruling("day", edit opened, ruling_at(9, :pause))
  io.remove("day/rulings.json")
  wanted = [ruling_at(9, :pause), ruling_at(10, :pause, 2)]
  is_saved = simulate(() => tasks.map([true, false], is_putting_back => {
    var own = if is_putting_back { copy opened } else { copy other }
    {
      if is_putting_back {
        catch_up("day", edit own)
      } else {
        make_ruling("day", edit own, wanted[1])
      }
    } catch _ {
      return false
    }

    true
  }))

  Disk.restart(Sim.below(9))
  saved = load("day").rulings
  for index, ruling in wanted {
    if is_saved[index] { expect saved.has(ruling) }
  }
}
