import system { FakeDisk }
import ./board { Action }
import ./next_round { Start }

with Fs, Disk, FileInfo, FileControl = FakeDisk.new()

test "the demo's games come to an end, and a paused one waits" {
  set_time_limit(120s)
  start = Moment.epoch() + 1h
  _ = create("trial", start)
  var current = folder.load("trial")
  folder.make_ruling("trial", edit current, Ruling { at: start, board: 1, action: :pause })
  paused_log = io.read_text("trial/board-1.log")
  for second in 1..=300 {
    play_on("trial", edit current, start + 1s * second)
    folder.refresh("trial", edit current, start + 1s * second)
  }

  expect io.read_text("trial/results.csv").contains(" won,")
  expect io.read_text("trial/board-1.log") == paused_log
}

test "the demo has a second round, and plays it once it's started" {
  start = Moment.epoch() + 1h
  _ = create("trial", start)
  var current = folder.load("trial")
  for standing in current.standings(start) {
    action = Action.record(if standing.game.status() is :over(loss) { loss } else { :draw })
    current.rule(Ruling { at: start, board: standing.pairing.board, action })
  }

  folder.start_round("trial", edit current, Start { at: start, asked: start, round: 2 })
  for second in 1..=70 {
    play_on("trial", edit current, start + 2s * second)
    folder.refresh("trial", edit current, start + 2s * second)
  }

  played = current.standings(start + 140s).filter(each => each.round == 2)
  expect played.count(each => each.game.moves > 0 and each.warnings.is_empty()) == board_count
  expect Set.of(played.flat_map(each => [each.pairing.sente, each.pairing.gote])).size == 40
}
