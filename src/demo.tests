import system { FakeDisk }

with Fs, Disk, FileInfo, FileControl = FakeDisk.new()

test "the demo's games come to an end, and a paused one waits" {
  set_time_limit(120s)
  start = Moment.epoch() + 1h
  _ = create("trial", start)
  var current = folder.load("trial")
  folder.make_ruling("trial", edit current, Ruling { at: start, board: 1, action: :pause })
  paused_log = io.read_text("trial/board-1.log")
  for second in 1..=300 {
    play_on("trial", edit current, start + 1s * second)
    folder.refresh("trial", edit current, start + 1s * second)
  }

  expect io.read_text("trial/results.csv").contains(" won,")
  expect io.read_text("trial/board-1.log") == paused_log
}
