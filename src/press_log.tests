fn press(ms: Int, side: Side) -> Press { Press { at: Moment.epoch() + 1ms * ms, side } }

test "lines may have any offset, CR LF, a byte-order mark and blank lines between them" {
  log = parse("\u{feff}1970-01-01T00:00:01.25Z gote\r\n\n1970-01-01T09:00:02+09:00  sente\n")
  expect log.presses == [press(1250, :gote), press(2000, :sente)] and log.first_bad_line() is none
}

test "presses are put in order of time, ties keep their order, and repeats count once" {
  written = [press(5, :sente), press(5, :gote), press(1, :gote), press(5, :sente)]
  expect parse(lines_for(written)).presses == [press(1, :gote), press(5, :sente), press(5, :gote)]
}

test "a line that's half written is neither a press nor damage" {
  line = line_for(press(1250, :sente))
  log = parse(line.bytes[..each(0..line.size - 1)])
  expect log.presses.is_empty() and log.first_bad_line() is none
}

test "a damaged line is reported, and the rest still count" {
  bad = each("sente", "1970-01-01T00:00:02Z", "1970-01-01T00:00:02 sente", "1970-01-01T00:00:02Z x")
  log = parse("{line_for(press(1, :gote))}{bad}\n{line_for(press(9, :sente))}{bad}\n")
  expect log.presses == [press(1, :gote), press(9, :sente)] and log.first_bad_line() == 2
}

test "a press reads back as it was written" (micros: u32, side: Side) {
  written = Press { at: Moment.epoch() + 1us * Int(micros), side }
  expect parse(line_for(written)).presses == [written]
}

test "junk can't hide the press after it" (junk: List<u8>) {
  expect parse(concat([junk, "\n", line_for(press(1, :gote))])).presses.has(press(1, :gote))
}
