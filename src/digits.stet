// Large digits, drawn with half blocks.

pub const height = 3

// Each character's pixels, in five rows.
table pixels(char: Char) -> Str? {
  '0'  => "### #.# #.# #.# ###"
  '1'  => "##. .#. .#. .#. ###"
  '2'  => "### ..# ### #.. ###"
  '3'  => "### ..# ### ..# ###"
  '4'  => "#.# #.# ### ..# ..#"
  '5'  => "### #.. ### ..# ###"
  '6'  => "### #.. ### #.# ###"
  '7'  => "### ..# ..# ..# ..#"
  '8'  => "### #.# ### #.# ###"
  '9'  => "### #.# ### ..# ###"
  ':'  => ". # . # ."
  'F'  => "### #.. ##. #.. #.."
  'L'  => "#.. #.. #.. #.. ###"
  'A'  => ".#. #.# ### #.# #.#"
  'G'  => "### #.. #.# #.# ###"
  else => none
}

table block(upper: Bool, lower: Bool) -> Str {
  true  | true  => "█"
  true  | false => "▀"
  false | true  => "▄"
  false | false => " "
}

// Returns the lines that draw the text. A character that has no large form, such as a unit, stays
// small on the last line.
pub fn enlarge(text: Str) -> List<Text> {
  var lines = List.filled(height, Text())
  for char in text.chars {
    for line, edit drawn in lines {
      if not drawn.is_empty() { drawn.add(" ") }
      drawn.add(glyph_line(char, line))
    }
  }

  lines
}

// The top half of the first line is blank, so that the last pixels sit on the baseline.
fn glyph_line(char: Char, line: Size) -> Text {
  glyph = pixels(char) else return if line == height - 1 { "{char}" } else { " " }
  rows = glyph.words().list()
  var drawn = ""
  for column, lower in rows[line * 2].bytes {
    drawn.add(block(line > 0 and rows[line * 2 - 1][column] == '#', lower == '#'))
  }

  drawn
}

expect enlarge("1:7s") == ["▄▄    ▄▄▄  ", " █  ▀   █  ", "▄█▄ ▀   █ s"]
