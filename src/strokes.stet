// Tells apart the keys in what a terminal has sent. Esc is a key, and also begins the sequences for
// others such as the arrows, so keys that are read together can look like one.
import extra/tui { Event }

// `bytes` are read as `event`, whatever comes after them.
pub data Stroke { event: Event, bytes: List<u8> }

// This takes the place of keys that can't be told apart.
pub const garbled = '\u{FFFD}'

const escape = 0x1b

// What a terminal ends its own keys' sequences with. The wall has no use for these as keys.
const sequence_ends = ascii_set_where(c => c is 'A'..='Z' | '~')

const typed_keys = ascii_set_where(c => c is 'a'..='z' | '0'..='9' | '[' | ']')

// Returns the keys that the parser has whole. Pastes and keys that it doesn't know are dropped.
pub fn take_all(edit parser: tui.InputParser) -> List<Stroke> {
  var found = List<Stroke>()
  while parser.next_without_alt() is some(event) {
    found.append(strokes_in(event, parser.last_bytes()))
  }

  found
}

fn strokes_in(event: Event, bytes: [u8]) -> List<Stroke> {
  if bytes.first() != escape or sequence_ends.has(bytes[bytes.size - 1]) {
    return if event is :key(_, _) { [Stroke { event, bytes }] } else { [] }
  }

  // Some terminals send Esc [ c for Shift and an arrow, so that could be one key or three.
  after = bytes[1..]
  if (event is :key(_, _) and after.size > 1) or not after.all(byte => typed_keys.has(byte)) {
    return [plain(garbled)]
  }

  // This is the code for Esc in kitty's protocol, which can't be taken for the start of a sequence.
  esc = Stroke { event: :key(:escape, :plain), bytes: copy "\x1b[27u".bytes }
  [esc] + after.map(byte => plain(Char(byte)))
}

fn plain(key: Char) -> Stroke {
  Stroke { event: :key(:char(key), :plain), bytes: copy "{key}".bytes }
}
