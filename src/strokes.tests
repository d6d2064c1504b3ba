// Returns the events for keys that are all read at once, as the view would get them.
fn read_together(keys: Str) -> List<Event> {
  var parser = tui.InputParser.new(100)
  parser.push(keys.bytes)
  var found = take_all(edit parser)
  parser.flush()
  found.append(take_all(edit parser))

  var again = tui.InputParser.new(100), events = List<Event>()
  for stroke in found { again.push(stroke.bytes) }
  while again.next_without_alt() is some(event) { events.push(event) }
  expect events == found.map(stroke => stroke.event)
  events
}

fn read_apart(keys: [Text]) -> List<Event> { keys.flat_map(key => read_together(key)) }

test "Esc and the keys after it are told apart" {
  keys = each("[", "]", "[3rg", "]12p", "[[3rg", "[]3", "\x1b[", "[n\r")
  typed = keys.chars.map(key => "{key}")
  expect read_together("\x1b{keys}") == [Event.key(:escape, :plain)] + read_apart(typed)
  expect read_apart(typed).size == keys.size
}

test "a terminal's own keys are kept, and pastes and unknown keys are dropped" {
  expect read_together("\x1b[A\x1b[3~\x03")
    == [:key(:up, :plain), :key(:delete, :plain), :key(:char('c'), :ctrl)]
  expect read_together("\x1b[200~12p\x1b[201~\x1b[E").is_empty()
}

test "what may or may not be typed keys is garbled" {
  expect read_together(each("\x1b[c", "\x1b]11;rgb:dd/dd/dd\x07")) == [plain(garbled).event]
}

// Esc and the brackets are here twice, since they're what makes keys run together.
const wall_keys: List<Text> = [
  "\x1b", "\x1b", "[", "[", "]", "]", "1", "2", "0", "p", "r", "c", "n", "g", "d", "o", "\r",
  "\x1b[A",
]

test "any keys that are read together are as typed, up to where they're said to be garbled" (
  choices: List<u8>,
) {
  keys = choices.first_items(12).map(choice => wall_keys[choice % wall_keys.size])
  (found, typed) = (read_together(keys.join("")), read_apart(keys))
  match found.find(plain(garbled).event) {
    some(place) => expect typed.first_items(place) == found[..place]
    none => expect found == typed
  }
}
