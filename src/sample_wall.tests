// A wall with no terminal and no files, for the tests of the screen and the keys. Times are in
// seconds since the day began.
import zone { Zone }
import extra/term_ui as ui
import ./app { App }
import ./board { Board }
import ./day { Day }
import ./estimate { History, PastGame }
import ./key_time { KeyTime }
import ./next_round { Start }
import ./press_log
import ./results { PastFiles }
import ./samples { at, board_with, day_of, log_text, rule }
import ./view

pub const up = "\x1b[A"
pub const down = "\x1b[B"
pub const right = "\x1b[C"
pub const left = "\x1b[D"
pub const escape = "\x1b"

// Tests that read a clock as text need small cards, and this has no room for large ones.
pub const narrow = (39, 24)

pub data Wall {
  state: App,
  session: ui.Session,
  now: Moment,
  past: List<PastGame> = [],
  // When the keys were typed, if that isn't now.
  key_time: KeyTime? = none,
}

pub fn Wall.new(take today: Day, seconds: Int, size: (Int, Int) = (80, 24)) -> Wall {
  Wall { state: App.new(today), session: ui.Session.new(size), now: at(seconds) }
}

pub fn twenty_boards() -> List<Board> {
  List.filled_by(20, index => board_with(index + 1, "15m+30s", [0]))
}

// Gote knocked the clock 16 minutes before the game, which is now paused.
pub fn false_start() -> Wall {
  var board = board_with(1, "15m+30s", [])
  board.log = press_log.parse(log_text([0]) + log_text([960, 965]))
  rule(edit board, 975, :pause)
  Wall(day_of([board]), 980)
}

// A late log disputed a loss on time, and then gote knocked the clock.
pub fn knocked_dispute() -> Wall {
  var board = board_with(1, "0m+30s", [0])
  rule(edit board, 40, :record(:time_loss(:sente)))
  board.log = press_log.parse(log_text([0, 29, 150]))
  Wall(day_of([board]), 160)
}

// Starts a round as the folder would, with the pairings that are upcoming.
pub fn start_round(edit current: Day, start: Start) {
  next_round.begin(edit current, start)
  if current.upcoming is :pairings(pairings) { current.pairings[start.round] = pairings }
}

// Looking

pub fn Wall.screen(edit self) -> Text {
  @state.follow_start(@now)
  frame = @session.render((edit provider) => with ui.View = edit provider {
    time = @key_time else KeyTime { earliest: @now, latest: @now }
    view.show(
      edit @state,
      PastFiles { others: History.new(@past) },
      Zone.new_utc(),
      @now,
      _ => time,
    )
    @state.carry_out((edit current, request) => {
      match request {
        :rule(ruling) => current.rule(ruling) catch refusal { return "{refusal.message}" }
        :start(start) => start_round(edit current, start) catch found { return found.message() }
      }

      none
    })
  })

  frame.text()
}

// Returns every screen of the next ten seconds.
pub fn Wall.watch(edit self) -> Text {
  var screens = ""
  for _ in 0..20 {
    screens.add("{@screen()}\n")
    @wait(500ms)
  }

  screens
}

// Returns the screen as one line, with single spaces.
pub fn squeezed(screen: Str) -> Text { screen.words().list().join(" ") }

// Returns the cards as one line, on a screen that's too narrow for large digits.
pub fn Wall.cards(edit self) -> Text {
  @session.resize(narrow)
  screen = @screen()
  @session.resize((80, 24))
  squeezed(screen)
}

pub fn Wall.cards_at(edit self, seconds: Int) -> Text {
  @wait(at(seconds) - @now)
  @cards()
}

pub fn Wall.board(self) -> Board { @state.day.board(1, 1, @now) }

pub fn Wall.results(self) -> Text { results.to_csv(@state.day.standings(@now)) }

// Returns the lines of a lone board's card, with single spaces.
pub fn card_of(board: Board, seconds: Int) -> List<Text> {
  var shown = Wall(day_of([board]), seconds, narrow)
  shown.screen().lines()[2..6].map(line => line.words().list().join(" "))
}

// Returns the row of the list of presses that has this time.
pub fn listed(board: Board, seconds: Int, stamp: Str) -> Text {
  var shown = Wall(day_of([board]), seconds)
  screen = shown.type_keys("1c")
  screen.lines().first_where(line => line.contains(stamp)) else panic("no {stamp} in {screen}")
}

// Typing and waiting

pub fn Wall.wait(edit self, time: Duration) {
  @now += time
  @session.advance(time)
}

// Returns the screen after these keys.
pub fn Wall.type_keys(edit self, keys: Str) -> Text {
  _ = @screen()
  @session.send_keys(keys, uses_alt: false)
  @screen()
}

pub fn Wall.type_when(edit self, seconds: Int, keys: Str) -> Text {
  @wait(at(seconds) - @now)
  @type_keys(keys)
}

// Returns the screen after these keys, which come 0.3 seconds apart. ←↑↓→ stand for the arrows.
pub fn Wall.type_slowly(edit self, keys: Str) -> Text {
  for key in keys.chars {
    @wait(300ms)
    _ = @type_keys(match key {
      '←' => left
      '→' => right
      '↑' => up
      '↓' => down
      else => "{key}"
    })
  }

  @screen()
}

// Types the keys at this row of the list of presses, counted from the newest, and returns the
// screen.
pub fn Wall.type_at(edit self, row: Size, keys: Str) -> Text {
  screen = @type_keys("1c{down.repeat(row)}{keys}")
  _ = @type_keys(escape)
  screen
}
