// Which game the manager's keys mean: the round that's shown, and the board that's chosen in it.
// Keys may have waited while the screen changed, and where that leaves a doubt, they mean no game.
import ./board { BoardNumber, RoundNumber }
import ./key_time { KeyTime }

// Digits that are typed within this time of each other make one board's number.
pub const typing_gap = 1500ms

// A key mustn't reach a round that started after it was typed. This is too short for anyone to see
// a new screen.
const unseen_time = 50ms

// The screen is this far behind on any disk, so cards that move so soon after an arrow don't count.
const aiming_time = 200ms

// A board is kept by its number and not by its place on the wall, because cards move.
type Choice = nothing | board(BoardNumber) | no_such_board(digits: Text)

// The digits are none if the wall can't tell where the number began.
data Number { digits: Text?, last_key: KeyTime }

pub type Aim {
  // The round that's on the screen, which is the only one that keys act on.
  pub readonly round: RoundNumber,
  // The last round whose start the screen has followed.
  pub readonly latest_round: RoundNumber,
  choice: Choice = :nothing,
  // The number that the next digit may add to, even if it's no board's.
  number: Number? = none,
  // Some keys couldn't be read. They may have led to another round, so no more are taken until the
  // manager has looked at the screen.
  pub readonly has_lost_keys: Bool = false,
  // These three are changes on the screen that a waiting key may not have seen: the last start by
  // another wall, the last time that the cards changed places, and a warning that's still shown.
  followed_at: Moment? = none,
  cards_moved_at: Moment? = none,
  unsure_since: Moment? = none,
}

pub fn Aim.new(round: RoundNumber) -> Aim { Aim { round, latest_round: round } }

pub fn Aim.board(self) -> BoardNumber? {
  if @choice is :board(number) { number } else { none }
}

// Returns the last number that was typed, if it was no board's.
pub fn Aim.wrong_number(self) -> Text? {
  if @choice is :no_such_board(digits) { digits } else { none }
}

// Whether to warn that the wall couldn't tell which board some keys meant.
pub fn Aim.is_unsure(self) -> Bool { @unsure_since is not none }

// Whether the screen changed after this time. A change that's dated in the future is from before
// the clock was set back.
fn came_after(change: Moment?, time: Moment, now: Moment) -> Bool {
  change is some(at) and time < at <= now
}

// Choosing a board

fn Aim.choose(edit self, take choice: Choice, time: KeyTime, now: Moment) {
  @choice = choice

  // A key that was already waiting mustn't take the warning away before it's seen.
  if not came_after(@unsure_since, time.earliest, now) { @unsure_since = none }
}

fn Aim.give_up(edit self, now: Moment) { (@choice, @unsure_since) = (:nothing, some(now)) }

pub fn Aim.choose_none(edit self, time: KeyTime, now: Moment) { @choose(:nothing, time, now) }

// An arrow goes by the chosen board and the cards' places, so the wall has to be sure of both.
pub fn Aim.choose_by_arrow(edit self, board: BoardNumber, time: KeyTime, now: Moment) {
  have_moved = came_after(@cards_moved_at, time.earliest + aiming_time, now)
  if have_moved or (@is_unsure() and @board() is none) {
    @give_up(now)
  } else {
    @choose(:board(board), time, now)
  }
}

pub fn Aim.note_cards_moved(edit self, now: Moment) { @cards_moved_at = now }

// Chooses whichever of these boards has the whole number so far.
pub fn Aim.type_digit(edit self, digit: Int, boards: [BoardNumber], time: KeyTime, now: Moment) {
  known = @earlier_digits(time).map(earlier => "{earlier}{digit}")
  @number = Number { digits: known, last_key: time }
  digits = known else return @give_up(now)
  match boards.first_where(board => "{board}" == digits) {
    some(board) => @choose(:board(board), time, now)
    none => @choose(:no_such_board(digits), time, now)
  }
}

// Returns the digits that a key at this time adds to, or none if that can't be told.
fn Aim.earlier_digits(self, time: KeyTime) -> Text? {
  Number { digits, last_key } = @number else return ""
  if time.earliest - last_key.latest > typing_gap { return "" }
  if 0s <= time.latest - last_key.earliest <= typing_gap { digits } else { none }
}

// The digits that follow an ignored one aren't a number of their own.
pub fn Aim.skip_digit(edit self, time: KeyTime) {
  @number = Number { digits: none, last_key: time }
}

// Returns when the last digit was typed, unless another key has ended its number.
pub fn Aim.last_digit_at(self) -> Moment? { @number?.last_key.latest }

pub fn Aim.end_number(edit self) { @number = none }

// Choosing a round

pub fn Aim.is_on_earlier_round(self) -> Bool { @round < @latest_round }

// A board's number means another game in another round, so none stays chosen.
fn Aim.go_to(edit self, round: RoundNumber) { (@round, @choice) = (round, :nothing) }

// Returns false if there's no such round.
pub fn Aim.step(edit self, step: Int) -> Bool {
  round = RoundNumber.of(@round + step) else return false
  if round > @latest_round { return false }
  @go_to(round)
  true
}

// Goes to a round that has just started.
pub fn Aim.enter_round(edit self, round: RoundNumber) {
  @latest_round = round
  @go_to(round)
}

// The same for a round that another wall started, which the manager at this one doesn't expect.
pub fn Aim.follow_start(edit self, round: RoundNumber, now: Moment) {
  @enter_round(round)
  @followed_at = now

  // The rest of a number that was begun in the old round isn't a number of its own.
  if edit @number is some(number) { number.digits = none }
}

// Whether a key may have been typed before the manager could see another wall's start.
pub fn Aim.may_mean_old_round(self, time: KeyTime, now: Moment) -> Bool {
  came_after(@followed_at, time.earliest - unseen_time, now)
}

pub fn Aim.lose_keys(edit self) { (@choice, @has_lost_keys) = (:nothing, true) }

pub fn Aim.take_keys_again(edit self) { @has_lost_keys = false }
