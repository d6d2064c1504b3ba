// Plays whole games at random, with a log that arrives in pieces between rulings, and compares the
// board with a referee who goes through each game second by second. Times are in seconds.
import random
import ./board { Action, Board, Refusal, Ruling }
import ./control { Control }
import ./counter { Counter }
import ./game { Hold, Side, Status }
import ./replay { Press }
import ./samples { at, board_with, log_of, press, rule }

data Referee {
  counters: [Counter; 2],
  mover: Side? = none,
  hold: Hold = :free,
  // A pause lasts until a resume or a result, and a mistaken loss isn't one.
  is_paused: Bool = false,
  late_press: Moment? = none,
  first_press: Press? = none,
  seen: List<Press> = [],
  canceled: List<Press> = [],
  struck_out: List<Press> = [],
  // The presses that set a mistaken loss aside.
  played_on: List<Press> = [],
}

fn Referee.is_out(self, side: Side) -> Bool { @counters[Int(side)].is_out }

fn Referee.see(edit self, pressed: Press, byoyomi: Int) {
  @seen.push(pressed)
  if @mover is none and @hold is :free {
    (@first_press, @mover) = (some(pressed), some(pressed.side.opponent()))
    return
  }

  if @canceled.has(pressed) or @late_press is not none or @mover != pressed.side { return }
  if @hold is not :free and (not @is_paused or @is_out(pressed.side)) { return }
  if @is_out(pressed.side) {
    @late_press = pressed.at
  } else {
    (@counters[Int(pressed.side)].period, @mover) = (byoyomi, some(pressed.side.opponent()))
  }
}

// Goes through a game, and takes every one of these rulings at its word. Each comes with whether it
// was a mistaken loss when it was made.
fn watch(control: Control, presses: [Press], rulings: [(Ruling, Bool)], now: Int) -> Referee {
  byoyomi = control.byoyomi.seconds()
  counter = Counter { main: control.main.seconds(), period: byoyomi, periods: control.periods }
  var referee = Referee { counters: [counter; 2] }
  for (ruling, _) in rulings {
    if ruling.action is :cancel(pressed) { referee.canceled.push(pressed) }
    if ruling.action is :restore(pressed) { referee.canceled.retain(each => each != pressed) }
  }

  for second in 0..=now {
    if referee.mover is some(side) and referee.hold is :free {
      referee.counters[Int(side)].tick(byoyomi)
    }

    for pressed in presses {
      if pressed.at == at(second) { referee.see(pressed, byoyomi) }
    }

    for (ruling, is_mistaken) in rulings {
      if ruling.at != at(second) { continue }
      match ruling.action {
        :pause | :reopen => (referee.hold, referee.is_paused) = (:paused, true)
        :resume => (referee.hold, referee.is_paused) = (:free, false)
        :record(outcome) => {
          (referee.hold, referee.is_paused) = (:ended(outcome), referee.is_paused and is_mistaken)
        }
        :cancel(_) | :restore(_) | :strike_out(_) | :bring_back(_) => {}
      }
    }
  }

  referee
}

// Each of the latest results in a row becomes a pause, unless it was a mistaken loss.
fn make_results_pauses(edit rulings: List<(Ruling, Bool)>) {
  for place in reverse 0..rulings.size {
    (ruling, is_mistaken) = rulings[place]
    if ruling.action is :pause | :resume | :reopen { return }
    if ruling.action is :record(_) and not is_mistaken { rulings[place].0.action = :pause }
  }
}

// Like `watch`, but first takes out the presses that are struck out, and then each mistaken loss on
// time that the players played through. Results that were reopened count as pauses.
fn review(board: Board, now: Int) -> Referee {
  var struck_out = List<Press>()
  for ruling in board.rulings {
    if ruling.action is :strike_out(pressed) { struck_out.push(pressed) }
    if ruling.action is :bring_back(pressed) { struck_out.retain(each => each != pressed) }
  }

  presses = board.log.presses.filter(pressed => not struck_out.has(pressed))
  var kept = List<(Ruling, Bool)>(), mistaken = List<Size>(), played_on = List<Press>()
  for second in 0..=now {
    if presses.first_where(each => each.at == at(second)) is some(pressed) {
      if not mistaken.is_empty() { played_on.push(pressed) }
      while mistaken.pop() is some(place) { _ = kept.remove(place) }
    }

    for ruling in board.rulings {
      if ruling.at != at(second) { continue }
      so_far = watch(board.pairing.control, presses, kept, second)
      is_in_play = so_far.hold is :free or not mistaken.is_empty()
      is_mistaken = ruling.action is :record(:time_loss(side)) and not so_far.is_out(side)
      if is_mistaken and is_in_play {
        mistaken.push(kept.size)
      } else if ruling.action is :pause | :resume | :reopen | :record(_) {
        mistaken.clear()
      }

      if ruling.action is :reopen { make_results_pauses(edit kept) }
      kept.push((ruling, is_mistaken))
    }
  }

  Referee { ..watch(board.pairing.control, presses, kept, now), struck_out, played_on }
}

fn Referee.status(self) -> Status {
  if @late_press is not none and @mover is some(side) { return :over(:time_loss(side)) }
  if @hold is :ended(:time_loss(side)) and not @is_out(side) { return :disputed }
  if @hold is :ended(outcome) { return :over(outcome) }
  if @is_out(:sente) or @is_out(:gote) { return :flag_down }
  if @hold is :paused { :paused } else if @mover is none { :waiting } else { :running }
}

fn Referee.allows(self, action: Action) -> Bool {
  match action {
    :pause => @hold is :free
    :resume => @hold is :paused
    :reopen => @hold is :ended(_)
    :record(:time_loss(side)) => @is_out(side)
    :record(_) => @late_press is none
    :cancel(pressed) => @can_correct(pressed) and not @canceled.has(pressed)
    :restore(pressed) => @can_correct(pressed) and @canceled.has(pressed)
    :strike_out(pressed) => @first_press == pressed or @played_on.has(pressed)
    :bring_back(pressed) => @struck_out.has(pressed)
  }
}

fn Referee.can_correct(self, pressed: Press) -> Bool {
  @seen.has(pressed) and @first_press != pressed
}

// Every ruling that could be asked for, including some on presses that haven't been read.
fn every_action(made: [Press]) -> List<Action> {
  var actions: List<Action> = [:pause, :resume, :reopen, :record(:draw)]
  for side in Side.all {
    actions.extend([:record(:win(side)), :record(:time_loss(side))])
  }

  for pressed in made {
    actions.extend([
      :cancel(pressed),
      :restore(pressed),
      :strike_out(pressed),
      :bring_back(pressed),
    ])
  }

  actions
}

// Each kind of ruling is about as likely as another, however many presses there are.
fn choose_action(edit rng: random.Rng, allowed: [Action]) -> Action? {
  kind = rng.below(10)
  rng.choice(allowed.filter(action => match action {
    :pause => kind == 0
    :resume | :reopen => 4 <= kind < 8
    :record(:time_loss(_)) => 3 <= kind < 8
    :record(_) => kind == 1
    :cancel(_) => kind == 2
    :restore(_) => kind == 3
    :strike_out(_) => kind == 8
    :bring_back(_) => kind == 9
  }))
}

fn compare(board: Board, referee: Referee, now: Int) {
  game = board.as_of(at(now)).game
  expect game.status() == referee.status() and game.late_press == referee.late_press
  for side in Side.all {
    expect game.face(side) == referee.counters[Int(side)].face()
    expect game.used(side) == 1s * referee.counters[Int(side)].used
  }
}

fn play_a_game(seed: Int, allowance: Str) {
  var rng = random.new(seed), board = board_with(1, allowance, [])
  var made = List<Press>(), read = 0, now = 0
  for _ in 0..40 {
    // Several things often happen in one second.
    now += rng.below(3)
    if rng.below(3) > 0 {
      last_side = made.last()?.side else :sente
      made.push_unique(press(now, if rng.below(6) == 0 { last_side } else { last_side.opponent() }))
    }

    if rng.below(5) == 0 {
      read = min(read + 1 + rng.below(8), made.size)
      board.log = log_of(made[..read])
    }

    referee = review(board, now)
    compare(board, referee, now)
    actions = every_action(made)
    allowed = actions.filter(action => board.refusal(action, at(now)) is none)
    expect allowed == actions.filter(action => referee.allows(action))

    action = choose_action(edit rng, allowed) else continue
    before = board.as_of(at(now)).game
    preview = board.preview(action, at(now))
    rule(edit board, now, action)
    compare(board, review(board, now), now)
    expect board.as_of(at(now)).game == preview
    if action is not :strike_out(_) | :bring_back(_) {
      expect preview.total_used() == before.total_used()
    }
  }
}

test "a board's clocks, status and refusals agree with a referee's" (seed: u32) {
  play_a_game(Int(seed), each("12s", "0s+4s", "4s+2x3s"))
}

test "the referee agrees when a cancel comes after a loss that was recorded in a pause" {
  play_a_game(1255740608, "0s+4s")
}

type Gap = Int where 1 <= it <= 5

test "recording each flag that a late log shows changes no late press" (moves: List<(Gap, Bool)>) {
  var times: List<Int> = [0], hasty = board_with(1, "0s+4s", [0])
  for (gap, is_read) in moves {
    now = times[times.size - 1] + gap
    times.push(now)
    if is_read { hasty.log = board_with(1, "0s+4s", times).log }

    // A flag that's really down may be recorded too, and then stands with no late press.
    prompt = board_with(1, "0s+4s", times)
    for side in Side.all {
      if prompt.refusal(:record(:time_loss(side)), at(now)) is not none {
        rule(edit hasty, now, :record(:time_loss(side))) catch Refusal(_) {}
      }
    }

    caught_up = Board { ..hasty, log: prompt.log }.as_of(at(now)).game
    expect caught_up.late_press == prompt.as_of(at(now)).game.late_press
  }
}

type Thought = Int where 1 <= it <= 4

// What the manager does in one second. A loss is recorded whenever it's tried and the wall allows
// it.
type Meddling = nothing | read_log | pause | go_on | record_loss | record_win | record_draw

test "players who move in time lose no move and no game, whatever is paused or taken back" (
  thoughts: List<Thought>,
  seed: u32,
) {
  // With no wins or draws, there's nothing that the manager has to take back.
  has_results = each(false, true)
  kinds = Meddling.all.filter(kind => has_results or kind is not :record_win | :record_draw)
  var times: List<Int> = [0]
  for thought in thoughts { times.push(times[times.size - 1] + thought) }
  end = times[times.size - 1]

  var rng = random.new(Int(seed)), board = board_with(1, "0s+4s", [0])
  for now in 0..=end {
    tries: List<Action> = match kinds[rng.below(kinds.size)] {
      :nothing => []
      :read_log => {
        board.log = board_with(1, "0s+4s", times.filter(time => time <= now)).log
        []
      }
      :pause => [:pause]
      :go_on => [:resume, :reopen]
      :record_loss => [:record(:time_loss(:sente)), :record(:time_loss(:gote))]
      :record_win => [:record(:win(:sente))]
      :record_draw => [:record(:draw)]
    }

    for action in tries {
      rule(edit board, now, action) catch Refusal(_) {}
    }
  }

  board.log = board_with(1, "0s+4s", times).log
  if has_results {
    rule(edit board, end, :reopen) catch Refusal(_) {}
  }

  game = board.as_of(at(end)).game
  expect game.moves == thoughts.size and game.status() is not :over(_) | :flag_down
}
