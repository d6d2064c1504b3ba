import ./counter { Counter }
import ./samples { at }

const short_control = Control { main: 6s, byoyomi: 3s, periods: 2 }

fn press(seconds: Int, side: Side) -> Event { Event { at: at(seconds), what: :press(side) } }

test "canceling a press gives the time since then back to the player who made it" {
  // Sente knocks the clock at 2, gote hands it back at 3, and sente really moves at 5.
  events = [press(0, :gote), press(2, :sente), press(3, :gote), press(5, :sente)]
  before = replay(short_control, events, Set(), at(7)).game
  expect (before.used(:sente), before.used(:gote), before.moves) == (4s, 3s, 3)

  after = replay(short_control, events, Set.of([Press { at: at(2), side: :sente }]), at(7))
  expect (after.game.used(:sente), after.game.used(:gote), after.game.moves) == (5s, 2s, 1)
  expect after.presses.map(judged => judged.fate) == [:started, :canceled, :out_of_turn, :moved]
  expect after.presses.map(judged => judged.spent) == [none, 2s, none, 5s]
}

test "a canceled press no longer renews byoyomi" {
  events = [press(0, :gote), press(8, :sente)]
  after = replay(short_control, events, Set.of([Press { at: at(8), side: :sente }]), at(10)).game
  expect after.face(:sente) == :byoyomi(2s, 1) and after.face(:gote) == :main(6s, 2)
}

type Few = Int where 0 <= it <= 4
type Step = second | seconds(Few) | move | knock(Side, Bool) | pause | resume

test "a replay agrees with a timekeeper" (main: Few, period: Few, count: Few, steps: List<Step>) {
  (byoyomi, periods) = if period == 0 or count == 0 { (0, 0) } else { (period, count) }
  control = Control { main: 1s * main, byoyomi: 1s * byoyomi, periods }
  var counters = [Counter { main, period: byoyomi, periods }; 2]
  var turn = 0, is_paused = false, is_lost = false, now = 0
  var events = [press(0, :gote)].map(event => event), canceled = Set<Press>()
  for step in steps {
    wait = match step {
      :seconds(seconds) => seconds
      :pause | :resume => 0
      else => 1
    }

    now += wait
    for _ in 0..wait {
      if not is_paused { counters[turn].tick(byoyomi) }
    }

    pressed: (Side, Bool)? = match step {
      :move => (Side.all[turn], false)
      :knock(side, is_canceled) => (side, is_canceled)
      else => none
    }

    if pressed is some((side, is_canceled)) {
      events.push(press(now, side))
      if is_canceled {
        canceled.add(Press { at: at(now), side })
      } else if Int(side) == turn and not (is_paused and counters[turn].is_out) {
        is_lost = counters[turn].is_out
        if not is_lost { (counters[turn].period, turn) = (byoyomi, 1 - turn) }
      }
    }

    if step is :pause | :resume {
      is_paused = step is :pause
      events.push(Event { at: at(now), what: :hold(if is_paused { :paused } else { :free }) })
    }

    game = replay(control, events, canceled, at(now)).game
    expect Int(game.mover) == turn and (game.late_press is not none) == is_lost
    for side in Side.all {
      expect game.face(side) == counters[Int(side)].face()
      expect game.used(side) == 1s * counters[Int(side)].used
    }
  }
}
