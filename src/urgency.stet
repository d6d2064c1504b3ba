// Which boards come to the front of the wall.
import ./game { Game, Side, has_result_that_stands }
import ./round { Standing }

// A player with this little main time, or none, is in time trouble.
const trouble_time = 1m

// In order, from the front of the wall to the back.
pub type Urgency = needs_manager | time_trouble | paused | playing | waiting | finished

pub fn urgency_of(standing: Standing) -> Urgency {
  claim (result is :finished) == has_result_that_stands(standing.game)

  game = standing.game
  match game.status() {
    :flag_down | :disputed => :needs_manager
    // A loss that a late press has settled stays in front until the manager has recorded it.
    :over(_) => if game.is_finished() { :finished } else { :needs_manager }
    :waiting => :waiting
    :running | :paused if standing.is_round_over => {
      if game.started is none { :waiting } else { :needs_manager }
    }
    :running | :paused if is_short(game, :sente) or is_short(game, :gote) => :time_trouble
    :paused => :paused
    :running => :playing
  }
}

fn is_short(game: Game, side: Side) -> Bool {
  game.started is not none and game.control.main - game.used(side) <= trouble_time
}

// Returns what the player would have for their next move if they pressed now, near enough. Unlike
// the time left, it doesn't go up and down with each move in byoyomi, so the cards keep still.
fn time_in_hand(game: Game, side: Side) -> Duration {
  match game.face(side) {
    :main(left, periods) => left + game.control.byoyomi * periods
    :byoyomi(_, periods) => game.control.byoyomi * periods
    :out => 0s
  }
}

fn place_of(standing: Standing) -> (Int, Duration, Int) {
  game = standing.game
  urgency = urgency_of(standing)
  in_hand = min(time_in_hand(game, :sente), time_in_hand(game, :gote))
  (Int(urgency), if urgency is :time_trouble { in_hand } else { 0s }, standing.pairing.board)
}

spec fn is_in_trouble(game: Game) -> Bool {
  game.started is not none
    and game.hold is not :ended(_)
    and max(game.used(:sente), game.used(:gote)) + 1m >= game.control.main
}

spec fn is_quiet(standing: Standing) -> Bool {
  game = standing.game
  is_cut_off = standing.is_round_over and game.started is not none
  match game.status() {
    :waiting | :running | :paused => not is_in_trouble(game) and not is_cut_off
    :over(outcome) => game.hold == :ended(outcome)
    :flag_down | :disputed => false
  }
}

pub fn in_wall_order(standings: [Standing]) -> List<Standing> {
  // Every board is shown, and none that's in time trouble is behind a quiet one.
  claim is_permutation(result, standings)
  claim every front in 0..result.size {
    every back in front..result.size {
      not (is_quiet(result[front]) and is_in_trouble(result[back].game))
    }
  }

  standings.sorted_by(place_of)
}
