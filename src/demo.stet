// A made-up day of two rounds, for trying the wall without any boards. Its players write real logs,
// and the wall reads them as it would any others.
import io
import random
import ./board { Ruling }
import ./control { Control }
import ./day { Day }
import ./folder
import ./game { Game, Side }
import ./log_files
import ./pairing_files
import ./press_log
import ./replay { Press }
import ./unusable { Unusable }

const board_count = 20
const past_games_per_control = 60

// The first round is joined this far in, when some boards are short of time.
const head_start = 27m

const controls = [
  Control { main: 15m, byoyomi: 30s, periods: 1 },
  Control { main: 30m, byoyomi: 60s, periods: 1 },
  Control { main: 10m, byoyomi: 20s, periods: 3 },
  Control { main: 20m, byoyomi: 30s, periods: 1 },
  Control { main: 20m },
]

const names = """
  Sato Suzuki Takahashi Tanaka Ito Watanabe Yamamoto Nakamura Kobayashi Kato Yoshida Yamada Sasaki
  Matsumoto Inoue Kimura Hayashi Shimizu Saito Mori Ikeda Hashimoto Abe Ishikawa Ogawa Goto Okada
  Hasegawa Murakami Kondo Ishii Endo Aoki Fukuda Ota Miura Nakano Harada Ono Tamura
  """

// Each game follows from a seed, so its players need no memory.
fn wants_to_resign(current: Game, seed: Int) -> Bool {
  var rng = random.new(seed)
  current.moves >= 64 + rng.below(50) + rng.below(50)
}

fn thinking_time(current: Game, seed: Int) -> Duration {
  var rng = random.new(seed * 1000 + current.moves)
  reserve = current.player(current.mover).reserve
  period = current.control.byoyomi
  is_blunder = reserve.main == 0s and rng.below(120) == 0
  if is_blunder { return period + 1200ms }

  usual = if period == 0s { reserve.main / 20 } else { current.control.main / 30 }
  if reserve.main > 0s {
    return min(500ms + usual * rng.below(200) / 100, reserve.main + period)
  }

  period * (30 + rng.below(68)) / 100
}

// Plays a game from `start` until it ends or its next press would be after `until`.
fn play(allowance: Control, seed: Int, start: Moment, until: Moment) -> (Game, List<Press>) {
  var current = Game.new(allowance, start), presses = List<Press>()
  var next = Press { at: start, side: :gote }
  while next.at <= until and not current.is_decided() and not wants_to_resign(current, seed) {
    current.advance(next.at)
    _ = current.press(next.side)
    presses.push(next)
    next = Press { at: next.at + thinking_time(current, seed).round_down(1ms), side: current.mover }
  }

  (current, presses)
}

fn past_games_csv() -> Text {
  var text = "control,seconds\n"
  for index in 0..past_games_per_control * controls.size {
    allowance = controls[index % controls.size]
    (played, _) = play(allowance, board_count + 1 + index, Moment.epoch(), Moment.epoch() + 24h)
    text.add("{allowance},{played.length().seconds()}\n")
  }

  text
}

// Makes the day's folder, and returns the path of its past games.
pub fn create(path: Path, now: Moment) -> Path {
  // Made-up presses must never get into a real day's folder.
  if io.exists(path) {
    fail Unusable { message: "--demo needs a folder that doesn't exist yet" }
  }

  io.make_folders(path)

  players = names.words().list()
  var boards = "board,sente,gote,control\n", second_round = copy boards
  for number in 1..=board_count {
    allowance = controls[number % controls.size]
    boards.add("{number},{players[2 * number - 2]},{players[2 * number - 1]},{allowance}\n")
    newcomer = players[2 * number % players.size]
    second_round.add("{number},{players[2 * number - 1]},{newcomer},{allowance}\n")
    (_, presses) = play(allowance, number, (now - head_start).round_down(1ms), now)
    io.save(log_files.log_path(path, number), press_log.lines_for(presses))
  }

  io.save(pairing_files.path_of(path, 1), boards)
  io.save(pairing_files.path_of(path, 2), second_round)
  past: Path = "{path}/past.csv"
  io.save(past, past_games_csv())
  past
}

// Starts the current round's games, and lets each player who has thought long enough press the
// clock or resign.
pub fn play_on(path: Path, edit current: Day, now: Moment) {
  for standing in current.current_games(now) {
    (number, played) = (standing.pairing.board, standing.game)
    if played.hold is not :free or played.late_press is not none { continue }
    seed = number + 1000 * (standing.round - 1)
    if wants_to_resign(played, seed) {
      resignation = Ruling {
        at: now,
        round: standing.round,
        board: number,
        action: :record(:win(played.mover.opponent())),
      }

      folder.make_ruling(path, edit current, resignation)
    } else if played.started is none or played.thinking >= thinking_time(played, seed) {
      side = if played.started is none { Side.gote } else { played.mover }
      line = press_log.line_for(Press { at: now, side })
      io.append_lines(log_files.log_path(path, number), line)
    }
  }
}
