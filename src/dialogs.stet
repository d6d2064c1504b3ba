// The dialogs in which the manager rules on the chosen board, or starts the next round. They get
// only the keys that keys.stet passes on.
import zone { Zone }
import extra/term_ui as ui
import extra/tui { Style }
import ./app { App }
import ./board { Action, Board, Pairing }
import ./day { Day }
import ./game { Fate, Game, Side }
import ./next_round { Start }
import ./replay { JudgedPress, Press }
import ./round { Standing }
import ./wording

const dialog_width = 64
const list_width = 80
const comparison_width = 60
const visible_presses = 7

// More pairings than this go in two columns, so that twenty fit on 80 by 24.
const pairings_in_one_column = 10

pub fn result_dialog(edit state: App, standing: Standing, now: Moment) {
  Standing { pairing, game, .. } = standing
  ui.dialog("result", "Result of board {pairing.board}", width: :fixed(dialog_width), () => {
    if flag_advice(game) is some(advice) { ui.text(advice, style: Style { color: :yellow }) }

    offer(edit state, 's', "sente wins: {pairing.sente}", :record(:win(:sente)), now)
    offer(edit state, 'g', "gote wins: {pairing.gote}", :record(:win(:gote)), now)
    offer(edit state, 'd', "draw, by repetition or impasse", :record(:draw), now)
    if game.is_flag_down() {
      loser = "{game.mover.name} loses on time: {pairing.name(game.mover)}"
      offer(edit state, 't', loser, :record(:time_loss(game.mover)), now)
    }

    if standing.is_round_over {
      // This isn't offered, but a manager who tries it is told why.
      if ui.is_pressed(:char('o')) { state.conclude_with(:reopen, now) }
    } else if game.hold is :ended(_) {
      offer(edit state, 'o', "reopen the game", :reopen, now)
    }

    common_keys(edit state, now)
  })
}

fn flag_advice(game: Game) -> Text? {
  if game.late_press is not none {
    return "The log has a late press by {game.mover.name}. That loses, unless a press is canceled."
  }

  match game.status() {
    :flag_down => "The flag is down. Record another result only if the game ended before it fell."
    :disputed => "A loss on time was recorded, but the presses now show that there was time left."
    :waiting | :running | :paused | :over(_) => none
  }
}

fn offer(edit state: App, key: Char, title: Str, action: Action, now: Moment) {
  ui.label("{key}  {title}")
  if ui.is_pressed(:char(key)) { state.conclude_with(action, now) }
}

// Lists the presses, newest first, and shows what ruling on the one at the cursor would do. The
// cursor is a press and not a row, so a press that arrives meanwhile can't slip under it.
pub fn presses_dialog(
  edit state: App,
  standing: Standing,
  cursor: Press,
  local: Zone,
  now: Moment,
) {
  ruled = state.day.board(state.aim.round, standing.pairing.board, now)
  presses = ruled.listing(standing.game.at).reversed()
  ui.dialog(
    "presses",
    "Presses on board {standing.pairing.board}",
    width: :fixed(list_width),
    () => {
      if presses.find_where(judged => judged.press == cursor) is some(row) {
        moved_to = ui.list("list", presses.size, row, height: :fixed(visible_presses), index => {
          ui.label(press_line(presses[index], standing, local))
        })

        if moved_to != row { state.dialog = :presses(presses[moved_to].press) }
        ui.separator()
        correction(edit state, ruled, standing, presses[row], now)
        striking_out(edit state, ruled, standing, presses[row], now)
      } else {
        ui.label("That press is no longer in the log.")
      }

      common_keys(edit state, now)
    },
  )
}

table fate_text(fate: Fate) -> Str {
  :started       => "started the game"
  :moved         => ""
  :late          => "LATE"
  :canceled      => "CANCELED"
  :out_of_turn   => "ignored: out of turn"
  :while_stopped => "ignored: clocks stopped"
  :struck_out    => "STRUCK OUT"
}

fn press_line(judged: JudgedPress, standing: Standing, local: Zone) -> Text {
  Press { at, side } = judged.press
  stamp = "{local.format("%H:%M:%S", at)}.{at.ms().floor_mod(1000).zero_pad(3)}"
  spent = if judged.spent is some(time) { wording.exact_seconds(time) } else { "" }
  var marks: List<Str> = if judged.fate is :moved { [] } else { [fate_text(judged.fate)] }
  if standing.went_back.has(judged.press) { marks.push("clock went back") }
  if standing.starters.has(judged.press) { marks.push("x strikes out") }
  "{stamp}  {side.mark} {side.name.pad_end(5)} {spent.pad_start(10)}  {marks.join(", ")}"
}

fn correction(edit state: App, ruled: Board, standing: Standing, judged: JudgedPress, now: Moment) {
  is_canceled = judged.fate is :canceled
  action: Action = if is_canceled { :restore(judged.press) } else { :cancel(judged.press) }
  if ruled.refusal(action, standing.game.at) is some(refusal) {
    return ui.text("No correction: {refusal.message}")
  }

  heading = if is_canceled { "if restored" } else { "if canceled" }
  show_effect(standing, ruled.preview(action, standing.game.at), heading)

  help = if is_canceled { "restore" } else { "cancel the press" }
  if ui.is_pressed(:enter, help: help) { state.conclude_with(action, now) }
}

fn striking_out(
  edit state: App,
  ruled: Board,
  standing: Standing,
  judged: JudgedPress,
  now: Moment,
) {
  (action, heading, help) = if judged.fate is :struck_out {
    (Action.bring_back(judged.press), "if brought back", "bring back")
  } else {
    (Action.strike_out(judged.press), "if struck out", "strike out")
  }

  if ruled.refusal(action, standing.game.at) is none {
    show_effect(standing, ruled.preview(action, standing.game.at), heading)
    if ui.is_pressed(:char('x'), help: help) { state.conclude_with(action, now) }
  } else if ui.is_pressed(:char('x')) {
    // Most presses can't be struck out, so the reason is only given to a manager who tries.
    state.ask_for(action, now)
  }
}

// Shows both clocks as they are, and as they would be after a ruling.
fn show_effect(standing: Standing, after: Game, heading: Str) {
  before = standing.game
  comparison("", "now", heading, Style { dim: true })
  for side in Side.all {
    name = "{side.mark} {standing.pairing.name(side)}"
    comparison(name, clock_and_total(before, side), clock_and_total(after, side), Style {})
  }

  (was, will_be) = (wording.status_text(before), wording.status_text(after))
  comparison("", was, will_be, Style { color: if after.is_flag_down() { :red } else { :usual } })
}

fn clock_and_total(game: Game, side: Side) -> Text {
  face = game.face(side)
  clock = "{wording.countdown(face)}{wording.overtime(game.control, face)}"
  "{clock.pad_end(10)} used {wording.clock_time(game.used(side))}"
}

fn comparison(name: Str, before: Str, after: Str, style: Style) {
  ui.row(width: :fixed(comparison_width), gap: 1, () => {
    ui.label(name, width: :fixed(12))
    ui.label(before, style: style, width: :fill)
    ui.label(after, style: style, width: :fill)
  })
}

fn common_keys(edit state: App, now: Moment) {
  // The clocks keep running behind a dialog, so the board can be paused from inside it.
  help = if state.aim.is_on_earlier_round() { "" } else { "pause or resume" }
  if ui.is_pressed(:char('p'), help: help) { state.toggle_pause(now) }
  if ui.is_pressed(:escape, help: "close") { state.dialog = none }
  ui.label("")
  ui.key_help()
}

pub fn next_round_dialog(edit state: App, from: Moment?, local: Zone, now: Moment) {
  start = Start { at: from else now, asked: now, round: state.aim.latest_round + 1 }
  unplayed = next_round.unplayed_boards(state.day, start)
  ui.dialog("next round", "Start round {start.round}?", width: :fixed(list_width), () => {
    if from is some(time) {
      ui.text(earlier_start(state.day, time, local, now), style: Style { bold: true })
    }

    if next_round.obstacle(state.day, start) is some(obstacle) {
      ui.text("Round {start.round}: {obstacle.message()}", style: Style { color: :red })
    } else if state.day.upcoming is :pairings(_) and state.notice is some(refusal) {
      // Some reasons, such as a full disk, are only found by trying.
      ui.text("Your last try was refused. {refusal.text}", style: Style { color: :red })
    }

    if not unplayed.is_empty() {
      ui.text("Not started, and no result: {wording.boards(unplayed)}.", style: Style {
        color: :yellow,
      })
    }

    match state.day.upcoming {
      :pairings(pairings) => show_pairings(pairings)
      :fault(reason) => ui.text("No pairings: {reason}", style: Style { color: :red })
    }

    start_keys(edit state, start)
  })
}

fn earlier_start(today: Day, from: Moment, local: Zone, now: Moment) -> Text {
  opening = "Start from {local.format("%H:%M:%S", from)}."
  :pairings(pairings) = today.upcoming else return opening
  pressed = next_round.pressed_since(today, pairings, from, now)
  if pressed.is_empty() { return "{opening} No board has a press since then." }
  "{opening} Pressed since then: {wording.boards(pressed)}."
}

fn start_keys(edit state: App, start: Start) {
  if ui.is_pressed(:enter, help: "start it, for good") { state.ask_to_start(start) }
  if ui.is_pressed(:escape, help: "close") { state.dialog = none }
  ui.label("")
  ui.row(gap: 2, () => {
    ui.label("1-9 minutes ago  0 now", style: Style { dim: true })
    ui.key_help()
  })
}

fn show_pairings(pairings: [Pairing]) {
  ui.row(gap: 2, () => {
    for part in pairings.chunks(max(pairings_in_one_column, pairings.size.ceil_div(2))) {
      ui.row(width: :fill, gap: 1, () => {
        pairing_column(part, :fit, pairing => "{pairing.board}")
        for side in Side.all {
          pairing_column(part, :fill, pairing => "{side.mark}{pairing.name(side)}")
        }

        pairing_column(part, :fit, pairing => "{pairing.control}")
      })
    }
  })
}

fn pairing_column(pairings: [Pairing], width: ui.Length, cell: fn(Pairing) -> Text) {
  ui.column(width: width, () => {
    for pairing in pairings { ui.label(cell(pairing)) }
  })
}
