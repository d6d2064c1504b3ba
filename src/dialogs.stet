// The dialogs in which the manager rules on the chosen board.
import extra/term_ui as ui
import extra/tui { Style }
import ./app { App }
import ./board { Action }
import ./game { Game }
import ./round { Standing }

const dialog_width = 64

pub fn result_dialog(edit state: App, standing: Standing, now: Moment) {
  Standing { pairing, game, .. } = standing
  ui.dialog("result", "Result of board {pairing.board}", width: :fixed(dialog_width), () => {
    if flag_advice(game) is some(advice) { ui.text(advice, style: Style { color: :yellow }) }

    offer(edit state, 's', "sente wins: {pairing.sente}", :record(:win(:sente)), now)
    offer(edit state, 'g', "gote wins: {pairing.gote}", :record(:win(:gote)), now)
    offer(edit state, 'd', "draw, by repetition or impasse", :record(:draw), now)
    if game.is_flag_down() {
      loser = "{game.mover.name} loses on time: {pairing.name(game.mover)}"
      offer(edit state, 't', loser, :record(:time_loss(game.mover)), now)
    }

    if game.hold is :ended(_) { offer(edit state, 'o', "reopen the game", :reopen, now) }
    common_keys(edit state, now)
  })
}

fn flag_advice(game: Game) -> Text? {
  if game.late_press is not none {
    return "The log has a late press by {game.mover.name}. That loses, unless a press is canceled."
  }

  match game.status() {
    :flag_down => "The flag is down. Record another result only if the game ended before it fell."
    :disputed => "A loss on time was recorded, but the presses now show that there was time left."
    :waiting | :running | :paused | :over(_) => none
  }
}

fn offer(edit state: App, key: Char, title: Str, action: Action, now: Moment) {
  ui.label("{key}  {title}")
  if ui.is_pressed(:char(key)) { state.conclude_with(action, now) }
}

// The clocks keep running behind a dialog, so the board can be paused from inside it.
fn common_keys(edit state: App, now: Moment) {
  if ui.is_pressed(:char('p'), help: "pause or resume") { state.toggle_pause(now) }
  if ui.is_pressed(:escape, help: "close") { state.dialog = none }
  ui.label("")
  ui.key_help()
}
