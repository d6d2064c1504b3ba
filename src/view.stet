// What the screen shows, and what each key does.
import zone { Zone }
import extra/term_ui as ui
import extra/tui { Style }
import ./app { App }
import ./cards
import ./layout
import ./round { Standing }
import ./urgency { Urgency, urgency_of }

// This runs again after every key or timer, so the state is only changed inside a handler.
pub fn show(edit state: App, local: Zone, now: Moment) {
  standings = urgency.in_wall_order(state.round.standings(now))
  header(standings, local, now)
  ui.with_size((width, height) => wall(standings, width, height))
  if ui.is_pressed(:char('q'), help: "quit") { ui.quit() }
  ui.key_help()
}

fn header(standings: [Standing], local: Zone, now: Moment) {
  finished = standings.count(standing => standing.game.status() is :over(_))
  ui.row(gap: 2, () => {
    ui.label(" {local.format("%H:%M:%S", now)}", style: Style { bold: true })
    ui.label("{finished} of {standings.size} finished")
    tally(standings, :time_trouble, "in time trouble", :yellow)
    tally(standings, :needs_manager, "to rule on", :red)
  })
}

fn tally(standings: [Standing], wanted: Urgency, words: Str, color: tui.Color) {
  count = standings.count(standing => urgency_of(standing.game) == wanted)
  if count > 0 {
    ui.label("{count} {words}", style: Style { color, bold: true })
  }
}

fn wall(standings: [Standing], width: Size, height: Size) {
  slots = layout.arrange(standings.size, width, height)
  ui.canvas(
    (edit frame) => for place, slot in slots {
      if slot.row < height {
        frame.put_frame(Size(slot.column), Size(slot.row), cards.draw(standings[place], slot))
      }
    }
  )
}
