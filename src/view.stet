// What the screen shows.
import zone { Zone }
import extra/term_ui as ui
import extra/tui { Style }
import ./app { App }
import ./cards
import ./dialogs
import ./estimate { Estimate, History }
import ./key_time { KeyTime }
import ./keys
import ./layout { Places }
import ./results { PastFiles }
import ./round { Standing }
import ./urgency { Urgency, urgency_of }
import ./wording

const notice_time = 5s

// This runs again after every key or timer, so the state is only changed inside a handler.
pub fn show(
  edit state: App,
  past: PastFiles,
  local: Zone,
  now: Moment,
  time_of: fn(tui.Event) -> KeyTime,
) {
  all = state.day.standings(now)
  current = all.filter(standing => not standing.is_round_over)
  standings = urgency.in_wall_order(all.filter(standing => standing.round == state.aim.round))
  header(state, current, past.history_for(state.aim.latest_round, all), local, now)
  var places = Places {}
  ui.with_size((width, height) => { places = wall(edit state, standings, width, height, now) })
  footer(edit state, reminders(all), now)
  keys.handle(edit state, places, now, time_of)

  chosen = standings.first_where(standing => some(standing.pairing.board) == state.aim.board())
  match (state.dialog, chosen) {
    (some(:next_round(from)), _) => dialogs.next_round_dialog(edit state, from, local, now)
    (some(:result), some(standing)) => dialogs.result_dialog(edit state, standing, now)
    (some(:presses(cursor)), some(standing)) => {
      dialogs.presses_dialog(edit state, standing, cursor, local, now)
    }
    (none, _) | (_, none) => {}
  }
}

fn help(state: App) -> Text {
  pause = if state.aim.is_on_earlier_round() { "" } else { "p pause  " }
  "0-9 ←↑↓→ board  {pause}c presses  r result  n next round  [ ] rounds  q quit"
}

const unsure_warning = "The wall can't tell which board some keys meant. Type its number again."

// This has two rows, so the help gives way while there's both a notice and a problem.
fn footer(edit state: App, to_rule_on: [Text], now: Moment) {
  error = Style { color: :red, bold: true }
  var problems = state.day.problems + to_rule_on
  if state.aim.is_unsure() { problems.push(unsure_warning) }
  problem = wording.in_turn(problems, now)
  has_notice = state.notice is not none
  if state.notice is some(notice) {
    ui.label(" {notice.text}", style: if notice.is_error { error } else { Style { color: :green } })

    // An error stays until the manager does something else, so that it can't be missed.
    if not notice.is_error and ui.after(notice.text, notice_time) { state.notice = none }
  } else if problem is none {
    ui.label("")
  }

  if problem is some(text) { ui.label(" {text}", style: error) }
  if problem is none or not has_notice { ui.label(" {help(state)}", style: Style { dim: true }) }
}

// The counts and the estimate are the current round's, whichever round is shown.
fn header(state: App, current: [Standing], history: History, local: Zone, now: Moment) {
  is_earlier = state.aim.is_on_earlier_round()
  ui.row(gap: 2, () => {
    if is_earlier {
      ui.label(" Round {state.aim.round} is over ", style: Style { bold: true, reverse: true })
    } else {
      ui.label(" Round {state.aim.round}", style: Style { bold: true })
    }

    ui.label(local.format("%H:%M:%S", now), style: Style { bold: true })
    if is_earlier {
      ui.label("now round {state.aim.latest_round}:")
    } else {
      decided = current.count(standing => standing.game.is_decided())
      ui.label("{decided} of {current.size} finished")
    }

    tally(current, :time_trouble, "in time trouble", :yellow, is_earlier)
    tally(current, :needs_manager, "to rule on", :red, is_earlier)
  })

  subject = if is_earlier { "(round {state.aim.latest_round}) " } else { "" }
  if current.is_empty() {
    ui.label(" {subject}No estimate: the pairings can't be read.")
  } else {
    ui.label(" {subject}{forecast(history.estimate(current), local, now)}")
  }
}

// This many fit in 80 columns.
const reminders_per_line = 3

// Returns the lines that say which earlier rounds have games that need a ruling.
fn reminders(all: [Standing]) -> List<Text> {
  waiting = all.filter(each => each.is_round_over and urgency_of(each) is :needs_manager)
  counts = waiting
    .group_by(each => each.round)
    .map((round, games) => "round {round}: {games.size} to rule on")
  counts.chunks(reminders_per_line).map(line => line.join(", "))
}

// With fewer past games than this, nine chances in ten can't be told from a guess.
const enough_matches = 10

fn forecast(estimate: Estimate, local: Zone, now: Moment) -> Text {
  if estimate.unmatched.first() is some(first) {
    others = estimate.unmatched.size - 1
    boards = if others > 0 { "board {first} and {others} more" } else { "board {first}" }
    end = if estimate.waits is some(waits) {
      "Round ends about {minute_after(waits.likely, local, now)} or later"
    } else {
      "No estimate"
    }

    return "{end}: no past games like {boards}"
  }

  waits = estimate.waits else return "The round is over."
  end = "Round ends about {minute_after(waits.likely, local, now)}"
  doubt = if waits.fewest_matches < enough_matches {
    "a rough guess, from few past games"
  } else {
    "9 in 10 by {minute_after(waits.cautious, local, now)}"
  }

  "{end}, in {waits.likely.round_up(1m) / 1m} min ({doubt})"
}

fn minute_after(wait: Duration, local: Zone, now: Moment) -> Text {
  local.format("%H:%M", (now + wait).round_up(1m))
}

fn tally(standings: [Standing], wanted: Urgency, words: Str, color: tui.Color, shows_zero: Bool) {
  count = standings.count(standing => urgency_of(standing) == wanted)
  if count > 0 {
    ui.label("{count} {words}", style: Style { color, bold: true })
  } else if shows_zero {
    ui.label("0 {words}")
  }
}

// Draws the cards, and returns where they are.
fn wall(edit state: App, standings: [Standing], width: Size, height: Size, now: Moment) -> Places {
  order = standings.map(standing => standing.pairing.board)
  if ui.has_changed("order of round {state.aim.round}", "{order}") {
    state.aim.note_cards_moved(now)
  }

  slots = layout.arrange(standings.size, width, height)
  selected = standings.find_where(standing => some(standing.pairing.board) == state.aim.board())
  top = if selected is some(place) { layout.first_row(slots, slots[place], height) } else { 0 }
  ui.canvas((edit frame) => {
    for place, slot in slots {
      if top <= slot.row < top + height {
        card = cards.draw(standings[place], slot, selected == some(place), now)
        frame.put_frame(Size(slot.column), Size(slot.row - top), card)
      }
    }

    hidden = slots.count(slot => slot.row < top or slot.row + slot.height > top + height)
    if hidden > 0 {
      more = " {hidden} out of sight "
      frame.put(width - more.size, height - 1, more, Style { reverse: true })
    }
  })

  Places { order, slots }
}
