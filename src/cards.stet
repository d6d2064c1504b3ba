// Draws one board.
import extra/tui { Color, Frame, Style }
import ./digits
import ./game { Game, Side }
import ./layout { Slot }
import ./round { Standing }
import ./urgency { urgency_of }
import ./wording

// A running clock turns red when its period or its last main time is this short.
const last_seconds = 10s

const muted = Style { dim: true }

// The first column separates this card from its neighbor, and has a bar if it's selected.
pub fn draw(standing: Standing, slot: Slot, is_selected: Bool, now: Moment) -> Frame {
  var card = Frame.new((slot.width, slot.height))
  draw_title(edit card, standing)
  for index, side in Side.all {
    if slot.is_large() {
      half = (card.columns - 1) / 2
      draw_large_player(edit card, 1 + half * index, half * (index + 1), standing, side)
    } else {
      draw_player(edit card, 1 + index, standing, side)
    }
  }

  draw_note(edit card, standing, now)
  if is_selected {
    for row in 0..card.rows { card.put(0, row, "▌", Style { color: :cyan }) }
  }

  card
}

// Writes text that starts at `column` and is cut short before `end`.
fn put_within(edit card: Frame, column: Int, end: Int, row: Int, text: Str, style: Style) {
  if Size.of(end - column) is some(room) { card.put(column, row, tui.truncate(text, room), style) }
}

// Each state has a word as well as a color, for terminals that have no colors.
fn title(standing: Standing) -> (Text, Color) {
  // One key both pauses and resumes, so the manager has to see which it will do.
  claim result.0.ends_with("PAUSED")
    == (standing.game.hold is :paused and not standing.is_round_over)

  game = standing.game
  is_paused = game.hold is :paused and not standing.is_round_over
  match game.status() {
    :waiting => ("not started", :usual)
    :paused if urgency_of(standing) is :waiting => ("not started", :usual)
    :running | :paused if standing.is_round_over => ("NO RESULT", :red)
    :running if urgency_of(standing) is :time_trouble => ("time trouble", :yellow)
    :running => ("", :green)
    :paused => ("PAUSED", :cyan)
    :flag_down if is_paused => ("FLAG, PAUSED", :red)
    :flag_down => ("FLAG DOWN", :red)
    :disputed => ("DISPUTED", :magenta)
    // A ruling on a late press needs the clocks stopped too, in case the press is canceled.
    :over(_) if is_paused => ("LATE, PAUSED", :red)
    :over(_) if urgency_of(standing) is :needs_manager => ("LATE PRESS", :red)
    :over(_) => ("finished", :usual)
  }
}

fn draw_title(edit card: Frame, standing: Standing) {
  (word, color) = title(standing)
  style = Style { color, reverse: true, bold: color is not :usual, dim: color is :usual }
  heading = " {standing.pairing.board} {word}"
  card.put(1, 0, heading.pad_end(card.columns), style)

  // A clock that went back can change which move it is, and its warning has taken the last line.
  if standing.has_gone_back and standing.game.status() is :running | :paused {
    move = "move {standing.game.moves + 1}"
    column = card.columns - move.size
    if column > 1 + heading.size { card.put(column, 0, move, style) }
  }
}

fn is_on_move(game: Game, side: Side) -> Bool {
  game.move_in_progress(side) is not none and not game.is_decided()
}

fn move_mark(game: Game, side: Side) -> Str {
  if is_on_move(game, side) { "▸" } else { " " }
}

fn clock_style(game: Game, side: Side) -> Style {
  if game.is_decided() { return muted }
  bold = is_on_move(game, side)
  color: Color = match game.face(side) {
    :out => :red
    :byoyomi(left, _) | :main(left, 0) if bold and left <= last_seconds => :red
    :byoyomi(_, _) => :yellow
    :main(_, _) => :usual
  }

  Style { color, bold }
}

fn name_style(game: Game, side: Side) -> Style {
  Style { bold: is_on_move(game, side), dim: game.is_decided() }
}

fn draw_player(edit card: Frame, row: Int, standing: Standing, side: Side) {
  game = standing.game
  face = game.face(side)
  countdown = "{move_mark(game, side)}{wording.countdown(face)}"
  overtime = wording.overtime(game.control, face)
  overtime_column = card.columns - tui.display_width(overtime)
  clock_column = overtime_column - tui.display_width(countdown)

  name = "{side.mark}{standing.pairing.name(side)}"
  put_within(edit card, 1, clock_column, row, name, name_style(game, side))
  card.put(clock_column, row, countdown, clock_style(game, side))
  card.put(overtime_column, row, overtime, muted)
}

// Draws a player in the columns from `column` up to `end`.
fn draw_large_player(edit card: Frame, column: Int, end: Int, standing: Standing, side: Side) {
  game = standing.game
  name = "{side.mark} {standing.pairing.name(side)}"
  put_within(edit card, column, end, 1, name, name_style(game, side))

  face = game.face(side)
  countdown = wording.countdown(face)
  lines = digits.enlarge(countdown)
  if tui.display_width(lines[0]) <= end - column {
    for row, line in lines { card.put(column, 2 + row, line, clock_style(game, side)) }
  } else {
    put_within(edit card, column, end, 3, countdown, clock_style(game, side))
  }

  phase = match face {
    :main(_, _) => "main "
    :byoyomi(_, _) => "byoyomi "
    :out => "out of time"
  }

  caption = "{move_mark(game, side)}{phase}{wording.overtime(game.control, face)}"
  style = if is_on_move(game, side) { clock_style(game, side) } else { muted }
  put_within(edit card, column, end, 2 + digits.height, caption, style)
}

fn note(game: Game) -> (Text, Style) {
  match game.status() {
    :waiting => ("{game.control}", muted)
    :running | :paused => ("move {game.moves + 1} · {game.control}", muted)
    :flag_down => ("over by {wording.clock_time(-game.time_left(game.mover))}", Style {})
    :disputed => ("had time left", Style {})
    :over(outcome) => (wording.outcome_text(outcome), Style {})
  }
}

// Warnings take the place of the usual note, unless that's the result, which is shown nowhere else.
fn draw_note(edit card: Frame, standing: Standing, now: Moment) {
  game = standing.game
  var notes = standing.warnings.map(warning => ("! {warning}", Style { color: :red, bold: true }))
  if notes.is_empty() or game.is_decided() { notes.push(note(game)) }
  if wording.in_turn(notes, now) is some((text, style)) {
    put_within(edit card, 1, card.columns, card.rows - 1, text, style)
  }
}
