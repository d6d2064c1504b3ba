// clockwall [--demo] ROUND [PAST...]
//
// Shows the clocks of a day's rounds of shogi games, rebuilt from the logs in the folder ROUND.
// That's the whole day's folder, though the usage text calls it a round.
import cli
import io
import screen_io { ScreenIo }
import system
import tasks
import terminal
import zone { Zone }
import extra/term_ui as ui
import ./app { App, Request }
import ./board { Refusal }
import ./day { Day }
import ./demo
import ./folder
import ./keyboard { Keys }
import ./next_round { Obstacle }
import ./result_files
import ./results { PastFiles }
import ./view

// Shows a wall of shogi clocks, and estimates when the round will end.
data Options {
  demo: Bool,            // make up a round in the new folder ROUND, and play it
  day: cli.File,         // the folder that has boards.csv and each board's log
  past: List<cli.File>,  // files of past games, such as an earlier day's results.csv
}

Options is cli.Cli { day as "ROUND", past as "PAST" }

// What stays the same while the wall is open.
data Setup { path: Path, past: PastFiles, local: Zone, is_demo: Bool, opened_at: Moment }

// How often the logs are read and the clocks are redrawn. No result depends on it.
const tick = 200ms

// How long the program has to finish after a signal such as SIGTERM.
const time_to_stop = 5s

// Esc and a quick second key are two keys.
const ui_options = ui.Options { uses_mouse: false, uses_alt: false }

fn catch_up(setup: Setup, edit current: Day) {
  folder.refresh(setup.path, edit current, Clock.now())
  if setup.is_demo {
    demo.play_on(setup.path, edit current, Clock.now()) catch e {
      current.problems.push("The demo's players can't go on: {e}")
    }
  }
}

fn run_pass(setup: Setup, edit state: App) {
  if ui.every("tick", tick) {
    catch_up(setup, edit state.day)
    state.follow_start(Clock.now())
  }

  view.show(edit state, setup.past, setup.local, Clock.now(), keyboard.time_of)
  state.carry_out((edit current, request) => attempt(setup.path, edit current, request))
  state.follow_start(Clock.now())
}

// Returns why the request wasn't granted, or none if it was.
fn attempt(path: Path, edit current: Day, request: Request) -> Text? {
  match request {
    :rule(ruling) => folder.make_ruling(path, edit current, ruling) catch e {
      return match e {
        Refusal(refusal) => "{refusal.message}"
        else => "the ruling couldn't be saved: {e}"
      }
    }
    :start(start) => folder.start_round(path, edit current, start) catch e {
      return match e {
        Obstacle(obstacle) => obstacle.message()
        else => "it couldn't be started: {e}"
      }
    }
  }

  // The manager may quit before the next tick, and the results should be written by then.
  folder.refresh(path, edit current, Clock.now())
  none
}

fn run_view(setup: Setup, edit state: App) -> ui.Ending {
  with ScreenIo = keyboard.Buffered {} {
    ui.run(edit state, ui_options, (edit draft, edit provider) => with ui.View = edit provider {
      run_pass(setup, edit draft)
    })
  }
}

// Takes over the terminal, runs the view until it ends, and then puts the terminal back.
fn run_on_screen(setup: Setup, edit state: App) -> ui.Ending {
  (ending, received) = terminal.full_screen(time_to_stop, screen => with ScreenIo = screen.io() {
    with Keys = keyboard.Backlog() {
      tasks.cancel_when(() => run_view(setup, edit state), () => keyboard.listen(setup.opened_at))
    }
  })

  // If a signal stopped the program, it exits by that signal once main has returned.
  if received is some(signal) { Signals.exit_with_signal(signal) }
  ending
}

fn prepare(options: Options) -> (Setup, App) {
  (path, opened_at) = (options.day.path(), Clock.now())
  var past = options.past.map(file => file.path())
  if options.demo { past.push(demo.create(path, Clock.now())) }
  setup = Setup {
    path,
    past: result_files.load_past(path, past),
    local: zone.local(system.time_zone()),
    is_demo: options.demo,
    opened_at,
  }

  loaded = folder.load(path)
  kept_in = result_files.keep_old_results(path, loaded, Clock.now())
  var state = App.new(loaded)
  if kept_in is some(name) {
    state.warn("results.csv had other results, which are kept in {name}.")
  }

  (setup, state)
}

fn main() -> u8 {
  options = cli.read<Options>("clockwall") catch e { return cli.report(e) }
  (setup, opened) = prepare(options) catch e { return io.report(1, "clockwall: {e}") }
  var state = opened
  ending = run_on_screen(setup, edit state) catch e {
    return io.report(1, "clockwall: can't use the terminal: {e}")
  }

  match ending {
    :quit => 0
    :interrupted => 130  // as a shell reports Ctrl-C
  }
}
