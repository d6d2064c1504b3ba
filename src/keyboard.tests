import terminal
import extra/term_ui as ui
import server/scenarios { start_command }
import ./key_time { KeyTime }

// After its first key, this view waits as a wall does for a sync, which lets other tasks run. It
// prints the time of each later key, in milliseconds after the first.
fn main() -> u8 {
  var times = List<KeyTime>()
  _ = terminal.full_screen(1s, screen => with ScreenIo = screen.io(), Keys = Backlog() {
    tasks.cancel_when(
      () => with ScreenIo = Buffered {} {
        ui.run_without_undo(view: (edit provider) => with ui.View = edit provider {
          ui.intercept_keys(key => {
            times.push(time_of(key))
            if times.size == 1 { _ = tasks.sleep(10s) }
            if key is :key(:char('q'), _) { ui.quit() }
            true
          })
        })
      },
      () => listen(Clock.now()),
    )
  }) catch _ {
    return 1
  }

  for time in times[1..] {
    Log.line("{(time.earliest - times[0].latest).ms()} {(time.latest - times[0].latest).ms()}")
  }

  0
}

test "keys are timed to within 50 ms while the view waits, and none is lost" with scenarios {
  scenarios.run(main, autostart: false, () => {
    program = start_command("", has_terminal: true)
    for key in ["1", "1", "\x1b", "[", "\x1b[A", "2", "q"] {
      _ = tasks.sleep(707ms)
      program.type_text(key)
    }

    expect program.wait_for_exit(10s) == 0
    lines = program.stderr().lines().map(line => Text(line))
    expect lines.size == 6
    for index, line in lines {
      typed = 707 * (index + 1)
      [earliest, latest] = line.words().filter_map(word => word.to_int()) else panic("{line}")
      expect typed - 50 <= earliest <= typed <= latest <= earliest + 50
    }
  })
}
