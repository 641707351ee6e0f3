// fortunes [--seed N]
//
// Runs the game on the terminal until the player quits.
import cli
import io
import screen_io { ScreenIo }
import system
import terminal
import uuid
import zone { Zone }
import extra/term_ui as ui
import ./game { Game }
import ./journal { Journal }
import ./view

// Write one fortune that comes true for a whole table, before the cookie hardens.
data Options {
  seed: Int?,  // deal the same tables each time
}

Options is cli.Cli { seed as "--seed N" }

// How long the program has to finish after a signal such as SIGTERM.
const time_to_stop = 5s

// Takes over the terminal, runs the view until it ends, and then puts the terminal back.
fn run_on_screen(edit game: Game) -> ui.Ending {
  here = zone.local(system.time_zone()) catch _ { Zone.new_utc() }

  // The player types fast, so Esc and a letter are two keys.
  options = ui.Options { uses_mouse: false, uses_alt: false }
  (ending, received) = terminal.full_screen(time_to_stop, screen => with ScreenIo = screen.io() {
    ui.run(edit game, options, (edit draft, edit provider) => with ui.View = edit provider {
      view.show(edit draft, here.to_local(Clock.now()).date)
    })
  })

  // If a signal stopped the program, it exits by that signal once main has returned.
  if received is some(signal) { Signals.exit_with_signal(signal) }
  ending
}

fn main() -> u8 {
  options = cli.read<Options>("fortunes") catch e { return cli.report(e) }
  seed = options.seed else Random.below(Int.max_value())
  var game = Game.new(uuid.v4(Random.bytes(16)).text(), seed, Journal.new(none))
  ending = run_on_screen(edit game) catch e {
    return io.report(1, "fortunes: can't use the terminal: {e}")
  }

  match ending {
    :quit => 0
    :interrupted => 130  // as a shell reports Ctrl-C
  }
}
