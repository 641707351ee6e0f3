// These tests run the real main on a fake terminal. Time is simulated, so waiting takes no time.
import sockets { FakeSignals }
import system { FakeDisk, FakeEnv, FakeLog, FakeStdin, FakeStdout }
import unix { FakeTerminal }
import ./app { App }

with Env = FakeEnv { vars: Map(), arguments: ["--seed", "1"] },
  Fs, Disk, FileInfo, FileControl = FakeDisk.new(),
  Log = FakeLog.new(),
  Signals = FakeSignals.new(),
  Stdin = FakeStdin { input: [], stays_open: true },
  Stdout, Console = FakeStdout.new(),
  Terminal = FakeTerminal.new()

test "a cookie hardens on the real clock, and q quits from the pause" {
  run_as_written()  // If the q were lost, the program would rightly keep running.
  Stdin.after(1s, "\r")
  Stdin.after(95s, "\x1bq")
  expect main() == 0 and Terminal.mode is :normal
  expect Stdout.out.contains("hardened")
}

test "Ctrl-C ends the game, and the terminal is put back" {
  run_as_written()
  Stdin.after(1s, "\x03")
  expect main() == 130 and Terminal.mode is :normal
  expect Stdout.out.contains("Fortunes")
}

test "the terminal is put back after SIGTERM" {
  run_as_written()  // If the signal were lost, the program would rightly keep running.
  Signals.after(1s, :term)
  _ = main()
  expect Terminal.mode is :normal and Signals.exit_signal == :term
}

test "it says so if there's no terminal" {
  Terminal.attached = false
  expect main() == 1 and Log.lines.any(line => line.contains("can't use the terminal"))
}

test "the seed chooses the table" {
  run_as_written()
  Stdin.after(1s, "\r")
  Stdin.after(2s, "\x1bq")
  party = App.new(1).evening.party
  expect main() == 0
  expect (party.diners + party.passersby).all(person => Stdout.out.contains(person.name))
}

test "a wrong option exits with 2" with Env = FakeEnv { vars: Map(), arguments: ["--seed", "x"] } {
  expect main() == 2 and not Terminal.has_set_mode
}
