// These tests run the real main on a fake terminal. Time is simulated, so waiting takes no time.
import sockets { FakeSignals }
import system { FakeDisk, FakeEnv, FakeLog, FakeStdin, FakeStdout }
import unix { FakeStderr, FakeTerminal }
import ./driver { sample }

fn disk_with_library() -> FakeDisk {
  var disk = FakeDisk.new()
  disk.files["library.txt"] = copy sample.bytes
  disk
}

with Env = FakeEnv { vars: Map(), arguments: ["library.txt"] },
  Fs, Disk = disk_with_library(),
  Log = FakeLog.new(),
  Signals = FakeSignals.new(),
  Stderr = FakeStderr {},
  Stdin = FakeStdin { input: [], stays_open: true },
  Stdout, Console = FakeStdout.new(),
  Terminal = FakeTerminal.new()

test "q quits, and the terminal is put back" {
  // If the q were lost, the program would rightly keep running.
  run_as_written()
  Stdin.after(2s, "q")
  expect main() == 0 and Terminal.mode is :normal
  expect Stdout.out.contains("Polynomials")
}

test "Ctrl-C isn't a success" {
  run_as_written()
  Stdin.after(1s, "\x03")
  expect main() == 130
}

test "the terminal is put back after SIGTERM" {
  run_as_written()  // If the signal were lost, the program would rightly keep running.
  Signals.after(1s, :term)
  _ = main()
  expect Terminal.mode is :normal and Signals.exit_signal == :term
}

test "it says so if there's no terminal" {
  Terminal.attached = false
  expect main() == 1 and Stderr.bytes.contains("can't use the terminal")
}

test "it says so if the library is missing" {
  _ = Fs.files.swap_remove("library.txt")
  expect main() == 1 and Stderr.bytes == "homes: can't read library.txt: no such file or folder\n"
}

test "a mistake in the library is reported with its line" {
  Fs.files["library.txt"] = copy "A\n  a 1 b\n".bytes
  expect main() == 1
    and Stderr.bytes == "homes: library.txt: line 2: a uses b, which isn't listed\n"
}
