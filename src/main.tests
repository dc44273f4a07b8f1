// Sessions of the real main: how it starts, takes its keys and ends.
import random
import ./driver { down, end, escape, left, openers, right, up }
import ./samples { maths }

with main

const named_keys: List<Text> = [up, down, left, right, end, escape, "\r", "\t", "\x7f"]

// Cuts what's typed into its keys. An Escape there has to begin the code of a key such as End.
fn one_by_one(typed: Str) -> List<Text> {
  var keys = List<Text>()
  for char in typed.chars {
    if edit keys.last() is some(code) and code.starts_with(escape) and code.size < end.size {
      code.push_char(char)
    } else {
      keys.push("{char}")
    }
  }

  keys
}

// The last screen, the exit code and the list of a session that starts with no list.
fn outcome_of(presses: [Text]) -> (Text, u8, List<u8>?) {
  var shown = ""
  exit_code = session(() => {
    for keys in presses { press(keys) }
    shown = screen()
  })

  (shown, exit_code, Fs.files.swap_remove("moves.txt"))
}

test "q quits, and the terminal is put back" {
  // If the q were lost, the program would rightly keep running.
  run_as_written()
  exit_code = session(() => {
    wait_for_check()
    press("q")
  })

  expect exit_code == 0 and Terminal.mode is :normal and has_written("Polynomials")
}

test "Ctrl-C isn't a success" {
  run_as_written()
  expect session(() => press(ctrl_c)) == 130
}

test "the terminal is put back after SIGTERM" {
  run_as_written()  // If the signal were lost, the program would rightly keep running.
  Signals.after(1s, :term)
  _ = session(() => {
    wait(1s)
    expect Terminal.mode is :normal
  })

  expect Signals.exit_signal == :term
}

test "with no terminal, the program says so and fails" {
  Terminal.attached = false
  expect main() == 1 and Stderr.bytes.contains("can't use the terminal")
}

test "if the library is missing, the program says so and fails" {
  _ = Fs.files.swap_remove("library.txt")
  expect main() == 1 and Stderr.bytes == "homes: can't read library.txt: no such file or folder\n"
}

test "a mistake in the library is reported with its line" {
  put_library("A\n  a 1 b\n")
  expect main() == 1
    and Stderr.bytes == "homes: library.txt: line 2: a uses b, which isn't listed\n"
}

test "Escape cancels a list, even if the next keys come with it" {
  run_as_written()
  put_library(maths)
  _ = session(() => {
    press("a{escape}{down}\r")
    expect shows("▾ Algebra.Order") and not shows("Better homes")
  })

  expect session(() => press("a{escape}q")) == 0 and not has_list()
}

test "any keys do just the same all at once as one at a time" (seed: u64) {
  run_as_written()
  var rng = random.new(seed), keys = List<Text>()
  ways_in = openers("ti") + ["/"]
  for _ in 0..4 {
    keys.append(one_by_one(ways_in[rng.below(ways_in.size)]))
    for _ in 0..rng.between(1, 4) {
      if rng.chance(0.4) { keys.push(escape) }
      choices = if rng.chance(0.6) { copy named_keys } else { one_by_one("\r abdlmnpqrsué") }
      keys.push(choices[rng.below(choices.size)])
    }
  }

  expect outcome_of([keys.join("")]) == outcome_of(keys)
}

test "Escape goes back from a split's preview a dialog at a time, and no list is written" {
  run_as_written()
  put_library(maths)
  _ = session(() => {
    press("/Data.List\rsn\r")
    expect shows("Move sum_append and 2 others to Data.List.Base")
    press(escape)
    expect shows("enter preview") and screen().lines()[1].contains("Data.List.Base")
    press(escape)
    expect shows("Suggested splits")
    press(escape)
    expect shows("tab details") and not shows("Data.List.Base") and not shows("→")
  })

  expect not has_list()
}

test "a special key leaves a dialog open if it has a name, and otherwise closes it" {
  run_as_written()
  put_library(maths)
  (f5, keypad_middle) = ("{escape}[15~", "{escape}[E")
  _ = session(() => {
    press("a")
    press(f5)
    expect shows("Better homes")
    press(keypad_middle)
    expect shows("tab details") and not shows("Better homes") and not shows("→")
  })

  expect not has_list()
}
