// Sessions of the real main, in which the list is saved or can't be.
import io
import ./driver { after, alone, down, end, escape }
import ./main {
  ctrl_c, destinations_in, has_list, has_written, move_small, move_to_z, press, put_library,
  put_list, saved_moves, screen, session, shows, wait, wait_for_check, warning,
}
import ./samples { maths }

with main

fn start_with_no_folder() {
  Env.arguments = ["library.txt", "lists/moves.txt"]
  put_library(maths)
}

test "a move is saved as soon as it's made" {
  run_as_written()
  exit_code = session(() => {
    press(move_small)
    expect saved_moves().contains("move to Base\n  tiny from Limits")
    press("q")
  })

  expect exit_code == 0
}

test "a move is saved however the session ends" {
  run_as_written()
  last_key = each("q", ctrl_c, "")
  Signals.after(1s, :hup)
  _ = session(() => {
    press(move_small + last_key)
    wait(1s)
    expect Terminal.mode is :normal
  })

  expect saved_moves().contains("small from Limits")
}

test "a pin is saved as soon as it's made, and a later session has it" {
  run_as_written()
  put_library(maths)
  first = session(() => {
    press("/sq_nonneg\rp")
    expect saved_moves().ends_with("\npinned\n  sq_nonneg  # in Analysis.Limits\n")
    press("q")
  })

  later = session(() => {
    press("/sq_nonneg\rm")
    expect shows("⚑ Analysis.Limits") and shows("⚑ sq_nonneg")
    expect shows("sq_nonneg is pinned.") and shows("1 pin saved")
    press("l")
    expect shows("sq_nonneg  # in Analysis.Limits")
    press(escape)
    press("pq")
  })

  expect (first, later) == (0, 0) and saved_moves() == "{warning}\n"
}

test "a strike is saved as soon as it's made, and a new start shows the same list and figures" {
  run_as_written()
  put_library(maths)
  var listed = ""
  _ = session(() => {
    press(alone("discriminant", "LinearAlgebra.Inner"))
    press(alone("merge_sort_stable", "Computing.Sorting"))
    press("{alone("binomial", "Algebra.Polynomial")}l{down.repeat(6)}d")
    before = saved_moves()
    expect shows("Strike move 2") and before.count("move to") == 3
    press(escape)
    wait_for_check()
    expect shows("List of moves") and saved_moves() == before
    press("d\r")
    expect destinations_in(saved_moves().bytes) == ["LinearAlgebra.Inner", "Algebra.Polynomial"]
    listed = screen().lines()[..20].join("\n")
  })

  _ = session(() => {
    expect ["3m21s", "4m16s", "5.7", "2 moves saved"].all(text => shows(text))
    press("l")
    expect screen().starts_with(listed)
  })
}

test "a session with no moves writes nothing" {
  run_as_written()
  expect session(() => press("q")) == 0 and not has_list()
}

test "moves that can't be saved are printed at the end" {
  run_as_written()
  Fs.free_bytes = 0
  exit_code = session(() => {
    press(move_small)
    expect shows("Not saved")
    press("q")
  })

  expect exit_code == 1 and has_written("\n  small from Limits")
}

test "a save that failed is tried again while the screen is open" {
  run_as_written()
  Fs.free_bytes = 0
  exit_code = session(() => {
    press(move_small)
    wait_for_check()
    Fs.free_bytes = 1_000_000
    wait_for_check()
    expect saved_moves().contains("small from Limits") and shows("1 move saved")
    press("q")
  })

  expect exit_code == 0
}

test "if a strike can't be saved, the list says so, since it covers the status line" {
  run_as_written()
  exit_code = session(() => {
    press("{move_small}/galois\rmLast\r\r")
    put_list("theirs")
    press("l{end}d\r")
    expect shows("List of moves") and shows("Not saved")
  })

  expect exit_code == 1 and saved_moves() == "theirs"
}

test "notices are shown while a save is failing" {
  run_as_written()
  start_with_no_folder()
  (key, notice) = each(
    ("u", "Can't undo: four_squares is pinned."),
    ("m", "four_squares is pinned."),
    ("b", "four_squares is pinned, so it has no better homes."),
  )
  _ = session(() => {
    press("{move_to_z}p{key}")
    wait_for_check()
    expect shows(notice) and shows("Not saved")
  })
}

test "the list of better homes says that its pins aren't saved, until they are" {
  run_as_written()
  start_with_no_folder()
  _ = session(() => {
    press("app")
    expect shows("Better homes") and shows("Not saved")
    expect screen().lines()[1].starts_with("│ factor_theorem to")
    io.make_folders("lists") catch e { panic("{e}") }
    wait_for_check()
    expect shows("Better homes") and not shows("Not saved")
    both_pins = after(maths, "/sq_nonneg\rp/discriminant\rp").list()
    expect Fs.files["lists/moves.txt"] == both_pins.bytes
  })
}
