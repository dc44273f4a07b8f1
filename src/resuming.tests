// Sessions of the real main that carry on from a list, which may be out of date.
import random
import ./driver { Driver, after, alone, down, escape }
import ./library_file
import ./main {
  changed_by_another, has_written, move_small, move_to_z, offers_w, press, put_library, put_list,
  saved_moves, screen, session, shows, wait_for_check, warning,
}
import ./model { Model }
import ./moves_file
import ./samples { maths, sample }

with main

fn set_aside(list: Str) -> Text {
  list.lines()
    .map(line => if line == warning or line.is_empty() { "{line}\n" } else { "# {line}\n" })
    .join("")
}

// Returns the list that a few drawn moves leave.
fn drawn_list(plain: Model, edit rng: random.Rng) -> Text {
  var user = Driver.new(plain.text())
  for _ in 0..3 {
    (name, destination) = plain.draw_move(edit rng)
    user.press("/{name}\rm{destination}\r\r")
    user.close_dialogs()
  }

  user.list()
}

test "a later session carries on from the saved moves, and can undo them" {
  run_as_written()
  put_list(after(sample, move_small).list())
  expect session(() => press("uq")) == 0 and has_written("−32%") and has_written("1 move saved")
  expect not saved_moves().contains("move to")
}

test "a move with only some of its helpers is saved as one, resumed and undone" {
  run_as_written()
  put_library(maths)
  expect session(() => press("/heine_borel\rmData.Real\r\rq")) == 0
  expect saved_moves().count("move to") == 1
  expect saved_moves()
      .lines()
      .filter(line => line.contains(" from "))
      .map(line => line.trim().cut(' ').0)
    == ["limit_unique", "squeeze", "heine_borel"]

  exit_code = session(() => {
    expect ["3m41s", "4m52s", "6.7", "1 move saved"].all(text => shows(text))
    press("u")
    expect ["5m24s", "5m29s", "7.8"].all(text => shows(text)) and not shows("→")
    press("q")
  })

  expect exit_code == 0
}

test "a result that was moved and then pinned isn't moved back by a later session's undo" {
  run_as_written()
  expect session(() => press("{move_small}pq")) == 0
  list = saved_moves()
  exit_code = session(() => {
    press("u")
    expect shows("Can't undo: small is pinned.") and shows("1 pin and 1 move saved")
    wait_for_check()
    press("q")
  })

  expect exit_code == 0 and saved_moves() == list
}

test "a later session can strike a move, and a new start has none if that was the last" {
  run_as_written()
  put_library(maths)
  there_and_back =
    alone("merge_sort_stable", "Computing.Sorting") + alone("merge_sort_stable", "Data.List")
  expect session(() => press("{there_and_back}q")) == 0 and saved_moves().count("move to") == 2
  expect session(() => press("l{down}{down}d\rq")) == 0 and saved_moves() == "{warning}\n"
  exit_code = session(() => {
    press("l")
    expect shows("There are no moves yet.")
    press("q")
  })

  expect exit_code == 0
}

test "a list that differs, such as one written by hand, is brought up to date by w" {
  run_as_written()
  put_list("move to Base\n tiny from Limits\n small from Limits\n")
  exit_code = session(() => {
    wait_for_check()
    expect shows("−32%") and shows("Press w to save this one.") and not saved_moves().contains("#")
    press("w")
    expect shows("1 move saved") and not shows("Press w")
    expect saved_moves().contains("# add: Polynomials imports Base")
    press("q")
  })

  expect exit_code == 0
}

test "pins that were written by hand aren't called saved, and are printed if they can't be" {
  run_as_written()
  put_list("pinned\n zero\n")
  Fs.free_bytes = 0
  expect session(() => press("wq")) == 1 and has_written("Press w") and not has_written("pin saved")
  expect has_written("\n  zero  # in Base")
}

test "a list whose only move is set aside is said to differ, until w saves an empty one" {
  run_as_written()
  put_library(maths)
  list = set_aside(after(maths, move_to_z).list())
  put_list(list)
  exit_code = session(() => {
    wait_for_check()
    expect shows(offers_w)
    press("q")
  })

  expect exit_code == 0 and saved_moves() == list
  for keys in ["w", ""] {
    _ = session(() => {
      press(keys)
      wait_for_check()
      expect not ["on disk", "Not saved", changed_by_another].any(text => shows(text))
    })

    expect saved_moves() == "{warning}\n"
  }
}

test "a list that was saved before the library changed isn't passed off as the current one" {
  run_as_written()

  // `squeeze` has gained a use of `zero` since, so Squeeze would have to import Base too.
  list = "{warning}\n\nmove to Squeeze  # a new file\n  squeeze from Limits  # at the top\n"
    + "  # add: Squeeze imports Limits\n"
  put_list(list)
  put_library(sample.replace("squeeze 20 small", "squeeze 20 small zero"))
  expect session(() => press("q")) == 0 and saved_moves() == list
  expect not has_written("1 move saved")
}

test "whatever has changed since, a list is called saved just if it's the one for today's library" (
  seed: u64,
) {
  run_as_written()
  var rng = random.new(seed)
  var plain = Model.drawn(edit rng)
  var parts = drawn_list(plain, edit rng).split_text("\n\n").map(part => copy part.trim())
  if parts.size < 2 { return }

  // She may have cut a move out of the list, and the library may have gained or lost uses.
  if parts.size > 2 and rng.chance(0.3) { _ = parts.remove(1) }
  for edit entry in plain.entries {
    if rng.chance(0.1) { _ = entry.needs.pop() }
    if entry.name != "r0" and rng.chance(0.1) { entry.needs.push("r0") }
  }

  list = parts.join("\n\n") + "\n"
  put_list(list)
  put_library(plain.text())
  exit_code = session(() => press("q"))
  expect saved_moves() == list
  if exit_code != 0 {
    expect Stderr.bytes.starts_with("homes: moves.txt: line ")
    return
  }

  (resumed, pins) = moves_file.replay(list, library_file.parse(plain.text()))
  current = moves_file.write(resumed, pins)
  is_called_saved = has_written("move saved") or has_written("moves saved")
  expect is_called_saved == (list == current)
  if is_called_saved {
    var by_hand = Driver.new(plain.text()).read_outline()
    by_hand.follow(list, plain)
  }
}

test "a destination that the library has since renamed comes back as a new file" {
  run_as_written()
  put_library(maths)
  expect session(() => press("{alone("merge_sort_stable", "Computing.Sorting")}q")) == 0
  list = saved_moves()
  put_library(maths.replace("Computing.Sorting", "Computing.Sorts"))
  exit_code = session(() => {
    expect shows("Computing.Sorting") and shows("Computing.Sorts") and shows("5m20s")
    expect shows(offers_w)
    press("l")
    expect shows("move to Computing.Sorting  # a new file")
    press("{escape}q")
  })

  expect exit_code == 0 and saved_moves() == list
}

test "a later session can't redo what was left undone, but can undo and redo the rest" {
  run_as_written()
  put_library(maths)
  expect session(() => press("{move_to_z}{alone("galois_theorem", "Showcase")}uq")) == 0
  _ = session(() => {
    press("r")
    expect screen().lines().any(line => {
      line.starts_with("There's no move to redo.") and line.ends_with("1 move saved")
    })

    press("u")
    expect shows("Undid the move of four_squares to Z.") and saved_moves() == "{warning}\n"
    press("r")
    expect shows("Moved four_squares to Z.") and saved_moves() == after(maths, move_to_z).list()
  })
}
