// Sessions of the real main in which the list's file holds what the program didn't write.
import io
import ./driver { after }
import ./library_file
import ./main {
  changed_by_another, destinations_in, has_written, move_small, move_to_z, offers_w, press,
  put_library, put_list, saved_moves, session, shows, wait_for_check, warning,
}
import ./moves_file
import ./samples { maths, sample }

with main

// These make lists of moves, and files that only look like one.
const pieces: List<Text> = [
  "move to Base\n  tiny from Limits\n",
  "move to New\n  squeeze from Limits",
  "pinned\n  zero\n",
  "{warning}\n",
  "# notes\n",
  " #!remark",
  "\n",
  "\r\n",
  " ",
  "\t",
  "word",
]

// The words of a file, but for the comments that come after the warning that they're replaced.
fn words_to_keep(text: Str) -> List<Str> {
  var kept = List<Str>(), is_warned = false
  for line in text.lines() {
    for word in line.words() {
      if is_warned and word.starts_with("#") { break }
      kept.push(word)
    }

    if line == warning { is_warned = true }
  }

  kept
}

fn expect_words_to_be_kept(held: Text) {
  run_as_written()
  put_list(held)
  if session(() => press("/galois\rmLast\r\rq")) == 0 {
    saved = saved_moves()
    expect saved.contains("move to Last")
    expect words_to_keep(held).all(word => saved.words().has(word))
  } else {
    expect saved_moves() == held
  }
}

// What the list's file may hold. The last is a missing file.
const holdings: List<Text?> = [
  "",
  "\n",
  "{warning}\n",
  "{warning}\n\n# move to Base\n#   tiny from Limits\n",
  "{warning}\n\npinned\n  zero  # in Base\n",
  "{warning}\n\npinned\n  zero  # in Base\n# done up to here\n",
  "move to Base\n tiny from Limits\n",
  none,
]

// The first two are the user's, and the rest are done to the list by another program.
type Event = move | undo | remove | overwrite | cut_short

fn Event.happen(self, at: Int, edit destinations: List<Text>) {
  match self {
    :move => {
      press("/galois\rmNew{at}\r\r")
      destinations.push("New{at}")
    }
    :undo => {
      press("u")
      _ = destinations.pop()
    }
    :remove => put_list(none)
    :overwrite => put_list("move to Theirs\n  galois from Galois\n")
    :cut_short => put_list("{warning}\n")
  }
}

fn is_on_disk(destinations: [Text]) -> Bool {
  Fs.files.get("moves.txt") is some(list) and destinations_in(list) == destinations
}

test "a file that isn't a list of moves is left alone, even if it's a library" {
  contents = each("shopping list", sample)
  put_list(contents)
  expect session(() => press("{move_small}q")) == 1 and saved_moves() == contents
  expect Stderr.bytes == "homes: moves.txt: line 1: expected `move to FILE`\n"
}

test "a file that has nothing but comments is refused and left alone" {
  notes = "# Ideas\n\n## Split Limits\n"
  put_list(notes)
  expect session(() => press("{move_small}q")) == 1 and saved_moves() == notes
  expect Stderr.bytes.starts_with("homes: moves.txt: line 1: saving would replace this comment")
}

test "notes that have a list of moves pasted below them are refused and left alone" {
  run_as_written()
  notes = "# Ideas\n## Ask Ann about Limits\n\n{warning}\n\nmove to Base\n  tiny from Limits\n"
  put_list(notes)
  expect session(() => press("/galois\rmLast\r\rq")) == 1 and saved_moves() == notes
  expect Stderr.bytes.starts_with("homes: moves.txt: line 1: saving would replace this comment")
}

test "a file that isn't text is refused and left alone" {
  contents: List<u8> = ['#', 0xff, 0xfe]
  Fs.files["moves.txt"] = contents
  expect session(() => press("{move_small}q")) == 1 and Fs.files["moves.txt"] == contents
}

test "whatever the file held, a session only loses the comments that it has warned about" (
  picks: List<u8>,
  tail: Text?,
) {
  drawn = picks.first_items(4).map(pick => pieces[pick % pieces.size])
  expect_words_to_be_kept(drawn.join("") + (tail else ""))
}

test "with any three pieces of a list in the file, a session only loses the warned comments" {
  expect_words_to_be_kept("{each(pieces)}{each(pieces)}{each(pieces)}")
}

test "what another program writes during a session is left alone, and the moves are printed" (
  theirs: Text,
) {
  run_as_written()
  exit_code = session(() => {
    press(move_small)
    put_list(theirs)
    press("mLater\r\r")
    wait_for_check()
    wait_for_check()
    press("q")
  })

  expect exit_code == 1 and saved_moves() == theirs
  expect has_written("Not saved") and has_written("\nmove to Later")
}

test "moves aren't lost if their list is replaced or removed after the last save" {
  run_as_written()
  is_removed = each(false, true)
  exit_code = session(() => {
    press(move_small)
    put_list(if is_removed { none } else { some("theirs") })
    press("q")
  })

  if is_removed {
    expect exit_code == 0 and saved_moves().contains("\n  small from Limits")
  } else {
    expect exit_code == 1 and has_written("\n  small from Limits")
    expect saved_moves() == "theirs"
  }
}

test "whatever happens to the list, moves that are called saved are on disk, and none is lost" (
  drawn: List<Event>,
) {
  run_as_written()
  events = [Event.move] + drawn.first_items(6)
  var destinations = List<Text>()
  exit_code = session(() => {
    for at, event in events {
      event.happen(at, edit destinations)
      wait_for_check()
      expect shows("Not saved") or is_on_disk(destinations)
    }

    press("q")
  })

  if exit_code == 0 {
    expect is_on_disk(destinations)
  } else {
    expect events.has(:overwrite) or events.has(:cut_short)
    (_, some(printed)) = Stdout.out.cut_bytes(warning) else panic("the moves weren't printed")
    expect destinations_in(printed) == destinations
  }
}

test "if another program writes the list before any change, the screen says so, and has no w" {
  run_as_written()
  put_library(maths)
  var theirs = after(maths, move_to_z).list()
  if each(false, true) {
    put_list(theirs)
    theirs.add("# done up to here\n")
  }

  exit_code = session(() => {
    put_list(theirs)
    wait_for_check()
    expect shows(changed_by_another) and not shows("Press w")
    press("wq")
  })

  expect exit_code == 0 and saved_moves() == theirs
}

test "whatever the file held and holds, w is offered just if it's needed and works" {
  run_as_written()
  (first, later) = (each(holdings), each(holdings))
  (resumed, pins) = moves_file.replay(first else "", library_file.parse(sample))
  list = moves_file.write(resumed, pins)
  is_right = later == list or (list == "{warning}\n" and (later else "").is_empty())
  is_theirs = not is_right and later is some(text) and text != (first else "")
  is_w_needed = not (is_theirs or is_right)
  put_list(first)
  exit_code = session(() => {
    put_list(later)
    wait_for_check()
    expect shows(changed_by_another) == is_theirs and shows("Press w") == is_w_needed
    press("wq")
  })

  wanted: Text? = if is_w_needed { list } else { later }
  expect exit_code == 0 and Fs.files.get("moves.txt").map(found => found.utf8_lossy()) == wanted
}

test "the first change is saved just if the screen didn't say that another had changed the list" {
  run_as_written()
  later = each(holdings)
  put_list(each(holdings))
  var was_warned = false
  exit_code = session(() => {
    put_list(later)
    wait_for_check()
    was_warned = shows(changed_by_another)
    press("/galois\rpq")
  })

  if was_warned {
    expect exit_code == 1 and saved_moves() == later
  } else {
    expect exit_code == 0 and saved_moves().contains("galois")
  }
}

test "w isn't offered if the list's folder is gone, or the list is no longer a text" {
  run_as_written()
  Env.arguments = ["library.txt", "lists/moves.txt"]
  Fs.files["lists/moves.txt"] = copy "pinned\n zero\n".bytes
  change = each("folder gone", "now a folder", "not text")
  exit_code = session(() => {
    _ = Fs.files.swap_remove("lists/moves.txt")
    match change {
      "folder gone" => io.remove("lists") catch e { panic("{e}") }
      "now a folder" => Fs.files["lists/moves.txt/other"] = []
      else => Fs.files["lists/moves.txt"] = [0xff]
    }

    wait_for_check()
    expect shows(changed_by_another) and not shows("Press w")
    press("wq")
  })

  expect exit_code == 0
}

test "w is offered once the list's folder is back, and saves the move that was resumed" {
  run_as_written()
  Env.arguments = ["library.txt", "lists/moves.txt"]
  put_library(maths)
  list = after(maths, move_to_z).list()
  Fs.files["lists/moves.txt"] = copy list.bytes
  _ = session(() => {
    io.remove_tree("lists") catch e { panic("{e}") }
    wait_for_check()
    expect shows(changed_by_another) and not shows("Press w")
    io.make_folders("lists") catch e { panic("{e}") }
    wait_for_check()
    expect shows(offers_w)
    press("w")
    expect shows("1 move saved") and Fs.files["lists/moves.txt"] == list.bytes
  })
}
