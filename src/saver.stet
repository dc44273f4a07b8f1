// Keeps the list of moves on disk, without ever replacing what somebody else put there.
import file_details
import io

pub type Saver {
  pub readonly path: Path,
  // What the file may hold, as far as this run has read or written it. A save that failed may still
  // have happened, so there can be several.
  known: List<Text>,
}

pub data ChangedByAnother {}

pub ChangedByAnother is Shown {
  fn text(self) -> Text { "another program has changed the list of moves" }
}

// Returns the saver, and what the file holds. A file that's missing holds nothing.
pub fn Saver.open(path: Path) -> (Saver, Text) {
  claim if succeeds { result.0.known == [result.1] }
  claim if succeeds {
    result.1.is_empty() or any io.read_text(_, _) returned text { text == result.1 }
  }

  text = io.read_text(path) catch io.Error { reason: :missing, .. } { "" }
  (Saver { path, known: [text] }, text)
}

// Whether the file has just this text now. If it can't be read, it can't be relied on to.
pub fn Saver.holds(self, text: Str) -> Bool {
  claim if result {
    any io.read(_, _) returned found { found == text.bytes }
  }

  found = io.read(@path) catch _ { return false }
  found == text.bytes
}

// Whether the list on disk is the session's. It's only left to differ before the first change, as
// when it was saved for an earlier version of the library. A save could then replace it, unless it
// was changed by another program.
pub type Saving = saved | differs | changed_by_another | failed(Text)

// Says whether the file has this text already, or else whether a save could put it there.
//
// If `is_blank`, the text says nothing, so a file that's missing or empty counts as the same. One
// that's the same has nothing of anybody else's in it, so from then on a save may replace it.
pub fn Saver.compare(edit self, text: Str, is_blank: Bool) -> Saving {
  claim result is not :failed(_)
  claim every each in @known {
    (old @known).has(each)
      or ((each == text or (is_blank and each.is_empty()))
        and any io.read(_, _) returned found { found == each.bytes })
  }

  claim if result is :saved and not is_blank {
    any io.read(_, _) returned found { found == text.bytes }
  }

  found = io.read(@path) catch e {
    if e.reason is not :missing { return :changed_by_another }
    if is_blank { return :saved }
    return if @has_folder() { :differs } else { :changed_by_another }
  }

  if found == text.bytes or (is_blank and found.is_empty()) {
    @known.push_unique(if found.is_empty() { "" } else { text })
    return :saved
  }

  if @known.any(each => each == found) { :differs } else { :changed_by_another }
}

fn Saver.has_folder(self) -> Bool {
  file_details.with_parent(@path, (_, _) => true) catch _ { false }
}

pub fn Saver.save(edit self, text: Str) {
  claim every each in @known { each == text or (old @known).has(each) }
  claim never uses files except [io.update]
  claim io.update.calls.size <= 1
  claim if succeeds { io.update returned _ }

  @known.push_unique(text)
  io.update(@path, contents => {
    // It replaces just a file that's missing, or that holds what this run has read or written.
    claim succeeds
      == if contents is some(found) {
        any each in @known { each.bytes == found }
      } else {
        true
      }

    claim if succeeds { result == text.bytes }

    if contents is some(found) and not @known.any(each => each == found) {
      fail ChangedByAnother {}
    }

    copy text.bytes
  })

  @known = [text]
}
