// What the library's file and the list of moves have in common. Each is made of headings, with
// indented lines of words below them, and a word that begins with # starts a comment.

pub data Line { number: Size, words: List<Str> }

pub data Section { heading: Line, items: List<Line> }

// Something wrong in a file that the user wrote.
pub data Mistake { line_number: Size?, reason: Text }

pub Mistake is Shown {
  fn text(self) -> Text {
    if @line_number is some(number) { "line {number}: {@reason}" } else { @reason }
  }
}

pub fn Line.mistake(self, reason: Str) -> Mistake { Mistake { line_number: @number, reason } }

pub fn starts_comment(word: Str) -> Bool { word.starts_with("#") }

// Whether this can be the name of a file or a lemma, so that it reads back as one word.
pub fn is_name(text: Str) -> Bool {
  not text.is_empty()
    and not starts_comment(text)
    and text.chars.all(char => char != ' ' and not char.is_unsafe_to_print())
}

pub fn sections(text: Str) -> List<Section> {
  var found = List<Section>()
  for index, content in text.lines() {
    var line = Line { number: index + 1, words: [] }
    for word in content.words() {
      if starts_comment(word) { break }
      if not is_name(word) { fail line.mistake("it has a control character") }
      line.words.push(word)
    }

    if line.words.is_empty() { continue }
    if content[0].is_space() {
      edit section = found.last() else fail line.mistake("it's indented, but has no heading above")
      section.items.push(line)
    } else {
      found.push(Section { heading: line, items: [] })
    }
  }

  found
}
