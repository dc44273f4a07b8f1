import random
import ./model { Model }

fn outline(text: Str) -> Text {
  parsed = parse(text)
  var files = List<Text>()
  for file, ids in parsed.contents {
    files.push("{parsed.file_names[file]}: {ids.map(id => parsed.lemma(id).name).join(" ")}")
  }

  files.join("; ")
}

fn mistake_in(text: Str) -> Text {
  _ = parse(text) catch mistake { return "{mistake}" }
  "none"
}

test "files and results keep the order that they were listed in" {
  expect outline("B\n  y 1 b\n  x 1\nA\n  a 1\n  b 1\nEmpty\n") == "B: y x; A: a b; Empty: "
}

test "a result that's listed above what it uses is put below it" {
  expect outline("A\n  top 1 middle\n  other 1\n  middle 1 base\n  base 1\n")
    == "A: base middle top other"
}

test "comments, blank lines, tabs, CR LF and a byte-order mark are accepted" {
  expect outline("\u{feff}# a library\r\n\r\nA # a file\r\n\ta#1 1 # b\r\n  ℕ.b 2 a#1")
    == "A: a#1 ℕ.b"
}

test "a repeated use counts once, and a use of itself doesn't count" {
  expect parse("A\n a 1\n b 1 a b a").lemma(1).needs == [0]
}

test "times are read to the microsecond" {
  expect parse("A\n a 2\n b 0.25\n c 4e-05\n d 0").library.lemmas.map(lemma => lemma.time)
    == [2_000_000, 250_000, 40, 0]
}

test "a time has to be a number that isn't negative" {
  word = each("-1", "-0.0000001", "fast", "nan", "inf", "1e99", "2s")
  expect mistake_in("A\n a {word}") == "line 2: {word} isn't a number of seconds"
}

test "each mistake is explained" {
  expect mistake_in("") == "it has no results"
  expect mistake_in(" a 1") == "line 1: it's indented, but has no heading above"
  expect mistake_in("A\na 1") == "line 2: expected a file's name alone, or an indented result"
  expect mistake_in("A\n a") == "line 2: expected a name, and then seconds"
  expect mistake_in("A\n a 1 b") == "line 2: a uses b, which isn't listed"
  expect mistake_in("A\n a 1\nB\n a 1") == "line 4: the result a is listed twice"
  expect mistake_in("A\n a 1\nA") == "line 3: the file A is listed twice"
  expect mistake_in("A\n \x1b[2J 1") == "line 2: it has a control character"
  expect mistake_in("A\n a 9e12\n b 9e12") == "line 3: the times add up to more than 292,000 years"
}

test "a library that already has a circle is refused, with the circle" {
  expect mistake_in("A\n a 1 b\n b 1 a") == "its results use each other: a uses b uses a"
  expect mistake_in("A\n a 1\n c 1 b\nB\n b 1 a")
    == "its files import each other:\n  A imports B, as c uses b\n  B imports A, as b uses a"
}

test "a library in any order is loaded with its files, times and uses" (seed: u64) {
  var rng = random.new(seed)
  plain = Model.drawn(edit rng)
  loaded = parse(plain.text())
  expect loaded.file_names == plain.files().reversed()
  expect loaded.library.lemmas.map(lemma => lemma.name).sorted()
    == plain.entries.map(entry => entry.name).sorted()
  for id, lemma in loaded.library.lemmas {
    entry = plain.entry(lemma.name)
    expect loaded.home_name(id) == entry.file
    expect lemma.time == entry.seconds * 1_000_000
    expect lemma.needs.map(used => loaded.lemma(used).name) == Set.of(entry.needs).keys()
  }
}

test "only what a result uses is moved up, and a file that's in order stays as it is" (seed: u64) {
  var rng = random.new(seed)
  plain = Model.drawn(edit rng)
  loaded = parse(plain.text())
  var in_order = ""
  for file, name in loaded.file_names {
    listed = plain.entries.filter(entry => entry.file == name).reversed()
    shown = loaded.contents[file].map(id => loaded.lemma(id).name)
    unused = listed
      .map(entry => entry.name)
      .filter(lemma => not listed.any(entry => entry.needs.has(lemma)))
    expect shown.filter(lemma => unused.has(lemma)) == unused

    in_order.add("{name}\n")
    for lemma in shown {
      in_order.add("  {lemma} 1 {plain.entry(lemma).needs.join(" ")}\n")
    }
  }

  expect outline(in_order) == outline(plain.text())
}

type Token = a | b | c | seconds | space | new_line | indented_line

test "any text is either read or refused" (tokens: List<Token>, tail: Text) {
  pieces = tokens.map(token => match token {
    :a | :b | :c => "{token.name} "
    :seconds => "1.5 "
    :space => " "
    :new_line => "\n"
    :indented_line => "\n "
  })

  expect not mistake_in(pieces.join("") + tail).is_empty()
}
