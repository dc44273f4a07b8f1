import ./driver { Driver, down, end, right }
import ./samples { bounds, long_names, of_le }

test "a file's details have its imports, their reasons, and its indirect users" {
  var user = Driver.new(size: each((80, 30), (140, 20)))
  user.press("{down}{down}")
  expect user.shows("Imports 1 file") and user.shows("Base only for zero")
  expect user.shows("Imported by 1 file") and user.shows("Polynomials only for small")
  expect user.shows("Affects 1 file indirectly")
}

test "a result's details have what it uses and what uses it" {
  var user = Driver.new()
  user.press("{down}{down}{right}{down}{down}")
  expect user.shows("Uses 1 result") and user.shows("tiny in Limits")
  expect user.shows("Used by 2 results") and user.shows("roots in Polynomials")
}

test "an import that's there for one result leads to that result" {
  var user = Driver.new()
  user.press("{down}{down}{down}\t{down}\r")
  expect user.selection == "small 1.0s" and user.session.focused_name() == "outline"
}

test "long names are read whole in the chosen line, at 80 by 24" {
  var user = Driver.new(long_names, (80, 24))
  user.press("\t{down}{down}")
  expect user.selection == "{bounds} only for {of_le}"
}

test "the details make room for two names of 100 wide characters, and the outline keeps its own" {
  (first, second, lemma) = ("一".repeat(100), "二".repeat(100), "三".repeat(100))
  above = List.filled_by(20, number => "F{number}\n").join("")
  var user = Driver.new("{above}{first}\n {lemma} 1\n{second}\n user 1 {lemma}", (80, 24))
  user.press("{end}\t{down}")
  expect user.selection.replace(" ", "") == "{first}onlyfor{lemma}"
  expect user.screen.cut_text("╰").0.count("二") == 100
}
