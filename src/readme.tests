import ./driver { after, down }
import ./samples { maths }

const readme: Str = embed "../README.md"

test "the first move in README.md gives the figures and the list that it shows" {
  user = after(maths, "c{down.repeat(3)}\rmAlgebra.Squares\r\r")
  expect user.lines[..3].all(line => readme.contains(line))
  indented = user.list().lines().map(line => copy "    {line}".trim_end())
  expect readme.contains("\n\n{indented.join("\n")}\n\n")
}
