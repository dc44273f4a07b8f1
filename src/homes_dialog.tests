import random
import ./driver { Driver, after, down, end, escape }
import ./model { Model }
import ./samples { maths }

// Goes down the open list, and reads each row's title and figures.
fn Driver.rows(self) -> List<Text> {
  var reader = copy self, found = List<Text>()
  :homes(list) = @app.dialog else return found
  for _ in list.homes {
    found.push("{reader.selection.cut_last(' ').0}: {reader.figures()}")
    reader.press(down)
  }

  found
}

test "a lists the best ten in the library, and Enter makes one as an ordinary move" {
  var user = after(maths, "a")
  rows = user.rows()
  expect rows.size == 10 and not user.shows("missed")
  expect rows[..3] == [
    "sq_nonneg to Algebra.Group, with 5 helpers: 3m30s, 4m19s, 6.3",
    "discriminant to LinearAlgebra.Inner, with 0 helpers: 3m40s, 4m42s, 6.6",
    "factor_theorem to LinearAlgebra.Matrix, with 1 helper: 3m43s, 4m45s, 7.0",
  ]
  expect user.selection.ends_with("−21%") and user.shows("mul_zero from Algebra.Ring")
  expect user.shows("heine_borel to Data.Real, with 2 helpers −11%")
    and rows[4].starts_with("heine_borel")
  expect user.shows("mul_nonneg to Algebra.Ring") and rows[9].starts_with("mul_nonneg")

  user.press("{down}\r")
  expect user.shows("Moved discriminant to LinearAlgebra.Inner.") and user.shows("1 move saved")
  expect user.list() == after(maths, "/discriminant\rmLinearAlgebra.Inner\r{end}\r").list()

  user.press("a")
  expect user.rows()[..2] == [
    "sq_nonneg to Algebra.Group, with 5 helpers: 3m21s, 4m15s, 6.2",
    "binomial to Algebra.Polynomial, with 0 helpers: 3m21s, 4m16s, 5.7",
  ]
  user.press("p")
  expect user.rows()[0].starts_with("binomial") and user.figures() == "3m21s, 4m16s, 5.7"
}

test "Escape closes the better homes, and changes nothing" {
  var user = after(maths, "")
  before = copy user.screen
  user.press("a{down}{escape}")
  expect user.screen == before and user.app.is_only_looking()
}

test "b on a result lists all its better homes" {
  [real, derivative, topology] =
    after(maths, "/heine_borel\rb").rows() else panic("there are three")
  expect real.starts_with("heine_borel to Data.Real, with 2 helpers") and real.contains("4m52s")
  expect derivative.contains("Analysis.Derivative, with 0 helpers")
    and derivative.contains(", 5m09s,")
  expect topology.contains("Topology.Basic, with 0 helpers") and topology.contains(", 5m20s,")
}

test "b on a file lists the best home of each of its results" {
  expect after(maths, "/Algebra.Polynomial\rb").rows().map(row => row.cut(':').0) == [
    "discriminant to LinearAlgebra.Inner, with 0 helpers",
    "factor_theorem to LinearAlgebra.Matrix, with 1 helper",
    "degree_mul to Data.List, with 1 helper",
  ]
}

test "if there's nothing to list, a notice says so" {
  expect after(maths, "/em\rb").shows("No better home was found for em.")
  expect after(maths, "/Logic.Basic\rb")
    .shows("No better home was found for any result of Logic.Basic.")
  expect after("A\n a 1", "a").shows("No better home was found for any result.")
  expect after(maths, "/heine_borel\rpb").shows("heine_borel is pinned, so it has no better homes.")
}

test "p pins a row's result, and the list is worked out again" {
  var user = after(maths, "a")
  first_rows = user.rows()
  user.press("p")
  rows = user.rows()
  expect rows[0].starts_with("discriminant") and not rows.any(row => row.starts_with("sq_nonneg"))
  expect rows[2] == "heine_borel to Analysis.Derivative, with 2 helpers: 3m41s, 4m47s, 6.6"
  user.press(escape)
  user.press("/sq_nonneg\rpa")
  expect user.rows() == first_rows
}

test "p pins the chosen row's result, and the new list starts from its top" {
  user = after(maths, "/Algebra.Polynomial\rb{down}p")
  expect user.list().ends_with("pinned\n  factor_theorem  # in Algebra.Polynomial\n")
  expect user.selection.starts_with("discriminant") and user.rows().size == 2
}

test "after p, the new first row's preview is shown from its top" {
  var user = after(maths, "a\t{end}")
  expect not user.shows("Moves ")
  user.press("p")
  expect user.screen == after(maths, "ap").screen and user.selection.starts_with("discriminant")
}

test "the list closes if the pin leaves nothing in it" {
  user = after(maths, "/heine_borel\rbp")
  expect user.shows("heine_borel is pinned") and not user.shows("Better homes")
}

test "a home isn't listed if a helper that must come is pinned" {
  user = after(maths, "/limit_unique\rp/heine_borel\rb")
  expect not user.rows().is_empty() and not user.rows().any(row => row.contains("Data.Real"))
}

const misplaced_tiny = "Base\n zero 1\nHeavy\n tiny 1 zero\n big 60\nB\n b 5 tiny\nA\n a 5 tiny"

test "a tie goes by the file's name" {
  expect after(misplaced_tiny, "/tiny\rb").rows() == [
    "tiny to Base, with 0 helpers: 1m00s, 18.8s, 0.8",
    "tiny to A, with 0 helpers: 1m00s, 19.8s, 0.8",
    "tiny to B, with 0 helpers: 1m00s, 19.8s, 0.8",
  ]
}

test "a file with pins is still a better home" {
  var user = after(misplaced_tiny, "/Base\rpa")
  expect user.rows().map(row => row.cut(',').0) == ["tiny to Base"]
  user.press("\r")
  expect user.flagged() == ["Base", "zero"]
  user.press("/Base\rp")
  expect user.flagged() == ["Base", "zero", "tiny"]
  user.press("p")
  expect user.flagged().is_empty()
}

test "Enter gives just the layout and the figures that were shown, which are lower" (seed: u64) {
  var rng = random.new(seed)
  var plain = Model.tangled(edit rng)
  var user = Driver.new(plain.text())
  for _ in 0..3 {
    user.press("a")
    if user.app.dialog is :closed { return }
    user.press(down.repeat(rng.below(3)))
    shown = user.figures()
    destination = user.selection.cut(',').0.split(' ').list()[2]
    wanted = plain.with_moved(user.previewed(), destination)
    expect not wanted.has_circle()
      and wanted.total_recheck_seconds() < plain.total_recheck_seconds()
    user.press("\r")
    user.expect_homes(wanted)
    expect user.figures() == shown
    plain = wanted
  }
}
