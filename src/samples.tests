// The texts of libraries that several tests use.

// The helper `small` makes Polynomials and Galois wait for Limits, which they don't otherwise need.
pub const sample = """
  Base
    zero 1
  Galois
    galois 30 roots
  Limits
    tiny 1 zero
    small 1 tiny
    squeeze 20 small
  Polynomials
    roots 10 small
  """

// Names as long as Mathlib's, which only differ at their ends.
pub const basic = "Mathlib.Analysis.SpecialFunctions.Trigonometric.Basic"
pub const bounds = "Mathlib.Analysis.SpecialFunctions.Trigonometric.Bounds"
pub const of_le = "MeasureTheory.Measure.integral_cos_sq_sub_sin_sq_of_le"
pub const of_lt = "MeasureTheory.Measure.integral_cos_sq_sub_sin_sq_of_lt"
pub const long_names = "{basic}\n  {of_le} 10\n{bounds}\n  {of_lt} 20 {of_le}\n"

pub const maths: Str = embed "../examples/maths.txt"

// A library of just this many results and uses, for the limits of a small one. Each result uses up
// to 20 that are just before it, until the uses run out.
pub fn counted(count: Int, use_count: Int, per_file: Int, seconds: Int) -> Text {
  var text = "", uses_left = use_count
  for id in 0..count {
    uses = List.filled_by(min(min(id, 20), uses_left), back => "r{id - 1 - back}")
    uses_left -= uses.size
    if id % per_file == 0 { text.add("F{id / per_file}\n") }
    text.add(" r{id} {seconds} {uses.join(" ")}\n")
  }

  expect uses_left == 0
  text
}
