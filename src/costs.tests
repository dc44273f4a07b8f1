import ./library_file
import ./model { Model, Sketch }

const diamond = """
  Base
    base 1
  Left
    left 2 base
  Right
    right 5 base
  Top
    top 1 left right
  """

test "a file that's affected by two routes counts once" {
  costs = measure(library_file.parse(diamond))
  expect costs.impacts.map(impact => impact.affected_count) == [3, 1, 1, 0]
  expect costs.impacts.map(impact => impact.recheck_time / 1_000_000) == [9, 3, 6, 1]
}

test "the longest chain goes through the slower side" {
  costs = measure(library_file.parse(diamond))
  expect costs.chain == [3, 2, 0]
  expect costs.summary
    == Summary { chain_time: 7_000_000, average_recheck_time: 4.75e6, average_affected_count: 1.25 }
}

test "the costs agree with the model's" (sketches: List<Sketch>) {
  plain = Model.of(sketches)
  parsed = library_file.parse(plain.text())
  costs = measure(parsed)
  for file, name in parsed.file_names {
    expect costs.impacts[file].affected_count == plain.affected(name).size
    expect costs.impacts[file].recheck_time == plain.recheck_seconds(name) * 1_000_000
  }

  expect costs.total_recheck_time == plain.total_recheck_seconds() * 1_000_000
  edits = F64(plain.entries.size)
  expect costs.summary == Summary {
    chain_time: plain.chain_seconds() * 1_000_000,
    average_recheck_time: F64(plain.total_recheck_seconds() * 1_000_000) / edits,
    average_affected_count: F64(plain.entries.sum(entry => plain.affected(entry.file).size))
      / edits,
  }
}
