const lemmas: List<Lemma> = [
  Lemma { name: "zero", time: 1, needs: [] },
  Lemma { name: "one", time: 1, needs: [0] },
  Lemma { name: "two", time: 1, needs: [0, 1] },
  Lemma { name: "three", time: 1, needs: [2] },
]

const names: List<Text> = ["A", "B", "C"]

test "a file imports each file that it uses once, and never itself" {
  expect derive(lemmas, [0, 0, 1, 2], names).edges == [[], [0], [1]]
  expect derive(lemmas, [2, 1, 0, 0], names).edges == [[1, 2], [2], []]
  expect derive(lemmas, [1, 1, 1, 1], names).edges == [[], [], []]
}

test "a circle comes with the reason for each of its imports" {
  _ = derive(lemmas, [0, 1, 1, 0], names) catch circle {
    expect circle.links.map(link => "{link}")
      == ["A imports B, as three uses two", "B imports A, as one uses zero"]
    return
  }

  expect false
}
