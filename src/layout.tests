import ./imports { Circle }

// A has zero and one, B has two, and C has three. Each lemma uses the one before it.
fn ladder() -> Layout {
  lemmas: List<Lemma> = [
    Lemma { name: "zero", time: 1, needs: [] },
    Lemma { name: "one", time: 1, needs: [0] },
    Lemma { name: "two", time: 1, needs: [1] },
    Lemma { name: "three", time: 1, needs: [2] },
  ]
  Layout.new(Frozen.of(Library.new(lemmas)), ["A", "B", "C"], [0, 0, 1, 2])
}

test "a moved lemma goes below what it uses, and above what uses it" {
  expect ladder().with_moved([2], "A").contents == [[0, 1, 2], [], [3]]
  expect ladder().with_moved([1], "B").contents == [[0], [1, 2], [3]]
}

test "a move changes the imports" {
  expect ladder().imports.edges == [[], [0], [1]]
  expect ladder().with_moved([2], "A").imports.edges == [[], [], [0]]
}

test "a move to an unknown name makes a file" {
  moved = ladder().with_moved([0], "Base")
  expect moved.file_names == ["A", "B", "C", "Base"]
  expect moved.imports.edges == [[3], [0], [1], []]
}

test "a move that would make files import each other is refused" {
  expect ladder().with_moved([3], "A") fails Circle { links: [_, _] }
  expect ladder().with_moved([0], "C") fails Circle { links: [_, _, _] }
}
