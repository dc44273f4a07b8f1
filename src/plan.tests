import random
import ./fixtures { ids_of }
import ./imports { Circle }
import ./library_file
import ./model { Model, Sketch, Step }
import ./samples { sample }

test "a move records where its lemmas go, and which imports change" {
  start = Plan.new(library_file.parse(sample))
  [zero, tiny, small] =
    ids_of(["zero", "tiny", "small"], start.layout) else panic("there are three")
  (base, limits, polynomials) = (0, 2, 3)
  expect start.with_move([small, tiny], "Base").moves[0].value == Move {
    destination: "Base",
    makes_file: false,
    placements: [
      Placement { lemma: tiny, from: limits, below: zero },
      Placement { lemma: small, from: limits, below: tiny },
    ],
    added_imports: [Import { importer: polynomials, imported: base }],
    dropped_imports: [Import { importer: polynomials, imported: limits }],
  }
}

pub fn expect_same(actual: Layout, plain: Model) {
  for file, name in actual.file_names {
    listed = actual.contents[file].map(id => actual.lemma(id).name)
    expect listed.sorted()
      == plain.entries.filter(entry => entry.file == name).map(entry => entry.name).sorted()
    for at, lemma in listed {
      expect not plain.entry(lemma).needs.any(used => listed[at..].has(used))
    }

    expect Set.of(actual.imports.edges[file].map(other => actual.file_names[other]))
      == plain.imports(name)
  }
}

pub fn expect_real(circle: Circle, plain: Model) {
  expect circle.links.size >= 2
  for at, link in circle.links {
    expect link.imported == circle.links[(at + 1) % circle.links.size].importer
    expect plain.entry(link.user).file == link.importer
      and plain.entry(link.used).file == link.imported
    expect plain.entry(link.user).needs.has(link.used)
  }
}

test "moves agree with the model's, and can all be undone" (
  sketches: List<Sketch>,
  steps: List<Step>,
) {
  var plain = Model.of(sketches)
  var current = Plan.new(library_file.parse(plain.text())), earlier = List<Plan>()
  expect_same(current.layout, plain)
  for step in steps.first_items(12) {
    wanted = plain.with_moved(step.names(plain), step.destination())
    lemmas = ids_of(step.names(plain), current.layout)
    next = current.with_move(lemmas, step.destination()) catch circle {
      expect wanted.has_circle()
      expect_real(circle, wanted)
      continue
    }

    expect not wanted.has_circle()
    expect_same(next.layout, wanted)
    earlier.push(replace(edit current, next))
    plain = wanted
  }

  for before in reverse earlier {
    current = current.without_last_move()
    expect current == before
  }
}

test "in a larger library, a refused move shows a shortest circle" (seed: u64) {
  var rng = random.new(seed)
  var plain = Model.drawn(edit rng)
  var current = Plan.new(library_file.parse(plain.text()))
  for _ in 0..8 {
    (name, destination) = plain.draw_move(edit rng)
    wanted = plain.with_moved([name], destination)
    current = current.with_move(ids_of([name], current.layout), destination) catch circle {
      expect_real(circle, wanted)
      expect circle.links.size == wanted.shortest_circle()
      continue
    }

    plain = wanted
    expect not plain.has_circle()
  }

  expect_same(current.layout, plain)
}
