// What a layout costs: how long files wait for each other, and how much an edit rechecks.
import bitset { BitSet }
import ./dag { Weight, weight_of }
import ./imports { FileId }
import ./layout { Layout }
import ./library { Micros }

// What an edit to any lemma in one file leads to.
pub data Impact {
  // How many other files import this one, directly or not.
  affected_count: Size,
  // The time to check those files and this one.
  recheck_time: Micros,
}

// The figures by which layouts are compared. An average is over one edit to each lemma.
pub data Summary { chain_time: Micros, average_recheck_time: F64, average_affected_count: F64 }

pub data Costs {
  // These lists have an item for each file.
  times: List<Micros>,
  affected: List<BitSet>,
  impacts: List<Impact>,
  // The chain that takes longest to check. Each of its files imports the next.
  chain: List<FileId>,
  // The time to recheck after one edit to each lemma.
  total_recheck_time: i128,
  summary: Summary,
}

pub fn measure(layout: Layout) -> Costs {
  spec files = range_list(0, layout.file_names.size)
  claim result.times == file_times(layout) and result.impacts.size == layout.file_names.size
  claim every file, impact in result.impacts {
    impact.affected_count == files.count(other => waits_on(layout, other, file))
  }

  claim every file, impact in result.impacts {
    impact.recheck_time
      == result.times[file] + files.sum(other => if waits_on(layout, other, file) {
        result.times.get(other) else 0
      } else {
        0
      })
  }

  claim are_affected(result.affected, layout)
  claim result.total_recheck_time
    == layout.homes.sum(home => result.impacts.get(home)?.recheck_time else 0)
  claim is_mean(
    result.summary.average_recheck_time,
    layout.homes.sum(home => result.impacts.get(home)?.recheck_time else 0),
    layout.library.lemmas.size,
  )
  claim is_mean(
    result.summary.average_affected_count,
    layout.homes.sum(home => result.impacts.get(home)?.affected_count else 0),
    layout.library.lemmas.size,
  )

  claim layout.imports.is_path(result.chain)
  claim result.summary.chain_time == weight_of(result.chain, result.times)
  claim every chain: List<FileId> {
    if layout.imports.is_path(chain) { weight_of(chain, result.times) <= result.summary.chain_time }
  }

  times = file_times(layout)
  affected = affected_files(layout)
  impacts = List.filled_by(times.size, file => impact_of(file, affected[file], times))
  chain = layout.imports.heaviest_path(times)
  total_recheck_time = total(layout, file => impacts[file].recheck_time)
  total_affected_count = total(layout, file => impacts[file].affected_count)
  summary = Summary {
    chain_time: chain.sum(file => times[file]),
    average_recheck_time: F64(total_recheck_time) / F64(layout.homes.size),
    average_affected_count: F64(total_affected_count) / F64(layout.homes.size),
  }

  Costs { times, affected, impacts, chain, total_recheck_time, summary }
}

// Whether `mean` is the exact `total` over `count`, as floats divide.
pub spec fn is_mean(mean: F64, total: Int, count: Size) -> Bool {
  0 <= total < 1 << 127 and identical(mean, F64(i128(total)) / F64(count))
}

// Whether `waiter` imports `file`, directly or not.
pub spec fn waits_on(layout: Layout, waiter: Int, file: Int) -> Bool {
  0 <= waiter < layout.file_names.size
    and 0 <= file < layout.file_names.size
    and layout.imports.reaches(waiter, file)
}

// Whether each file's set has the files that wait on it.
pub spec fn are_affected(sets: [BitSet], layout: Layout) -> Bool {
  sets.size == layout.file_names.size and every file, set in sets {
    every other in 0..sets.size { set.has(other) == waits_on(layout, other, file) }
  }
}

pub fn file_times(layout: Layout) -> List<Micros> {
  claim result.size == layout.contents.size
  claim every file, ids in layout.contents {
    result[file] == ids.sum(id => layout.library.lemmas.get(id)?.time else 0)
  }

  layout.contents.map(ids => ids.sum(id => layout.lemma(id).time))
}

fn affected_files(layout: Layout) -> List<BitSet> {
  claim are_affected(result, layout)

  importers = layout.imports.reversed()
  prove every file in 0..layout.file_names.size {
    every other in 0..layout.file_names.size {
      importers.reaches(file, other) == layout.imports.reaches(other, file)
    }
  } by {
    dag.reversal_keeps_paths(importers, layout.imports, other, file)
  }

  importers.reachable()
}

fn impact_of(file: FileId, affected: BitSet, times: [Micros]) -> Impact {
  spec files = range_list(0, times.size)
  claim result.affected_count == files.count(other => affected.has(other))
  claim result.recheck_time
    == times[file]
      + files.sum(other => if affected.has(other) { times.get(other) else 0 } else { 0 })

  // Asking the set about every file would take most of a preview's time.
  others = affected.list()
  recheck_time = times[file] + others.sum(other => times[other])
  spec asked = files.filter(other => affected.has(other))
  prove every other in others { files[other] == other and asked.has(other) }
  prove asked == others by { same_members_sorted(asked, others, (a, b) => a < b) }
  Impact { affected_count: others.size, recheck_time }
}

// The total over one edit to each lemma. It's exact, so that layouts which cost the same have equal
// averages.
fn total(layout: Layout, of_file: fn(FileId) -> Weight) -> i128 {
  var sum: i128 = 0
  for home in layout.homes { sum += of_file(home) }
  sum
}
