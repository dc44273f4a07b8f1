// Estimates what a lemma's move could save, so that a search can try the likeliest first. A poor
// estimate can make it miss a home, but can't change one that it finds.
//
// A move saves in three ways. Files that only wait for the lemma stop waiting for its file, that
// file stops waiting for what only the lemma needs, and the lemma itself is rechecked less often,
// or has less rechecked after it.
import bitset { BitSet }
import ./forecast { Forecaster }
import ./imports { FileId }
import ./layout { Layout }
import ./library { LemmaId }
import ./pins { Pins }
import ./scale { Scale }

// Its counts are of lemmas, and its times in microseconds. Only their order matters.
pub type Prospect {
  pub readonly lemma: LemmaId,
  // The time of the lemma and its own helpers.
  group_time: F64,
  // The lemmas of the files that it needs, and of those that its file only needs for its group.
  needed: F64,
  shed: F64,
  // The time of the files that wait for it, and of those that only wait on its file for its group.
  waiting: F64,
  freed: F64,
}

// The time that a move to `file` may save, over one edit to each lemma.
pub fn Prospect.saving(self, file: FileId, forecaster: Forecaster) -> F64 {
  layout = forecaster.layout
  source = layout.homes[@lemma]
  (old_edits, edits) = (F64(forecaster.edit_counts[source]), F64(forecaster.edit_counts[file]))
  impacts = forecaster.costs.impacts
  (old_recheck, recheck) = (F64(impacts[source].recheck_time), F64(impacts[file].recheck_time))
  moved_time = if edits < old_edits { @group_time } else { F64(layout.lemma(@lemma).time) }
  own = moved_time * (old_edits - max(edits, @needed)) + (old_recheck - max(recheck, @waiting))
  by_dropping = @freed * (old_edits - @needed) + @shed * (old_recheck - @waiting)

  // At the least, its users come to wait for its new file, and that for all that it needs.
  by_adding = max(@waiting - recheck, 0.0) * F64(layout.contents[file].size)
    + max(@needed - edits, 0.0) * F64(forecaster.costs.times[file])
  own + by_dropping - by_adding
}

// Returns a prospect for each of the file's lemmas. `times` weighs files by the time to check them.
pub fn of_file(file: FileId, forecaster: Forecaster, times: Scale, pins: Pins) -> List<Prospect> {
  layout = forecaster.layout
  ids = layout.contents[file]
  local_uses = ids.map(id => layout.lemma(id).needs.filter_map(used => {
    if layout.homes[used] == file and not pins.has(used) {
      some(Size(ids.partition_point(each => each < used)))
    } else {
      none
    }
  }))

  groups = group(ids, local_uses, layout)
  var needed = ids.map(id => needed_files(id, forecaster))
  waiting = ids.map(id => waiting_files(id, forecaster))
  shed = only_for_each_group(needed, groups, forecaster.sizes)
  freed = only_for_each_group(waiting, groups, times)
  for at, helpers in local_uses {
    for helper in helpers {
      needed.edit_two(at, helper, (files, more) => files.add_all(more))
    }
  }

  List.filled_by(ids.size, at => {
    is_used_here = forecaster.users[ids[at]].any(user => user.file == file)
    Prospect {
      lemma: ids[at],
      group_time: F64(groups[at].time),
      needed: F64(forecaster.sizes.weigh(needed[at])),
      shed: F64(shed[at]),
      waiting: F64(
        if is_used_here {
          forecaster.costs.impacts[file].recheck_time
        } else {
          times.weigh(waiting[at])
        }
      ),
      freed: F64(freed[at]),
    }
  })
}

// The other files that a lemma uses, and those that they wait for.
fn needed_files(id: LemmaId, forecaster: Forecaster) -> BitSet {
  homes = forecaster.layout.homes
  var files = BitSet.new()
  for used in forecaster.layout.lemma(id).needs {
    if homes[used] != homes[id] and not files.has(homes[used]) {
      files.add_all(forecaster.self_and_upstream[homes[used]])
    }
  }

  files
}

// The other files that use a lemma, and those that wait for them.
fn waiting_files(id: LemmaId, forecaster: Forecaster) -> BitSet {
  var files = BitSet.new()
  for user in forecaster.users[id] {
    if user.file != forecaster.layout.homes[id] and files.add(user.file) {
      files.add_all(forecaster.costs.affected[user.file])
    }
  }

  files
}

// A lemma, with the groups of the helpers in its file that it's the first to use. A file's lemmas
// can be lined up so that each group is `size` of them in a row, from its own lemma at `start`.
data Group { start: Size = 0, size: Size = 1, time: Int }

// `local_uses` has, for each of the `ids`, the positions of those that it uses.
fn group(ids: [LemmaId], local_uses: [List<Size>], layout: Layout) -> List<Group> {
  var groups = ids.map(id => Group { time: layout.lemma(id).time })

  // Those that nothing here uses have the file itself as their leader, at the last position.
  var leaders = List<Size>.filled(ids.size, ids.size)
  for at, helpers in local_uses {
    for helper in helpers {
      if leaders[helper] != ids.size { continue }
      leaders[helper] = at
      groups[at].size += groups[helper].size
      groups[at].time += groups[helper].time
    }
  }

  var next_start = List<Size>.filled(ids.size + 1, 0)
  for at, leader in reverse leaders {
    groups[at].start = next_start[leader]
    next_start[leader] += groups[at].size
    next_start[at] = groups[at].start + 1
  }

  groups
}

// `sets` has some files for each lemma. Returns the weight of those that only each group has.
fn only_for_each_group(sets: [BitSet], groups: [Group], scale: Scale) -> List<Int> {
  var lined_up = List<Size>.filled(sets.size, 0)
  for at, each in groups { lined_up[each.start] = at }
  (from_first, from_last) = (unions(sets, lined_up), unions(sets, lined_up.reversed()))
  groups.map(each => {
    var others = copy from_first[each.start]
    others.add_all(from_last[sets.size - each.start - each.size])
    scale.weigh_outside(from_first[sets.size], others)
  })
}

// Item n of the result is the union of the first n sets, in this order.
fn unions(sets: [BitSet], order: [Size]) -> List<BitSet> {
  var so_far = BitSet.new(), found: List<BitSet> = [so_far]
  for at in order {
    so_far.add_all(sets[at])
    found.push(so_far)
  }

  found
}
