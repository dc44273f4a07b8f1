// The lemmas that have to stay in their files. They're no part of a plan, so undo can't touch them.
import bitset { BitSet }
import ./layout { Layout }
import ./library { LemmaId }

pub type Pins { ids: BitSet = BitSet.new() }

pub Pins is Equal

pub fn Pins.new() -> Pins { Pins {} }

pub fn Pins.has(self, id: LemmaId) -> Bool { @ids.has(id) }

pub fn Pins.has_any(self, ids: [LemmaId]) -> Bool { ids.any(id => @has(id)) }

pub fn Pins.among(self, ids: [LemmaId]) -> List<LemmaId> { ids.filter(id => @has(id)) }

pub fn Pins.is_empty(self) -> Bool { @ids.is_empty() }

pub fn Pins.list(self) -> List<LemmaId> { @ids.list() }

pub fn Pins.add(edit self, id: LemmaId) { @ids.add(id) }

// Pins these lemmas, or unpins them if all are pinned.
pub fn Pins.toggle(edit self, ids: [LemmaId]) {
  claim every id: LemmaId {
    @has(id)
      == if ids.has(id) {
        any each in ids { not (old self).has(each) }
      } else {
        (old self).has(id)
      }
  }

  if ids.all(id => @has(id)) {
    @ids.remove_all(BitSet.of(ids))
  } else {
    @ids.add_all(BitSet.of(ids))
  }
}

// Whether each pinned lemma is in a file of the same name in both layouts.
pub spec fn Pins.are_kept(self, before: Layout, after: Layout) -> Bool {
  after.homes.size == before.homes.size and every id, home in after.homes {
    if @has(id) {
      after.file_names[home] == before.file_names[before.homes[id]]
    }
  }
}
