// The lemmas that have to stay in their files. They're no part of a plan, so undo can't touch them.
import bitset { BitSet }
import ./library { LemmaId }

pub type Pins { ids: BitSet = BitSet.new() }

pub Pins is Equal

pub fn Pins.new() -> Pins { Pins {} }

pub fn Pins.has(self, id: LemmaId) -> Bool { @ids.has(id) }

pub fn Pins.has_any(self, ids: [LemmaId]) -> Bool { ids.any(id => @has(id)) }

pub fn Pins.among(self, ids: [LemmaId]) -> List<LemmaId> { ids.filter(id => @has(id)) }

pub fn Pins.is_empty(self) -> Bool { @ids.is_empty() }

pub fn Pins.list(self) -> List<LemmaId> { @ids.list() }

pub fn Pins.add(edit self, id: LemmaId) { @ids.add(id) }

// Pins these lemmas, or unpins them if all are pinned.
pub fn Pins.toggle(edit self, ids: [LemmaId]) {
  if ids.all(id => @has(id)) {
    @ids.remove_all(BitSet.of(ids))
  } else {
    @ids.add_all(BitSet.of(ids))
  }
}
