// The results of a proof library, which don't change as they move between files. The code calls
// every result a lemma, whether it's a lemma, a theorem or a definition.
import ./dag

// A position in `Library.lemmas`.
pub type LemmaId = Size

// How long something takes to check, in microseconds.
pub type Micros = dag.Weight

pub data Lemma { name: Text, time: Micros, needs: List<LemmaId> }

pub type Library { pub readonly lemmas: List<Lemma> }
  // An average over no lemmas would have no value.
  claim not @lemmas.is_empty()
  // So a line of the list of moves names just one.
  claim @lemmas.all_distinct(lemma => lemma.name)
  // So a file is in a valid order whenever it lists its lemmas by id.
  claim every id, lemma in @lemmas {
    every used in lemma.needs { used < id }
  }

pub fn Library.new(take lemmas: List<Lemma>) -> Library {
  require not lemmas.is_empty()
  require every id, lemma in lemmas {
    every used in lemma.needs { used < id }
  }

  proved require lemmas.all_distinct(lemma => lemma.name)

  Library { lemmas }
}

const small_lemma_count = 300
const small_use_count = 3000

// In a small library, the searches for better homes and for splits promise more.
pub fn Library.is_small(self) -> Bool {
  @lemmas.size <= small_lemma_count and @lemmas.sum(lemma => lemma.needs.size) <= small_use_count
}
