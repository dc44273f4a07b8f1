// What follows from a plan's record of its moves, for the proofs about redo and strikes.
part of plan

pub proof fn a_move_takes_what_it_lists(plan: Plan, position: Size, id: LemmaId) {
  require position < plan.moves.size and id < plan.layout.homes.size
  claim plan.layout_after(position + 1).home_names().get(id)
    == if plan.moves[position].value.lists(id) {
      some(plan.moves[position].destination)
    } else {
      plan.layout_after(position).home_names().get(id)
    }
}

// So a move can be made again from its record.
pub proof fn a_move_lists_its_lemmas(before: Plan, after: Plan, lemmas: [LemmaId]) {
  require after.follows(before)
  require lemmas == after.moves[before.moves.size].placements.map(placement => placement.lemma)
  claim after.follows_by(before, lemmas, after.moves[before.moves.size].destination)
  claim after.layout.library == before.layout.library

  move = after.moves[before.moves.size].value
  prove move.leads(before.layout, after.layout)
}

// So a move that is made again leads to the very plan that it led to before.
pub proof fn a_move_has_one_result(
  before: Plan,
  one: Plan,
  other: Plan,
  lemmas: [LemmaId],
  destination: Text,
) {
  require one.follows_by(before, lemmas, destination), other.follows_by(before, lemmas, destination)
  claim identical(one, other)
}
