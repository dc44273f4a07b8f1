// Why making the later moves again gives the files that home_names_without names.
part of strikes

proof fn a_struck_move_does_nothing(current: Plan, struck: Size) {
  require struck < current.moves.size
  claim home_names_without(current, struck, struck + 1) == current.layout_after(struck).home_names()
}

// It needn't be given the lemmas that are already in its destination.
proof fn a_later_move_does_the_same(
  current: Plan,
  struck: Size,
  position: Size,
  before: Layout,
  lemmas: [LemmaId],
) {
  require struck < position < current.moves.size and before.library == current.layout.library
  require before.home_names() == home_names_without(current, struck, position)
  require every id, name in before.home_names() {
    lemmas.has(id)
      == (current.moves[position].value.lists(id) and name != current.moves[position].destination)
  }

  claim before.home_names_after(lemmas, current.moves[position].destination)
    == home_names_without(current, struck, position + 1)

  prove every id in 0..current.layout.homes.size {
    before.home_names_after(lemmas, current.moves[position].destination)[id]
      == home_names_without(current, struck, position + 1)[id]
  } by {
    plan.a_move_takes_what_it_lists(current, position, id)
    prove was_last_to_list(current, struck, id, position + 1)
      == (was_last_to_list(current, struck, id, position)
        and not current.moves[position].value.lists(id))
  }
}
