// Why the helpers that wait must come, and are enough.
part of fewest

// Whether each lemma and file is only there for a reason. No reasons lead round in a circle, as
// each is an earlier lemma or an imported file.
spec fn Waiting.is_justified(self, request: Request) -> Bool {
  layout = request.layout
  (every id, lemma in layout.library.lemmas {
    if @lemmas.has(id) {
      request.lemmas.has(id) or any used in lemma.needs {
        @lemmas.has(used)
          or (layout.homes[used] != layout.homes[id] and @files.has(layout.homes[used]))
      }
    }
  })
    and every file, name in layout.file_names {
      if @files.has(file) {
        name == request.destination or any id, home in layout.homes {
          home == file and @lemmas.has(id) and request.must_stay(id)
        }
      }
    }
}

// Whether this lemma, and its file, are there if the lemma gives them a reason to be.
spec fn Waiting.has_judged(self, id: LemmaId, request: Request) -> Bool {
  layout = request.layout
  id < layout.homes.size
    and (@files.has(layout.homes[id])
      or (@lemmas.has(id)
          == (request.lemmas.has(id)
            or any used in layout.library.lemmas[id].needs { @has(used, layout) })
        and not (@lemmas.has(id) and request.must_stay(id))))
}

spec fn Request.must_stay(self, id: LemmaId) -> Bool {
  not @lemmas.has(id) and not @helpers.has(id)
}

// The position of a lemma's file in an order in which the files can be checked.
spec fn turn(layout: Layout, id: LemmaId) -> Int {
  home = layout.homes.get(id) else return 0
  layout.imports.ranks[home]
}

proof fn all_uses_come_first(layout: Layout) {
  claim every user, lemma in layout.library.lemmas {
    every used in lemma.needs {
      layout.homes[used] == layout.homes[user] or turn(layout, used) < turn(layout, user)
    }
  }
}

// However the move is made, no helper is checked after the destination.
proof fn helpers_come_first(request: Request, after: Layout, id: LemmaId) {
  require request.uses_its_helpers(), request.is_met_by(after), id < after.homes.size
  require not request.must_stay(id)
  decreases after.homes.size - id
  claim turn(after, id) <= after.rank_of(request.destination)

  if not request.lemmas.has(id) {
    all_uses_come_first(after)
    prove every user, lemma in after.library.lemmas {
      if not request.must_stay(user) and lemma.needs.has(id) {
        turn(after, id) <= after.rank_of(request.destination)
      }
    } by {
      helpers_come_first(request, after, user)
    }
  }
}

// Nor is a waiting lemma checked before it.
proof fn waiting_lemmas_come_last(request: Request, waiting: Waiting, after: Layout, id: LemmaId) {
  require waiting.is_justified(request), request.is_met_by(after), id < after.homes.size
  require waiting.has(id, request.layout)
  decreases (turn(request.layout, id), if waiting.lemmas.has(id) { id } else { after.homes.size })
  claim turn(after, id) >= after.rank_of(request.destination)

  before = request.layout
  all_uses_come_first(before)
  all_uses_come_first(after)
  if waiting.lemmas.has(id) {
    prove every used in before.library.lemmas[id].needs {
      if waiting.lemmas.has(used)
          or (before.homes[used] != before.homes[id] and waiting.has(used, before)) {
        turn(after, id) >= after.rank_of(request.destination)
      }
    } by {
      waiting_lemmas_come_last(request, waiting, after, used)
    }
  } else {
    prove every other, home in before.homes {
      if home == before.homes[id] and waiting.lemmas.has(other) and request.must_stay(other) {
        turn(after, id) >= after.rank_of(request.destination)
      }
    } by {
      waiting_lemmas_come_last(request, waiting, after, other)
    }
  }
}

proof fn waiting_helpers_come(request: Request, waiting: Waiting, after: Layout) {
  require request.uses_its_helpers(), waiting.is_justified(request), request.is_met_by(after)
  claim every id in request.helpers {
    if waiting.has(id, request.layout) { after.home_names()[id] == request.destination }
  } by {
    helpers_come_first(request, after, id)
    waiting_lemmas_come_last(request, waiting, after, id)
  }
}

// An order for the files once the waiting helpers are carried: those that don't wait, then the
// destination, and then those that do.
spec fn Waiting.new_rank(self, name: Text, request: Request) -> Int {
  names = request.layout.file_names
  if name == request.destination { return names.size }
  file = names.find_where(each => each == name) else return 0
  request.layout.imports.ranks[file] + if @files.has(file) { names.size + 1 } else { 0 }
}

spec fn Waiting.is_found_for(self, request: Request) -> Bool {
  @is_justified(request)
    and (every id in 0..request.layout.homes.size { @has_judged(id, request) })
    and every file, name in request.layout.file_names {
      if name == request.destination { @files.has(file) }
    }
}

spec fn Waiting.calls_for(self, moved: [LemmaId], request: Request) -> Bool {
  every id in 0..request.layout.homes.size {
    moved.has(id)
      == (request.lemmas.has(id) or (request.helpers.has(id) and @has(id, request.layout)))
  }
}

proof fn uses_follow_new_ranks(
  request: Request,
  waiting: Waiting,
  after: Layout,
  moved: [LemmaId],
  user: LemmaId,
  used: LemmaId,
) {
  require request.uses_its_helpers(), waiting.is_found_for(request), request.is_met_by(after)
  require waiting.calls_for(moved, request)
  require user < after.homes.size and after.library.lemmas[user].needs.has(used)

  spec names = request.layout.home_names_after(moved, request.destination)
  claim names[used] == names[user]
    or waiting.new_rank(names[used], request) < waiting.new_rank(names[user], request)

  before = request.layout
  all_uses_come_first(before)
  all_uses_come_first(after)
  prove waiting.has_judged(user, request) and waiting.has_judged(used, request)
  if names[user] == request.destination and waiting.has(used, before) {
    if not request.must_stay(user) { helpers_come_first(request, after, user) }
    waiting_lemmas_come_last(request, waiting, after, used)
    prove after.file_names[after.homes[used]] == request.destination
    prove names[used] == request.destination
  }
}

proof fn waiting_helpers_are_enough(
  request: Request,
  waiting: Waiting,
  after: Layout,
  moved: [LemmaId],
  circle: Circle,
) {
  require request.uses_its_helpers(), waiting.is_found_for(request), request.is_met_by(after)
  require waiting.calls_for(moved, request)

  spec names = request.layout.home_names_after(moved, request.destination)
  claim not circle.is_real(request.layout.library.lemmas, names)

  prove every user, lemma in request.layout.library.lemmas {
    every used in lemma.needs {
      names[used] == names[user]
        or waiting.new_rank(names[used], request) < waiting.new_rank(names[user], request)
    }
  } by {
    uses_follow_new_ranks(request, waiting, after, moved, user, used)
  }

  // The file that's checked first would have to import one that's checked before it.
  if circle.is_real(request.layout.library.lemmas, names)
      and circle.links.find_min_by(link => waiting.new_rank(link.importer, request))
        is some(first) {
    link = circle.links[first]
    prove link.is_real(request.layout.library.lemmas, names)
    prove waiting.new_rank(link.imported, request) < waiting.new_rank(link.importer, request)
    prove link.imported == circle.links[imports.next_around(first, circle.links.size)].importer
  }
}
