// The ways in which a move could be made, each with what would come of it.
import bitset { BitSet }
import ./costs { Costs }
import ./fewest { Request }
import ./imports { Circle, FileId }
import ./layout { Layout }
import ./library { LemmaId }
import ./pins { Pins }
import ./plan { Plan }

pub type MeasuredPlan { pub readonly plan: Plan, pub readonly costs: Costs }
  // The figures on the screen are never those of an earlier layout.
  claim identical(@costs, costs.measure(@plan.layout))
  claim costs.are_affected(@costs.affected, @plan.layout)

pub fn MeasuredPlan.of(take plan: Plan) -> MeasuredPlan {
  claim identical(result.plan, old plan)

  measured = costs.measure(plan.layout)
  MeasuredPlan { plan, costs: measured }
}

pub type Outcome = allowed(Frozen<MeasuredPlan>) | refused(Circle)

pub data Offer { helpers: List<LemmaId>, outcome: Outcome }

// Whether this is what comes of moving just these lemmas.
pub spec fn Outcome.is_of(self, before: Plan, lemmas: [LemmaId], destination: Text) -> Bool {
  match self {
    :allowed(after) => after.plan.follows_by(before, lemmas, destination)
    :refused(circle) => {
      circle.is_real(
        before.layout.library.lemmas,
        before.layout.home_names_after(lemmas, destination),
      )
    }
  }
}

pub fn MeasuredPlan.try_move(self, lemmas: [LemmaId], destination: Str) -> Outcome {
  claim result.is_of(@plan, lemmas, destination)

  moved = @plan.with_move(lemmas, destination) catch circle { return :refused(circle) }
  :allowed(Frozen.of(MeasuredPlan.of(moved)))
}

// Offers to move the lemmas with their helpers, if they need any, then with just those that must
// come, if that's another way to make the move, and then alone.
pub fn MeasuredPlan.offers(self, lemmas: [LemmaId], destination: Str, pins: Pins) -> List<Offer> {
  claim every offer in result {
    offer.outcome.is_of(@plan, offer.helpers + lemmas, destination)
  }

  claim if result[0].helpers.is_empty() { result.size == 1 } else { 2 <= result.size <= 3 }
  claim are_helpers(result[0].helpers, @plan.layout, lemmas, destination, pins)
  claim result[result.size - 1].helpers.is_empty()
  claim if result.size == 3 {
    result[1].outcome is :allowed(_)
      and 0 < result[1].helpers.size < result[0].helpers.size
      and every id in result[1].helpers { result[0].helpers.has(id) }
  }

  claim every offer in result {
    every id in offer.helpers { not pins.has(id) }
  }

  // If the move can be made with some of the helpers, an allowed offer carries no others.
  claim every after: Layout {
    if Request { layout: @plan.layout, lemmas, helpers: result[0].helpers, destination }.is_met_by(
      after
    ) {
      any offer in result {
        offer.outcome is :allowed(_)
          and every id in offer.helpers { after.home_names()[id] == destination }
      }
    }
  }

  alone = Offer { helpers: [], outcome: @try_move(lemmas, destination) }
  helpers = @needed_helpers(lemmas, destination, pins)
  request = Request { layout: @plan.layout, lemmas, helpers, destination }
  if helpers.is_empty() {
    prove every after: Layout {
      if request.is_met_by(after) { alone.outcome is :allowed(_) }
    } by {
      prove after.home_names() == @plan.layout.home_names_after(lemmas, destination)
      if alone.outcome is :refused(circle) { layout.no_layout_has_a_circle(after, circle) }
    }

    return [alone]
  }

  with_all = Offer { helpers, outcome: @try_move(helpers + lemmas, destination) }
  must_come = request.fewest_helpers()
  if must_come.is_empty() or must_come.size == helpers.size { return [with_all, alone] }
  outcome = @try_move(must_come + lemmas, destination)
  if outcome is :refused(_) { return [with_all, alone] }
  [with_all, Offer { helpers: must_come, outcome }, alone]
}

// Returns the pinned lemmas that would be helpers if nothing were pinned.
pub fn MeasuredPlan.pinned_helpers(
  self,
  lemmas: [LemmaId],
  destination: Str,
  pins: Pins,
) -> List<LemmaId> {
  if pins.is_empty() { return [] }
  pins.among(@needed_helpers(lemmas, destination, Pins.new()))
}

// Returns what the lemmas use, directly or through other helpers, and can't well leave behind. One
// that stayed in their file would make the destination wait for that file, and one that stayed in a
// file that waits for the destination would make a circle. A pinned one stays all the same.
fn MeasuredPlan.needed_helpers(
  self,
  lemmas: [LemmaId],
  destination: Str,
  pins: Pins,
) -> List<LemmaId> {
  claim are_helpers(result, @plan.layout, lemmas, destination, pins)

  layout = @plan.layout
  unwanted_files = @unwanted_files(lemmas, destination)
  moved = Set.of(lemmas)
  var helpers = BitSet.new()

  // A lemma only uses those with lower ids, so one pass finds them all.
  for user, lemma in reverse layout.library.lemmas {
    invariant every id: LemmaId {
      helpers.has(id)
        == (not lemmas.has(id)
          and not pins.has(id)
          and layout.homes.get(id) is some(home)
          and unwanted_files.has(home)
          and any done in user..layout.library.lemmas.size {
            (lemmas.has(done) or helpers.has(done)) and layout.library.lemmas[done].needs.has(id)
          })
    }

    if not moved.has(user) and not helpers.has(user) { continue }
    spec before = helpers
    for at, used in lemma.needs {
      invariant every id: LemmaId {
        helpers.has(id)
          == (before.has(id)
            or (lemma.needs[..at].has(id)
              and not lemmas.has(id)
              and not pins.has(id)
              and unwanted_files.has(layout.homes[id])))
      }

      if not moved.has(used) and not pins.has(used) and unwanted_files.has(layout.homes[used]) {
        helpers.add(used)
      }
    }
  }

  helpers.list()
}

fn MeasuredPlan.unwanted_files(self, lemmas: [LemmaId], destination: Str) -> Set<FileId> {
  claim every file in 0..@plan.layout.file_names.size {
    result.has(file) == is_unwanted(file, @plan.layout, lemmas, destination)
  }

  var files = Set.of(lemmas.map(id => @plan.layout.homes[id]))
  if @plan.layout.find_file(destination) is some(target) {
    files.extend(@costs.affected[target].list())
  }

  files
}

// Whether `helpers` has just what's used by something that moves, isn't pinned, and is in a file
// that's left or in one that waits on the destination. No lemmas use each other, so only one set of
// them fits this.
pub spec fn are_helpers(
  helpers: [LemmaId],
  layout: Layout,
  lemmas: [LemmaId],
  destination: Text,
  pins: Pins,
) -> Bool {
  every id: LemmaId {
    helpers.has(id)
      == (not lemmas.has(id)
        and not pins.has(id)
        and layout.homes.get(id) is some(home)
        and is_unwanted(home, layout, lemmas, destination)
        and any user, lemma in layout.library.lemmas {
          (lemmas.has(user) or helpers.has(user)) and lemma.needs.has(id)
        })
  }
}

pub spec fn is_unwanted(
  file: FileId,
  layout: Layout,
  lemmas: [LemmaId],
  destination: Text,
) -> Bool {
  (any id in lemmas { layout.homes.get(id) == file }) or any target, name in layout.file_names {
    name == destination and costs.waits_on(layout, file, target)
  }
}

// Returns the position of the first offer that leaves the least to recheck, or 0 if all are
// refused.
pub fn best(offers: [Offer]) -> Size {
  found = offers.find_min_by(offer => match offer.outcome {
    :allowed(after) => after.costs.summary.average_recheck_time
    :refused(_) => F64.infinity()
  })

  found else panic("there's always an offer")
}
