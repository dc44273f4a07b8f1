// The ways in which a move could be made, each with what would come of it.
import graph
import ./costs { Costs }
import ./imports { Circle }
import ./library { LemmaId }
import ./plan { Plan }

pub type MeasuredPlan { pub readonly plan: Plan, pub readonly costs: Costs }
  // The figures on the screen are never those of an earlier layout.
  claim identical(@costs, costs.measure(@plan.layout))

pub fn MeasuredPlan.of(take plan: Plan) -> MeasuredPlan {
  measured = costs.measure(plan.layout)
  MeasuredPlan { plan, costs: measured }
}

pub type Outcome = allowed(Frozen<MeasuredPlan>) | refused(Circle)

pub data Offer { helpers: List<LemmaId>, outcome: Outcome }

pub fn MeasuredPlan.try_move(self, lemmas: [LemmaId], destination: Str) -> Outcome {
  moved = @plan.with_move(lemmas, destination) catch circle { return :refused(circle) }
  :allowed(Frozen.of(MeasuredPlan.of(moved)))
}

// Offers to move the lemmas with their helpers, if they need any, and then to move them alone.
pub fn MeasuredPlan.offers(self, lemmas: [LemmaId], destination: Str) -> List<Offer> {
  alone = Offer { helpers: [], outcome: @try_move(lemmas, destination) }
  helpers = @needed_helpers(lemmas, destination)
  if helpers.is_empty() { return [alone] }
  [Offer { helpers, outcome: @try_move(helpers + lemmas, destination) }, alone]
}

// Returns what the lemmas use, directly or through other helpers, and can't well leave behind. One
// that stayed in their file would make the destination wait for that file, and one that stayed in a
// file that waits for the destination would make a circle.
fn MeasuredPlan.needed_helpers(self, lemmas: [LemmaId], destination: Str) -> List<LemmaId> {
  layout = @plan.layout
  var unwanted_files = Set.of(lemmas.map(id => layout.homes[id]))
  if layout.find_file(destination) is some(target) {
    unwanted_files.extend(@costs.affected[target].list())
  }

  carried = graph.reachable(lemmas, id => {
    layout.lemma(id).needs.filter(used => unwanted_files.has(layout.homes[used]))
  })

  carried.difference(Set.of(lemmas)).keys().sorted()
}

// Returns the position of the offer that leaves the least to recheck, or 0 if all are refused.
pub fn best(offers: [Offer]) -> Size {
  found = offers.find_min_by(offer => match offer.outcome {
    :allowed(after) => after.costs.summary.average_recheck_time
    :refused(_) => F64.infinity()
  })

  found else panic("there's always an offer")
}
