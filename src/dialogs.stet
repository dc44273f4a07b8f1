// Which dialog is open, what it lies over, and what each of them holds.
import ./better_homes { Home, Scope }
import ./finder { Finder }
import ./library { LemmaId }
import ./moves_file { ListLine }
import ./offers { MeasuredPlan, Offer }
import ./picker { Picker }
import ./pins { Pins }
import ./splits { Split }
import ./strikes

// There's at least one split.
pub data SplitList { splits: List<Split>, position: Size = 0 }

// The offers to move some lemmas to one destination, while the user chooses among them.
pub data Review {
  lemmas: List<LemmaId>,
  destination: Text,
  offers: List<Offer>,
  position: Size,
  // What would be among the helpers, but for the pins.
  pinned: List<LemmaId>,
}

// There's at least one home.
pub data HomeList { scope: Scope, homes: List<Home>, is_complete: Bool, position: Size = 0 }

// The list of moves and pins, with the position of its chosen line.
pub data MoveList { lines: Frozen<List<ListLine>>, position: Size = 0 }

// The preview of striking the move at a position in the plan.
pub data Strike { struck: Size, outcome: strikes.Outcome }

// A case holds the dialog that's on top, and then each one that it lies over.
pub type Dialog =
  | closed
  | splits(SplitList)
  | picker(Picker, SplitList?)
  | review(Review, Picker, SplitList?)
  | homes(HomeList)
  | chain(position: Size)
  | find(Finder)
  | moves(MoveList)
  | strike(Strike, MoveList)

// What's open once the top dialog has closed.
pub fn Dialog.beneath(take self) -> Dialog {
  match take self {
    :picker(_, some(list)) => :splits(list)
    :review(_, picker, list) => :picker(picker, list)
    :strike(_, list) => :moves(list)
    :closed | :splits(_) | :picker(_, none) | :homes(_) | :chain(_) | :find(_) | :moves(_) =>
      :closed
  }
}

// Chooses a row of the top dialog. Those that are typed into are replaced whole instead.
pub fn Dialog.highlight(edit self, position: Size) {
  match edit self {
    :splits(list) => list.position = position
    :review(review, _, _) => review.position = position
    :homes(list) => list.position = position
    :chain(chosen) => chosen = position
    :moves(list) => list.position = position
    :closed | :picker(_, _) | :find(_) | :strike(_, _) => panic("only a list is highlighted")
  }
}

// Whether all that's on offer, on top or beneath, comes of the current plan and leaves the pinned
// lemmas where they are.
pub spec fn Dialog.is_of(self, current: MeasuredPlan, pins: Pins) -> Bool {
  match self {
    :splits(list) | :picker(_, some(list)) => splits.are_useful(list.splits, current, pins)
    :review(review, _, beneath) => review.is_of(current, pins)
      and if beneath is some(list) { splits.are_useful(list.splits, current, pins) }
    :homes(list) => every home in list.homes { home.is_better(current, pins) }
    :strike(strike, _) => strike.outcome.is_of(current.plan, strike.struck, pins)
    :closed | :picker(_, none) | :chain(_) | :find(_) | :moves(_) => true
  }
}

pub spec fn Review.is_of(self, current: MeasuredPlan, pins: Pins) -> Bool {
  every offer in @offers {
    offer.outcome.is_of(current.plan, offer.helpers + @lemmas, @destination)
      and every id in offer.helpers + @lemmas { not pins.has(id) }
  }
}
