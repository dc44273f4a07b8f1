// The state of the interface, and what the user can do to it. It knows nothing about the screen.
import ./costs { Costs, Summary }
import ./layout { Layout }
import ./offers { MeasuredPlan, Offer, Outcome }
import ./outline { Outline }
import ./picker { Picker }
import ./plan { Move, Plan }

// The offers for one destination, while the user chooses among them.
pub data Review { destination: Text, offers: List<Offer>, position: Size }

// The large parts are frozen because an App is copied for every key.
pub data App {
  // The figures of the library as it was loaded, before any move.
  start: Summary,
  current: Frozen<MeasuredPlan>,
  // Goes up whenever the plan changes.
  revision: Int = 0,
  // The moves that can be redone, the next one last.
  undone: List<Frozen<Move>> = [],
  outline: Outline,
  detail_position: Size = 0,
  // A notice lasts until the next key, and a save's failure until a save succeeds.
  notice: Text = "",
  save_failure: Text? = none,
  // The open dialogs. A review opens on top of the picker, which Escape goes back to.
  picker: Picker? = none,
  review: Review? = none,
}

// `resumed` has the moves from earlier sessions, made from `loaded`.
pub fn App.new(loaded: Layout, resumed: Plan) -> App {
  App {
    start: costs.measure(loaded).summary,
    current: Frozen.of(MeasuredPlan.of(resumed)),
    outline: Outline.new(resumed.layout),
  }
}

pub fn App.layout(self) -> read Layout { @current.plan.layout }

pub fn App.costs(self) -> read Costs { @current.costs }

pub fn App.begin_move(edit self) {
  match @outline.selected() {
    :lemma(id) => @picker = Picker { lemmas: [id] }
    :file(_) => @notice = "Open the file, and choose a result to move."
  }
}

pub fn App.review_move(edit self, picker: Picker, destination: Str) {
  found = @current.offers(picker.lemmas, destination)
  @review = Review { destination, position: offers.best(found), offers: found }
}

// Makes a move that was offered. One that's refused changes nothing.
pub fn App.accept(edit self, outcome: Outcome) {
  :allowed(after) = outcome else return
  @picker = none
  @review = none
  @undone.clear()
  @switch_to(after, after.plan.last_move(), "Moved")
}

pub fn App.undo(edit self) {
  before = copy @current
  move = before.plan.moves.last() else {
    @notice = "There's no move to undo."
    return
  }

  @undone.push(move)
  earlier = MeasuredPlan.of(before.plan.without_last_move())
  @switch_to(Frozen.of(earlier), move.value, "Undid the move of")
}

pub fn App.redo(edit self) {
  move = @undone.pop() else {
    @notice = "There's no move to redo."
    return
  }

  :allowed(after) = @current.try_move(move.value.lemmas(), move.destination)
    else panic("this move was allowed from the same layout before")
  @switch_to(after, move.value, "Moved")
}

// Shows another plan, with the selection on the lemmas that `move` names.
fn App.switch_to(edit self, next: Frozen<MeasuredPlan>, move: Move, verb: Str) {
  moved = move.lemmas()
  @current = next
  @revision += 1
  @outline.go_to(next.plan.layout, :lemma(moved[moved.size - 1]))
  @notice = "{verb} {@layout().describe(moved)} to {move.destination}."
}
