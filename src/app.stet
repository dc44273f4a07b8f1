// The state of the interface, and what the user can do to it. It knows nothing about the screen.
import ./costs { Costs, Summary }
import ./layout { Layout }
import ./offers { MeasuredPlan, Offer, Outcome }
import ./outline { Outline }
import ./picker { Picker }
import ./plan { Plan }

// The offers for one destination, while the user chooses among them.
pub data Review { destination: Text, offers: List<Offer>, position: Size }

// The large parts are frozen because an App is copied for every key.
pub data App {
  // The figures of the library as it was loaded, before any move.
  start: Summary,
  current: Frozen<MeasuredPlan>,
  outline: Outline,
  detail_position: Size = 0,
  notice: Text = "",
  // The open dialogs. A review opens on top of the picker, which Escape goes back to.
  picker: Picker? = none,
  review: Review? = none,
}

pub fn App.new(layout: Layout) -> App {
  current = MeasuredPlan.of(Plan.new(layout))
  App { start: current.costs.summary, current: Frozen.of(current), outline: Outline.new(layout) }
}

pub fn App.layout(self) -> read Layout { @current.plan.layout }

pub fn App.costs(self) -> read Costs { @current.costs }

pub fn App.begin_move(edit self) {
  match @outline.selected() {
    :lemma(id) => @picker = Picker { lemmas: [id] }
    :file(_) => @notice = "Open the file, and choose a result to move."
  }
}

pub fn App.review_move(edit self, picker: Picker, destination: Str) {
  found = @current.offers(picker.lemmas, destination)
  @review = Review { destination, position: offers.best(found), offers: found }
}

// Makes a move that was offered. One that's refused changes nothing.
pub fn App.accept(edit self, outcome: Outcome) {
  :allowed(after) = outcome else return
  @current = after
  @picker = none
  @review = none
  move = after.plan.moves.last() else panic("an offer makes a move")
  moved = move.lemmas()
  @outline.go_to(after.plan.layout, :lemma(moved[moved.size - 1]))
  @notice = "Moved {@layout().describe(moved)} to {move.destination}."
}
