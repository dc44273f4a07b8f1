// The state of the interface, and what the user can do to it. It knows nothing about the screen.
import ./costs { Costs }
import ./layout { Layout }
import ./outline { Outline }

// The large parts are frozen because an App is copied for every key.
pub data App {
  layout: Frozen<Layout>,
  costs: Frozen<Costs>,
  outline: Outline,
  detail_position: Size = 0,
}

pub fn App.new(layout: Layout) -> App {
  App {
    layout: Frozen.of(layout),
    costs: Frozen.of(costs.measure(layout)),
    outline: Outline.new(layout),
  }
}
