// The state of the interface, and what the user can do to it. It knows nothing about the screen.
import ./better_homes { Scope }
import ./costs { Costs, Summary }
import ./dialogs { Dialog, HomeList, MoveList, Review, SplitList, Strike }
import ./finder { Finder }
import ./layout { Layout }
import ./library { LemmaId }
import ./moves_file
import ./offers { MeasuredPlan }
import ./outline { Outline, Row }
import ./picker { Picker }
import ./pins { Pins }
import ./plan { Move, Plan }
import ./saver { Saving }
import ./splits { Split }
import ./strikes

// A move that can be redone, and the plan that it was undone from.
pub data Undone { move: Frozen<Move>, plan: ProofOnly<Plan> }

// Whether redoing these moves, from the last to the first, leads back through their plans.
pub spec fn lead_back(undone: [Undone], from: Plan) -> Bool {
  every at, each in undone {
    each.plan.follows(if at + 1 < undone.size { undone[at + 1].plan } else { from })
      and each.plan.moves.last() == each.move
  }
}

pub spec fn has_pinned(move: Move, pins: Pins) -> Bool {
  any placement in move.placements { pins.has(placement.lemma) }
}

// A message that lasts until the next key. A footnote goes below it, and is never cut.
pub data Notice { text: Text, may_be_cut: Bool, footnote: Text? }

// The large parts are frozen because an App is copied for every key.
pub type App {
  // The figures of the library as it was loaded, before any move.
  pub readonly start: Summary,
  pub readonly current: Frozen<MeasuredPlan>,
  pub readonly pins: Pins,
  // How many times this session has changed the plan or the pins.
  pub readonly change_count: Size = 0,
  // Whether the user has asked for the list to be saved, even if nothing changes.
  pub readonly is_save_requested: Bool = false,
  // The moves that can be redone, the next one last.
  pub readonly undone: List<Undone> = [],
  pub outline: Outline,
  pub detail_position: Size = 0,
  pub notice: Notice? = none,
  pub saving: Saving = :saved,
  pub readonly dialog: Dialog = :closed,
}
  // What's on offer is one move from the current plan, and never from an earlier one.
  claim @dialog.is_of(@current.value, @pins)
  claim lead_back(@undone, @current.plan)
  // Nothing else changes the plan.
  claim every method except [
    accept_offer,
    accept_split,
    accept_home,
    accept_strike,
    accept,
    undo,
    redo,
    switch_to,
  ] {
    identical(@current, old @current) and identical(@undone, old @undone)
  }
  // While a lemma is pinned, nothing takes it out of its file.
  claim every method {
    (old @pins).are_kept(old @current.plan.layout, @current.plan.layout)
  }
  // Nothing else changes the pins, not even undo and redo.
  claim every method except [toggle_selected_pins, pin_highlighted_home, toggle_pins] {
    identical(@pins, old @pins)
  }
  // The list is saved when the count has changed, so no change is missed.
  claim every method {
    @change_count > old @change_count
      or (@change_count == old @change_count
        and identical(@current, old @current)
        and identical(@pins, old @pins))
  }
  claim every method except [request_save] { @is_save_requested == old @is_save_requested }

// `resumed` has the moves from earlier sessions, made from `loaded`.
pub fn App.new(loaded: Layout, resumed: Plan, pins: Pins) -> App {
  claim identical(result.current.plan, resumed)
    and identical(result.pins, pins)
    and identical(result.start, costs.measure(loaded).summary)

  App {
    start: costs.measure(loaded).summary,
    current: Frozen.of(MeasuredPlan.of(resumed)),
    pins,
    outline: Outline.new(resumed.layout),
  }
}

pub fn App.layout(self) -> read Layout { @current.plan.layout }

pub fn App.costs(self) -> read Costs { @current.costs }

// A pinned result's name has to be read whole to be found, so no notice is cut while there are
// pins.
fn App.notify(edit self, take text: Text, take footnote: Text? = none) {
  @notice = Notice { text, may_be_cut: @pins.is_empty(), footnote }
}

// Goes back to the dialog beneath, or else to the main screen.
pub fn App.close_dialog(edit self) { @dialog = @dialog.beneath() }

pub fn App.highlight(edit self, position: Size) { @dialog.highlight(position) }

// Selects a row of the outline, and closes the dialog that led there.
pub fn App.go_to(edit self, row: Row) {
  @outline.go_to(@current.plan.layout, row)
  @close_dialog()
}

pub fn App.show_chain(edit self) { @dialog = :chain(0) }

pub fn App.show_finder(edit self, take search: Finder) { @dialog = :find(search) }

pub fn App.begin_move(edit self) {
  match @outline.selected() {
    :lemma(id) if @pins.has(id) => @notify("{@layout().lemma(id).name} is pinned.")
    :lemma(id) => @dialog = :picker(Picker { lemmas: [id] }, none)
    :file(_) => @notify("Open the file, and choose a result to move.")
  }
}

pub fn App.toggle_selected_pins(edit self) { @toggle_pins(@outline.selected().lemmas(@layout())) }

fn App.toggle_pins(edit self, ids: [LemmaId]) {
  if ids.is_empty() {
    @notify("This file has no results to pin.")
    return
  }

  // What was on offer may not suit the new pins.
  @dialog = :closed
  @pins.toggle(ids)
  @change_count += 1
  @notify("{if @pins.has(ids[0]) { "Pinned" } else { "Unpinned" }} {@layout().describe(ids)}.")
}

pub fn App.update_picker(edit self, take picker: Picker) {
  if edit @dialog is :picker(open, _) { open = picker }
}

pub fn App.review_move(edit self, destination: Str) {
  require @dialog is :picker(picker, _) and not @pins.has_any(picker.lemmas)
  claim old @dialog is :picker(picker, _)
    and @dialog is :review(review, _, _)
    and review.lemmas == picker.lemmas
    and review.destination == destination

  :picker(picker, beneath) = @dialog else panic("there's a destination to choose")
  found = @current.offers(picker.lemmas, destination, @pins)
  review = Review {
    lemmas: picker.lemmas,
    destination,
    position: offers.best(found),
    offers: found,
    pinned: @current.pinned_helpers(picker.lemmas, destination, @pins),
  }

  @dialog = :review(review, picker, beneath)
}

pub fn App.suggest_for_selected_file(edit self) {
  file = @outline.selected().home(@layout())
  @suggest(splits.of_file(@current.value, file, @pins), @layout().file_names[file])
}

pub fn App.suggest_for_heavy_files(edit self) {
  @suggest(splits.of_heavy_files(@current.value, @pins), "any file")
}

fn App.suggest(edit self, take found: List<Split>, subject: Str) {
  proved require splits.are_useful(found, @current.value, @pins)

  if found.is_empty() {
    @notify("No useful split of {subject} was found.", footnote: splits.caveat)
  } else {
    @dialog = :splits(SplitList { splits: found })
  }
}

// Turns the highlighted split into an ordinary move, so that the user can choose where it goes.
pub fn App.rename_split(edit self) {
  :splits(list) = @dialog else panic("there's a split to rename")
  move = list.splits[list.position].after.plan.last_move()
  @dialog = :picker(Picker { lemmas: move.lemmas(), typed: move.destination }, list)
}

pub fn App.suggest_homes(edit self, scope: Scope) {
  if scope is :row(:lemma(id)) and @pins.has(id) {
    @notify("{@layout().lemma(id).name} is pinned, so it has no better homes.")
    return
  }

  found = better_homes.find(@current.value, @pins, scope)
  if not found.homes.is_empty() {
    @dialog = :homes(HomeList { scope, homes: found.homes, is_complete: found.is_complete })
  } else if found.is_complete {
    @notify("No better home was found for {scope.describe(@layout())}.")
  } else {
    @notify("No better home was found, but it may have missed some.")
  }
}

pub fn App.pin_highlighted_home(edit self) {
  :homes(list) = @dialog else panic("there's a home to refuse")
  (scope, lemma) = (list.scope, list.homes[list.position].move.lemma)
  @toggle_pins([lemma])
  @suggest_homes(scope)
}

// Makes the highlighted move. One that's refused changes nothing.
pub fn App.accept_offer(edit self) {
  claim if old @dialog is :review(review, _, _)
      and review.offers.get(review.position) is some(offer) {
    match offer.outcome {
      :allowed(after) => identical(@current, after)
        and @current.plan.follows_by(
          old @current.plan,
          offer.helpers + review.lemmas,
          review.destination,
        )
      :refused(_) => identical(self, old self)
    }
  }

  :review(review, _, _) = copy @dialog else panic("there's a review to accept")
  if review.offers[review.position].outcome is :allowed(after) { @accept(after) }
}

pub fn App.accept_split(edit self) {
  claim if old @dialog is :splits(list) and list.splits.get(list.position) is some(split) {
    identical(@current, split.after) and @current.plan.follows(old @current.plan)
  }

  :splits(list) = copy @dialog else panic("there's a split to accept")
  @accept(list.splits[list.position].after)
}

pub fn App.accept_home(edit self) {
  claim if old @dialog is :homes(list) and list.homes.get(list.position) is some(home) {
    identical(@current, home.after) and home.is_better(old @current.value, @pins)
  }

  :homes(list) = copy @dialog else panic("there's a home to accept")
  @accept(list.homes[list.position].after)
}

fn App.accept(edit self, after: Frozen<MeasuredPlan>) {
  proved require @pins.are_kept(@current.plan.layout, after.plan.layout)

  @switch_to(after, [], after.plan.last_move(), "Moved")
}

pub fn App.has_nothing_to_list(self) -> Bool { @current.plan.moves.is_empty() and @pins.is_empty() }

pub fn App.list_moves(edit self) {
  if @has_nothing_to_list() {
    @notify("There are no moves yet.")
  } else {
    @dialog = :moves(MoveList { lines: Frozen.of(moves_file.list_lines(@current.plan, @pins)) })
  }
}

pub fn App.review_strike(edit self) {
  :moves(list) = @dialog else panic("there's a line to strike")
  struck = list.lines.value[list.position].move else {
    @notify("Choose a move to strike.")
    return
  }

  outcome = strikes.try_strike(@current.plan, struck, @pins)
  @dialog = :strike(Strike { struck, outcome }, list)
}

// Strikes the move that's previewed, and goes back to the list. One that's refused changes nothing.
pub fn App.accept_strike(edit self) {
  claim if old @dialog is :strike(strike, _) {
    if strike.outcome is :allowed(effect) {
      identical(@current, effect.after)
        and effect.is_of(old @current.plan, strike.struck)
        and @undone.is_empty()
    } else {
      identical(self, old self)
    }
  }

  // It changes the file of no lemma but those that the struck move listed, and its preview too.
  claim if old @dialog is :strike(strike, _) {
    every id, name in @current.plan.layout.home_names() {
      (old @current.plan.layout).home_names().get(id) == name
        or ((old @current.plan).moves.get(strike.struck) is some(move)
          and move.value.lists(id)
          and strike.outcome is :allowed(effect)
          and effect.moved.has(id))
    }
  }

  :strike(strike, _) = copy @dialog else panic("there's a strike to accept")
  :allowed(effect) = strike.outcome else return
  before = copy @current
  @outline.renumber_files(before.plan.layout, effect.after.plan.layout)
  @switch_to(effect.after, [], before.plan.moves[strike.struck].value, "Struck the move of")
  if not @has_nothing_to_list() { @dialog = :moves(@list_at(strike.struck)) }
}

// The list, at the heading of the move with this position, or else of the last one.
fn App.list_at(self, move: Size) -> MoveList {
  lines = moves_file.list_lines(@current.plan, @pins)
  chosen = min(move, @current.plan.moves.size - 1)
  position = lines.find_where(line => line.move == chosen) else 0
  MoveList { lines: Frozen.of(lines), position }
}

pub fn App.request_save(edit self) {
  claim @is_save_requested

  @is_save_requested = true
}

// A user who has only come to look keeps the list on disk as it is, with any comments.
pub fn App.is_only_looking(self) -> Bool {
  // The claims of main about saving go by this.
  claim result == (@change_count == 0 and not @is_save_requested)

  @change_count == 0 and not @is_save_requested
}

pub fn App.undo(edit self) {
  claim if old @current.plan.moves.is_empty() or has_pinned(old @current.plan.last_move(), @pins) {
    identical(@current, old @current) and identical(@undone, old @undone)
  } else {
    (old @current.plan).follows(@current.plan)
      and @undone.last() is some(last)
      and identical(last.plan, old @current.plan)
      and identical(@undone[..@undone.size - 1], old @undone)
  }

  before = copy @current
  move = before.plan.moves.last() else {
    @notify("There's no move to undo.")
    return
  }

  if @is_held_by_pins(move.value, "undo") { return }
  undone = copy @undone + [Undone { move, plan: proof_only(before.plan) }]
  earlier = MeasuredPlan.of(before.plan.without_last_move())
  @switch_to(Frozen.of(earlier), undone, move.value, "Undid the move of")
}

pub fn App.redo(edit self) {
  claim if (old @undone).last() is some(last) and not has_pinned(last.move.value, @pins) {
    identical(@current.plan, last.plan) and identical(@undone + [last], old @undone)
  } else {
    identical(@current, old @current) and identical(@undone, old @undone)
  }

  var undone = copy @undone
  last = undone.pop() else {
    @notify("There's no move to redo.")
    return
  }

  move = last.move.value
  if @is_held_by_pins(move, "redo") { return }
  lemmas = move.lemmas()
  prove last.plan.follows_by(@current.plan, lemmas, move.destination) by {
    plan.a_move_lists_its_lemmas(@current.plan, last.plan, lemmas)
  }

  after = match @current.try_move(lemmas, move.destination) {
    :allowed(redone) => redone
    :refused(circle) => {
      // This shows that the panic can't be reached.
      prove false by { layout.no_layout_has_a_circle(last.plan.layout, circle) }
      panic("this move was allowed from the same layout before")
    }
  }

  proof plan.a_move_has_one_result(@current.plan, last.plan, after.plan, lemmas, move.destination)
  @switch_to(after, undone, move, "Moved")
}

// Whether this move has a pinned lemma, so that it can't be undone or redone. A notice then says
// so.
fn App.is_held_by_pins(edit self, move: Move, verb: Str) -> Bool {
  claim result == has_pinned(move, @pins)

  pinned = @pins.among(move.lemmas())
  if pinned.is_empty() { return false }
  @notify(
    "Can't {verb}: {@layout().describe(pinned)} {if pinned.size == 1 { "is" } else { "are" }} pinned."
  )
  true
}

// Shows another plan on the main screen, with the selection on the lemmas that `move` names.
fn App.switch_to(
  edit self,
  next: Frozen<MeasuredPlan>,
  take undone: List<Undone>,
  move: Move,
  verb: Str,
) {
  proved require lead_back(undone, next.plan)
  proved require @pins.are_kept(@current.plan.layout, next.plan.layout)

  moved = move.lemmas()
  @dialog = :closed
  @current = next
  @undone = undone
  @change_count += 1
  @outline.go_to(next.plan.layout, :lemma(moved[moved.size - 1]))
  @notify("{verb} {@layout().describe(moved)} to {move.destination}.")
}
