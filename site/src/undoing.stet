// The steps that Undo and Redo go through, and the rule for what makes one.
import extra/undo { History }
import ./design { Design }

// A design is `edited` a part at a time, and `loaded` whole from an example, a link or Restore.
pub type Event = edited | loaded | verdict

// How things stood before a step.
data Start { design: Design, history: History<Design> }

// `tuned_from` is where the latest step began, for as long as more edits can join it.
pub type Steps { history: History<Design>, tuned_from: Start? = none }

pub fn Steps.new(take history: History<Design>) -> Steps { Steps { history } }

// A slider makes dozens of edits to the quota, so a row of those is one step. Any other change is a
// step by itself. It ends such a row, as do a verdict, a load that changes nothing, Undo and Redo.
pub fn Steps.record(edit self, event: Event, was: Design, now: Design) {
  if event == :edited and now == was { return }
  if event == :edited and now.trays == was.trays {
    // The step is recorded afresh at each of its edits, so there's none if it ends where it began.
    start = @tuned_from.take() else Start { design: was, history: @history }
    @history = start.history
    if now != start.design { @history.record(start.design) }
    @tuned_from = start
  } else {
    if now != was { @history.record(was) }
    @tuned_from = none
  }
}

pub fn Steps.can_undo(self) -> Bool { @history.can_undo() }

pub fn Steps.can_redo(self) -> Bool { @history.can_redo() }

// Returns false, and changes nothing, if there's no step to undo.
pub fn Steps.undo(edit self, edit design: Design) -> Bool {
  if @can_undo() { @tuned_from = none }
  @history.undo(edit design)
}

// Returns false, and changes nothing, if there's no step to redo.
pub fn Steps.redo(edit self, edit design: Design) -> Bool {
  if @can_redo() { @tuned_from = none }
  @history.redo(edit design)
}
