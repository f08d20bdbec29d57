// The design that's being worked on, and every way to change it.
import ./chutes { lay_chutes }
import ./design { Design, Face, Place, Quota, max_trays }
import ./dragging
import ./experiment
import ./layout { Layout }
import ./odds { Odds }
import ./reach
import ./saving
import ./undoing { Event, Steps }

pub var design = saving.opening_design()
pub var selected_tray: Size = 0
var steps = Steps(saving.opening_history())

pub live layout = Layout(@design.trays.size)
pub live chutes = lay_chutes(@design, @layout)
pub live odds = Odds(@design)
pub live dead_ends = reach.dead_ends(@design)
pub live can_add_tray = @design.trays.size < max_trays
pub live can_remove_tray = @design.trays.size > 1
pub live can_undo = @steps.can_undo()
pub live can_redo = @steps.can_redo()

// Whenever Undo or Redo can be pressed, it changes the design.
tested claim not within_one_press().has(@design)

fn within_one_press() -> List<Design> {
  var back = copy @steps, forth = copy @steps, undone = @design, redone = @design
  var reached = List<Design>()
  if back.undo(edit undone) { reached.push(undone) }
  if forth.redo(edit redone) { reached.push(redone) }
  reached
}

pub fn select(tray: Size) { @selected_tray = tray }

pub fn connect(tray: Size, face: Face, to: Place) {
  change(:edited, it => it.connect(tray, face, to))
}

pub fn set_quota(quota: Quota) { change(:edited, it => it.set_quota(quota)) }

pub fn load(other: Design) {
  saving.set_aside(@design)
  change(:loaded, it => it = other)
}

pub fn add_tray() {
  if not @can_add_tray { return }
  change(:edited, it => it.add_tray())
  @selected_tray = @design.trays.size - 1
}

pub fn remove_selected_tray() {
  tray = @selected_tray
  if @can_remove_tray { change(:edited, it => it.remove_tray(tray)) }
}

// Undo stops at a design that has had a verdict.
pub fn note_verdict() { @steps.record(:verdict, @design, @design) }

pub fn undo() {
  if @steps.undo(edit @design) { after_change() }
}

pub fn redo() {
  if @steps.redo(edit @design) { after_change() }
}

fn change(event: Event, make_change: fn(edit Design)) {
  var changed = @design
  make_change(edit changed)
  @steps.record(event, @design, changed)
  if changed == @design { return }
  @design = changed
  after_change()
}

fn after_change() {
  @selected_tray = min(@selected_tray, @design.trays.size - 1)
  saving.save()
  dragging.cancel()
  experiment.reset()
}
