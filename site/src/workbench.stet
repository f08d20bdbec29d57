// The design that's being worked on, and every way to change it.
import extra/undo { History }
import widgets/toasts
import ./challenge { Challenge, Named, the_six }
import ./chutes { lay_chutes }
import ./design { Design, Face, Place, Quota, max_trays }
import ./dragging
import ./experiment
import ./layout { Layout }
import ./listing
import ./odds { Odds }
import ./reach
import ./saving
import ./wording

pub var design = saving.opening_design()
var picked = saving.opening_challenge()
pub var selected_tray: Size = 0
var history = saving.opening_history()

// How things stood before a step of Undo.
data Start { design: Design, history: History<Design> }

// This is kept while edits change only the quota, and have had no verdict. A slider makes dozens of
// those, and Undo takes them back together.
var tuned_from: Start? = none

// The chosen challenge is always one that's listed, under its present name.
pub live chosen = listing.roster.find(@picked) else the_six[0]
pub live challenge = @chosen.challenge

pub live layout = Layout(@design.trays.size)
pub live chutes = lay_chutes(@design, @layout)
pub live odds = Odds(@design)
pub live dead_ends = reach.dead_ends(@design)
pub live can_add_tray = @design.trays.size < max_trays
pub live can_remove_tray = @design.trays.size > 1
pub live can_undo = @history.can_undo()
pub live can_redo = @history.can_redo()

// Whenever Undo or Redo can be pressed, it changes the design.
tested claim not within_one_press().has(@design)

fn within_one_press() -> List<Design> {
  var back = copy @history, forth = copy @history, undone = @design, redone = @design
  var reached = List<Design>()
  if back.undo(edit undone) { reached.push(undone) }
  if forth.redo(edit redone) { reached.push(redone) }
  reached
}

// Another tab may remove the chosen challenge, now or before this one opened. Being moved isn't a
// choice, so what new tabs open on is left as that tab saved it.
task leave_removed_challenge {
  run while @picked != @challenge

  @picked = @challenge
  experiment.reset()
}

// The pages that Back and Forward go between share one save, which belongs to the one that shows.
// It also follows a move off a removed challenge, whose terms may come back.
task keep_for_reload {
  run while saving.own_differs_from(@design, @challenge)

  saving.save_own(@design, @challenge)
}

pub fn choose(wanted: Challenge) {
  if wanted == @picked { return }
  @picked = wanted
  saving.save(@design, @challenge)
  experiment.reset()
}

// Chooses a challenge that was typed or sent, after listing it if it's new. Returns false, and
// changes nothing, if there's no room for it.
pub fn take_on(named: Named) -> Bool {
  outcome = listing.add(named)
  if outcome == :full { return false }
  choose(named.challenge)
  if outcome == :already_listed {
    toasts.show("Those terms are already listed, as {wording.quoted(@chosen.name)}.")
  }

  true
}

// Saves an edit to an own challenge. Returns false, and changes nothing, if it's no longer listed.
pub fn correct_challenge(was: Named, now: Named) -> Bool {
  if now == was { return true }
  match listing.correct(was, now) {
    :not_listed => return false
    :already_listed => return take_on(now)
    // A new name alone abandons no test, but it's still a change of this tab's own.
    :corrected if now.challenge == @picked => saving.save(@design, @challenge)
    :corrected => choose(now.challenge)
  }

  true
}

pub fn remove_challenge() {
  listing.remove(@challenge)
  choose(:about_thirty)
}

pub fn select(tray: Size) { @selected_tray = tray }

pub fn connect(tray: Size, face: Face, to: Place) { change(it => it.connect(tray, face, to)) }

pub fn set_quota(quota: Quota) { change(it => it.set_quota(quota)) }

pub fn load(other: Design) {
  saving.set_aside(@design)
  end_step()
  change(it => it = other)
  end_step()
}

// Brings a design together with its challenge. Undo takes back only the design.
pub fn open(other: Design, wanted: Challenge) {
  choose(wanted)
  load(other)
}

pub fn add_tray() {
  if not @can_add_tray { return }
  change(it => it.add_tray())
  @selected_tray = @design.trays.size - 1
}

pub fn remove_selected_tray() {
  tray = @selected_tray
  if @can_remove_tray { change(it => it.remove_tray(tray)) }
}

// Makes Undo stop at this design, whatever the next edit is.
pub fn end_step() { @tuned_from = none }

pub fn undo() {
  if @history.undo(edit @design) { after_change() }
}

pub fn redo() {
  if @history.redo(edit @design) { after_change() }
}

fn change(make_change: fn(edit Design)) {
  var changed = @design
  make_change(edit changed)
  if changed == @design { return }
  is_quota_change = changed.trays == @design.trays
  if not is_quota_change { end_step() }

  // The step is recorded afresh at each of its edits, so there's none if it ends where it began.
  start = @tuned_from.take() else Start { design: @design, history: @history }
  @history = start.history
  if changed != start.design { @history.record(start.design) }
  @design = changed
  after_change()
  if is_quota_change { @tuned_from = start }
}

fn after_change() {
  end_step()
  @selected_tray = min(@selected_tray, @design.trays.size - 1)
  saving.save(@design, @challenge)
  dragging.cancel()
  experiment.reset()
}
