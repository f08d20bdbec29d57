// The design that's being worked on, and every way to change it.
import widgets/toasts
import ./challenge { Challenge, Named, the_six }
import ./chutes { lay_chutes }
import ./design { Design, Face, Place, Quota, max_trays }
import ./dragging
import ./experiment
import ./layout { Layout }
import ./listing
import ./odds { Odds }
import ./reach
import ./saving
import ./undoing { Event, Steps }
import ./wording

pub var design = saving.opening_design()
var picked = saving.opening_challenge()
pub var selected_tray: Size = 0
var steps = Steps(saving.opening_history())

// The chosen challenge is always one that's listed, under its present name.
pub live chosen = listing.roster.find(@picked) else the_six[0]
pub live challenge = @chosen.challenge

pub live layout = Layout(@design.trays.size)
pub live chutes = lay_chutes(@design, @layout)
pub live odds = Odds(@design)
pub live dead_ends = reach.dead_ends(@design)
pub live can_add_tray = @design.trays.size < max_trays
pub live can_remove_tray = @design.trays.size > 1
pub live can_undo = @steps.can_undo()
pub live can_redo = @steps.can_redo()

// Whenever Undo or Redo can be pressed, it changes the design.
tested claim not within_one_press().has(@design)

fn within_one_press() -> List<Design> {
  var back = copy @steps, forth = copy @steps, undone = @design, redone = @design
  var reached = List<Design>()
  if back.undo(edit undone) { reached.push(undone) }
  if forth.redo(edit redone) { reached.push(redone) }
  reached
}

// Another tab may remove the chosen challenge, now or before this one opened. Being moved isn't a
// choice, so what new tabs open on is left as that tab saved it.
task leave_removed_challenge {
  run while @picked != @challenge

  @picked = @challenge
  experiment.reset()
}

// The pages that Back and Forward go between share one save, which belongs to the one that shows.
// It also follows a move off a removed challenge, whose terms may come back.
task keep_for_reload {
  run while saving.own_differs_from(@design, @challenge)

  saving.save_own(@design, @challenge)
}

pub fn choose(wanted: Challenge) {
  if wanted == @picked { return }
  @picked = wanted
  saving.save(@design, @challenge)
  experiment.reset()
}

// Chooses a challenge that was typed or sent, after listing it if it's new. Returns false, and
// changes nothing, if there's no room for it.
pub fn take_on(named: Named) -> Bool {
  outcome = listing.add(named)
  if outcome == :full { return false }
  choose(named.challenge)
  if outcome == :already_listed {
    toasts.show("Those terms are already listed, as {wording.quoted(@chosen.name)}.")
  }

  true
}

// Saves an edit to an own challenge. Returns false, and changes nothing, if it's no longer listed.
pub fn correct_challenge(was: Named, now: Named) -> Bool {
  if now == was { return true }
  match listing.correct(was, now) {
    :not_listed => return false
    :already_listed => return take_on(now)
    // A new name alone abandons no test, but it's still a change of this tab's own.
    :corrected if now.challenge == @picked => saving.save(@design, @challenge)
    :corrected => choose(now.challenge)
  }

  true
}

pub fn remove_challenge() {
  listing.remove(@challenge)
  choose(:about_thirty)
}

pub fn select(tray: Size) { @selected_tray = tray }

pub fn connect(tray: Size, face: Face, to: Place) {
  change(:edited, it => it.connect(tray, face, to))
}

pub fn set_quota(quota: Quota) { change(:edited, it => it.set_quota(quota)) }

pub fn load(other: Design) {
  saving.set_aside(@design)
  change(:loaded, it => it = other)
}

// Brings a design together with its challenge. Undo takes back only the design.
pub fn open(other: Design, wanted: Challenge) {
  choose(wanted)
  load(other)
}

pub fn add_tray() {
  if not @can_add_tray { return }
  change(:edited, it => it.add_tray())
  @selected_tray = @design.trays.size - 1
}

pub fn remove_selected_tray() {
  tray = @selected_tray
  if @can_remove_tray { change(:edited, it => it.remove_tray(tray)) }
}

// Undo stops at a design that has had a verdict.
pub fn note_verdict() { @steps.record(:verdict, @design, @design) }

pub fn undo() {
  if @steps.undo(edit @design) { after_change() }
}

pub fn redo() {
  if @steps.redo(edit @design) { after_change() }
}

fn change(event: Event, make_change: fn(edit Design)) {
  var changed = @design
  make_change(edit changed)
  @steps.record(event, @design, changed)
  if changed == @design { return }
  @design = changed
  after_change()
}

fn after_change() {
  @selected_tray = min(@selected_tray, @design.trays.size - 1)
  saving.save(@design, @challenge)
  dragging.cancel()
  experiment.reset()
}
