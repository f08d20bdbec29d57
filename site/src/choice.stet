// The choice of challenge, and every way to change it.
import widgets/toasts
import ./challenge { Challenge, Named, the_six }
import ./experiment
import ./listing
import ./saving

// Where a challenge comes from, when it may not be listed yet.
pub type Source = form | link | link_with_design | restore

var last_chosen = saving.opening_challenge()

// The chosen challenge is always one that's listed, under its present name.
pub live chosen = listing.roster.find(@last_chosen) else the_six[0]

// Another tab may remove the chosen challenge, now or before this one opened. Being moved isn't a
// choice, so what new tabs open on is left as that tab saved it.
task leave_removed_challenge {
  run while @last_chosen != @chosen.challenge

  @last_chosen = @chosen.challenge
  experiment.reset()
}

pub fn choose(wanted: Challenge) {
  if wanted == @last_chosen { return }
  @last_chosen = wanted
  saving.save()
  experiment.reset()
}

// Chooses the challenge, after listing it if it's new. Returns false, and changes nothing, if
// there's no room for it.
pub fn take_on(named: Named, source: Source) -> Bool {
  refusal = listing.add(named)
  if refusal == :full { return false }
  choose(named.challenge)
  if refusal == :already_listed and may_expect_new(named, source) { say_already_listed() }
  true
}

// Someone who types a challenge, or is sent one, is told if it isn't new. Nobody expects a new one
// from Restore, or from a design's link that just says which of the six it was made for.
fn may_expect_new(named: Named, source: Source) -> Bool {
  match source {
    :form | :link => true
    :link_with_design => not the_six.has(named)
    :restore => false
  }
}

fn say_already_listed() {
  toasts.show("Those terms are already listed, as “{@chosen.name}”.")
}

// Saves an edit to an own challenge. Returns false, and changes nothing, if it's no longer listed.
pub fn correct_challenge(was: Named, typed: Named) -> Bool {
  now = Named { ..typed, name: was.name.retyped_as(typed.name) }
  if now == was { return true }
  refusal = listing.correct(was, now)
  if refusal == :not_listed { return false }

  // A new name alone abandons no test, but it's still a change that this tab has made.
  if refusal is none and now.challenge == @last_chosen { saving.save() }
  choose(now.challenge)
  if refusal == :already_listed { say_already_listed() }
  true
}

pub fn remove_challenge() {
  listing.remove(@chosen.challenge)
  choose(:about_thirty)
}
