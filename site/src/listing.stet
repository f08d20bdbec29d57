// The challenges that can be chosen in this browser, which its tabs share.
import json { Json, RawJson }
import page
import storage
import widgets/toasts
import ./challenge { Challenge, Named }
import ./readable
import ./roster { Correction, Outcome, Roster }
import ./wording { quoted }

// `changes` has the id of each change that went into the list. That's how a tab tells a challenge
// that was removed on purpose from one that was written over.
data Saved is Json { own: List<Named> = [], changes: List<Text> = [] }

// The same, before its entries have been read.
data RawSaved is Json { own: List<RawJson> = [], changes: List<RawJson> = [] }

type Change = add(Named) | correct(was: Named, now: Named) | remove(Challenge)

live saved =
  storage.slot("challenges", Saved {}, from_text: read_saved, on.outside_change: save_changes())

// Storage has no lock, so another tab's save can cross with this one's and write over it. These are
// what this tab then puts back, each with its id.
var own_changes = List<(Text, Change)>()

pub live roster = @saved.value.roster()

fn read_saved(text: Str) -> Saved? {
  json.decode_saved<Saved>(text) catch _ {
    raw = try json.try_decode<RawSaved>(text)
    Saved { own: readable.entries<Named>(raw.own), changes: readable.entries<Text>(raw.changes) }
  }
}

// A save may hold anything, so its entries go through the list's rules.
fn Saved.roster(self) -> Roster {
  var listed = Roster()
  for named in @own { _ = listed.add(named) }
  listed
}

pub fn add(named: Named) -> Outcome {
  @saved.read_again()
  save_changes()
  outcome = @roster.outcome_for(named.challenge)
  if outcome == :added { make_change(:add(named)) }
  if outcome == :full { complain(no_room(named)) }
  outcome
}

pub fn correct(was: Named, now: Named) -> Correction {
  @saved.read_again()
  save_changes()
  correction = @roster.correction_for(was.challenge, now.challenge)
  if correction == :corrected { make_change(:correct(was, now)) }
  if correction == :not_listed { complain(no_longer_listed(was)) }
  correction
}

pub fn remove(challenge: Challenge) { make_change(:remove(challenge)) }

fn make_change(change: Change) {
  @own_changes.push((page.uuid(), change))
  @saved.read_again()
  save_changes()
}

fn save_changes() {
  for (id, change) in @own_changes {
    if @saved.value.changes.has(id) { continue }
    if @saved.change(it => it.apply(id, change)) is some(complaint) { complain(complaint) }
  }
}

// Returns what to say if the change can no longer be made.
fn Saved.apply(edit self, id: Str, change: Change) -> Text? {
  var listed = @roster()
  @changes.push(id)
  match change {
    :add(named) => if listed.add(named) == :full { return no_room(named) }
    :correct(was, now) => match listed.correct(was.challenge, now) {
      :corrected => {}
      :already_listed =>
        return "Another tab has just listed those terms, so {quoted(was.name)} wasn't changed."
      :not_listed => return no_longer_listed(was)
    }
    :remove(challenge) => listed.remove(challenge)
  }

  @own = listed.own
  none
}

fn no_room(named: Named) -> Text {
  "There's no room for {quoted(named.name)}. Remove one of your twelve challenges first."
}

fn no_longer_listed(named: Named) -> Text {
  "Another tab has removed {quoted(named.name)} or changed its terms, so your edit wasn't saved."
}

fn complain(complaint: Str) { toasts.show(complaint, kind: :error) }
