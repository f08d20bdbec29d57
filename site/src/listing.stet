// The challenges that can be chosen in this browser, which its tabs share.
import json { Json, RawJson }
import page
import storage
import widgets/toasts
import ./challenge { Challenge, Named }
import ./readable
import ./roster { Refusal, Roster }

// `own` has someone's own challenges, and `changes` the id of each change that has been dealt with.
// That's how a tab tells a challenge that was removed on purpose from one that was written over.
data Saved is Json { own: List<Named> = [], changes: List<Text> = [] }

// The same, before its entries have been read.
data RawSaved is Json { own: List<RawJson> = [], changes: List<RawJson> = [] }

type Change = add(Named) | correct(was: Named, now: Named) | remove(Challenge)

live saved =
  storage.slot("challenges", Saved {}, from_text: read_saved, on.outside_change: put_back_changes())

// Storage has no lock, so another tab's save can cross with this one's and write over it. These are
// what this tab then puts back, each with its id.
var tab_changes = List<(Text, Change)>()

pub live roster = @saved.value.roster()

fn read_saved(text: Str) -> Saved? {
  readable.value<Saved, RawSaved>(text, raw => Saved {
    own: readable.entries<Named>(raw.own),
    changes: readable.entries<Text>(raw.changes),
  })
}

// A save may hold anything, so its entries go through the list's rules.
fn Saved.roster(self) -> Roster {
  var listed = Roster()
  for named in @own {
    listed.add(named) catch _ { continue }
  }

  listed
}

// If one of these two is refused, it returns why. It also tells the person, unless the terms are
// just `:already_listed`, which the caller deals with by choosing them.
pub fn add(named: Named) -> Refusal? { make_change(:add(named)) }

pub fn correct(was: Named, now: Named) -> Refusal? { make_change(:correct(was, now)) }

pub fn remove(challenge: Challenge) { _ = make_change(:remove(challenge)) }

fn make_change(change: Change) -> Refusal? {
  // This tab may not have heard of the latest save, which may have written over its earlier
  // changes. The new change has to be judged against a list that has both.
  @saved.read_again()
  put_back_changes()

  id = page.uuid()
  @saved.change(it => it.apply(id, change)) catch refusal {
    if refusal != :already_listed { complain(change, refusal) }
    return refusal
  }

  @tab_changes.push((id, change))
  none
}

fn put_back_changes() {
  for (id, change) in @tab_changes {
    if @saved.value.changes.has(id) { continue }
    @saved.change(it => it.apply(id, change)) catch refusal {
      complain(change, refusal)

      // Its id is saved all the same, so that it isn't tried again.
      @saved.change(it => it.changes.push(id))
    }
  }
}

// Fails with a Refusal, and changes nothing, if the list's rules don't allow the change.
fn Saved.apply(edit self, id: Str, change: Change) {
  var listed = @roster()
  match change {
    :add(named) => listed.add(named)
    :correct(was, now) => listed.correct(was.challenge, now)
    :remove(challenge) => listed.remove(challenge)
  }

  @own = listed.own
  @changes.push(id)
}

fn complain(change: Change, refusal: Refusal) {
  complaint = match (change, refusal) {
    (:add(named), :full) =>
      "There's no room for “{named.name}”. Remove one of your twelve challenges first."
    (:correct(was, _), :not_listed) =>
      "Another tab has removed “{was.name}” or changed its terms, so your edit wasn't saved."
    (:correct(was, _), :already_listed) =>
      "Another tab has just listed those terms, so “{was.name}” wasn't changed."
    // Nothing is lost if another tab has added the same terms.
    else => return
  }

  toasts.show(complaint, kind: :error)
}
