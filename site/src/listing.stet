// The challenges that can be chosen in this browser, which its tabs share.
import json { Json, RawJson }
import storage
import widgets/toasts
import ./challenge { Challenge, Named }
import ./readable
import ./roster { Outcome, Roster }

data Saved is Json { own: List<Named> = [] }

// The same, before its entries have been read.
data RawSaved is Json { own: List<RawJson> = [] }

live saved = storage.slot("challenges", Saved {}, from_text: read_saved)

pub live roster = @saved.value.roster()

fn read_saved(text: Str) -> Saved? {
  json.decode_saved<Saved>(text) catch _ {
    raw = try json.try_decode<RawSaved>(text)
    Saved { own: readable.entries<Named>(raw.own) }
  }
}

// A save may hold anything, so its entries go through the list's rules.
fn Saved.roster(self) -> Roster {
  var listed = Roster()
  for named in @own { _ = listed.add(named) }
  listed
}

pub fn add(named: Named) -> Outcome {
  @saved.read_again()
  var outcome = @roster.outcome_for(named.challenge)
  if outcome == :added {
    outcome = @saved.change(it => {
      var changed = it.roster()
      answer = changed.add(named)
      it.own = changed.own
      answer
    })
  }

  if outcome == :full {
    toasts.show(
      "There's no room for “{named.name}”. Remove one of your twelve challenges first.",
      kind: :error,
    )
  }

  outcome
}

pub fn remove(challenge: Challenge) {
  @saved.change(it => {
    var changed = it.roster()
    changed.remove(challenge)
    it.own = changed.own
  })
}
