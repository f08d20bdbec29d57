// How a challenge is written in a link's query. README.md gives the form.
import url { add_param, find_param }
import ./challenge { Challenge, Named, the_six }
import ./design { Design }
import ./draft { Draft }
import ./notation

// `unknown` is a word that names none of the six, and `refused` is a bad name or bad terms.
pub type Sent = nothing | unknown | refused | challenge(Named)

const own_parts: List<Text> = ["first", "last", "share", "trays", "pan", "staying", "name"]

table word_for(challenge: Challenge) -> Str? {
  :about_thirty => "about_thirty"
  :three_trays  => "three_trays"
  :last_die     => "last_die"
  :restless     => "restless"
  :clockwork    => "clockwork"
  :first_die    => "first_die"
  :own(_)       => none
}

pub fn query_for(named: Named, design: Design?) -> Text {
  var query = ""
  if design is some(machine) { add_param(edit query, "design", notation.write(machine)) }
  if word_for(named.challenge) is some(word) {
    add_param(edit query, "challenge", word)
    return query
  }

  draft = Draft(named.name, named.challenge.terms())
  add_param(edit query, "first", draft.first)
  add_param(edit query, "last", draft.last)
  add_param(edit query, "share", draft.share)
  if draft.trays != "" { add_param(edit query, "trays", draft.trays) }
  if draft.pan != "" { add_param(edit query, "pan", draft.pan) }
  if draft.no_resting { add_param(edit query, "staying", "no") }

  // This comes last, so that a link that was cut short is never read as easier terms.
  add_param(edit query, "name", draft.name)
  query
}

pub fn challenge_in(query: Str) -> Sent {
  if own_parts.any(part => find_param(query, part) is not none) {
    return :challenge(draft_in(query)?.checked() else return :refused)
  }

  word = find_param(query, "challenge") else return :nothing
  :challenge(the_six.first_where(it => word_for(it.challenge) == word) else return :unknown)
}

fn draft_in(query: Str) -> Draft? {
  staying = find_param(query, "staying") else ""
  if staying != "" and staying != "no" { return none }
  Draft {
    name: find_param(query, "name") else "",
    first: find_param(query, "first") else "",
    last: find_param(query, "last") else "",
    share: find_param(query, "share") else "",
    trays: find_param(query, "trays") else "",
    pan: find_param(query, "pan") else "",
    no_resting: staying == "no",
  }
}

// A challenge's link gives back exactly its name and terms, with a design or without one.
pub proof fn reads_back(named: Named, design: Design?) {
  require named.challenge is :own(_) or the_six.has(named)
  claim challenge_in(query_for(named, design)) == :challenge(named)
}
