// How a challenge is written in a link's query. README.md gives the form.
import url { add_param, find_param }
import ./challenge { Challenge, Named, the_six }
import ./design { Design }
import ./draft { Draft }
import ./notation

// `unknown` is a word that names none of the six, and `refused` is a bad name or bad terms.
pub type Sent = nothing | unknown | refused | challenge(Named)

const own_parts: List<Text> = ["first", "last", "share", "trays", "pan", "staying", "name"]

table word_for(challenge: Challenge) -> Str? {
  :about_thirty => "about_thirty"
  :three_trays  => "three_trays"
  :last_die     => "last_die"
  :restless     => "restless"
  :clockwork    => "clockwork"
  :first_die    => "first_die"
  :own(_)       => none
}

spec fn part_of(query: [u8], part: [u8]) -> List<u8>? {
  url.params_of(query).first_where(param => param.name == part)?.value
}

// Whether the query has this value for the part, or leaves out a blank one.
spec fn gives(query: [u8], part: [u8], value: [u8]) -> Bool {
  if part_of(query, part) is some(found) { found == value } else { value.is_empty() }
}

spec fn carries(query: [u8], typed: Draft) -> Bool {
  gives(query, "name", typed.name)
    and gives(query, "first", typed.first)
    and gives(query, "last", typed.last)
    and gives(query, "share", typed.share)
    and gives(query, "trays", typed.trays)
    and gives(query, "pan", typed.pan)
    and gives(query, "staying", if typed.no_resting { "no" } else { "" })
}

pub fn query_for(named: Named, design: Design?) -> Text {
  // A challenge's link gives back exactly its name and terms, with a design or without one.
  claim if named.challenge is :own(_) { challenge_in(result) == :challenge(named) }
  claim if the_six.has(named) { challenge_in(result) == :challenge(named) }

  var query = ""
  if design is some(machine) { add_part(edit query, "design", notation.write(machine)) }
  if word_for(named.challenge) is some(word) {
    add_part(edit query, "challenge", word)
  } else {
    add_draft(edit query, Draft(named.name.exact(), named.challenge.terms()))
    proof draft.reads_back(named)
  }

  query
}

fn add_draft(edit query: Text, typed: Draft) {
  proved require every part in own_parts { part_of(query, part) is none }
  claim carries(query, typed)

  add_part(edit query, "first", typed.first)
  add_part(edit query, "last", typed.last)
  add_part(edit query, "share", typed.share)
  add_part(edit query, "trays", typed.trays)
  add_part(edit query, "pan", typed.pan)
  add_part(edit query, "staying", if typed.no_resting { "no" } else { "" })

  // This comes last, so that a link that was cut short is never read as easier terms.
  add_part(edit query, "name", typed.name)
}

fn add_part(edit query: Text, part: Str, value: Str) {
  claim if part_of(old query, part) is none { gives(query, part, value) }
  claim every other: List<u8> {
    if other != part.bytes { part_of(query, other) == part_of(old query, other) }
  }

  if not value.is_empty() { add_param(edit query, part, value) }
}

pub fn challenge_in(query: Str) -> Sent {
  if own_parts.any(part => find_param(query, part) is not none) {
    return :challenge(draft_in(query)?.checked() else return :refused)
  }

  word = find_param(query, "challenge") else return :nothing
  :challenge(the_six.first_where(it => word_for(it.challenge) == word) else return :unknown)
}

fn draft_in(query: Str) -> Draft? {
  claim every typed: Draft {
    if carries(query, typed) { result == typed }
  }

  staying = find_param(query, "staying") else ""
  if staying != "" and staying != "no" { return none }
  Draft {
    name: find_param(query, "name") else "",
    first: find_param(query, "first") else "",
    last: find_param(query, "last") else "",
    share: find_param(query, "share") else "",
    trays: find_param(query, "trays") else "",
    pan: find_param(query, "pan") else "",
    no_resting: staying == "no",
  }
}
