// Sentences and names that depend on the design or its trials.
import ./design { Design, Place }
import ./notation { letter }
import ./odds { Odds }
import ./run { max_shakes }
import ./tally { Tally, trial_count }
import ./terms { Condition, Terms }

pub fn name_of(place: Place) -> Text {
  if place == :pan { "the pan" } else { "tray {letter(place)}" }
}

// What someone should know before they run this design, if anything.
pub fn warning(dead_ends: [Size]) -> Text? {
  if dead_ends.is_empty() { return none }
  outcome = if dead_ends.has(0) {
    "The dice start in A, so it will never ring."
  } else {
    "Any die that lands there is lost."
  }

  "The bell can't be reached from {name_trays(dead_ends)}. {outcome}"
}

// Says where a tray's dice come from.
pub fn supply(design: Design, tray: Size) -> Text {
  if tray == 0 { return "All 100 dice start here." }
  feeders = design.feeders(tray)
  if feeders.is_empty() { "No chute leads here yet." } else { "Fed by {name_trays(feeders)}." }
}

// Lists every tray's chutes, as in "A: 5,6→B · B: 1→A; 6→pan".
pub fn chutes(design: Design) -> Text {
  List.filled_by(design.trays.size, tray => chutes_from(design, :tray(tray))).join(" · ")
}

fn chutes_from(design: Design, from: Place) -> Text {
  var ways = List<Text>()
  for to in design.places() {
    faces = design.faces_between(from, to).map(face => "{face}").join(",")
    if to == from or faces.is_empty() { continue }
    ways.push("{faces}→{if to == :pan { "pan" } else { letter(to) }}")
  }

  "{letter(from)}: {if ways.is_empty() { "none" } else { ways.join("; ") }}"
}

pub fn rule(condition: Condition) -> Text {
  match condition {
    :few_trays(most) => "Use at most {most.with_noun("tray", "trays")}."
    :quota(quota) => "Set the pan to {quota.with_noun("die", "dice")}."
    :no_resting => "Let no face stay in its tray."
  }
}

// The terms in brief, as in "8 to 12, 90%, at most 2 trays".
pub fn summary(terms: Terms) -> Text {
  var text = "{terms.target.first} to {terms.target.last}, {terms.target.percent}%"
  for condition in terms.conditions() {
    text.add(match condition {
      :few_trays(most) => ", at most {most.with_noun("tray", "trays")}"
      :quota(quota) => ", the pan at {quota}"
      :no_resting => ", no face staying"
    })
  }

  text
}

fn percent(share: F64) -> Text { "{(share * 100.0).to_fixed(1)}%" }

// Rounding mustn't turn a near certainty into a promise.
pub fn chance(share: F64) -> Text {
  if share > 0.999 { "over 99.9%" } else if share < 0.001 { "under 0.1%" } else { percent(share) }
}

pub fn share_of_trials(trials: Int) -> Text { percent(F64(trials) / F64(trial_count)) }

pub fn spread(tally: Tally) -> Text {
  silent = "{tally.silent_count()} trials were still silent after {max_shakes} shakes."
  match (tally.percentile(5), tally.percentile(50), tally.percentile(95)) {
    (some(low), some(median), some(high)) => "Median {median}. The middle 90%: {low} to {high}."
    (_, some(median), _) => "Median {median}. {silent}"
    else => silent
  }
}

// Says when the pan fills, and then how often it never does, or else how steady that time is.
pub fn crossing(odds: Odds, terms: Terms) -> Text {
  shake = odds.typical_time()
    else return "The pan usually isn't full after {max_shakes} shakes. {remedy(odds, terms)}"
  flow = odds.average_in_pan(shake) - odds.average_in_pan(shake - 1)
  moral = if odds.silent() > 0.05 {
    "But {percent(odds.silent())} of runs are silent after {max_shakes} shakes."
  } else if flow < 1.0 {
    "That's a trickle, so the luck of a few dice decides the time."
  } else if flow < 2.0 {
    "A steeper curve would leave less to luck."
  } else {
    "In a stream like that, one die's luck hardly matters."
  }

  "It tends to ring around shake {shake}, when {flow.to_fixed(1)} dice arrive per shake. {moral}"
}

// What to do about a pan that doesn't fill.
fn remedy(odds: Odds, terms: Terms) -> Text {
  fewest_allowed = terms.quota else 1
  if odds.quantile_in_pan(max_shakes, 0.5) >= fewest_allowed {
    "Ask for fewer dice, or send more faces onward."
  } else {
    "Send more faces onward."
  }
}

// Gives "tray A" or "trays A, B and C".
fn name_trays(trays: [Size]) -> Text {
  letters = trays.map(tray => letter(:tray(tray)))
  last = letters.size - 1
  if last == 0 {
    "tray {letters[0]}"
  } else {
    "trays {letters[..last].join(", ")} and {letters[last]}"
  }
}
