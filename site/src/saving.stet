// Keeps the design and the challenge in the browser, so that no save destroys other work.
import json { Json, RawJson }
import storage
import extra/undo { History }
import ./challenge { Challenge }
import ./choice
import ./design { Design }
import ./notation
import ./readable
import ./workbench

const max_set_aside = 100

// A new tab starts from the latest save of any tab, and a reloaded one from that tab's. The keys
// that say "own" are older than own challenges, and have nothing to do with them.
live latest_design = storage.slot<Text>("design", "")
live latest_challenge = storage.slot("challenge", Challenge.about_thirty)
live tab_design = storage.slot<Text>("own-design", "", area: :session)
live tab_challenge = storage.slot("own-challenge", Challenge.about_thirty, area: :session)

// Designs that others have taken the place of, in the notation, with the oldest first.
data Earlier { designs: List<Text> = [] }
Earlier is Json

// The same, before its designs have been read.
data RawEarlier is Json { designs: List<RawJson> = [] }

live earlier = storage.slot("earlier", Earlier {}, from_text: read_earlier)

// What this tab last saved, since it loaded the page.
var last_saved: Design? = none

fn read_earlier(text: Str) -> Earlier? {
  saved = try readable.value<Earlier, RawEarlier>(text, raw => Earlier {
    designs: readable.entries<Text>(raw.designs),
  })

  Earlier { designs: saved.designs.filter(design => notation.parse(design) is not none) }
}

pub fn opening_design() -> Design {
  notation.parse(@tab_design.found else @latest_design.value) else Design()
}

pub fn opening_challenge() -> Challenge { @tab_challenge.found else @latest_challenge.value }

// Undo reaches back past the start of a visit, through the designs that were set aside.
pub fn opening_history() -> History<Design> {
  // Each press of Undo has to change the design. So this skips the one that's showing, and any that
  // a save lists twice, as "PPPPPP-2" and "PPPPPP-02" would.
  var history = History<Design>.new()
  for design in Set.of(@earlier.value.designs.filter_map(text => notation.parse(text))) {
    if design != opening_design() { history.record(design) }
  }

  history
}

// Saves the design and the challenge that are showing. This may write over the tab's last save, but
// another tab's design, or an earlier visit's, is set aside.
pub fn save() {
  @latest_design.read_again()
  if notation.parse(@latest_design.value) is some(latest) and @last_saved != latest {
    set_aside(latest)
  }

  @latest_design.set(notation.write(workbench.design))
  @latest_challenge.set(choice.chosen.challenge)
  save_for_tab()
  @last_saved = workbench.design
}

// The pages that Back and Forward go between share one save, which belongs to the one that shows.
// It also follows a move off a removed challenge, whose terms may come back.
task keep_for_reload {
  run while @tab_design.found is some(text)
    and (text != notation.write(workbench.design)
      or @tab_challenge.found != choice.chosen.challenge)

  save_for_tab()
}

// Saves for this tab's reload alone.
fn save_for_tab() {
  @tab_design.set(notation.write(workbench.design))
  @tab_challenge.set(choice.chosen.challenge)
}

pub fn set_aside(design: Design) {
  text = notation.write(design)
  @earlier.change(it => {
    it.designs.retain(other => other != text)
    it.designs.push(text)
    if it.designs.size > max_set_aside { it.designs.remove(0) }
  })
}
