// Keeps the design and the challenge in the browser, so that no save destroys other work.
import json { Json, RawJson }
import storage
import extra/undo { History }
import ./challenge { Challenge }
import ./design { Design }
import ./notation
import ./readable

const max_set_aside = 100

// A new tab starts from the latest save of any tab, and a reloaded one from its own.
live latest_design = storage.slot<Text>("design", "")
live latest_challenge = storage.slot("challenge", Challenge.about_thirty)
live own_design = storage.slot<Text>("own-design", "", area: :session)
live own_challenge = storage.slot("own-challenge", Challenge.about_thirty, area: :session)

// Designs that others have taken the place of, in the notation, with the oldest first.
data Earlier { designs: List<Text> = [] }
Earlier is Json

// The same, before its designs have been read.
data RawEarlier is Json { designs: List<RawJson> = [] }

live earlier = storage.slot("earlier", Earlier {}, from_text: read_earlier)

// What this tab last saved, since it loaded the page.
var last_saved: Design? = none

fn read_earlier(text: Str) -> Earlier? {
  designs = json.decode_saved<Earlier>(text).designs catch _ {
    readable.entries<Text>((try json.try_decode<RawEarlier>(text)).designs)
  }

  Earlier { designs: designs.filter(design => notation.parse(design) is not none) }
}

pub fn opening_design() -> Design {
  notation.parse(@own_design.found else @latest_design.value) else Design()
}

pub fn opening_challenge() -> Challenge { @own_challenge.found else @latest_challenge.value }

// Undo reaches back past the start of a visit, through the designs that were set aside.
pub fn opening_history() -> History<Design> {
  var history = History<Design>.new()
  for design in Set.of(@earlier.value.designs.filter_map(text => notation.parse(text))) {
    if design != opening_design() { history.record(design) }
  }

  history
}

// This may write over its own last save. Another tab's, or an earlier visit's, is set aside.
pub fn save(design: Design, challenge: Challenge) {
  @latest_design.read_again()
  if notation.parse(@latest_design.value) is some(latest) and @last_saved != latest {
    set_aside(latest)
  }

  @latest_design.set(notation.write(design))
  @latest_challenge.set(challenge)
  save_own(design, challenge)
  @last_saved = design
}

// Saves for this tab's reload alone.
pub fn save_own(design: Design, challenge: Challenge) {
  @own_design.set(notation.write(design))
  @own_challenge.set(challenge)
}

// Whether the tab has a save of its own, which isn't of this design and challenge.
pub fn own_differs_from(design: Design, challenge: Challenge) -> Bool {
  @own_design.found is some(text)
    and (text != notation.write(design) or @own_challenge.found != challenge)
}

pub fn set_aside(design: Design) {
  text = notation.write(design)
  @earlier.change(it => {
    it.designs.retain(other => other != text)
    it.designs.push(text)
    if it.designs.size > max_set_aside { it.designs.remove(0) }
  })
}
