// Designs and challenges for other tests to share.
import ./challenge { Named }
import ./design { Design, Face, Place, Quota, max_trays }
import ./draft { Draft }

pub const egg_timer = Draft { name: "Egg timer", first: "8", last: "12", share: "90", trays: "2" }
pub const slow = Draft { name: "Slow", first: "45", last: "55", share: "70" }
pub const slower = Draft { ..slow, name: "Slower" }

// An own challenge, "Timer 5" for one, whose window is just that shake.
pub fn timer(shake: Int) -> Draft {
  Draft { name: "Timer {shake}", first: "{shake}", last: "{shake}", share: "50" }
}

pub fn named(typed: Draft) -> Named { typed.checked() else panic("not a challenge") }

// Timer 1, Timer 2 and so on. Twelve of them fill the list.
pub fn timers(count: Size) -> List<Named> {
  List.filled_by(count, index => named(timer(index + 1)))
}

pub data Sketch { extra_trays: u8, chutes: List<(u8, Face, u8)>, quota: Quota }

// Turns generated numbers into a design, by the same edits that a person makes.
pub fn Sketch.build(self) -> Design {
  var built = Design()
  for _ in 0..Int(@extra_trays) % max_trays { built.add_tray() }
  count = built.trays.size
  for (from, face, to) in @chutes {
    row = Int(to) % (count + 1)
    built.connect(Int(from) % count, face, if row == count { Place.pan } else { Place.tray(row) })
  }

  built.set_quota(@quota)
  built
}
