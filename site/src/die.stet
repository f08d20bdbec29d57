// A die, as it's drawn on the board and on buttons.
import ./design { Face, Place }

// Each pip is a line of no length with round ends, on a die that's 10 wide and centered on 0.
table pips(face: Face) -> Str {
  1 => "M0 0h0"
  2 => "M-2.5 2.5h0M2.5 -2.5h0"
  3 => "M-2.5 2.5h0M0 0h0M2.5 -2.5h0"
  4 => "M-2.5 -2.5h0M2.5 -2.5h0M-2.5 2.5h0M2.5 2.5h0"
  5 => "M-2.5 -2.5h0M2.5 -2.5h0M0 0h0M-2.5 2.5h0M2.5 2.5h0"
  6 => "M-2.3 -2.7h0M2.3 -2.7h0M-2.3 0h0M2.3 0h0M-2.3 2.7h0M2.3 2.7h0"
}

// Each place has a color, which the class "tint-N" gives to it and to whatever leads to it.
pub fn tint(place: Place) -> Int {
  match place {
    :tray(tray) => tray + 1
    :pan => 0
  }
}

pub view Die(face: Face, x: F64, y: F64, size: F64, degrees: F64 = 0.0, ...g) {
  <g
    class="die"
    data-face={face}
    transform="translate({x.round_to(1)} {y.round_to(1)}) rotate({degrees.round()}) scale({size / 10.0})"
    ...
  >
    <rect x="-5" y="-5" width="10" height="10" rx="2"/>
    <path d={pips(face)}/>
  </g>
}
