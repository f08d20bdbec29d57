// A design's exact odds. The dice never affect each other, so it's enough to follow the chances of
// one die. The number of dice in the pan is then binomial.
import ./design { Design, dice_count }
import ./run { max_shakes }
import ./tally { Target }

// Both lists have an entry for each shake, from 0 to the last.
pub type Odds {
  // The chance that any one die is in the pan by then.
  arrived: List<F64>,
  // The chance that the bell has rung by then.
  rung: List<F64>,
}

pub fn Odds.new(design: Design) -> Odds {
  arrived = arrival_chances(design)
  Odds { arrived, rung: arrived.map(chance => binomial(chance)[design.quota..].sum()) }
}

// The chance that the bell rings on this very shake.
pub fn Odds.ringing_on(self, shake: Int) -> F64 {
  if shake == 0 { 0.0 } else { @ringing_between(shake, shake) }
}

pub fn Odds.on_time(self, target: Target) -> F64 { @ringing_between(target.first, target.last) }

fn Odds.ringing_between(self, first: Int, last: Int) -> F64 {
  // Rounding can leave the difference of two near certainties a hair below zero.
  max(@rung[last] - @rung[first - 1], 0.0)
}

// The chance that a run is given up, because the bell hasn't rung by the last shake.
pub fn Odds.silent(self) -> F64 { 1.0 - @rung[max_shakes] }

// The shake by which half of all runs have rung.
pub fn Odds.typical_time(self) -> Int? { @rung.find_where(chance => chance >= 0.5) }

pub fn Odds.average_in_pan(self, shake: Int) -> F64 { @arrived[shake] * F64(dice_count) }

// In this share of all runs, the pan has at most the returned number of dice after the shake.
pub fn Odds.quantile_in_pan(self, shake: Int, share: F64) -> Int {
  var total = 0.0
  for count, chance in binomial(@arrived[shake]) {
    total += chance
    if total >= share { return count }
  }

  dice_count
}

fn arrival_chances(design: Design) -> List<F64> {
  var in_tray = List.filled_by(design.trays.size, tray => if tray == 0 { 1.0 } else { 0.0 })
  var in_pan = 0.0, chances: List<F64> = [0.0]
  for _ in 0..max_shakes {
    var next = List.filled(design.trays.size, 0.0)
    for from, exits in design.trays {
      for exit in exits {
        match exit {
          :tray(to) => next[to] += in_tray[from] / 6.0
          :pan => in_pan += in_tray[from] / 6.0
        }
      }
    }

    in_tray = next
    chances.push(min(in_pan, 1.0))
  }

  chances
}

// The chance that exactly 0, 1, 2 and so on of the dice have arrived, if each has this chance.
fn binomial(chance: F64) -> List<F64> {
  var ways = 1.0, chances = List<F64>()
  for count in 0..=dice_count {
    chances.push(ways * chance.powi(count) * (1.0 - chance).powi(dice_count - count))
    ways = ways * F64(dice_count - count) / F64(count + 1)
  }

  chances
}
