// The ringing times of a batch of trials, and whether they're good enough.
import ./run { Shakes, max_shakes }

pub const trial_count = 500

pub type WindowEnd = Int where 1 <= it <= max_shakes
pub type Percent = Int where 1 <= it <= 100

// The bell should ring from shake `first` to shake `last`, in at least `percent` of the trials.
pub data Target { first: WindowEnd, last: WindowEnd, percent: Percent } where first <= last

pub type Timing = early | on_time | late

// A bell that never rang is late.
pub fn Target.timing(self, time: Shakes?) -> Timing {
  shake = time else return :late
  if shake < @first { :early } else if shake > @last { :late } else { :on_time }
}

// Each trial's ringing time, which is none if it was given up.
pub data Tally { times: List<Shakes?> = [] }

// How many trials rang inside the window, both ends included.
pub spec fn Tally.inside(self, target: Target) -> Int {
  @times.count(time => time is some(shake) and target.first <= shake <= target.last)
}

pub fn Tally.is_complete(self) -> Bool { @times.size == trial_count }

pub fn Tally.count(self, target: Target, timing: Timing) -> Int {
  claim if timing == :on_time { result == @inside(target) }

  @times.count(time => target.timing(time) == timing)
}

pub fn Tally.passes(self, target: Target) -> Bool {
  // Silent trials count against a design, and a lucky start can't pass it.
  claim result == (@times.size == 500 and @inside(target) >= 5 * target.percent)

  @is_complete() and @count(target, :on_time) * 100 >= trial_count * target.percent
}

// How many trials rang on each shake, from shake 0 to the last.
pub fn Tally.histogram(self) -> List<Int> {
  claim result.size == max_shakes + 1
  claim every shake, trials in result { trials == @times.count(time => time == shake) }

  List.filled_by(max_shakes + 1, shake => @times.count(time => time == shake))
}

pub fn Tally.silent_count(self) -> Int { @times.count(time => time is none) }

// The first shake by which this share of the trials had rung, or none if too many stayed silent.
pub fn Tally.percentile(self, percent: Int) -> Int? {
  var rung = 0
  for shake, trials in @histogram() {
    rung += trials
    if rung > 0 and rung * 100 >= percent * @times.size { return shake }
  }

  none
}
