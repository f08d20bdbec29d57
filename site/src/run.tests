import ./notation { literal }
import ./samples { Sketch }

// The first dice show a six, and the others a one.
fn sixes(count: Int) -> Roll {
  List.filled_by(100, die => Face(if die < count { 6 } else { 1 }))
}

test "a six goes down one chute of a chain, and no further" {
  var run = Run(literal("AAAAAB-BBBBBC-CCCCCP-1"))
  run.shake(sixes(40))
  run.shake(sixes(10))
  expect [0, 1, 2].map(tray => run.count_in(:tray(tray))) == [60, 30, 10]
  expect not run.has_rung()
}

test "the bell rings when the pan has its quota, and not a die sooner" {
  var run = Run(literal("AAAAAP-30"))
  run.shake(sixes(29))
  expect not run.is_over()
  run.shake(sixes(30))
  expect run.has_rung() and run.is_over() and run.shakes == 2
}

test "a pan that fills on shake 60 rings, and one that's a die short then is given up" {
  is_filled = each(true, false)
  var run = Run(literal("AAAAAP-30"))
  for _ in 0..59 { run.shake(sixes(29)) }
  expect not run.is_over()
  run.shake(sixes(if is_filled { 30 } else { 29 }))
  expect run.is_over() and run.shakes == 60 and run.has_rung() == is_filled
}

// A plain model of a trial, which knows no limit of 60. It follows one die at a time through 70
// rolls, and the bell rings when the die that makes up the quota arrives.
fn time_by_arrivals(design: Design, seed: Int) -> Int? {
  var rng = random.new(seed), arrivals = List<Int>()
  rolls = List.filled_by(70, _ => roll_dice(edit rng))
  for die in 0..100 {
    var place = Place.tray(0)
    for index, roll in rolls {
      :tray(tray) = place else break
      place = design.trays[tray][roll[die] - 1]
      if place == :pan { arrivals.push(index + 1) }
    }
  }

  arrivals.sorted().get(design.quota - 1)
}

test "a trial's time is when the die that makes up the quota arrives" (sketch: Sketch, seed: u32) {
  var rng = random.new(seed)
  expected = time_by_arrivals(sketch.build(), seed) else 71
  expect ringing_time(sketch.build(), edit rng) == if expected <= 60 { expected } else { none }
}

test "a trial can ring on shake 60, but not on 61" {
  // This tends to ring around shake 60, so a few dozen seeds land on both sides of the limit.
  slow = literal("AAAAAB-BBBBBC-CCCCCD-DDDDDE-EEEEEF-FFFFFG-GGGGGH-HHHHHP-80")
  var seen = Set<Int>()
  for seed in 0..40 {
    var rng = random.new(seed)
    expected = time_by_arrivals(slow, seed) else 71
    expect ringing_time(slow, edit rng) == if expected <= 60 { expected } else { none }
    seen.add(expected)
  }

  expect seen.has(59) and seen.has(60) and seen.has(61)
}

test "trays that pass on every face take one shake each" (seed: u32) {
  var rng = random.new(seed)
  expect ringing_time(literal("BBBBBB-CCCCCC-PPPPPP-100"), edit rng) == 3
  expect ringing_time(literal("CCCCCC-PPPPPP-BBBBBB-1"), edit rng) == 3
}

test "a machine with no way to the pan is given up" {
  var rng = random.new(1)
  expect ringing_time(literal("AAAAAB-BBBBBA-1"), edit rng) is none
}

test "the trays and the pan add up to a hundred" (sketch: Sketch, seed: u32) {
  var run = Run(sketch.build()), rng = random.new(seed)
  while not run.is_over() and run.shakes < 8 {
    run.shake(roll_dice(edit rng))
    in_trays = List.filled_by(run.design.trays.size, tray => run.count_in(:tray(tray)))
    expect in_trays.sum() + run.count_in(:pan) == 100
  }
}

test "the dice are fair, and neighbors are independent" {
  var rng = random.new(7), pairs = List.filled(36, 0)
  for _ in 0..720 {
    roll = roll_dice(edit rng)
    for die in 0..100 by 2 { pairs[(roll[die] - 1) * 6 + roll[die + 1] - 1] += 1 }
  }

  // Each pair is expected 1,000 times, with a standard deviation of 31.
  expect pairs.all(count => 875 <= count <= 1125)
}
