// A run as it's shown: besides its place, each die has a face up and a seat in its shelf's heap.
import math { pi }
import ./chutes { Chute, length_of, point_along }
import ./design { Design, Face, Place, dice_count }
import ./layout { Layout, Point }
import ./run { Roll, Run }

// The dice rattle for this share of a shake, and travel for the rest of it.
const rattle_share = 0.28

// The last die sets off this far into the traveling time, so that the dice go in single file.
const stagger = 0.35

// `pan_counts` has the number of dice in the pan after each shake so far, starting at shake 0.
pub type Scene {
  pub readonly run: Run,
  pub readonly roll: Roll,
  seats: List<Int>,
  pub readonly pan_counts: List<Int> = [0],
}

// How to draw one die. `bound_for` is where it's going, if it's leaving its tray.
pub data Pose { face: Face, at: Point, degrees: F64 = 0.0, bound_for: Place? = none }

pub fn Scene.new(design: Design, roll: Roll) -> Scene {
  claim result.run.design == design and result.run.shakes == 0

  Scene { run: Run(design), roll, seats: List.filled_by(dice_count, die => die) }
}

pub fn Scene.shaken(self, roll: Roll) -> Scene {
  claim result.run.design == @run.design and result.run.shakes == @run.shakes + 1
  claim result.pan_counts == @pan_counts + [result.run.dice.count(place => place == :pan)]

  // Each die in a tray shows the face that it rolled, and has moved once, by that face.
  claim every die, place in @run.dice {
    if place is :tray(tray) {
      result.roll[die] == roll[die]
        and result.run.dice[die] == @run.design.trays[tray][result.roll[die] - 1]
    }
  }

  // A die in the pan stays there, and keeps the face that brought it.
  claim every die, place in @run.dice {
    if place == :pan {
      result.run.dice[die] == :pan and result.roll[die] == @roll[die]
    }
  }

  var after = self
  after.run.shake(roll)
  after.pan_counts.push(after.run.count_in(:pan))
  for die, place in @run.dice {
    if place != :pan { after.roll[die] = roll[die] }
  }

  for place in @run.design.places() { after.settle(place, self) }
  after
}

// Closes the gaps in a heap, moving as few dice as possible.
fn Scene.settle(edit self, place: Place, before: Scene) {
  count = @run.count_in(place)
  var free_seats = List.filled_by(count, seat => seat), unseated = List<Int>()
  for die in 0..dice_count {
    if @run.dice[die] != place { continue }
    if before.run.dice[die] == place and before.seats[die] < count {
      free_seats.retain(seat => seat != before.seats[die])
    } else {
      unseated.push(die)
    }
  }

  for index, die in unseated { @seats[die] = free_seats[index] }
}

pub fn Scene.at_rest(self, die: Int, layout: Layout) -> Pose {
  Pose { face: @roll[die], at: layout.seat(@run.dice[die], @seats[die]) }
}

// A shake that's being shown. Its progress goes from 0 to 1.
pub data Motion { after: Scene, progress: F64 = 0.0 }

pub fn Motion.pose(self, die: Int, before: Scene, layout: Layout, chutes: [Chute]) -> Pose {
  // A die that's drawn in a chute already shows its new face, and is bound for its new place.
  claim if result.bound_for is some(place) {
    result.face == @after.roll[die] and place == @after.run.dice[die]
  }

  (start, end) = (before.at_rest(die, layout), @after.at_rest(die, layout))
  if before.run.dice[die] == :pan { return start }
  if @progress < rattle_share {
    return rattling(start, end.face, die, @progress / rattle_share, layout.die_size())
  }

  (from, to) = (before.run.dice[die], @after.run.dice[die])
  time = (@progress - rattle_share) / (1.0 - rattle_share)
  share = ease((time - stagger * F64(die) / F64(dice_count)) / (1.0 - stagger))
  chute = chutes.first_where(it => it.from == from and it.to == to)
    else return Pose { ..end, at: start.at.mix(end.at, share) }
  var course: List<Point> = [start.at]
  course.extend(chute.course)
  course.push(end.at)
  Pose {
    ..end,
    at: point_along(course, share * length_of(course)),
    degrees: 360.0 * share,
    bound_for: to,
  }
}

// The die hops, and turns to its new face in the air. Its number makes it hop unlike its neighbors.
fn rattling(start: Pose, new_face: Face, die: Int, time: F64, size: F64) -> Pose {
  lift = (time * pi).sin()
  wobble = (F64(die) * 2.4 + F64(new_face) + time * 5.0).sin()
  hop = Point { x: 0.15 * wobble, y: -0.1 - 0.15 * wobble.abs() } * (lift * size)
  Pose {
    face: if time < 0.5 { start.face } else { new_face },
    at: start.at + hop,
    degrees: 28.0 * lift * wobble,
  }
}

fn ease(time: F64) -> F64 {
  share = time.clamp(0.0, 1.0)
  share * share * (3.0 - 2.0 * share)
}
