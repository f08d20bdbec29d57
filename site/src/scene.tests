import random
import ./run { roll_dice }
import ./samples { Sketch }

test "no die hides another, and those in the pan lie still" (sketch: Sketch, seed: u32) {
  var rng = random.new(seed)
  var scene = Scene(sketch.build(), roll_dice(edit rng))
  while not scene.run.is_over() and scene.run.shakes < 4 {
    next = scene.shaken(roll_dice(edit rng))
    var taken = Set<(Place, Int)>()
    for die, place in next.run.dice {
      taken.add((place, next.seats[die]))
      expect next.seats[die] < next.run.count_in(place)
      if scene.run.dice[die] == :pan {
        expect next.seats[die] == scene.seats[die] and next.roll[die] == scene.roll[die]
      } else {
        expect place == next.run.design.destination(scene.run.dice[die], next.roll[die])
      }
    }

    expect taken.size == 100
    scene = next
  }
}
