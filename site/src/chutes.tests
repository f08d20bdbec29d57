import random
import ./design { faces }
import ./layout { board_height }
import ./samples { Sketch }

test "every face that leaves is on one chute, from its tray to its destination" (sketch: Sketch) {
  machine = sketch.build()
  shelves = Layout(machine.trays.size)
  chutes = lay_chutes(machine, shelves)
  for from in machine.places() {
    for face in faces {
      to = machine.destination(from, face)
      taken = chutes.filter(chute => chute.from == from and chute.faces.has(face))
      expect taken.size == if to == from { 0 } else { 1 }
      for chute in taken {
        expect shelves.top(from) <= chute.course[0].y <= shelves.bottom(from)
        expect shelves.top(to) <= point_along(chute.course, 9999.0).y <= shelves.bottom(to)
      }
    }
  }
}

// Half the width of a face on a chute, with its outline.
const half_face = 7.3

// Whether the point is within this margin of the box that has these two corners.
fn is_near(point: Point, corner: Point, opposite: Point, margin: F64) -> Bool {
  min(corner.x, opposite.x) - margin < point.x < max(corner.x, opposite.x) + margin
    and min(corner.y, opposite.y) - margin < point.y < max(corner.y, opposite.y) + margin
}

// Each number is the shelf that a face leads to, and the last shelf is the pan.
fn expect_readable_faces(levels: [[Int; 6]]) {
  shelves = Layout(levels.size)
  var trays = List.filled(levels.size, [Place.pan; 6])
  for tray, exits in levels {
    for side, level in exits {
      if level < levels.size { trays[tray][side] = :tray(level) }
    }
  }

  machine = Design.of(trays, 1) else panic("not a design")
  var earlier = List<Point>()
  for chute in lay_chutes(machine, shelves) {
    legs = List.filled_by(chute.course.size - 1, leg => (chute.course[leg], chute.course[leg + 1]))
    for index in 0..chute.faces.size {
      at = chute.labels[index]
      expect legs.any(((start, end)) => is_near(at, start, end, chute.width() / 2.0))
      expect is_near(
        at,
        Point { x: 0.0, y: 0.0 },
        Point { x: board_width, y: board_height },
        -half_face,
      )
      expect not earlier.any(other => is_near(at, other, other, 2.0 * half_face))
      earlier.push(at)

      // The selected tray's outline reaches 1.5 beyond it.
      for place in machine.places() {
        corner = Point { x: shelf_left, y: shelves.top(place) }
        opposite = Point { x: shelf_left + shelf_width, y: shelves.bottom(place) }
        expect not is_near(at, corner, opposite, half_face + 1.5)
      }
    }
  }
}

test "each face is on its chute, inside the drawing, and clear of the trays and other faces" (
  seed: u32,
) {
  var rng = random.new(seed)
  for tray_count in 1..=8 {
    var levels = List.filled(tray_count, [0; 6])
    for edit exits in levels {
      // A tray with few ways has many faces on each.
      ways = List.filled_by(1 + rng.below(9), _ => rng.below(tray_count + 1))
      for edit level in exits { level = ways[rng.below(ways.size)] }
    }

    expect_readable_faces(levels)
  }
}

test "the faces can be read when each of seven lanes has all six" {
  jump = each(-1, 2)
  expect_readable_faces(List.filled_by(8, tray => [(tray + jump).clamp(0, 8); 6]))
}
