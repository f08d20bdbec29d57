// The counts of dice that the pan's chart shows, and the parts of its curves that fit them.
import ./design { Quota, dice_count }
import ./layout { Point }

pub data Extent { least: Int, most: Int }

pub const whole_pan = Extent { least: 0, most: dice_count }

pub fn near_bell(quota: Quota) -> Extent {
  claim every dice: Int {
    (result.least <= dice <= result.most) == (0 <= dice <= 100 and quota - 10 <= dice <= quota + 10)
  }

  Extent { least: max(quota - 10, 0), most: min(quota + 10, dice_count) }
}

// The part of a curve that's in sight, with shakes as x and dice as y. `counts` starts at shake 0.
// The pan never empties, so this is all in one piece.
pub fn Extent.line(self, counts: [F64]) -> List<Point> {
  @with_crossings(counts).filter(point => F64(@least) <= point.y <= F64(@most))
}

// The same for a band's outline, which runs along the chart's edge where it would leave.
pub fn Extent.outline(self, counts: [F64]) -> List<Point> {
  @with_crossings(counts).map(point => Point { ..point, y: point.y.clamp(F64(@least), F64(@most)) })
}

// Adds a point wherever the curve crosses an edge, so that cutting it there keeps its slope.
fn Extent.with_crossings(self, counts: [F64]) -> List<Point> {
  var points = List<Point>()
  for shake, count in counts {
    points.push(Point { x: F64(shake), y: count })
    next = counts.get(shake + 1) else break
    for edge in [F64(@least), F64(@most)] {
      if count < edge < next {
        points.push(Point { x: F64(shake) + (edge - count) / (next - count), y: edge })
      }
    }
  }

  points
}
