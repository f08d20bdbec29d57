// The course of each chute in the drawing. One to the next shelf drops straight down. The others go
// down the right side or up the left, in a lane for each destination, so none crosses a tray.
import ./design { Design, Face, Place }
import ./layout { Layout, Point, board_width, shelf_left, shelf_width }

// The room that each face takes on a chute's label.
const label_pitch = 15.5

// The faces that leave one side of a tray share this many rows, which end short of the next tray's.
const label_rows = 3

// `labels` has the middle of each face, where it's marked on the chute.
pub data Chute {
  from: Place,
  to: Place,
  faces: List<Face>,
  course: List<Point> = [],
  labels: List<Point> = [],
}

pub fn lay_chutes(design: Design, layout: Layout) -> List<Chute> {
  plan = plan_chutes(design)
  laid = plan.map(chute => Chute { ..chute, course: course_of(chute, plan, layout) })
  laid.map(chute => Chute {
    ..chute,
    labels: if chute.is_drop() { drop_labels(chute) } else { lane_labels(chute, laid) },
  })
}

// A drop is wide enough for its faces to sit side by side.
pub fn Chute.width(self) -> F64 {
  if @is_drop() { label_pitch * F64(@faces.size) + 14.0 } else { 16.0 }
}

pub fn Chute.is_drop(self) -> Bool { @course.size == 2 }

// How many shelves the chute goes down. It's negative for one that goes up.
fn Chute.fall(self, layout: Layout) -> Int { layout.level(@to) - layout.level(@from) }

pub fn length_of(course: [Point]) -> F64 {
  var length = 0.0
  for i in 1..course.size { length += (course[i] - course[i - 1]).length() }
  length
}

// The point at this distance along a course, or its end if it's shorter than that.
pub fn point_along(course: [Point], distance: F64) -> Point {
  var left = distance
  for i in 1..course.size {
    length = (course[i] - course[i - 1]).length()
    if left < length { return course[i - 1].mix(course[i], left / length) }
    left -= length
  }

  course[course.size - 1]
}

fn plan_chutes(design: Design) -> List<Chute> {
  var plan = List<Chute>()
  for from in design.places() {
    for to in design.places() {
      leaving = design.faces_between(from, to)
      if to != from and not leaving.is_empty() { plan.push(Chute { from, to, faces: leaving }) }
    }
  }

  plan
}

fn course_of(chute: Chute, plan: [Chute], layout: Layout) -> List<Point> {
  (from, to, fall) = (chute.from, chute.to, chute.fall(layout))
  if fall == 1 {
    x = board_width / 2.0
    return [Point { x, y: layout.bottom(from) }, Point { x, y: layout.top(to) }]
  }

  reach = lane_offset(chute, plan, layout)
  if fall > 0 {
    detour(shelf_left + shelf_width, reach, layout.bottom(from) - 15.0, layout.top(to) + 15.0)
  } else {
    detour(shelf_left, -reach, layout.top(from) + 15.0, layout.bottom(to) - 15.0)
  }
}

fn detour(edge: F64, reach: F64, start: F64, end: F64) -> List<Point> {
  lane = edge + reach
  [
    Point { x: edge, y: start },
    Point { x: lane, y: start },
    Point { x: lane, y: end },
    Point { x: edge, y: end },
  ]
}

// How far the chute's lane is from the trays. The further a lane goes, the further out it is.
fn lane_offset(chute: Chute, plan: [Chute], layout: Layout) -> F64 {
  is_rising = chute.fall(layout) < 0
  same_side =
    plan.filter(other => if is_rising { other.fall(layout) < 0 } else { other.fall(layout) > 1 })
  lanes = Set.of(same_side.map(other => layout.level(other.to)))
  own = layout.level(chute.to)
  inner_lanes = lanes.count(level => if is_rising { level > own } else { level < own })
  17.0 + F64(inner_lanes) * min(20.0, 45.0 / F64(max(lanes.size - 1, 1)))
}

fn drop_labels(chute: Chute) -> List<Point> {
  middle = chute.course[0].mix(chute.course[1], 0.5)
  List.filled_by(chute.faces.size, index => {
    across = label_pitch * (F64(index) - F64(chute.faces.size - 1) / 2.0)
    middle + Point { x: across, y: 0.0 }
  })
}

// Lanes can be closer than a face is wide. So the faces of all the chutes that start at one spot
// are dealt into rows, from left to right, and each sits on its own lane. No row gets more than
// two. If those would touch, each gives way by half, which still leaves it on its chute.
fn lane_labels(chute: Chute, laid: [Chute]) -> List<Point> {
  neighbors = laid.filter(other => other.course[0] == chute.course[0])
  lanes = neighbors.flat_map(other => other.faces.map(_ => other.course[1].x)).sorted()
  bend = chute.course[1]
  onward = if chute.course[2].y > bend.y { label_pitch } else { -label_pitch }
  first = lanes.count(lane => lane < bend.x)
  List.filled_by(chute.faces.size, index => {
    turn = first + index
    (partner, away) = if turn < label_rows {
      (turn + label_rows, -1.0)
    } else {
      (turn - label_rows, 1.0)
    }

    overlap = if lanes.get(partner) is some(lane) {
      max(label_pitch - (lane - bend.x).abs(), 0.0)
    } else {
      0.0
    }

    bend + Point { x: away * overlap / 2.0, y: onward * F64(turn % label_rows) }
  })
}
