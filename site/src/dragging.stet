// Laying a chute by dragging one of a tray's faces to where it should go.
import ./design { Face, Place }
import ./die { Die, tint }
import ./layout { Point, board_width }
import ./workbench

// Anything shorter is a click, which shouldn't count as dropping a face on its own tray. It's
// measured from the face's middle, so a press on a corner has used up 14 of it.
const shortest_drag = 30.0

data Grip { pointer: Int, tray: Size, face: Face, start: Point, at: Point }

var grip: Grip? = none

// The shelf that the face would go to if it were dropped now.
pub live target: Place? = if @grip is some(grip) { shelf_under(grip) } else { none }

pub fn pick_up(event: PointerEvent, tray: Size, face: Face, at: Point) {
  if event.button == 0 {
    @grip = Grip { pointer: event.id, tray, face, start: at, at }
  }
}

// The event has to be the board's own, which measures from the board's corner.
pub fn follow(event: PointerEvent) {
  if edit @grip is some(grip) and grip.pointer == event.id {
    grip.at = Point { x: event.x, y: event.y } * (board_width / event.width)
  }
}

pub fn drop(event: PointerEvent) {
  held = @grip else return
  if held.pointer != event.id { return }
  if @target is some(place) { workbench.connect(held.tray, held.face, place) }
  cancel()
}

pub fn cancel() { @grip = none }

fn shelf_under(held: Grip) -> Place? {
  if (held.at - held.start).length() < shortest_drag { return none }
  workbench.design.places().first_where(place => workbench.layout.is_on_shelf(held.at, place))
}

pub view HeldFace() {
  held = @grip else return

  <g class="held tint-{tint(@target else :tray(held.tray))}">
    <line x1={held.start.x} y1={held.start.y} x2={held.at.x} y2={held.at.y}/>
    <Die face={held.face} x={held.at.x} y={held.at.y} size={28.0} degrees={-8.0}/>
  </g>
}
