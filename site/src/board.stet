// The drawing of the machine.
import ./cabinet { Bell, Cabinet }
import ./chutes { Chute }
import ./design { Face, Place, faces }
import ./die { Die, tint }
import ./dragging { HeldFace }
import ./experiment
import ./layout { Point, board_height, board_width, shelf_left, shelf_width }
import ./notation { letter }
import ./workbench

const name_middle = shelf_left + 22.0
const faces_middle = shelf_left + shelf_width - 40.0

pub view Board() {
  <svg
    id="board"
    viewBox="0 0 {board_width} {board_height}"
    role="group"
    aria-label="The machine"
    on.pointermove={dragging.follow(event)}
    on.pointerup={dragging.drop(event)}
    on.pointercancel={dragging.cancel()}
  >
    <Cabinet/>
    for chute in workbench.chutes key (chute.from, chute.to) { <Pipe chute={chute}/> }
    for chute in workbench.chutes key (chute.from, chute.to) { <PipeLabel chute={chute}/> }
    for tray in 0..workbench.design.trays.size { <Tray tray={tray}/> }
    <Pan/>
    <Dice/>
    <HeldFace/>
  </svg>
}

view Pipe(chute: Chute) {
  live points = chute.course.map(point => "{point.x},{point.y}").join(" ")

  <g class="pipe tint-{tint(chute.to)}">
    <polyline class="wall" points={@points} stroke-width={chute.width() + 2.0}/>
    <polyline class="bore" points={@points} stroke-width={chute.width() - 1.0}/>
  </g>
}

view PipeLabel(chute: Chute) {
  <g class="pipe-label tint-{tint(chute.to)}" data-chute="{letter(chute.from)}{letter(chute.to)}">
    for index, face in chute.faces key face {
      at = chute.labels[index]
      <Die face={face} x={at.x} y={at.y} size={14.0}/>
    }
    if not chute.is_drop() and chute.course.last() is some(mouth) {
      direction = if mouth.x < board_width / 2.0 { 1 } else { -1 }
      <path
        class="arrow"
        d="M-10 -4L-5 0L-10 4"
        transform="translate({mouth.x} {mouth.y}) scale({direction} 1)"
      />
    }
  </g>
}

view Tray(tray: Size) {
  live place = Place.tray(tray)
  live is_dead_end = workbench.dead_ends.has(tray)

  <g
    class="tray tint-{tint(@place)}"
    class.selected={tray == workbench.selected_tray}
    class.dead-end={@is_dead_end}
    on.pointerdown={workbench.select(tray)}
  >
    <Shelf place={@place} name={letter(@place)}/>
    if @is_dead_end { <Flag y={workbench.layout.top(@place)}/> }
    for face in faces { <Exit tray={tray} face={face}/> }
  </g>
}

// One of a tray's six faces, in the color of the place that it goes to.
view Exit(tray: Size, face: Face) {
  live to = workbench.design.destination(:tray(tray), face)
  live at = Point {
    x: faces_middle + 22.0 * F64((face - 1) % 3 - 1),
    y: middle_of(:tray(tray)) + (if face <= 3 { -11.0 } else { 11.0 }),
  }

  // The empty handlers keep the moves coming from outside the board, and stop a finger that's on a
  // face from scrolling the page. It can still scroll by the rest of the board.
  <g
    class="exit tint-{tint(@to)}"
    class.stays={@to == :tray(tray)}
    on.pointerdown={dragging.pick_up(event, tray, face, @at)}
    on.pointermove={}
    on.touchstart.prevent={}
  >
    <Die face={face} x={@at.x} y={@at.y} size={19.0}/>
  </g>
}

view Flag(y: F64) {
  <g class="flag" transform="translate({shelf_left + shelf_width - 122.0} {y - 15.0})">
    <path d="M0 0H122L116 8L122 16H0Z"/>
    <text x="58" y="12">"No way to the bell"</text>
  </g>
}

view Pan() {
  live size = workbench.layout.die_size() - 1.0

  <g class="pan tint-0">
    <Shelf place={:pan} name="Pan"/>
    <text class="quota" x={name_middle} y={middle_of(:pan) + 21.0}>
      "of {workbench.design.quota}"
    </text>
    for seat in 0..workbench.design.quota {
      at = workbench.layout.seat(:pan, seat)
      <rect
        class="socket"
        x={at.x - @size / 2.0}
        y={at.y - @size / 2.0}
        width={@size}
        height={@size}
        rx={@size / 5.0}
      />
    }
    <Bell
      x={faces_middle}
      y={middle_of(:pan)}
      size={min(workbench.layout.shelf_height() - 8.0, 62.0)}
      is_ringing={experiment.scene.run.has_rung()}
    />
  </g>
}

view Shelf(place: Place, name: Str) {
  <rect
    class="shelf"
    class.targeted={dragging.target == place}
    x={shelf_left}
    y={workbench.layout.top(place)}
    width={shelf_width}
    height={workbench.layout.shelf_height()}
    rx="8"
  />
  <text class="name" x={name_middle} y={middle_of(place) - 7.0}>{name}</text>
  <text class="count" x={name_middle} y={middle_of(place) + 9.0}>
    {experiment.scene.run.count_in(place)}
  </text>
}

view Dice() {
  <g id="dice">
    for die, pose in experiment.poses key die {
      <Die
        class="tint-{tint(pose.bound_for else :pan)}"
        class.traveling={pose.bound_for is not none}
        face={pose.face}
        x={pose.at.x}
        y={pose.at.y}
        degrees={pose.degrees}
        size={workbench.layout.die_size()}
      />
    }
  </g>
}

fn middle_of(place: Place) -> F64 {
  workbench.layout.top(place) + workbench.layout.shelf_height() / 2.0
}
