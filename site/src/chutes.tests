import ./design { faces }
import ./samples { Sketch }

test "every face that leaves is on one chute, from its tray to its destination" (sketch: Sketch) {
  machine = sketch.build()
  shelves = Layout(machine.trays.size)
  chutes = lay_chutes(machine, shelves)
  for from in machine.places() {
    for face in faces {
      to = machine.destination(from, face)
      taken = chutes.filter(chute => chute.from == from and chute.faces.has(face))
      expect taken.size == if to == from { 0 } else { 1 }
      for chute in taken {
        expect shelves.top(from) <= chute.course[0].y <= shelves.bottom(from)
        expect shelves.top(to) <= point_along(chute.course, 9999.0).y <= shelves.bottom(to)
      }
    }
  }
}
