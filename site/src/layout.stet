// Where the trays, the pan and the dice go in the drawing. The trays are stacked like shelves, with
// the pan at the bottom.
import vectors { Vec2 }
import ./design { Place, dice_count }

pub type Point = Vec2<F64>

pub const board_width = 560.0
pub const board_height = 700.0
pub const shelf_left = 85.0
pub const shelf_width = 390.0

// The part of a shelf on which dice lie, between its name and its six faces.
const bed_middle = 263.0
const stack_top = 31.0
const stack_height = 638.0

// The dice lie on a grid. The fewer the trays, the larger its cells can be.
data Grid { columns: Int, rows: Int, cell: F64 }

table grid_for(tray_count: Int) -> Grid {
  1    => Grid { columns: 13, rows: 9, cell: 20.5 }
  2    => Grid { columns: 15, rows: 8, cell: 18.0 }
  3    => Grid { columns: 17, rows: 7, cell: 15.8 }
  4    => Grid { columns: 18, rows: 6, cell: 15.0 }
  5    => Grid { columns: 20, rows: 5, cell: 13.5 }
  6    => Grid { columns: 23, rows: 5, cell: 11.7 }
  else => Grid { columns: 25, rows: 4, cell: 10.8 }
}

pub type Layout { pub readonly tray_count: Int, grid: Grid, heap: List<Point> }

pub fn Layout.new(tray_count: Int) -> Layout {
  grid = grid_for(tray_count)
  Layout { tray_count, grid, heap: heap(grid) }
}

pub fn Layout.die_size(self) -> F64 { @grid.cell * 0.92 }

pub fn Layout.shelf_height(self) -> F64 { F64(@grid.rows) * @grid.cell + 10.0 }

// Counts the shelves from the top.
pub fn Layout.level(self, place: Place) -> Int {
  match place {
    :tray(tray) => tray
    :pan => @tray_count
  }
}

pub fn Layout.top(self, place: Place) -> F64 {
  stack_top + (stack_height - @shelf_height()) * F64(@level(place)) / F64(@tray_count)
}

pub fn Layout.bottom(self, place: Place) -> F64 { @top(place) + @shelf_height() }

pub fn Layout.is_on_shelf(self, point: Point, place: Place) -> Bool {
  shelf_left <= point.x <= shelf_left + shelf_width and @top(place) <= point.y <= @bottom(place)
}

// The center of the die that has this seat on a shelf. Seats are numbered from 0 to 99.
pub fn Layout.seat(self, place: Place, seat: Int) -> Point {
  Point { x: bed_middle, y: @bottom(place) - 5.0 } + @heap[seat]
}

// The grid's cells, measured from the middle of its floor, in the order that sand would fill them.
fn heap(grid: Grid) -> List<Point> {
  var cells = List<Point>()
  for row in 0..grid.rows {
    for column in 0..grid.columns {
      across = F64(column) - F64(grid.columns - 1) / 2.0
      cells.push(Point { x: across, y: -0.5 - F64(row) } * grid.cell)
    }
  }

  cells.sort_by(cell => 0.6 * cell.x.abs() - cell.y)
  cells.truncate(dice_count)
  cells
}
