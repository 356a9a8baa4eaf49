// How thickly the sparks lie. They flock by reading this grid, which is far cheaper than having a
// thousand of them look at each other.
import vectors { vec2 }
import ./plane { Point }

const cell_size = 16.0
const columns = 56
const rows = 64

// A herd at rest has about this many sparks in a cell, which counts as a density of 1.
const sparks_per_cell = 4.4

pub type Density { cells: List<F64> }

pub fn Density.new() -> Density { Density { cells: List.filled(columns * rows, 0.0) } }

// The cell that a point is in, and how far across and down it the point is.
data Place { cell: Int, across: F64, down: F64 }

// A border of cells is left unused, so that every place has neighbors.
fn place_of(point: Point) -> Place {
  (x, y) = (point.x / cell_size, point.y / cell_size)
  (column, row) = (x.to_int_clamped(2, columns - 3), y.to_int_clamped(2, rows - 3))
  Place { cell: row * columns + column, across: x - x.floor(), down: y - y.floor() }
}

pub fn Density.add(edit self, point: Point) {
  Place { cell, across, down } = place_of(point)
  @cells[cell] += (1.0 - across) * (1.0 - down) / sparks_per_cell
  @cells[cell + 1] += across * (1.0 - down) / sparks_per_cell
  @cells[cell + columns] += (1.0 - across) * down / sparks_per_cell
  @cells[cell + columns + 1] += across * down / sparks_per_cell
}

fn Density.sample(self, place: Place, offset: Int) -> F64 {
  (cell, across) = (place.cell + offset, place.across)
  upper = @cells[cell] * (1.0 - across) + @cells[cell + 1] * across
  lower = @cells[cell + columns] * (1.0 - across) + @cells[cell + columns + 1] * across
  upper * (1.0 - place.down) + lower * place.down
}

pub fn Density.at(self, point: Point) -> F64 { @sample(place_of(point), 0) }

// The way uphill, and how much the density rises from one cell to the next.
pub fn Density.slope(self, point: Point) -> Point {
  place = place_of(point)
  rise_across = @sample(place, 1) - @sample(place, -1)
  rise_down = @sample(place, columns) - @sample(place, -columns)
  vec2(rise_across / 2.0, rise_down / 2.0)
}

pub fn Density.blurred(self) -> Density { @smeared(1).smeared(columns) }

fn Density.smeared(self, step: Int) -> Density {
  var smeared = Density()
  for cell in 2 * step..@cells.size - 2 * step {
    near = @cells[cell - step] + @cells[cell + step]
    far = @cells[cell - 2 * step] + @cells[cell + 2 * step]
    smeared.cells[cell] = (6.0 * @cells[cell] + 4.0 * near + far) / 16.0
  }

  smeared
}

test "the slope points at a spark, and a spark doesn't push itself" {
  var density = Density()
  density.add(vec2(403.0, 507.0))
  slope = density.blurred().slope(vec2(380.0, 530.0))
  expect slope.x > 0.0 and slope.y < 0.0
  expect density.slope(vec2(403.0, 507.0)).length() < 1e-12
}
