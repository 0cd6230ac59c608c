// A rock face whose best plane, and whose depth everywhere, are known without the program's help.
import random
import vectors { Vec2, vec3 }

// The points are a grid of square cells. Positions are in cells from its lower left corner, as seen
// from the open air, and depths are in steps, which are hundredths of a cell.
pub const columns = 6
pub const rows = 4

pub type Facing = Int where 0 <= it < 360
pub type Lean = Int where -89 <= it <= 89

// The depth at a point is its column's part plus its row's. So each cell is flat, and it doesn't
// matter which diagonal the program cuts it by. `lean` is how many degrees above the horizon the
// face looks, so it's negative for an overhang.
pub data Rock { facing: Int, lean: Int, cell_mm: F64, by_column: List<Int>, by_row: List<Int> }

pub fn Rock.new(seed: Int, facing: Int, lean: Int, cell_mm: F64) -> Rock {
  var rng = random.new(seed)
  by_column = profile(edit rng, columns)
  Rock { facing, lean, cell_mm, by_column, by_row: profile(edit rng, rows) }
}

// A ripple of 1, -2, 1 has no mean and no tilt, so a sum of them leaves the best plane where it is.
fn profile(edit rng: random.Rng, cells: Int) -> List<Int> {
  var depths = List.filled(cells + 1, 0)
  for i in 1..cells {
    size = rng.between(1, 4) * (2 * rng.below(2) - 1)
    depths[i - 1] += size
    depths[i] -= 2 * size
    depths[i + 1] += size
  }

  depths
}

pub fn Rock.step_mm(self) -> F64 { @cell_mm / 100.0 }

pub fn Rock.depths(self) -> List<Int> {
  @by_column.flat_map(part => @by_row.map(row => part + row))
}

pub fn Rock.depth_at(self, at: Vec2<F64>) -> F64 { along(@by_column, at.x) + along(@by_row, at.y) }

fn along(depths: [Int], at: F64) -> F64 {
  cell = at.floor().to_int_clamped(0, depths.size - 2)
  F64(depths[cell]) + F64(depths[cell + 1] - depths[cell]) * (at - F64(cell))
}

// The point file, in metres. The scanner is ten cells out from the lower left corner, and is at the
// origin unless the scan is on a map grid.
pub fn Rock.scan(self, is_on_map_grid: Bool) -> Text {
  (facing, lean) = (F64(@facing).to_radians(), F64(@lean).to_radians())
  out = vec3(facing.sin() * lean.cos(), facing.cos() * lean.cos(), lean.sin())
  right = vec3(-facing.cos(), facing.sin(), 0.0)
  up = vec3(-facing.sin() * lean.sin(), -facing.cos() * lean.sin(), lean.cos())
  scanner = vec3(512_345.0, 5_432_100.0, 1_800.0) * if is_on_map_grid { 1.0 } else { 0.0 }

  var file = ""
  for x, column in @by_column {
    for y, row in @by_row {
      cells = right * F64(x) + up * F64(y) + out * (F64(column + row) / 100.0 - 10.0)
      point = scanner + cells * (@cell_mm / 1_000.0)
      file.add("{point.x} {point.y} {point.z}\n")
    }
  }

  file
}
