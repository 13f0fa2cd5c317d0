// Where each egg lies in the nest.

// These are percentages of the nest's hollow.
pub data Place { left: F64, top: F64, width: F64, height: F64 }

// Eggs lie in centered rows, and shrink as cracks add to them.
pub fn place_of(index: Int, count: Int) -> Place {
  require 0 <= index < count

  var rows = 2
  while rows * (rows + 3) < count { rows += 1 }
  columns = count.ceil_div(rows)
  (row, column) = (index / columns, index % columns)
  gaps = max((row + 1) * columns - count, 0)
  (width, height) = (100.0 / F64(columns), 100.0 / F64(rows))
  Place { left: (F64(column) + F64(gaps) / 2.0) * width, top: F64(row) * height, width, height }
}
