// Works out what a thick highlight covers.

import ./view { Side }

// In pixels. It's odd, so that a square can be centered on one.
pub type Thickness = Int where 1 <= it <= 15 and it % 2 == 1

// A rectangle of pixels, including its edges. It may hang over the picture's.
pub data Patch { left: Int, right: Int, bottom: Int, top: Int }

// An unbroken run of a lap's pixels in one column.
data Bar { low: Int, high: Int }

// A lap's pixels, as the bars in each column, from the bottom up.
pub type Shape { columns: List<List<Bar>> }

pub fn Shape.new(width: Side) -> Shape { Shape { columns: List.filled(width, List<Bar>()) } }

// Each column's pixels have to come from the bottom up.
pub fn Shape.add(edit self, column: Int, row: Int) {
  if edit @columns[column].last() is some(bar) and bar.high == row - 1 {
    bar.high = row
  } else {
    @columns[column].push(Bar { low: row, high: row })
  }
}

// Covers a square around each pixel in the columns that are shown.
pub fn Shape.thickened(self, thickness: Thickness, is_shown: [Bool]) -> List<Patch> {
  radius = thickness / 2
  var patches = List<Patch>()
  for column, bars in @columns {
    if not is_shown[column] { continue }
    for bar in bars { patches.push(bar.grown(column, radius)) }
  }

  patches
}

fn Bar.grown(self, column: Int, radius: Int) -> Patch {
  Patch {
    left: column - radius,
    right: column + radius,
    bottom: @low - radius,
    top: @high + radius,
  }
}
