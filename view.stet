// The part of the telemetry that a picture shows, and how it maps to pixels.

// What one lap adds to each column where it has data. Every number up to 12 divides it, so most
// columns share it with nothing left over, and a pixel's share fits in 16 bits.
pub const lap_weight = 55_440

// A number of columns or rows. With more rows, a line could cross a pixel and leave it no weight.
pub type Side = Int where 1 <= it <= lap_weight

// The values from one edge of the picture to the other, including both ends.
pub data Axis { from: F32, to: F32 }

// Samples that are more than `max_gap` apart along x have a dropout between them. Samples are
// rounded to F32s, so a step can come out larger than intended. Use 1.5 times the largest step.
pub data View { width: Side, height: Side, x: Axis, y: Axis, max_gap: F32 }

pub spec fn View.is_valid(self) -> Bool {
  @max_gap >= 0.0
    and every axis in [@x, @y] { -F32.max_value() <= axis.from < axis.to <= F32.max_value() }
}

pub type BadView = x_axis | y_axis | max_gap

BadView is Shown {
  fn text(self) -> Text {
    match self {
      :x_axis => "the x axis has to run from a finite number to a larger one"
      :y_axis => "the y axis has to run from a finite number to a larger one"
      :max_gap => "max_gap has to be zero or more"
    }
  }
}

// Columns are traced, and counters are read, in vectors of this many.
pub const lanes = 16

// The columns are divided into bands of this many, and only one core works on a band at a time.
pub const band_width = 160

// A view that has been checked, with its columns worked out. Its arithmetic is in F64, where no
// F32 can overflow. Both lists repeat their last item, for a vector to hang over.
pub type Grid {
  pub readonly view: View,
  // Column c runs from edges[c] to edges[c + 1].
  pub readonly edges: List<F64>,
  // Column c holds the samples with starts[c] <= x < starts[c + 1].
  pub readonly starts: List<F32>,
}
  where starts.size == view.width + lanes,
    every at in 1..=view.width { starts[at - 1] <= starts[at] }
  claim @edges.size == @starts.size
  // The prover can't follow `nextafter`, so this rests on the `where`, which is checked once.
  claim every right in 0..=@view.width {
    every left in 0..=right { @starts[left] <= @starts[right] }
  }

pub fn Grid.new(view: View) -> Grid fails BadView {
  claim succeeds == view.is_valid()
  claim if succeeds { identical(result.view, view) }

  if not view.x.is_usable() { fail :x_axis }
  if not view.y.is_usable() { fail :y_axis }
  if view.max_gap.is_nan() or view.max_gap < 0.0 { fail :max_gap }

  var edges = List.filled_by(view.width, column => {
    F64(view.x.from) + view.x.length() * F64(column) / F64(view.width)
  })

  var starts = edges.map(edge => first_at_or_after(edge))

  // The last column has its right edge too.
  edges.grow_by(lanes, view.x.to)
  starts.grow_by(lanes, view.x.to.nextafter(F32.infinity()))
  Grid { view, edges, starts }
}

fn Axis.is_usable(self) -> Bool { @from.is_finite() and @to.is_finite() and @from < @to }
fn Axis.length(self) -> F64 { F64(@to) - F64(@from) }

fn first_at_or_after(x: F64) -> F32 {
  nearest = F32(x)
  if F64(nearest) < x { nearest.nextafter(F32.infinity()) } else { nearest }
}

// The number of columns in a band, of which only the last can be narrow.
pub spec fn View.width_of(self, band: Int) -> Int { min(band_width, @width - band * band_width) }

// Returns -1 for an x that's left of the view, and the width for one that's right of it.
pub fn Grid.column_of(self, x: F32) -> Int {
  claim -1 <= result <= @view.width
  claim every column in 0..=@view.width { (column <= result) == (@starts[column] <= x) }

  @starts[..@view.width + 1].partition_point(start => start <= x) - 1
}

// Row 0 is at the bottom. A value that's off the scale is still data, so it gets the nearest row.
pub fn View.row_of(self, y: F64) -> u16 {
  claim result < @height

  row = (y - F64(@y.from)) * F64(@height) / @y.length()

  // Bounds that are constants take far fewer vector instructions.
  top = F64(@height - 1)
  u16((if row < top { row } else { top }).to_int_clamped(0, lap_weight))
}

// In y's units. Dividing last rounds only once, so that three rows of a tenth are 0.3, and no more.
pub fn View.height_of(self, rows: Int) -> F64 { F64(rows) * @y.length() / F64(@height) }

// In x's units times y's.
pub fn View.area_of(self, pixels: Int) -> F64 {
  F64(pixels) * @x.length() * @y.length() / F64(@width * @height)
}
