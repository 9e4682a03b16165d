// Draws a lap on top of a picture. Each of its pixels becomes a square, but whole squares would
// bridge a narrow dropout, so those are cut short.

part proofs/highlighting

import colors { Color }
import graph { UnionFind }
import parallel

import ./band { Band }
import ./bands { seated_reaches }
import ./painting { Picture }
import ./seating { Seat }
import ./usual_path { UsualPath }
import ./view { Side, View, band_width }

// In pixels. It's odd, so that a square can be centered on one.
pub type Thickness = Int where 1 <= it <= 15 and it % 2 == 1

// A lap to draw on top of the picture. The default is a cyan, which no density is painted in.
// Each of its pixels becomes a square that's `thickness` across, but never bridges a dropout.
pub data Highlight { id: Int, color: Color = colors.rgb(64, 232, 255), thickness: Thickness = 1 }

// With a path, it hides the columns where the lap doesn't stray from it.
pub fn draw(
  edit picture: Picture,
  shown: View,
  bands: [Band],
  seat: Seat,
  highlight: Highlight,
  usual: UsualPath?,
) {
  is_visible = if usual is some(path) {
    path.strayed_columns(shown, seated_reaches(bands, shown, seat))
  } else {
    List.filled(shown.width, true)
  }

  Highlight { color, thickness, .. } = highlight
  ink = [color.red(), color.green(), color.blue()]

  // A square of one pixel is never cut, and finding the pieces would take far longer than painting.
  if thickness == 1 {
    each_bar(bands, seat, is_visible, bar => {
      if bar.is_visible { picture.put_column(bar.column, bar.low, bar.high, ink) }
    })

    return
  }

  var shape = Shape(shown.width)
  each_bar(bands, seat, is_visible, bar => shape.add(bar))
  inked_line = ink.repeat(thickness)
  for patch in shape.thickened(thickness) { paint_patch(edit picture, patch, inked_line) }
}

// Some of a lap's pixels, in the rows from `low` to `high` of one column. Bars that touch, even at
// a corner, are one piece of its line, so only a dropout parts two pieces. A Shape numbers those.
pub data Bar { column: Int, low: Int, high: Int, is_visible: Bool, piece: u32 = 0 }
  where low <= high

// Visits a lap's bars. A column's come from the bottom up.
inline fn each_bar(bands: [Band], seat: Seat, is_visible: [Bool], visit: fn(Bar)) {
  for number, band in bands {
    footprint = band.laps.footprint_of(seat) else continue
    footprint.each_span(span => {
      column = number * band_width + span.column
      visit(Bar { column, low: span.low, high: span.high, is_visible: is_visible[column] })
    })
  }
}

// A rectangle of pixels, including its edges. It may hang over the picture's.
pub data Patch { left: Int, right: Int, bottom: Int, top: Int }

spec fn Patch.covers(self, column: Int, row: Int) -> Bool {
  @left <= column <= @right and @bottom <= row <= @top
}

// It's inside the whole squares of a column's rows from `low` to `high`.
spec fn Patch.is_within(self, column: Int, low: Int, high: Int, radius: Int) -> Bool {
  column - radius <= @left
    and @right <= column + radius
    and low - radius <= @bottom
    and @top <= high + radius
}

spec fn Patch.contains(self, other: Patch) -> Bool {
  @left <= other.left and other.right <= @right and @bottom <= other.bottom and other.top <= @top
}

// Paints the part of a patch that's in the picture, from a line that's at least as wide.
fn paint_patch(edit picture: Picture, patch: Patch, inked_line: [u8]) {
  left = max(patch.left, 0)
  line = inked_line[..(min(patch.right + 1, picture.width) - left) * 3]
  for row in max(patch.bottom, 0)..min(patch.top + 1, picture.height) {
    picture.put_line(left, row, line)
  }
}

// A lap's pixels, as the bars in each column, from the bottom up. Each bar is a piece of its own
// until they're joined.
type Shape { columns: List<List<Bar>>, bar_count: u32 = 0 }

fn Shape.new(width: Side) -> Shape { Shape { columns: List.filled(width, List<Bar>()) } }

// Each column's bars have to come from the bottom up.
fn Shape.add(edit self, bar: Bar) {
  // Dots that are stacked become one bar, which leaves far fewer obstacles in a dense cloud.
  if edit @columns[bar.column].last() is some(below) and below.high == bar.low - 1 {
    below.high = bar.high
  } else {
    @columns[bar.column].push(Bar { ..bar, piece: @bar_count })
    @bar_count += 1
  }
}

// Covers the square of each pixel that's visible.
fn Shape.thickened(take self, thickness: Thickness) -> List<Patch> {
  @join_pieces()
  by_column = parallel.map(@columns, bars => {
    var patches = List<Patch>()
    for bar in bars {
      if bar.is_visible { patches.append(@patches_of(bar, thickness / 2)) }
    }

    patches
  })

  by_column.flat_map(patches => patches)
}

fn Shape.join_pieces(edit self) {
  var pieces = UnionFind()
  for bars in @columns {
    for bar in bars {
      @each_near(bar, 1, other => { _ = pieces.union(bar.piece, other.piece) })
    }
  }

  for edit bars in @columns {
    for edit bar in bars { bar.piece = u32(pieces.find(bar.piece)) }
  }
}

// Visits the bars that come within `distance` columns and rows of one.
inline fn Shape.each_near(self, bar: Bar, distance: Int, visit: fn(Bar)) {
  for bars in @columns[
    max(bar.column - distance, 0)..min(bar.column + distance + 1, @columns.size)
  ] {
    for other in bars[bars.partition_point(each => each.high < bar.low - distance)..] {
      if other.low > bar.high + distance { break }
      visit(other)
    }
  }
}

// A bar of another piece is an obstacle, which a square mustn't touch. If it's visible, nor may
// their squares touch.
fn Shape.patches_of(self, bar: Bar, radius: Int) -> List<Patch> {
  var obstacles = List<Bar>(), patches = List<Patch>()
  @each_near(bar, 2 * radius + 1, other => {
    if other.piece != bar.piece { obstacles.push(other) }
  })

  for row in bar.low..=bar.high {
    square = square_at(bar.column, row, radius, obstacles)

    // Squares with the same sides are merged, so that a steep line isn't painted over and over.
    if edit patches.last() is some(below)
        and (below.left, below.right) == (square.left, square.right) {
      below.top = square.top
    } else {
      patches.push(square)
    }
  }

  patches
}

// Its distance from a pixel, in columns or in rows, whichever is more.
spec fn Bar.distance_from(self, column: Int, row: Int) -> Int {
  max(max(@column - column, column - @column), max(@low - row, row - @high))
}

// A pixel's square stops before halfway to one of an obstacle's pixels if that's visible, and
// otherwise doesn't touch it. That's counted in columns, unless they're further apart in rows.
spec fn Patch.stops_short(self, column: Int, row: Int, other: Bar, its_row: Int) -> Bool {
  (across, up, shares) =
    (other.column - column, its_row - row, if other.is_visible { 2 } else { 1 })
  if across.abs() >= up.abs() {
    shares * (if across > 0 { @right - column } else { column - @left }) < across.abs() - 1
  } else {
    shares * (if up > 0 { @top - row } else { row - @bottom }) < up.abs() - 1
  }
}

spec fn Patch.stops_short_of_all(self, column: Int, row: Int, obstacles: [Bar]) -> Bool {
  every other in obstacles, its_row in other.low..=other.high {
    @stops_short(column, row, other, its_row)
  }
}

// Returns a pixel's square, cut short on any side where it would bridge a dropout.
//
// Where it's cut depends only on the two pixels, and never on the radius or on the rest of their
// bars. So both sides of a dropout agree on the gap, and so do all of a lap's highlights.
fn square_at(column: Int, row: Int, radius: Int, obstacles: [Bar]) -> Patch {
  require radius >= 0

  claim result.is_within(column, row, row, radius)
  claim if obstacles.all(other => other.distance_from(column, row) > 1) {
    result.covers(column, row)
  }

  claim every other in obstacles, its_row in other.low..=other.high {
    if other.distance_from(column, row) > 1 { result.stops_short(column, row, other, its_row) }
  }

  // It's cut by no more than that.
  claim every patch: Patch {
    if patch.is_within(column, row, row, radius)
        and patch.stops_short_of_all(column, row, obstacles) {
      result.contains(patch)
    }
  }

  var square = Patch {
    left: column - radius,
    right: column + radius,
    bottom: row - radius,
    top: row + radius,
  }

  for other in obstacles {
    across = (other.column - column).abs()
    (lowest, highest) = (other.low - row, other.high - row)

    // Each cut below is owed to one of these three pixels, so none is needless.
    prove every patch: Patch {
      if patch.stops_short_of_all(column, row, obstacles) {
        patch.stops_short(column, row, other, row.clamp(other.low, other.high))
          and patch.stops_short(column, row, other, (row + across + 1).clamp(other.low, other.high))
          and patch.stops_short(column, row, other, (row - across - 1).clamp(other.low, other.high))
      }
    }

    // Its pixels that are within `across` rows of this one are beside it.
    if lowest <= across and highest >= -across {
      if other.column > column {
        square.right = min(square.right, column + other.room(across))
      } else {
        square.left = max(square.left, column - other.room(across))
      }
    }

    // The rest are above or below it, and the nearest each way leaves the least room.
    if highest > across {
      square.top = min(square.top, row + other.room(max(lowest, across + 1)))
    }

    if lowest < -across {
      square.bottom = max(square.bottom, row - other.room(max(-highest, across + 1)))
    }
  }

  square
}

// How far a square can reach toward an obstacle that's `distance` from its center. One of the
// pixels between them stays open, and if both are visible they share the rest.
fn Bar.room(self, distance: Int) -> Int {
  if @is_visible { (distance - 2) / 2 } else { distance - 2 }
}
