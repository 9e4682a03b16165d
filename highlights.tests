// Highlights, in worked examples and then on generated laps. The worked examples' columns are 10
// wide, and their rows are 2 tall.

import colors { Color }
import random

import ./examples {
  background, broken, bump, cyan, level, lost, overlay_of, pack_with, ten_by_twenty, through,
}
import ./laps {
  Axis, Highlight, Lap, Overlay, Picture, Search, Stretch, Thickness, UnknownLap, View,
}
import ./model { Pixel }
import ./plain
import ./twins { Twins }
import ./view { band_width }

// Its columns are 1 wide, and it has three bands.
const wide = View { ..ten_by_twenty, width: 400, x: Axis { from: 0.0, to: 400.0 } }

// The first and last of some columns and rows, counted from the left and the bottom.
data Block { columns: (Int, Int), rows: (Int, Int), color: Color = cyan }

// Expects the picture to have the blocks, and otherwise to be as it is with no highlight.
fn expect_blocks(overlay: Overlay, picture: Picture, blocks: [Block]) {
  unlit = overlay.picture()
  for column in 0..picture.width {
    for row in 0..picture.height {
      block = blocks.first_where(each => {
        each.columns.0 <= column <= each.columns.1 and each.rows.0 <= row <= each.rows.1
      })

      y = picture.height - 1 - row
      expect picture.color_at(column, y) == (block?.color else unlit.color_at(column, y))
    }
  }
}

fn across(bottom: Int, top: Int, color: Color = cyan) -> Block {
  Block { columns: (0, 9), rows: (bottom, top), color }
}

test "a highlight covers its own lap, and leaves its dropout open" {
  overlay = overlay_of([level(1.0), broken])
  green = colors.rgb(0, 255, 0)
  picture = overlay.picture([Highlight { id: 2, color: green }])
  for x in 0..10 {
    expect picture.color_at(x, 14) == if x == 4 { background } else { green }
  }

  expect picture.color_at(0, 19) == colors.rgb(255, 253, 226)
  expect overlay.picture([Highlight { id: 3 }]) fails UnknownLap { id: 3 }
}

test "a level lap covers as many rows as its thickness, which is 1 unless it's given" {
  overlay = pack_with([bump])
  expect_blocks(overlay, overlay.picture([Highlight { id: 2 }]), [across(5, 5)])
  (thickness, block) = each((1, across(5, 5)), (3, across(4, 6)), (5, across(3, 7)))
  expect_blocks(overlay, overlay.picture([Highlight { id: 2, thickness }]), [block])
}

const thick_bump: List<Block> = [
  Block { columns: (2, 2), rows: (4, 11) },
  Block { columns: (3, 6), rows: (4, 13) },
]

test "each pixel of a steep lap becomes a square" {
  overlay = pack_with([bump])
  picture = overlay.picture([Highlight { id: 4, thickness: 3 }])
  expect_blocks(overlay, picture, thick_bump + [across(4, 6)])
}

test "with a search, a highlight covers its lap only in its departures' columns" {
  (overlay, search) = (pack_with([bump]), Search(2.0, 0))
  unlit = overlay.picture()
  picture = overlay.picture([Highlight { id: 4 }, Highlight { id: 2 }], search)
  for column in 0..10 {
    for row in 0..20 {
      is_lit = (column, row) is (3, 5..=10) | (4, 10..=12) | (5, 5..=12)
      expected = if is_lit { cyan } else { unlit.color_at(column, 19 - row) }
      expect picture.color_at(column, 19 - row) == expected
    }
  }

  expect overlay.picture([Highlight { id: 5 }], search) fails UnknownLap { id: 5 }
}

test "with a search, squares are centered in departures, and reach past them and the stretch" {
  overlay = pack_with([bump])
  highlights = [Highlight { id: 4, thickness: 3 }, Highlight { id: 2, thickness: 3 }]
  expect_blocks(overlay, overlay.picture(highlights, Search(2.0, 0)), thick_bump)

  picture = overlay.picture(highlights, Search(2.0, 0, Stretch { from: 40.0, to: 50.0 }))
  expect_blocks(overlay, picture, [Block { columns: (3, 5), rows: (9, 13) }])
}

test "a later highlight covers an earlier one" {
  overlay = pack_with([bump])
  (red, green) = (colors.rgb(255, 0, 0), colors.rgb(0, 255, 0))
  low = Highlight { id: 1, color: red, thickness: 3 }
  high = Highlight { id: 3, color: green, thickness: 3 }
  expect_blocks(overlay, overlay.picture([low, high]), [across(3, 4, red), across(5, 7, green)])
  expect_blocks(overlay, overlay.picture([high, low]), [across(3, 5, red), across(6, 7, green)])
}

test "naming a lap twice gives it an outline" {
  overlay = pack_with([bump])
  (black, white) = (colors.rgb(0, 0, 0), colors.rgb(255, 255, 255))
  twice = [Highlight { id: 2, color: black, thickness: 5 }, Highlight { id: 2, color: white }]
  outlined = [across(3, 4, black), across(5, 5, white), across(6, 7, black)]
  expect_blocks(overlay, overlay.picture(twice), outlined)
}

test "squares are cut off at the picture's edges" {
  overlay = pack_with([bump, level(1.0), level(500.0)])
  expect_blocks(overlay, overlay.picture([Highlight { id: 5, thickness: 15 }]), [across(0, 7)])
  expect_blocks(overlay, overlay.picture([Highlight { id: 6, thickness: 5 }]), [across(17, 19)])

  tiny = pack_with([bump], View { ..ten_by_twenty, width: 1, height: 1 })
  expect tiny.picture([Highlight { id: 2, thickness: 15 }]).color_at(0, 0) == cyan
}

test "squares reach past a lap's ends, even into a band where it has no data" {
  overlay = overlay_of([through([(100.5, 11.0), (159.5, 11.0)])], wide)
  picture = overlay.picture([Highlight { id: 1, thickness: 5 }])
  expect_blocks(overlay, picture, [Block { columns: (98, 161), rows: (3, 7) }])
}

test "a thickness is odd, and from 1 to 15" {
  usable = List.filled_by(40, at => at - 20).filter(pixels => Thickness.of(pixels) is not none)
  expect usable == [1, 3, 5, 7, 9, 11, 13, 15]
}

test "a thick highlight of an unknown lap is refused" {
  overlay = pack_with([bump])
  expect overlay.picture([Highlight { id: 9, thickness: 3 }]) fails UnknownLap { id: 9 }
}

test "a narrow dropout keeps its middle open, and a wider one gets whole squares" {
  // The dropout starts at column 159, which is the last in its band.
  (columns, left_end, right_start) =
    each((1, 158, 160), (2, 158, 161), (3, 159, 161), (4, 159, 162), (5, 160, 162), (9, 160, 166))
  resumed = 159.5 + F32(columns)
  overlay = overlay_of(
    [through([(100.5, 11.0), (158.5, 11.0), lost, (resumed, 11.0), (200.5, 11.0)])],
    wide,
  )
  expect_blocks(overlay, overlay.picture([Highlight { id: 1, thickness: 5 }]), [
    Block { columns: (98, left_end), rows: (3, 7) },
    Block { columns: (right_start, 202), rows: (3, 7) },
  ])
}

test "the sides of a dropout get whole squares if they're too far apart in height to touch" {
  overlay = overlay_of([through([(0.0, 11.0), (35.0, 11.0), lost, (55.0, 23.0), (100.0, 23.0)])])
  expect_blocks(overlay, overlay.picture([Highlight { id: 1, thickness: 5 }]), [
    Block { columns: (0, 5), rows: (3, 7) },
    Block { columns: (3, 9), rows: (9, 13) },
  ])
}

test "a dropout inside a column keeps a row open" {
  overlay = overlay_of([through([(45.0, 5.0), (45.0, 11.0), lost, (46.0, 19.0), (46.0, 25.0)])])
  expect_blocks(overlay, overlay.picture([Highlight { id: 1, thickness: 5 }]), [
    Block { columns: (2, 6), rows: (0, 6) },
    Block { columns: (2, 6), rows: (8, 14) },
  ])
}

test "a departure's squares don't reach over a dropout to a piece that the search hides" {
  parted = through([(0.0, 25.0), (35.0, 25.0), lost, (65.0, 25.0), (100.0, 25.0)])
  (overlay, search) =
    (overlay_of([level(1.0), parted]), Search(2.0, 0, Stretch { from: 0.0, to: 40.0 }))
  (thickness, rows) = each((3, (11, 13)), (7, (9, 15)))
  picture = overlay.picture([Highlight { id: 2, thickness }], search)
  expect_blocks(overlay, picture, [Block { columns: (0, 4), rows }])
}

// The pixels that a lap's highlights cover, when it's named once for each thickness. Any other has
// to be as it is with no highlight.
fn covered_by(
  overlay: Overlay,
  id: Int,
  thicknesses: [Thickness],
  search: Search? = none,
) -> Set<Pixel> {
  highlights = thicknesses.map(thickness => Highlight { id, thickness })
  (unlit, picture) = (overlay.picture(), overlay.picture(highlights, search))
  var covered = Set<Pixel>()
  for column in 0..picture.width {
    for row in 0..picture.height {
      y = picture.height - 1 - row
      color = picture.color_at(column, y)
      if color == cyan {
        covered.add((column, row))
      } else {
        expect color == unlit.color_at(column, y)
      }
    }
  }

  covered
}

fn piece_count(pixels: Set<Pixel>) -> Int { Set.of(model.pieces_of(pixels.keys()).values()).size }

const all_thicknesses: List<Thickness> = [1, 3, 5, 7, 9, 11, 13, 15]

// It has no data in column 4, and resumes four rows higher.
const stepped = through([(0.0, 11.0), (35.0, 11.0), (45.0, F32.nan()), (55.0, 19.0), (100.0, 19.0)])

test "the gap in a thick highlight can step" {
  overlay = overlay_of([stepped])
  expect_blocks(overlay, overlay.picture([Highlight { id: 1, thickness: 7 }]), [
    Block { columns: (4, 9), rows: (8, 12) },
    Block { columns: (6, 9), rows: (6, 7) },
    Block { columns: (0, 2), rows: (7, 8) },
    Block { columns: (0, 4), rows: (2, 6) },
  ])
}

test "an outline keeps a dropout open where its sides are at different heights" {
  overlay = overlay_of([stepped])
  expect piece_count(covered_by(overlay, 1, [7, 3])) == 2
  expect covered_by(overlay, 1, [7, 3]) == covered_by(overlay, 1, [7])
  for first in all_thicknesses {
    for second in all_thicknesses {
      expect piece_count(covered_by(overlay, 1, [first, second])) == 2
    }
  }

  expect piece_count(covered_by(overlay, 1, all_thicknesses)) == 2
  expect_blocks(overlay, overlay.picture([Highlight { id: 1, thickness: 3 }]), [
    Block { columns: (0, 4), rows: (4, 6) },
    Block { columns: (4, 9), rows: (8, 10) },
  ])
}

test "an outlined level line has square ends at a dropout" {
  overlay = overlay_of([broken])
  (black, white) = (colors.rgb(0, 0, 0), colors.rgb(255, 255, 255))
  picture = overlay.picture([
    Highlight { id: 1, color: black, thickness: 5 },
    Highlight { id: 1, color: white, thickness: 3 },
  ])

  expect_blocks(overlay, picture, [
    Block { columns: (0, 3), rows: (4, 6), color: white },
    Block { columns: (5, 9), rows: (4, 6), color: white },
    Block { columns: (0, 3), rows: (3, 7), color: black },
    Block { columns: (5, 9), rows: (3, 7), color: black },
  ])
}

test "another lap's highlight can cover a dropout, and is opaque" {
  overlay = overlay_of([broken, level(13.0)])
  (red, green) = (colors.rgb(255, 0, 0), colors.rgb(0, 255, 0))
  picture = overlay.picture([
    Highlight { id: 1, color: red, thickness: 3 },
    Highlight { id: 2, color: each(green, green.with_alpha(0)), thickness: 3 },
  ])

  expect_blocks(overlay, picture, [
    across(5, 7, green),
    Block { columns: (4, 4), rows: (4, 4), color: background },
    across(4, 4, red),
  ])
}

test "a steep lap covers all that it does when it's thinner, beside a dropout too" {
  (x, y) = (Axis { from: 0.0, to: 40.0 }, Axis { from: 0.0, to: 44.0 })
  steep = through([(17.5, 1.0), (20.0, 21.0), lost, (20.5, 25.0), (22.5, 41.0)])
  overlay = overlay_of([steep], View { ..ten_by_twenty, width: 40, height: 44, x, y })
  expect covered_by(overlay, 1, [3]).has_all(Set.of([(19, 24), (19, 25)]))
  for thickness in all_thicknesses[1..] {
    covered = covered_by(overlay, 1, [thickness])
    expect covered.has_all(covered_by(overlay, 1, [thickness - 2]))
    expect piece_count(covered) == 2
  }
}

test "a lap with no dropout gets a whole square around each pixel that has its weight" (seed: u32) {
  set_time_limit(120s)
  var rng = random.new(seed)
  lap = plain.any_lap(edit rng)
  (width, height, radius) = (1 + rng.below(200), 1 + rng.below(80), rng.below(8))
  var overlay = Overlay(plain.view_of(width, height, max_gap: F32.infinity()))
  overlay.add(Lap { id: 1, xs: lap.xs, ys: lap.ys.map(y => if y.is_nan() { 5.0 } else { y }) })

  var expected = copy overlay.picture().rgb
  for column in 0..width {
    for row, weight in overlay.column(column) {
      if weight == 0 { continue }
      for x in max(column - radius, 0)..=min(column + radius, width - 1) {
        for y in max(row - radius, 0)..=min(row + radius, height - 1) {
          expected.chunk((height - 1 - y) * width + x, 3).copy_from([64, 232, 255])
        }
      }
    }
  }

  expect overlay.picture([Highlight { id: 1, thickness: 2 * radius + 1 }]).rgb == expected
}

// Each lap gets its own color.
fn highlight_of(id: Int, thickness: Thickness = 1) -> Highlight {
  Highlight { id, color: colors.rgb(1, 255, u8(id)), thickness }
}

test "highlights cover just the model's pixels, across bands and as seats are reused" (seed: u32) {
  set_time_limit(120s)
  var twins = Twins(2 * band_width + 5, 70, seed)
  twins.churn(8)
  twins.add(1, 0, samples: 300)

  // The newest lap goes underneath, so that the order isn't that of the ids.
  twins.compare_highlights(twins.ids.reversed().map(id => highlight_of(id)))
}

test "a search's highlights cover just the model's pixels in the model's departures" (seed: u32) {
  set_time_limit(120s)
  var twins = Twins(band_width + 25, 70, seed)
  twins.add(3, 0, samples: 200)
  twins.churn(2)
  search = twins.any_search()
  twins.compare_highlights(twins.ids.reversed().map(id => highlight_of(id)), search)
}

test "thick highlights cover just what the model's do, with a search or without" (seed: u32) {
  set_time_limit(120s)
  var twins = Twins(band_width + 25, 40, seed)
  twins.add(3, band_width - 15, samples: 40)
  twins.add(1, 0, samples: 20)
  (search, is_whole) = (twins.any_search(), twins.rng.chance(0.5))
  highlights = twins.ids.map(id => highlight_of(id, 1 + 2 * twins.rng.below(8)))
  twins.compare_highlights(highlights, if is_whole { none } else { search })
}

const scene_size = 40

// Lap 0 beside one other, and perhaps a search that hides some of it.
type Scene { real: Overlay, search: Search?, pieces: Map<Pixel, Int>, visible: List<Pixel> }

fn Scene.new(seed: u32) -> Scene {
  var twins = Twins(scene_size, scene_size, seed)
  twins.add(2, 0, samples: 40)
  (any_search, is_whole) = (twins.any_search(), twins.rng.chance(0.5))
  search = if is_whole { none } else { some(any_search) }
  (pixels, is_visible) = (twins.exact.pixels_of(0), twins.visible_columns(0, search))
  visible = pixels.filter(((column, _)) => is_visible[column])
  Scene { real: twins.real, search, pieces: model.pieces_of(pixels), visible }
}

test "a lap's highlights, in any number, join none of its pieces, whether visible or hidden" (
  seed: u32,
) {
  set_time_limit(120s)
  var rng = random.new(seed)
  scene = Scene(seed)
  thicknesses = List<Thickness>.filled_by(1 + rng.below(8), _ => 1 + 2 * rng.below(8))
  painted = model.pieces_of(
    scene.pieces.keys() + covered_by(scene.real, 0, thicknesses, scene.search).keys()
  )

  // Each piece is inside a patch of paint of its own, and no paint is adrift.
  count = Set.of(scene.pieces.values()).size
  expect Set.of(scene.pieces.map((pixel, _) => painted[pixel])).size == count
  expect Set.of(painted.values()).size == count
}

// The pixels of the picture that are in any of the whole squares around some centers.
fn Scene.squares(self, centers: [Pixel], radius: Int) -> Set<Pixel> {
  var squares = Set<Pixel>()
  for (column, row) in centers {
    for x in max(column - radius, 0)..min(column + radius + 1, scene_size) {
      for y in max(row - radius, 0)..min(row + radius + 1, scene_size) { squares.add((x, y)) }
    }
  }

  squares
}

// The visible pixels whose whole squares would touch no other piece, nor any of its squares.
fn Scene.unhindered(self, radius: Int) -> List<Pixel> {
  visible = Set.of(@visible)
  @visible.filter(own => @pieces.all((other, piece) => {
    reach = radius + (if visible.has(other) { radius } else { 0 })
    model.steps_between(own, other) > reach + 1 or piece == @pieces[own]
  }))
}

test "a highlight covers every thinner one and each square with room, and only its squares" (
  seed: u32,
) {
  set_time_limit(120s)
  scene = Scene(seed)
  var thinner = Set<Pixel>()
  for radius in 0..8 {
    covered = covered_by(scene.real, 0, [2 * radius + 1], scene.search)
    expect covered.has_all(thinner)
    expect covered.has_all(scene.squares(scene.unhindered(radius), radius))
    expect scene.squares(scene.visible, radius).has_all(covered)
    thinner = covered
  }
}
