// The view and the laps that the worked examples share. Columns and rows count from 0, at the left
// and the bottom.

import colors

import ./laps { Axis, Overlay, View }
import ./model { Channel }

// Its columns are 10 wide, and its rows are 2 tall.
pub const ten_by_twenty = View {
  width: 10,
  height: 20,
  x: Axis { from: 0.0, to: 100.0 },
  y: Axis { from: 0.0, to: 40.0 },
  max_gap: 400.0,
}

pub const background = colors.rgb(4, 4, 12)
pub const cyan = colors.rgb(64, 232, 255)

pub type Sample = (F32, F32)

pub const lost: Sample = (F32.nan(), F32.nan())

pub fn through(samples: [Sample]) -> Channel {
  Channel { xs: samples.map(sample => sample.0), ys: samples.map(sample => sample.1) }
}

pub fn level(y: F32) -> Channel { through([(0.0, y), (100.0, y)]) }

// It's level in row 5, with no data in column 4.
pub const broken =
  through([(0.0, 11.0), (35.0, 11.0), (45.0, F32.nan()), (55.0, 11.0), (100.0, 11.0)])

pub const bump = through([
  (0.0, 11.0),
  (32.0, 11.0),
  (32.0, 21.0),
  (45.0, 21.0),
  (45.0, 25.0),
  (58.0, 25.0),
  (58.0, 11.0),
  (100.0, 11.0),
])

// Numbers the laps from 1.
pub fn overlay_of(channels: [Channel], shown: View = ten_by_twenty) -> Overlay {
  var overlay = Overlay(shown)
  for at, channel in channels { overlay.add(channel.as_lap(at + 1)) }
  overlay
}

// Laps 1 to 3 are level in rows 4 to 6, and the others follow.
pub fn pack_with(others: [Channel], shown: View = ten_by_twenty) -> Overlay {
  overlay_of([level(9.0), level(11.0), level(13.0)] + others, shown)
}
