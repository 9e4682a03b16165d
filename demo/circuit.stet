// Makes up the brake traces of a race weekend, with a few odd laps among them.

import random { Rng }

pub const length: F32 = 2900.0

// Brake pressure in bar, by distance in meters, sampled 200 times a second.
pub data Trace { meters: List<F32>, bar: List<F32> }

// A braking zone, as it's usually driven.
data Zone { start: F64, length: F64, peak: F64 }

const zones: [Zone; 4] = [
  Zone { start: 150.0, length: 430.0, peak: 116.0 },
  Zone { start: 760.0, length: 280.0, peak: 60.0 },
  Zone { start: 1560.0, length: 340.0, peak: 90.0 },
  Zone { start: 2260.0, length: 460.0, peak: 126.0 },
]

pub table Incident | lap: Int | story: Str {
  early_braking    | 217      | "braked 120 m early for turn 4"
  lockup           | 640      | "locked a wheel into turn 1, and pumped the pedal"
  dragging         | 888      | "rested a foot on the brake after turn 2"
}

// The same number always gives the same lap.
pub fn drive(lap: Int) -> Trace {
  var rng = random.stream(2027, lap), trace = Trace { meters: [], bar: [] }
  incident = Incident.all.first_where(each => each.lap == lap)
  driven = zones.map(zone => varied(zone, edit rng))

  // The radio drops out for a while on one lap in ten.
  silence = if rng.chance(0.1) { rng.float() * F64(length) } else { F64.infinity() }
  var at = 0.0, noise = 0.0
  while at <= F64(length) {
    pedal = pressure(driven, incident, at)
    noise = 0.97 * noise + 0.25 * (rng.float() - 0.5)
    trace.meters.push(F32(at))
    trace.bar.push(
      if 0.0 <= at - silence < 120.0 {
        F32.nan()
      } else {
        F32(pedal + noise * (0.6 + pedal / 25.0))
      }
    )

    at += 0.36 - pedal / 700.0
  }

  trace
}

// Half of the field brakes a little later and harder, and lets go sooner.
fn varied(zone: Zone, edit rng: Rng) -> Zone {
  attack = if rng.chance(0.5) { 1.0 } else { -1.0 }
  Zone {
    start: zone.start + 10.0 * attack + 8.0 * scatter(edit rng),
    length: zone.length * (1.0 - 0.12 * attack + 0.035 * scatter(edit rng)),
    peak: zone.peak * (1.0 + 0.06 * attack + 0.022 * scatter(edit rng)),
  }
}

// A bell curve with no long tails, so that an ordinary lap stays close to the others.
fn scatter(edit rng: Rng) -> F64 { 2.0 * (rng.float() + rng.float() + rng.float()) - 3.0 }

fn pressure(driven: [Zone], incident: Incident?, at: F64) -> F64 {
  var bar = 0.0
  for index, zone in driven {
    early = if incident == :early_braking and index == 3 { 120.0 } else { 0.0 }
    bar += zone.peak * pedal_shape((at - zone.start + early) / (zone.length + early))
  }

  if incident == :lockup {
    bar *= 1.0 - bump(at, 230.0, 480.0) * (0.6 + 0.25 * (at / 9.0).sin())
  }

  if incident == :dragging { bar += 14.0 * bump(at, 1130.0, 1460.0) }
  bar
}

// A stamp on the pedal, and then a long release, as `part` goes from 0 to 1.
fn pedal_shape(part: F64) -> F64 {
  if not (0.0 < part < 1.0) { return 0.0 }
  ease(part / 0.14) * (1.0 - ease((part - 0.14) / 0.86))
}

fn bump(at: F64, from: F64, to: F64) -> F64 { ease((at - from) / 30.0) * ease((to - at) / 30.0) }

fn ease(part: F64) -> F64 {
  t = part.clamp(0.0, 1.0)
  t * t * (3.0 - 2.0 * t)
}
