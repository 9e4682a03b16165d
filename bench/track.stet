// Makes up the brake traces of a 5 km track with eight braking zones.

import random { Rng }

pub const length: F32 = 5000.0

// Brake pressure in bar, by distance in meters, sampled about 110 times a second.
pub data Trace { meters: List<F32>, bar: List<F32> }

data Zone { start: F64, rise: F64, length: F64, peak: F64 }

const zones: [Zone; 8] = [
  Zone { start: 420.0, rise: 16.0, length: 140.0, peak: 122.0 },
  Zone { start: 980.0, rise: 12.0, length: 90.0, peak: 84.0 },
  Zone { start: 1610.0, rise: 15.0, length: 120.0, peak: 108.0 },
  Zone { start: 2280.0, rise: 17.0, length: 150.0, peak: 126.0 },
  Zone { start: 2790.0, rise: 11.0, length: 80.0, peak: 72.0 },
  Zone { start: 3400.0, rise: 14.0, length: 110.0, peak: 101.0 },
  Zone { start: 4050.0, rise: 16.0, length: 130.0, peak: 117.0 },
  Zone { start: 4660.0, rise: 13.0, length: 100.0, peak: 93.0 },
]

// The same number always gives the same lap.
pub fn drive(lap: Int) -> Trace {
  var rng = random.stream(2027, lap), trace = Trace { meters: [], bar: [] }
  driven = zones.map(zone => varied(zone, edit rng))
  dropouts = if lap % 10 == 0 { 2 + rng.below(3) } else { 0 }
  silences = List.filled_by(dropouts, _ => rng.float() * F64(length))
  var at = 0.0, speed = 62.0
  while at <= F64(length) {
    pedal = driven.sum(zone => zone.pressure(at))
    bar = pedal + (0.25 + pedal / 250.0) * rng.normal()
    is_lost = silences.any(start => 0.0 <= at - start < 25.0)
    trace.meters.push(F32(at))
    trace.bar.push(if is_lost { F32.nan() } else { F32(bar) })

    at += speed * (0.007 + 0.004 * rng.float())
    speed += if pedal > 0.0 { -pedal * speed / 16_000.0 } else { (88.0 - speed) / 430.0 }
    speed = max(speed, 24.0)
  }

  Trace { meters: copy trace.meters[..], bar: copy trace.bar[..] }
}

fn varied(zone: Zone, edit rng: Rng) -> Zone {
  Zone {
    start: zone.start + 5.0 * rng.normal(),
    rise: zone.rise * (1.0 + 0.1 * rng.normal()),
    length: zone.length * (1.0 + 0.05 * rng.normal()),
    peak: zone.peak * (1.0 + 0.04 * rng.normal()),
  }
}

// A stamp on the pedal, and then a long release.
fn Zone.pressure(self, at: F64) -> F64 {
  into = at - @start
  if not (0.0 < into < @length) { return 0.0 }
  @peak * ease(into / @rise) * (1.0 - ease((into - @rise) / (@length - @rise)))
}

fn ease(part: F64) -> F64 {
  t = part.clamp(0.0, 1.0)
  t * t * (3.0 - 2.0 * t)
}
