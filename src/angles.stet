// Distances that differ by whole periods should agree, so the search adds them up as angles, with a
// period for a full turn.

import math { tau }

pub fn angle_of(distance: F64, period: F64) -> F64 { tau * distance / period }

// The sum of some arrows, each of which points at its angle and is as long as its weight.
pub data AngleSum { x: F64, y: F64 }

pub fn sum_angles<T: Any>(items: [T], angle: fn(T) -> F64, weight: fn(T) -> F64) -> AngleSum {
  AngleSum {
    x: items.sum(it => weight(it) * angle(it).cos()),
    y: items.sum(it => weight(it) * angle(it).sin()),
  }
}

// This is the total weight if the angles all agree, and near 0 if they're scattered.
pub fn AngleSum.strength(self) -> F64 { @x.hypot(@y) }

// Turns the mean angle back into a distance, which is within half a period of 0.
pub fn AngleSum.remainder(self, period: F64) -> F64 { @y.atan2(@x) / tau * period }
