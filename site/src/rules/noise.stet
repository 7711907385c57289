// Smooth random bumps. They take only sums and products, so every browser gets the same ones.
import random { Rng }

const side = 32

pub type Noise { corners: List<F64> }

pub fn Noise.roll(edit rng: Rng) -> Noise {
  Noise { corners: List.filled_by(side * side, _ => rng.float() * 2.0 - 1.0) }
}

// A value from -1 to 1. The bumps are about one unit apart.
pub fn Noise.at(self, x: F64, y: F64) -> F64 {
  (left, top) = (x.floor().to_int_clamped(), y.floor().to_int_clamped())
  across = ease(x - x.floor())
  upper = blend(@corner(left, top), @corner(left + 1, top), across)
  lower = blend(@corner(left, top + 1), @corner(left + 1, top + 1), across)
  blend(upper, lower, ease(y - y.floor()))
}

fn Noise.corner(self, x: Int, y: Int) -> F64 {
  @corners[y.floor_mod(side) * side + x.floor_mod(side)]
}

pub fn blend(from: F64, to: F64, amount: F64) -> F64 { from + (to - from) * amount }

// Goes from 0 to 1 as `amount` does, but starts and stops gently.
pub fn ease(amount: F64) -> F64 {
  part = amount.clamp(0.0, 1.0)
  part * part * (3.0 - 2.0 * part)
}

expect [-1.0, 0.25, 0.5, 2.0].map(amount => ease(amount)) == [0.0, 0.15625, 0.5, 1.0]
