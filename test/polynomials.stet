// The estimates' margins rest on how close three polynomials are. The other tests try samples, and
// this tries every F32 that each can be given.
import parallel
import /src/metropolis
import /src/mixture

// Below this, 2^-x and log2(1 + x) are as good as 1 and 0.
const tiny: F32 = 1.0e-8

// The largest error at any F32 from `first` to `last`, which aren't negative. NaN counts as
// infinite.
fn worst(first: F32, last: F32, error_at: pure fn(F32) -> F64) -> F64 {
  (start, end, part_size) = (Int(first.bits()), Int(last.bits()) + 1, 1 << 20)
  parts = parallel.filled_by((end - start).ceil_div(part_size), part => {
    var largest = 0.0
    for bits in start + part * part_size..min(start + (part + 1) * part_size, end) {
      error = error_at(F32.from_bits(u32(bits))).abs()
      if not (error <= largest) {
        largest = if error.is_nan() { F64.infinity() } else { error }
      }
    }

    largest
  })

  parts.max() else panic("the range isn't empty")
}

fn power_error() -> F64 {
  max(
    worst(0.0, tiny, x => 1.0 - F64(metropolis.half_to_the(x))) + F64(tiny),
    worst(tiny, 60.0, x => F64(metropolis.half_to_the(x)) * F64(x).exp2() - 1.0),
  )
}

fn logarithm_error() -> F64 {
  max(
    worst(0.0, tiny, x => F64(metropolis.log2_of_one_plus(x))) + 2.0 * F64(tiny),
    worst(tiny, 1.0, x => F64(metropolis.log2_of_one_plus(x)) - (1.0 + F64(x)).log2()),
  )
}

// With a cost of 0, the level is the very number that a height is made from. Rounding any other to
// that changes it by up to 64 units, which is 5.3e-6 of the height.
fn height_error() -> F64 {
  unit = 8_388_608.0
  5.3e-6 + worst(F32(27.0 * unit), F32(255.0 * unit - 128.0), level_bits => {
    F64(mixture.height_of(0.0, level_bits)) / (F64(level_bits) / unit - 127.0).exp2() - 1.0
  })
}

fn main() -> u8 {
  var code: u8 = 0
  for (name, error, limit) in [
    ("half_to_the", power_error(), metropolis.polynomial_error),
    ("log2_of_one_plus", logarithm_error(), metropolis.polynomial_error),
    ("height_of", height_error(), mixture.height_error),
  ] {
    Console.print("{name} is off by up to {error}, and may be by {limit}")
    if error > limit { code = 1 }
  }

  code
}
