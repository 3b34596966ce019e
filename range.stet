// What one beam's range means, and how it's rounded to millimeters.
//
// A range is an IEEE 754 half-precision float, in meters. From the top, it has a sign bit, 5 bits
// of exponent and 10 of fraction.

import half { F16 }

must not panic

// The largest finite range is 65,504 meters.
pub const farthest = 65_504_000

pub type Millimeters = u32 where it <= farthest

// The bits of infinity. All larger bits are a NaN, or have the sign bit of a dropped beam.
pub const first_unusable: u16 = 0x7c00

// Every finite range is a whole number of ticks of 2^-24 meters, so claims needn't round.
pub const ticks_per_meter = 1 << 24

// Whether a range is dropped (it has the sign bit), or is NaN or infinite (its exponent is all
// ones).
pub spec fn is_unusable(bits: Int) -> Bool { bits / 32_768 == 1 or bits / 1024 % 32 == 31 }

// The exact distance that a range counts as, in ticks.
pub spec fn ticks(bits: u16) -> Int {
  exponent = Int(bits) / 1024 % 32
  fraction = Int(bits) % 1024
  if is_unusable(bits) { return 0 }
  if exponent == 0 { fraction } else { (1024 + fraction) * (1 << (exponent - 1)) }
}

// Whether a distance in millimeters is no farther away than a range.
pub spec fn is_no_farther(distance: Int, bits: u16) -> Bool {
  distance * ticks_per_meter <= ticks(bits) * 1000
}

// Whether a distance in millimeters falls short of a range by less than one, if at all.
pub spec fn is_under_a_millimeter_short(distance: Int, bits: u16) -> Bool {
  ticks(bits) * 1000 < (distance + 1) * ticks_per_meter
}

// Returns the distance that a range counts as, rounded toward closer.
pub inline fn millimeters(range: F16) -> Millimeters {
  claim is_no_farther(result, range.bits())
  claim is_under_a_millimeter_short(result, range.bits())

  bits = range.bits()
  if bits >= first_unusable { return 0 }

  // The range is significand * 2^(exponent - 25) meters, or significand * 32,000 *
  // 2^(exponent - 30) millimeters, so the shift is the only rounding. A subnormal range has no
  // leading 1, but it's far below a millimeter either way.
  significand = u32(1024) + (bits & 1023)
  exponent = Int(bits >> 10)
  (significand * 32_000) >> (30 - exponent)
}

// A key is a range's bits, shifted so that a smaller key is never a farther distance. The unusable
// ranges wrap around to the bottom. So the nearest beam has the least key, and only that one has to
// be converted.
const zero_key: u16 = 0 -% first_unusable
pub const farthest_key: u16 = 0xffff

pub inline fn key_of(bits: u16) -> u16 {
  claim key_millimeters(result) == millimeters(F16.from_bits(bits))

  bits +% zero_key
}

pub inline fn key_millimeters(key: u16) -> Millimeters {
  millimeters(F16.from_bits(key.saturating_sub(zero_key)))
}

pub proof fn keys_are_in_order(a: u16, b: u16) {
  claim key_millimeters(min(a, b)) == min(key_millimeters(a), key_millimeters(b))
}
