fn of_meters(meters: F32) -> Millimeters { millimeters(F16.from_f32(meters)) }

test "a whole number of millimeters is exact" {
  expect of_meters(0.0) == 0
  expect of_meters(0.125) == 125
  expect of_meters(1.5) == 1500
  expect of_meters(65_504.0) == 65_504_000
}

test "anything else is rounded toward closer" {
  expect millimeters(F16.from_bits(0x3c01)) == 1000  // 1000.98 mm
  expect millimeters(F16.from_bits(0x3bff)) == 999   // 999.51 mm
  expect millimeters(F16.from_bits(0x1418)) == 0     // 0.9995 mm
  expect millimeters(F16.from_bits(0x1419)) == 1     // 1.0004 mm
}

test "NaN, infinity and dropped beams count as zero" {
  expect of_meters(each(F32.nan(), F32.infinity(), -F32.infinity(), -1.0, -0.0)) == 0
}

// The claims spell out what the bits mean by hand, so this compares them with another reading.
test "all 65,536 ranges agree with half's floats" {
  for bits in 0..65_536 {
    range = F16.from_bits(u16(bits))
    meters = F64(range.to_f32())

    // The product is exact, since it needs at most 21 of an F64's 53 bits.
    expected = if meters.is_finite() and meters > 0.0 { (meters * 1000.0).floor() } else { 0.0 }
    expect F64(millimeters(range)) == expected
  }
}
