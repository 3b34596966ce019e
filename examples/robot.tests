test "the nearest beam in any direction sets the speed" {
  expect react(scan([4.0, 4.0, 1.5, 4.0, 4.0, 4.0])) == "full: [4000, 1500, 4000] mm"
  expect react(scan([4.0, 1.4999, 4.0, 4.0, 4.0, 4.0])) == "slow: [1499, 4000, 4000] mm"
  expect react(scan([4.0, 4.0, 4.0, 0.5, 4.0, 4.0])) == "slow: [4000, 500, 4000] mm"
  expect react(scan([4.0, 4.0, 4.0, 4.0, 4.0, 0.4999])) == "stop: [4000, 4000, 499] mm"
}

test "a blind beam stops the robot" {
  blind = each(F32.nan(), F32.infinity(), -1.0)
  expect react(scan([4.0, 4.0, blind, 4.0, 4.0, 4.0])) == "stop: [4000, 0, 4000] mm"
}

test "a rejected frame stops the robot" {
  open_floor = scan([4.0; 6])
  expect react(open_floor[..20]) == "stop: the frame has 20 bytes, but its header implies 21"
}

test "the scanner sends the farthest 16-bit float that isn't past the wall" {
  for bits in 0..0x7bff {
    (near, far) = (F16.from_bits(u16(bits)).to_f32(), F16.from_bits(u16(bits + 1)).to_f32())
    for wall in [near, (near + far) / 2.0, F32.from_bits(far.bits() - 1)] {
      expect toward_closer(wall).bits() == bits
    }
  }

  expect toward_closer(each(65_504.0, 65_520.0, F32.max_value())).to_f32() == 65_504.0
}

test "the scanner keeps a beam dropped, however small its range" {
  expect toward_closer(each(-1.0, -0.1, -1e-10, -0.0)).bits() >= 0x8000
}
