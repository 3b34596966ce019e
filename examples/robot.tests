fn open_at(time: Int) -> Arrival { Arrival { frame: wall_at(6.0), time } }

// The verdict for a frame that comes while the robot is going.
fn react(frame: [u8]) -> Verdict {
  var monitor = Monitor.new(setup)
  for now in [0, 1] { _ = cycle(edit monitor, [open_at(now)], now) }
  cycle(edit monitor, [Arrival { frame, time: 2 }], 2)
}

test "the nearest beam in any direction sets the speed" {
  expect react(scan([4.0, 4.0, 1.5, 4.0, 4.0, 4.0])) == :go
  expect react(scan([4.0, 1.4999, 4.0, 4.0, 4.0, 4.0])) == :slow(:near(0, 1499))
  expect react(scan([4.0, 4.0, 4.0, 0.5, 4.0, 4.0])) == :slow(:near(1, 500))
  expect react(scan([4.0, 4.0, 4.0, 4.0, 4.0, 0.4999])) == :stop(:near(2, 499))
}

test "a blind beam stops the robot" {
  blind = each(F32.nan(), F32.infinity(), -1.0)
  expect react(scan([4.0, 4.0, blind, 4.0, 4.0, 4.0])) == :stop(:blind(1, 2))
}

test "a rejected frame stops the robot" {
  open_floor = scan([4.0; 6])
  expect react(open_floor[..20]) == :stop(:rejected(:wrong_size(21, 20)))
}

test "a frame that has waited past the timeout is late" {
  var monitor = Monitor.new(Setup { ..setup, count: 1 })
  expect cycle(edit monitor, [open_at(40)], 5000) == :stop(:late)
}

test "frames that waited together each count" {
  var monitor = Monitor.new(setup)
  expect cycle(edit monitor, [open_at(10), open_at(20)], 40) == :go
}

test "the whole drive" {
  var monitor = Monitor.new(setup), verdicts = List<Verdict>()
  for tick, waiting in drive() { verdicts.push(cycle(edit monitor, waiting, tick * cycle_ms)) }

  expect verdicts[..4] == [:stop(:holding), :go, :slow(:near(1, 1199)), :stop(:near(1, 499))]
  expect verdicts[4..7] == List.filled(3, Verdict.stop(:holding))
  expect verdicts[7..12] == [:slow(:holding), :go, :go, :go, :stop(:late)]
  expect verdicts[12..]
    == [:stop(:blind(0, 1)), :stop(:rejected(:wrong_size(21, 20))), :stop(:holding), :go]
}

test "the scanner sends the farthest 16-bit float that isn't past the wall" {
  for bits in 0..0x7bff {
    (near, far) = (F16.from_bits(u16(bits)).to_f32(), F16.from_bits(u16(bits + 1)).to_f32())
    for wall in [near, (near + far) / 2.0, F32.from_bits(far.bits() - 1)] {
      expect toward_closer(wall).bits() == bits
    }
  }

  expect toward_closer(each(65_504.0, 65_520.0, F32.max_value())).to_f32() == 65_504.0
}

test "the scanner keeps a beam dropped, however small its range" {
  expect toward_closer(each(-1.0, -0.1, -1e-10, -0.0)).bits() >= 0x8000
}
