test "the nearest beam in any direction sets the speed" {
  expect react(scan([4.0, 4.0, 1.5, 4.0, 4.0, 4.0])) == "full: [4000, 1500, 4000] mm"
  expect react(scan([4.0, 1.499, 4.0, 4.0, 4.0, 4.0])) == "slow: [1499, 4000, 4000] mm"
  expect react(scan([4.0, 4.0, 4.0, 0.5, 4.0, 4.0])) == "slow: [4000, 500, 4000] mm"
  expect react(scan([4.0, 4.0, 4.0, 4.0, 4.0, 0.4998])) == "stop: [4000, 4000, 499] mm"
}

test "a blind beam stops the robot" {
  blind = each(F32.nan(), F32.infinity(), -1.0)
  expect react(scan([4.0, 4.0, blind, 4.0, 4.0, 4.0])) == "stop: [4000, 0, 4000] mm"
}

test "a rejected frame stops the robot" {
  open_floor = scan([4.0; 6])
  expect react(open_floor[..20]) == "stop: the frame has 20 bytes, but its header implies 21"
}
