test "a verdict prints with its reason" {
  expect "{Verdict.go}" == "go"
  expect "{Verdict.stop(:no_frame_yet)}" == "stop: no frame yet"
  expect "{Verdict.stop(:late)}" == "stop: the next frame is late"
  expect "{Verdict.stop(:clock)}" == "stop: the clock isn't running forward"
  expect "{Verdict.stop(:rejected(:no_sectors))}"
    == "stop: rejected, because the frame has no sectors"
  expect "{Verdict.stop(:other_layout)}" == "stop: the frame has another layout"
  expect "{Verdict.stop(:blind(1, 3))}" == "stop: sector 1 is blind at beam 3"
  expect "{Verdict.slow(:near(1, 1499))}" == "slow: sector 1 has something near, at 1499 mm"
  expect "{Verdict.slow(:holding)}" == "slow: holding until enough frames are clear"
}
