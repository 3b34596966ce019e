import ./frames { raw_frame }
import ./usual { ahead, dropped, four_meters, infinite, mm, nan, open, open_but, usual }

test "the tests' frames have the distances that they ask for" {
  for distance in 0..=2000 {
    expect decode(ahead(distance)).millimeters() == [4000, u32(distance), 4000]
  }
}

test "each sector's calls change exactly at its own limits, and at those plus the margin" {
  (sector, stop_limit, slow_limit) = each((0, 300, 600), (1, 500, 1500), (2, 300, 600))
  for distance in 0..=2000 {
    calls = of_frame(usual, open_but([(2 * sector + distance % 2, mm(distance))]))
    near = Reason.near(sector, u32(distance))
    if distance < stop_limit {
      expect calls.call_with_reason == :stop(near)
    } else {
      expect calls.call_with_reason == if distance < slow_limit { :slow(near) } else { :go }
    }

    if distance < stop_limit + 100 {
      expect calls.cautious_call == :stop
    } else {
      expect calls.cautious_call == if distance < slow_limit + 100 { :slow } else { :go }
    }
  }
}

test "the reason names the lowest sector that makes the call, and not the nearest" {
  expect of_frame(usual, open_but([(2, mm(1400)), (4, mm(400))])).call_with_reason
    == :slow(:near(1, 1400))
  expect of_frame(usual, open_but([(0, mm(400)), (2, mm(450)), (4, nan)]))
    == both_stop(:near(1, 450))
}

test "a blind sector gives its first blind beam, numbered within the frame" {
  (blind, beam) = (each(nan, infinite, dropped, 0x8000, 0xffff), each(0..6))
  expect of_frame(usual, open_but([(beam, blind), (5, blind)])) == both_stop(:blind(beam / 2, beam))
}

test "a sector that reads zero is only near, unless it has a blind beam of its own" {
  expect of_frame(usual, open_but([(2, 0), (3, 0x7bff), (4, nan)])) == both_stop(:near(1, 0))
  expect of_frame(usual, open_but([(2, 0), (3, nan)])) == both_stop(:blind(1, 3))
}

test "a frame with other ends calls for stop, whatever its beams see" {
  layouts: List<List<Int>> = [[1, 4, 6], [2, 5, 6], [2, 4, 7], [2, 4], [2, 4, 6, 8], [2, 4, 262]]
  for ends in layouts {
    beams = ends[ends.size - 1]
    frame = raw_frame(beams, ends, List.filled(beams, each(four_meters, nan)))
    expect of_frame(usual, frame) == both_stop(:other_layout)
  }
}

test "a rejected frame calls for stop, and its rejection comes before its layout" {
  expect of_frame(usual, []) == both_stop(:rejected(:truncated_header))
  expect of_frame(usual, raw_frame(6, [1, 4, 6], [])) == both_stop(:rejected(:wrong_size(21, 9)))
}

test "the greatest limits and margin don't overflow" {
  most = Int.max_value()
  expect of_frame(Setup { ..usual, margin: most }, open())
    == Calls { call_with_reason: :go, cautious_call: :stop }
  expect of_frame(Setup { ..usual, slow_limits: [most; 3], margin: most }, open())
    == Calls { call_with_reason: :slow(:near(0, 4000)), cautious_call: :stop }
}
