// A robot drives toward a wall, and picks its speed from each frame that the scanner sends.

import half { F16 }
import scanframe

type Speed = stop | slow | full

table speed_for(nearest: scanframe.Millimeters) -> Speed {
  0..=499    => :stop
  500..=1499 => :slow
  else       => :full
}

fn react(frame: [u8]) -> Text {
  // A rejected frame says nothing about what's out there, so the robot has to stop.
  distances = scanframe.decode(frame) catch rejection { return "stop: {rejection}" }
  minimums = distances.millimeters()
  nearest = minimums.min() else panic("a decoded frame has a sector")
  "{speed_for(nearest)}: {minimums} mm"
}

// Stands in for the scanner. It sends six beams, in meters, as three sectors of two: left, ahead
// and right.
fn scan(ranges: [F32; 6]) -> List<u8> {
  var frame = List<u8>()
  frame.put_le16(6)
  frame.push(3)
  for end in [u16(2), 4, 6] { frame.put_le16(end) }
  for range in ranges { frame.put_le16(toward_closer(range).bits()) }
  frame
}

// The decoder takes each range as exact, so the scanner mustn't round one up, as `from_f32` may.
fn toward_closer(range: F32) -> F16 {
  nearest = F16.from_f32(range)

  // Positive floats are in the same order as their bits.
  if 0.0 < range < nearest.to_f32() { F16.from_bits(nearest.bits() - 1) } else { nearest }
}

fn main() {
  dropped: F32 = -1.0
  open_floor = scan([4.0, 3.5, 6.0, 6.25, 2.0, 2.5])

  Console.print(react(open_floor))
  Console.print(react(scan([4.0, 3.5, 1.2, 1.25, 2.0, 2.5])))
  Console.print(react(scan([4.0, 3.5, 0.4, 0.45, 2.0, 2.5])))
  Console.print(react(scan([4.0, dropped, 6.0, 6.25, F32.nan(), 2.5])))
  Console.print(react(open_floor[..open_floor.size - 1]))
}
