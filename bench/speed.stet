// Times decode and the monitor on frames of several shapes, up to the largest that the format
// allows.

import scanframe { Monitor, Setup }
import extra/timing

fn frame_of(sectors: Size, beams_each: Size, seed: Int) -> List<u8> {
  var frame = List<u8>()
  frame.put_le16(u16(sectors * beams_each))
  frame.push(u8(sectors))
  for sector in 1..=sectors { frame.put_le16(u16(sector * beams_each)) }
  for beam in 0..sectors * beams_each { frame.put_le16(u16(0x3000 + (seed + beam * 7919) % 9001)) }
  frame
}

const sizes = [(12, 90), (72, 15), (200, 7), (255, 257), (1, 65_535)]

// Times giving a frame and asking. Every beam is past the limits, unless the last one is blind.
fn time_monitor(edit bench: timing.Bench, sectors: Size, beams_each: Size, is_blind: Bool) {
  ends = List.filled_by(sectors, sector => (sector + 1) * beams_each)
  limits = List.filled(sectors, 50)
  var monitor = Monitor.new(Setup {
    ends,
    stop_limits: limits,
    slow_limits: limits,
    margin: 10,
    count: 1000,
    timeout: 100,
  })

  var frame = frame_of(sectors, beams_each, 0), now = 0
  if is_blind { frame.store_le16(frame.size - 2, 0x7e00) }

  name = "monitor, {sectors} x {beams_each} beams, {if is_blind { "blind" } else { "clear" }}"
  bench.time(name, timing.inputs([frame]), bytes => {
    now += 1
    monitor.observe(bytes, now)
    monitor.verdict(now)
  })
}

fn main() {
  shapes = sizes.map(((sectors, beams_each)) => {
    frames = List.filled_by(4, seed => frame_of(sectors, beams_each, seed))
    ("{sectors} x {beams_each} beams", timing.inputs_with_size(frames, "B", frame => frame.size))
  })

  report = timing.run((edit bench) => {
    for (name, frames) in shapes { bench.time(name, frames, frame => scanframe.decode(frame)) }
    for (sectors, beams_each) in sizes {
      for is_blind in [false, true] { time_monitor(edit bench, sectors, beams_each, is_blind) }
    }
  })

  Console.print(report.text())
}
