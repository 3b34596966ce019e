// Times decode on frames of several shapes, up to the largest that the format allows.

import scanframe
import extra/timing

fn frame_of(sectors: Size, beams_each: Size, seed: Int) -> List<u8> {
  var frame = List<u8>()
  frame.put_le16(u16(sectors * beams_each))
  frame.push(u8(sectors))
  for sector in 1..=sectors { frame.put_le16(u16(sector * beams_each)) }
  for beam in 0..sectors * beams_each { frame.put_le16(u16(0x3000 + (seed + beam * 7919) % 9001)) }
  frame
}

fn main() {
  shapes = [(12, 90), (72, 15), (200, 7), (255, 257), (1, 65_535)].map(((sectors, beams_each)) => {
    frames = List.filled_by(4, seed => frame_of(sectors, beams_each, seed))
    ("{sectors} x {beams_each} beams", timing.inputs_with_size(frames, "B", frame => frame.size))
  })

  report = timing.run((edit bench) => {
    for (name, frames) in shapes { bench.time(name, frames, frame => scanframe.decode(frame)) }
  })

  Console.print(report.text())
}
