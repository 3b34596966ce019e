// A robot drives toward a wall, and asks a monitor on each cycle whether to stop, slow or go.

import half { F16 }
import scanframe { Monitor, Setup, Verdict }

const cycle_ms = 40

// How long each of the demo's frames waits in the queue before a cycle finds it.
const wait_ms = 10

const setup = Setup {
  ends: [2, 4, 6],
  stop_limits: [500, 500, 500],
  slow_limits: [1500, 1500, 1500],
  margin: 100,
  count: 2,
  timeout: 100,
}

// A frame that's waiting in the queue, and the time that it arrived.
data Arrival { frame: List<u8>, time: Int }

// One cycle of the control loop. It asks even if no frame came, or it would never notice that the
// scanner had gone quiet. `now` has to be read after the frames are taken from the queue.
fn cycle(edit monitor: Monitor, waiting: [Arrival], now: Int) -> Verdict {
  // However long a frame waited, its age runs from when it arrived to the present.
  claim if waiting.last() is some(newest) { monitor.latest_time() == newest.time }
  claim result == monitor.verdict(now)
  claim never allocates
  claim never frees

  for arrival in waiting { monitor.observe(arrival.frame, arrival.time) }
  monitor.verdict(now)
}

// Stands in for the scanner. It sends six beams, in meters, as three sectors of two: left, ahead
// and right.
fn scan(ranges: [F32; 6]) -> List<u8> {
  var frame = List<u8>()
  frame.put_le16(6)
  frame.push(3)
  for end in [u16(2), 4, 6] { frame.put_le16(end) }
  for range in ranges { frame.put_le16(toward_closer(range).bits()) }
  frame
}

// The decoder takes each range as exact, so the scanner mustn't round one up, as `from_f32` may.
fn toward_closer(range: F32) -> F16 {
  nearest = F16.from_f32(range)

  // Positive floats are in the same order as their bits.
  if 0.0 < range < nearest.to_f32() { F16.from_bits(nearest.bits() - 1) } else { nearest }
}

fn wall_at(meters: F32) -> List<u8> { scan([4.0, 3.5, meters, 6.25, 2.0, 2.5]) }

// What's waiting on each cycle.
fn drive() -> List<List<Arrival>> {
  dropped: F32 = -1.0
  open_floor = wall_at(6.0)
  var received = List<List<u8>?>()

  // The wall comes closer, wavers around the stop limit, and then moves away.
  for meters in [F32(6.0), 3.0, 1.2, 0.4999, 0.55, 0.55, 1.0, 2.0, 6.0] {
    received.push(wall_at(meters))
  }

  // The scanner goes quiet, and comes back with a dropped beam and a short frame.
  received.grow_by(3, none)
  received.push(scan([4.0, dropped, 6.0, 6.25, F32.nan(), 2.5]))
  received.push(copy open_floor[..open_floor.size - 1])
  received.grow_by(2, open_floor)

  List.filled_by(received.size, tick => {
    frame = received[tick] else return []
    [Arrival { frame, time: tick * cycle_ms - wait_ms }]
  })
}

fn main() {
  var monitor = Monitor.new(setup)
  for tick, waiting in drive() {
    now = tick * cycle_ms
    verdict = cycle(edit monitor, waiting, now)

    // A real robot would set its motors here. Printing allocates, so it's kept out of `cycle`.
    Console.print("{now} ms: {verdict}")
  }
}
