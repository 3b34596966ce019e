// Scaffolding for the monitor's promises, which lets them treat frames that share a time as one.

import ../calls { call_of }
import ../scanframe { Monitor, Pace, Setup }
import ../verdict { stricter }

// Frames in a row that share a time.
pub data Batch { frames: List<List<u8>>, time: Int }

// Frames that share a time leave a monitor as one frame would, that had their strictest calls.
pub fn give_all(edit monitor: Monitor, batch: Batch) {
  claim if batch.frames.size == 0 {
    identical(monitor, old monitor)
  } else {
    is_after(monitor, old monitor, batch)
  }

  for at, frame in batch.frames {
    invariant if at == 0 {
      identical(monitor, old monitor)
    } else {
      is_after(monitor, old monitor, Batch { ..batch, frames: batch.frames[..at] })
    }

    monitor.observe(frame, batch.time)
  }
}

// Whether `monitor` is what `before` becomes, once it's given a batch that has at least one frame.
// This is what `observe` claims for one frame, with the batch's strictest calls for that frame's,
// and without the reason.
spec fn is_after(monitor: Monitor, before: Monitor, batch: Batch) -> Bool {
  (setup, time) = (before.setup, batch.time)
  (call, cautious_call) = (strictest(setup, batch, 0), strictest(setup, batch, setup.margin))
  calls = (monitor.latest_call(), monitor.latest_cautious_call())
  monitor.setup == setup and monitor.latest_time() == time and match before.latest_time() {
    // They're all repeats, which can only tighten the latest calls.
    some(then) if time == then => monitor.earlier_pace() == before.earlier_pace()
      and monitor.earlier_cautious_calls() == before.earlier_cautious_calls()
      and monitor.latest_call() == stricter(before.latest_call(), call)
      and monitor.latest_cautious_call() == stricter(before.latest_cautious_call(), cautious_call)
    // The latest time becomes an earlier one. If the batch is timed before it, both calls are stop.
    some(then) if time <= then + setup.timeout => monitor.earlier_pace() == before.pace()
      and monitor.earlier_cautious_calls() == before.all_cautious_calls()
      and calls == if time < then { (Pace.stop, Pace.stop) } else { (call, cautious_call) }
    // The monitor starts afresh, since this is its first batch or it comes after a late gap.
    else => monitor.earlier_pace() is :stop
      and monitor.earlier_cautious_calls().size == 0
      and calls == (call, cautious_call)
  }
}

// The strictest call of a batch's frames, with this margin added to every limit.
spec fn strictest(setup: Setup, batch: Batch, margin: Int) -> Pace {
  if all_allow(setup, batch, margin, :go) { return :go }
  if all_allow(setup, batch, margin, :slow) { :slow } else { :stop }
}

// Whether every frame of a batch allows a pace, with this margin added to every limit.
pub spec fn all_allow(setup: Setup, batch: Batch, margin: Int, pace: Pace) -> Bool {
  every frame in batch.frames { call_of(setup, frame, margin).allows(pace) }
}
