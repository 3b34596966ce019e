// What frames that share a time can and can't do to the verdict.

import ../calls { call_of, has_right_reason }
import ../scanframe { Monitor, Verdict }
import ./batch { Batch, give_all }

pub data Arrival { frame: List<u8>, time: Int }

// Gives a monitor frames that share a time. The first that calls for the verdict gives the reason,
// so "holding" never hides what keeps the robot back.
pub fn holding_hides_nothing(take monitor: Monitor, batch: Batch) -> Verdict {
  proved require batch.frames.size > 0
  proved require monitor.latest_time() is not some(then) or then < batch.time

  spec setup = (old monitor).setup
  spec frames = batch.frames
  claim match frames.find_where(frame => call_of(setup, frame, 0) == result.pace()) {
    some(first) => has_right_reason(result, setup, frames[first])
    none => result is :stop(:holding) | :slow(:holding)
  }

  // The monitor keeps the call of the first of the strictest frames so far.
  spec var kept = 0
  for at, frame in batch.frames {
    spec latest_call = monitor.latest_call()

    invariant if at == 0 {
      kept == 0 and (monitor.latest_time() is not some(then) or then < batch.time)
    } else {
      monitor.latest_time() == batch.time
        and 0 <= kept < at
        and latest_call == call_of(setup, frames[kept], 0)
        and has_right_reason(monitor.latest_call_with_reason(), setup, frames[kept])
    }

    invariant every done in 0..at { call_of(setup, frames[done], 0).allows(latest_call) }
    invariant every done in 0..kept { call_of(setup, frames[done], 0) != latest_call }

    spec kept = if at > 0 and call_of(setup, frame, 0).allows(latest_call) { kept } else { at }
    monitor.observe(frame, batch.time)
  }

  monitor.verdict(batch.time)
}

// Gives two equal monitors the same frames at one time, in any two orders, and then any run of
// frames. Whenever they're asked, they agree on stop, slow or go.
pub fn order_makes_no_difference(
  take one: Monitor,
  batch: Batch,
  reordered: Batch,
  later: [Arrival],
  now: Int,
) -> Bool {
  proved require batch.time == reordered.time, is_permutation(batch.frames, reordered.frames)

  claim result

  var other = copy one
  give_all(edit one, batch)
  give_all(edit other, reordered)
  for arrival in later {
    invariant is_no_looser(one, other) and is_no_looser(other, one)

    one.observe(arrival.frame, arrival.time)
    other.observe(arrival.frame, arrival.time)
  }

  one.verdict(now).pace() == other.verdict(now).pace()
}

// Giving a frame again at the same time leaves the monitor exactly as it was, so no verdict or
// reason changes, then or later. That holds even if other frames were given that time in between.
pub fn a_copy_changes_nothing(
  take monitor: Monitor,
  frame: [u8],
  between: Batch,
) -> ProofOnly<Bool> {
  claim result

  monitor.observe(frame, between.time)
  give_all(edit monitor, between)

  // Repeats only tighten the calls, so the copy can't call for anything stricter.
  spec before = monitor
  monitor.observe(frame, between.time)
  proof_only(identical(monitor, before))
}

// Gives two equal monitors any run of frames, after one has had a repeat with any bytes. That one's
// verdict is never the looser, whenever they're asked.
pub fn a_repeat_never_eases_it_sooner(
  take without: Monitor,
  repeat: Arrival,
  later: [Arrival],
  now: Int,
) -> Bool {
  proved require without.latest_time() == repeat.time

  claim result

  var repeated = copy without
  repeated.observe(repeat.frame, repeat.time)
  for arrival in later {
    invariant is_no_looser(repeated, without)

    without.observe(arrival.frame, arrival.time)
    repeated.observe(arrival.frame, arrival.time)
  }

  without.verdict(now).pace().allows(repeated.verdict(now).pace())
}

// Whether two monitors have counted the same times, and the first is no looser at any of them. That
// stays so when both are given the same frame.
spec fn is_no_looser(one: Monitor, other: Monitor) -> Bool {
  one.setup == other.setup
    and one.latest_time() == other.latest_time()
    and other.latest_call().allows(one.latest_call())
    and other.latest_cautious_call().allows(one.latest_cautious_call())
    and other.earlier_pace().allows(one.earlier_pace())
    and one.earlier_cautious_calls().size == other.earlier_cautious_calls().size
    and every at, cautious_call in one.earlier_cautious_calls() {
      other.earlier_cautious_calls()[at].allows(cautious_call)
    }
}
