// Turns a scanner's frames, and the times that they came, into a verdict of stop, slow or go.

import ./calls
import ./easing { Easing }
import ./setup { Refusal, Setup, check, is_fault, is_valid }
import ./verdict { Verdict }

must not panic

// Times are in milliseconds, by the controller's own clock.
pub type Monitor { pub readonly setup: Setup, latest: Latest?, easing: Easing }
  claim is_valid(@setup)

// All that's kept of the latest frame, so its buffer can be reused.
type Latest { time: Int, call: Verdict }

// Returns a monitor that has had no frame yet, or fails with the setup's first fault.
pub fn Monitor.new(take setup: Setup) -> Monitor fails Refusal {
  claim succeeds == is_valid(setup)
  claim if fails refusal { is_fault(refusal, setup) }

  check(setup)
  Monitor { setup, latest: none, easing: Easing.new() }
}

// Gives the monitor a frame's bytes, whatever they are, and the time that it came.
pub fn Monitor.observe(edit self, frame: [u8], time: Int) {
  if @is_late(time) { @easing = Easing.new() }

  made = if @latest is some(before) and time <= before.time {
    calls.both_stop(:clock)
  } else {
    calls.of_frame(@setup, frame)
  }

  @easing.record(made.plain.pace(), made.cautious, @setup.count)
  @latest = Latest { time, call: made.plain }
}

// Returns the verdict at this time. Ask on every cycle, since a frame can go stale between two.
pub fn Monitor.verdict(self, now: Int) -> Verdict {
  latest = @latest else return :stop(:no_frame_yet)
  if @is_late(now) { return :stop(:late) }
  if now < latest.time { return :stop(:clock) }
  if latest.call.pace() == @easing.pace { return latest.call }

  // The pace is never looser than the latest call, so here it's stricter.
  if @easing.pace is :slow { :slow(:holding) } else { :stop(:holding) }
}

// Two Ints can be too far apart for their difference to fit in one.
fn Monitor.is_late(self, time: Int) -> Bool {
  @latest is some(latest) and i128(time) - i128(latest.time) > @setup.timeout
}
