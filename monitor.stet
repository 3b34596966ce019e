// Turns a scanner's frames, and the times that they came, into a verdict of stop, slow or go.

import ./calls { Calls, call_of, has_right_reason }
import ./easing { Easing, next_pace }
import ./setup { Refusal, Setup, check, is_fault, is_valid }
import ./verdict { Pace, Verdict, stricter }

must not panic

// Times are in milliseconds, by the controller's own clock, which must never stick, wrap or be set
// back. `earlier` leaves out the frames at the latest time, since a repeat can still change what
// they call for.
pub type Monitor { pub readonly setup: Setup, latest: Latest?, earlier: Easing }
  claim is_valid(@setup) and @earlier.count == @setup.count
  claim if @latest is none { @earlier.pace is :stop and @earlier.cautious_calls.size == 0 }
  claim if @latest is some(latest) { latest.calls.plain.pace().allows(latest.calls.cautious) }

// All that's kept of the frames at the latest time, so their buffers can be reused.
type Latest { time: Int, calls: Calls }

// Returns a monitor that has had no frame yet, or fails with the setup's first fault.
pub fn Monitor.new(take setup: Setup) -> Monitor fails Refusal {
  claim succeeds == is_valid(setup)
  claim if fails refusal { is_fault(refusal, setup) }
  claim if succeeds { result.setup == setup and result.latest_time() is none }

  check(setup)
  Monitor { setup, latest: none, earlier: Easing.new(setup.count) }
}

// Gives the monitor a frame's bytes, whatever they are, and the time that it arrived, however long
// it has waited since. A frame that's timed the same as the one before is a repeat. Frames in a row
// that share a time count as one, which has the strictest of their calls.
pub fn Monitor.observe(edit self, frame: [u8], time: Int) {
  spec before = old self
  spec previous = before.latest_time()
  spec is_new = previous is not some(then) or time > then + before.setup.timeout
  spec is_repeat = previous == time
  spec is_in_order = previous is not some(then) or time >= then
  spec call = if is_in_order { call_of(before.setup, frame, 0) } else { Pace.stop }
  spec cautious = if is_in_order {
    call_of(before.setup, frame, before.setup.margin)
  } else {
    Pace.stop
  }

  claim @setup == before.setup and @latest_time() == time

  // A repeat joins the frames at its time. Any other frame follows those since the last late gap.
  claim if is_repeat {
    @earlier_pace() == before.earlier_pace() and @earlier_calls() == before.earlier_calls()
  } else if is_new {
    @earlier_pace() is :stop and @earlier_calls().size == 0
  } else {
    @earlier_pace() == before.pace() and @earlier_calls() == before.cautious_calls()
  }

  claim @cautious() == if is_repeat { stricter(before.cautious(), cautious) } else { cautious }

  // The call is that of the first of the strictest frames, with the first reason that applies.
  claim if is_repeat and call.allows(before.call().pace()) {
    @call() == before.call()
  } else if not is_in_order {
    @call() == :stop(:clock)
  } else {
    @call().pace() == call and has_right_reason(@call(), @setup, frame)
  }

  claim never allocates
  claim never frees
  claim never panics
  claim terminates

  made = if @latest is some(latest) and time < latest.time {
    calls.both_stop(:clock)
  } else {
    calls.of_frame(@setup, frame)
  }

  if edit @latest is some(latest) and latest.time == time {
    latest.calls.join(made)
    return
  }

  if @is_late(time) {
    @earlier = Easing.new(@setup.count)
  } else if @latest is some(latest) {
    @earlier.record(latest.calls.plain.pace(), latest.calls.cautious)
  }

  @latest = Latest { time, calls: made }
}

// Returns the verdict at this time. Ask on every cycle, since a frame can go stale between two.
pub fn Monitor.verdict(self, now: Int) -> Verdict {
  claim match @latest_time() {
    none => result == :stop(:no_frame_yet)
    some(time) if now > time + @setup.timeout => result == :stop(:late)
    some(time) if now < time => result == :stop(:clock)
    some(_) if @pace() == @call().pace() => result == @call()
    some(_) => result.pace() == @pace()
      and @call().pace().allows(@pace())
      and result is :stop(:holding) | :slow(:holding)
  }

  claim never allocates
  claim never frees
  claim never panics
  claim terminates

  latest = @latest else return :stop(:no_frame_yet)
  if @is_late(now) { return :stop(:late) }
  if now < latest.time { return :stop(:clock) }

  var easing = @earlier
  easing.record(latest.calls.plain.pace(), latest.calls.cautious)
  if latest.calls.plain.pace() == easing.pace { return latest.calls.plain }

  // The pace is never looser than the latest call, so here it's stricter.
  if easing.pace is :slow { :slow(:holding) } else { :stop(:holding) }
}

// Two Ints can be too far apart for their difference to fit in one.
fn Monitor.is_late(self, time: Int) -> Bool {
  @latest is some(latest) and i128(time) - i128(latest.time) > @setup.timeout
}

// The monitor as claims see it. These are the latest time, and the two calls of its frames.
pub spec fn Monitor.latest_time(self) -> Int? { @latest?.time }
pub spec fn Monitor.call(self) -> Verdict { @latest?.calls.plain else :stop(:no_frame_yet) }
pub spec fn Monitor.cautious(self) -> Pace { @latest?.calls.cautious else :stop }

// The pace before those frames, and each earlier time's cautious call since the monitor was new.
pub spec fn Monitor.earlier_pace(self) -> Pace { @earlier.pace }
pub spec fn Monitor.earlier_calls(self) -> [Pace] { @earlier.cautious_calls }

// The same two, with the latest frames. The pace is that of the verdict while they're fresh.
pub spec fn Monitor.pace(self) -> Pace {
  next_pace(@earlier_pace(), @call().pace(), @cautious_calls(), @setup.count)
}

pub spec fn Monitor.cautious_calls(self) -> [Pace] {
  if @latest is none { [] } else { @earlier_calls() + [@cautious()] }
}
