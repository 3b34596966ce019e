// Turns a scanner's frames, and the times that they came, into a verdict of stop, slow or go.

import ./calls { call_of, has_right_reason }
import ./easing { Easing, next_pace }
import ./setup { Refusal, Setup, check, is_fault, is_valid }
import ./verdict { Pace, Verdict }

must not panic

// Times are in milliseconds, by the controller's own clock.
pub type Monitor { pub readonly setup: Setup, latest: Latest?, easing: Easing }
  claim is_valid(@setup) and @easing.count == @setup.count
  claim if @latest is none { @easing.pace is :stop and @easing.cautious_calls.size == 0 }
  claim if @latest is some(latest) { latest.call.pace().allows(@easing.pace) }

// All that's kept of the frames at the latest time, so their buffers can be reused. The call is the
// first of their strictest.
type Latest { time: Int, call: Verdict }

// Returns a monitor that has had no frame yet, or fails with the setup's first fault.
pub fn Monitor.new(take setup: Setup) -> Monitor fails Refusal {
  claim succeeds == is_valid(setup)
  claim if fails refusal { is_fault(refusal, setup) }
  claim if succeeds { result.setup == setup and result.latest_time() is none }

  check(setup)
  Monitor { setup, latest: none, easing: Easing.new(setup.count) }
}

// Gives the monitor a frame's bytes, whatever they are, and the time that it came. A frame that's
// timed the same as the one before is a repeat, which is passed over unless it calls for something
// stricter than the others at that time.
pub fn Monitor.observe(edit self, frame: [u8], time: Int) {
  spec previous = (old self).latest_time()
  spec is_new = previous is not some(then) or time > then + old @setup.timeout
  spec is_repeat = previous == time
  spec is_in_order = previous is not some(then) or time >= then
  spec call = if is_in_order { call_of(old @setup, frame, 0) } else { Pace.stop }
  spec cautious = if is_in_order {
    call_of(old @setup, frame, old @setup.margin)
  } else {
    Pace.stop
  }

  spec pace_before = if is_new { Pace.stop } else { (old self).pace() }
  spec is_passed_over = is_repeat and call.allows((old self).call().pace())

  claim @setup == old @setup and @latest_time() == time

  // A repeat isn't counted, and can only tighten the pace. After any other frame, the pace follows
  // from its calls, and from those since the last late gap.
  claim if is_repeat {
    @cautious_calls() == (old self).cautious_calls()
      and @pace() == if call.allows(pace_before) { pace_before } else { call }
  } else {
    @cautious_calls() == (if is_new { [] } else { (old self).cautious_calls() }) + [cautious]
      and @pace() == next_pace(pace_before, call, @cautious_calls(), @setup.count)
  }

  // The verdict stays the same while the frame is fresh, and has the first reason that applies.
  claim every now: Int {
    if time <= now <= time + @setup.timeout { @verdict(now) == @verdict(time) }
  }

  claim if is_passed_over {
    identical(self, old self)
  } else if not is_in_order {
    @call() == :stop(:clock)
  } else {
    @call().pace() == call and has_right_reason(@call(), @setup, frame)
  }

  claim if @pace() == @call().pace() {
    @verdict(time) == @call()
  } else {
    @call().pace().allows(@pace()) and @verdict(time) is :stop(:holding) | :slow(:holding)
  }

  claim never allocates
  claim never frees
  claim never panics
  claim terminates

  if @is_late(time) { @easing = Easing.new(@setup.count) }

  made = if @latest is some(before) and time < before.time {
    calls.both_stop(:clock)
  } else {
    calls.of_frame(@setup, frame)
  }

  if @latest is some(latest) and latest.time == time {
    // Two different frames can be given the same time, and the second may show an obstacle.
    if made.plain.pace().allows(latest.call.pace()) { return }
    if not made.plain.pace().allows(@easing.pace) { @easing.tighten(made.plain.pace()) }
  } else {
    @easing.record(made.plain.pace(), made.cautious)
  }

  @latest = Latest { time, call: made.plain }
}

// Returns the verdict at this time. Ask on every cycle, since a frame can go stale between two.
pub fn Monitor.verdict(self, now: Int) -> Verdict {
  claim match @latest_time() {
    none => result == :stop(:no_frame_yet)
    some(time) if now > time + @setup.timeout => result == :stop(:late)
    some(time) if now < time => result == :stop(:clock)
    some(_) => result.pace() == @pace()
  }

  claim never allocates
  claim never frees
  claim never panics
  claim terminates

  latest = @latest else return :stop(:no_frame_yet)
  if @is_late(now) { return :stop(:late) }
  if now < latest.time { return :stop(:clock) }
  if latest.call.pace() == @easing.pace { return latest.call }

  // The pace is never looser than the latest call, so here it's stricter.
  if @easing.pace is :slow { :slow(:holding) } else { :stop(:holding) }
}

// Two Ints can be too far apart for their difference to fit in one.
fn Monitor.is_late(self, time: Int) -> Bool {
  @latest is some(latest) and i128(time) - i128(latest.time) > @setup.timeout
}

// The monitor as claims see it. The pace is that of the verdict while the latest frame is fresh,
// and the calls go back to when the monitor was last new.
pub spec fn Monitor.latest_time(self) -> Int? { @latest?.time }
pub spec fn Monitor.call(self) -> Verdict { @latest?.call else :stop(:no_frame_yet) }
pub spec fn Monitor.pace(self) -> Pace { @easing.pace }
pub spec fn Monitor.cautious_calls(self) -> [Pace] { @easing.cautious_calls }
