// Turns a scanner's frames, and the times that they came, into a verdict of stop, slow or go.

import ./calls { Calls, call_of, has_right_reason }
import ./easing { Easing, next_pace }
import ./setup { Refusal, Setup, check, is_fault, is_valid }
import ./verdict { Pace, Verdict, stricter }

must not panic

// Times are in milliseconds, by the controller's own clock, which must never stick, wrap or be set
// back. `earlier` leaves out the frames at the latest time, since a repeat can still change what
// they call for.
pub type Monitor { pub readonly setup: Setup, latest: Latest?, earlier: Easing }
  claim is_valid(@setup) and @earlier.count == @setup.count
  claim if @latest is none { @earlier.pace is :stop and @earlier.cautious_calls.size == 0 }

  // A margin can only make a call stricter. The verdict eases no further than the latest cautious
  // call, so this is why it's never looser than the latest call.
  claim if @latest is some(latest) { latest.calls.call().allows(latest.calls.cautious_call) }

// All that's kept of the frames at the latest time, so their buffers can be reused.
type Latest { time: Int, calls: Calls }

// Returns a monitor that has had no frame yet, or fails with the setup's first fault.
pub fn Monitor.new(take setup: Setup) -> Monitor fails Refusal {
  claim succeeds == is_valid(setup)
  claim if fails refusal { is_fault(refusal, setup) }
  claim if succeeds { result.setup == setup and result.latest_time() is none }

  check(setup)
  Monitor { setup, latest: none, earlier: Easing.new(setup.count) }
}

// Gives the monitor a frame's bytes, whatever they are, and the time that it arrived, however long
// it has waited since. A frame that's timed the same as the one before is a repeat. Frames in a row
// that share a time count as one, which has the strictest of their calls.
pub fn Monitor.observe(edit self, frame: [u8], time: Int) {
  spec before = old self
  spec previous = before.latest_time()
  spec starts_afresh = previous is not some(then) or time > then + before.setup.timeout
  spec is_repeat = previous == time
  spec is_in_order = previous is not some(then) or time >= then
  spec call = if is_in_order { call_of(before.setup, frame, 0) } else { Pace.stop }
  spec cautious_call = if is_in_order {
    call_of(before.setup, frame, before.setup.margin)
  } else {
    Pace.stop
  }

  claim @setup == before.setup and @latest_time() == time

  // A repeat joins the frames at its time. Any other frame follows those since the last late gap.
  claim if is_repeat {
    @earlier_pace() == before.earlier_pace()
      and @earlier_cautious_calls() == before.earlier_cautious_calls()
  } else if starts_afresh {
    @earlier_pace() is :stop and @earlier_cautious_calls().size == 0
  } else {
    @earlier_pace() == before.pace() and @earlier_cautious_calls() == before.all_cautious_calls()
  }

  claim if is_repeat {
    @latest_cautious_call() == stricter(before.latest_cautious_call(), cautious_call)
  } else {
    @latest_cautious_call() == cautious_call
  }

  // The call is that of the first of the strictest frames, with the first reason that applies.
  claim if is_repeat and call.allows(before.latest_call()) {
    @latest_call_with_reason() == before.latest_call_with_reason()
  } else if not is_in_order {
    @latest_call_with_reason() == :stop(:clock)
  } else {
    @latest_call() == call and has_right_reason(@latest_call_with_reason(), @setup, frame)
  }

  claim never allocates
  claim never frees
  claim never panics
  claim terminates

  frame_calls = if @latest is some(latest) and time < latest.time {
    calls.both_stop(:clock)
  } else {
    calls.of_frame(@setup, frame)
  }

  if edit @latest is some(latest) and latest.time == time {
    latest.calls.join(frame_calls)
    return
  }

  // No repeat can join the frames before this one now, so their calls are final.
  if @is_late(time) {
    @earlier = Easing.new(@setup.count)
  } else if @latest is some(latest) {
    @earlier.record(latest.calls)
  }

  @latest = Latest { time, calls: frame_calls }
}

// Returns the verdict at this time. Ask on every cycle, since a frame can go stale between two.
pub fn Monitor.verdict(self, now: Int) -> Verdict {
  claim match @latest_time() {
    none => result == :stop(:no_frame_yet)
    some(time) if now > time + @setup.timeout => result == :stop(:late)
    some(time) if now < time => result == :stop(:clock)
    some(_) if @pace() == @latest_call() => result == @latest_call_with_reason()
    some(_) => result.pace() == @pace()
      and @latest_call().allows(@pace())
      and result is :stop(:holding) | :slow(:holding)
  }

  claim never allocates
  claim never frees
  claim never panics
  claim terminates

  latest = @latest else return :stop(:no_frame_yet)
  if @is_late(now) { return :stop(:late) }
  if now < latest.time { return :stop(:clock) }

  // A repeat may still tighten the latest calls, so they're only recorded in a throwaway copy. The
  // next question starts from `earlier` again, which is how a repeat can take back an easing.
  var provisional = @earlier
  provisional.record(latest.calls)
  if latest.calls.call() == provisional.pace { return latest.calls.call_with_reason }

  // The pace is never looser than the latest call, so here it's stricter.
  if provisional.pace is :slow { :slow(:holding) } else { :stop(:holding) }
}

// Two Ints can be too far apart for their difference to fit in one.
fn Monitor.is_late(self, time: Int) -> Bool {
  @latest is some(latest) and i128(time) - i128(latest.time) > @setup.timeout
}

// The monitor as claims see it. The "latest" ones cover the frames at the latest time, as one.
pub spec fn Monitor.latest_time(self) -> Int? { @latest?.time }
pub spec fn Monitor.latest_call(self) -> Pace { @latest_call_with_reason().pace() }
pub spec fn Monitor.latest_cautious_call(self) -> Pace { @latest?.calls.cautious_call else :stop }

pub spec fn Monitor.latest_call_with_reason(self) -> Verdict {
  @latest?.calls.call_with_reason else :stop(:no_frame_yet)
}

// The "earlier" ones cover the times before that, since the monitor last started afresh. They're
// the pace that those times left, and a cautious call for each of them.
pub spec fn Monitor.earlier_pace(self) -> Pace { @earlier.pace }
pub spec fn Monitor.earlier_cautious_calls(self) -> [Pace] { @earlier.cautious_calls }

// These two cover the earlier times and the latest. The pace is that of the verdict while the
// latest frames are fresh.
pub spec fn Monitor.pace(self) -> Pace {
  next_pace(@earlier_pace(), @latest_call(), @all_cautious_calls(), @setup.count)
}

pub spec fn Monitor.all_cautious_calls(self) -> [Pace] {
  if @latest is none { [] } else { @earlier_cautious_calls() + [@latest_cautious_call()] }
}
