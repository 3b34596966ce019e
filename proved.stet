// The harms that decoding and the monitor must never do, from the robot's side. The first two say
// nothing of which sector a beam is in, so they'd catch a beam that fell between two.

import ./calls { call_of, has_right_reason }
import ./layout {
  beam_count, ends_at, is_well_formed, range_of, sector_count, sector_end, sector_start,
}
import ./range { is_no_farther, is_unusable }
import ./scanframe { Monitor, Pace, Refusal, Setup, Verdict, decode }
import ./setup { is_valid }
import ./verdict { stricter }

// Whatever any beam sees, some sector reports something at least as close.
pub proof fn no_obstacle_is_missed(frame: [u8], beam: Int) {
  require is_well_formed(frame), 0 <= beam < beam_count(frame)

  claim any distance in decode(frame).millimeters() {
    is_no_farther(distance, range_of(frame, beam))
  }

  is_in_a_sector(frame, beam, sector_count(frame))
}

// If the scanner is blind in any beam, some sector reports no room at all.
pub proof fn a_blind_beam_is_never_clear(frame: [u8], beam: Int) {
  require is_well_formed(frame), 0 <= beam < beam_count(frame), is_unusable(range_of(frame, beam))

  claim decode(frame).millimeters().has(0)

  no_obstacle_is_missed(frame, beam)
}

// The zero is in the blind beam's own direction.
pub proof fn a_blind_beam_zeroes_its_sector(frame: [u8], sector: Int, beam: Int) {
  require is_well_formed(frame), 0 <= sector < sector_count(frame)
  require sector_start(frame, sector) <= beam < sector_end(frame, sector)
  require is_unusable(range_of(frame, beam))

  claim decode(frame).millimeters()[sector] == 0
}

// A sector reports the room that a controller asks for exactly when all its beams see that much. So
// neither rounding nor a beam in another sector ever changes whether the robot may go that way.
pub proof fn a_sector_is_clear_when_its_beams_are(frame: [u8], sector: Int, room: Int) {
  require is_well_formed(frame), 0 <= sector < sector_count(frame)

  spec beams_are_clear = every beam in sector_start(frame, sector)..sector_end(frame, sector) {
    is_no_farther(room, range_of(frame, beam))
  }

  claim (decode(frame).millimeters()[sector] >= room) == beams_are_clear
}

proof fn is_in_a_sector(frame: [u8], beam: Int, sectors: Int) {
  require sectors >= 0, 0 <= beam < sector_start(frame, sectors)

  claim any sector in 0..sectors {
    sector_start(frame, sector) <= beam < sector_end(frame, sector)
  }

  if beam < sector_start(frame, sectors - 1) { is_in_a_sector(frame, beam, sectors - 1) }
}

// Whatever a monitor has seen before, the robot only moves on a fresh, well-formed frame of the
// expected layout, in which no beam is blind or closer than the limit for that speed.
pub proof fn it_only_moves_with_room(monitor: Monitor, frame: [u8], time: Int, now: Int) {
  spec setup = monitor.setup
  spec verdict = verdict_after(monitor, frame, time, now)
  spec limits = if verdict is :go { setup.slow_limits } else { setup.stop_limits }

  claim if verdict is not :stop(_) {
    0 <= now - time <= setup.timeout
      and is_well_formed(frame)
      and ends_at(frame, setup.ends)
      and every sector, limit in limits {
        every beam in sector_start(frame, sector)..sector_end(frame, sector) {
          not is_unusable(range_of(frame, beam)) and is_no_farther(limit, range_of(frame, beam))
        }
      }
  }
}

fn verdict_after(take monitor: Monitor, frame: [u8], time: Int, now: Int) -> Verdict {
  monitor.observe(frame, time)
  monitor.verdict(now)
}

// Frames in a row that share a time.
pub data Batch { frames: List<List<u8>>, time: Int }

// Gives a new monitor any run of batches, and returns whether the verdict after each allowed this
// pace. The robot is never kept waiting once every frame at enough times is clear, and never speeds
// up before then. A run can end partway through a time's frames, so this covers those verdicts too.
pub fn it_eases_on_time(setup: Setup, batches: [Batch], pace: Pace) -> List<Bool> fails Refusal {
  proved require is_valid(setup), pace is not :stop
  proved require every batch in batches { batch.frames.size > 0 }
  proved require every at in 1..batches.size { batches[at - 1].time < batches[at].time }

  claim succeeds and result.size == batches.size
  claim succeeds and every at in 0..batches.size { is_on_time(setup, batches, pace, result, at) }

  var monitor = Monitor.new(setup), allowed = List<Bool>()
  for at, batch in batches {
    spec cautious_calls = monitor.all_cautious_calls()
    spec first = at - cautious_calls.size

    invariant monitor.setup == setup and allowed.size == at and first >= 0
    invariant every done in 0..at { is_on_time(setup, batches, pace, allowed, done) }
    invariant if at == 0 {
      monitor.latest_time() is none
    } else {
      monitor.latest_time() == batches[at - 1].time
        and allowed[at - 1] == monitor.pace().allows(pace)
    }

    // The monitor's cautious calls are those of the batches since the last late gap.
    invariant at == 0 or first < at and not follows_in_time(setup, batches, first)
    invariant every done in first + 1..at { follows_in_time(setup, batches, done) }
    invariant every done in first..at {
      cautious_calls[done - first].allows(pace)
        == all_allow(setup, batches[done], setup.margin, pace)
    }

    give_all(edit monitor, batch)
    allowed.push(monitor.verdict(batch.time).pace().allows(pace))
  }

  allowed
}

spec fn is_on_time(setup: Setup, batches: [Batch], pace: Pace, allowed: [Bool], at: Int) -> Bool {
  require 0 <= at < allowed.size, at < batches.size

  if are_clear(setup, batches, pace, at + 1 - setup.count, at) { return allowed[at] }
  not allowed[at] or follows_in_time(setup, batches, at) and allowed[at - 1]
}

// Whether all the frames of these batches allow a pace by the margin, with no late gap.
spec fn are_clear(setup: Setup, batches: [Batch], pace: Pace, first: Int, last: Int) -> Bool {
  require last < batches.size

  first >= 0
    and (every at in first..=last { all_allow(setup, batches[at], setup.margin, pace) })
    and every at in first + 1..=last { follows_in_time(setup, batches, at) }
}

spec fn all_allow(setup: Setup, batch: Batch, margin: Int, pace: Pace) -> Bool {
  every frame in batch.frames { call_of(setup, frame, margin).allows(pace) }
}

spec fn follows_in_time(setup: Setup, batches: [Batch], at: Int) -> Bool {
  0 < at < batches.size and batches[at].time - batches[at - 1].time <= setup.timeout
}

// Frames that share a time leave a monitor as one frame would, that had their strictest calls.
fn give_all(edit monitor: Monitor, batch: Batch) {
  claim if batch.frames.size == 0 {
    identical(monitor, old monitor)
  } else {
    is_after(monitor, old monitor, batch)
  }

  for at, frame in batch.frames {
    invariant if at == 0 {
      identical(monitor, old monitor)
    } else {
      is_after(monitor, old monitor, Batch { ..batch, frames: batch.frames[..at] })
    }

    monitor.observe(frame, batch.time)
  }
}

spec fn is_after(monitor: Monitor, before: Monitor, batch: Batch) -> Bool {
  (setup, time) = (before.setup, batch.time)
  (call, cautious_call) = (strictest(setup, batch, 0), strictest(setup, batch, setup.margin))
  calls = (monitor.latest_call(), monitor.latest_cautious_call())
  monitor.setup == setup and monitor.latest_time() == time and match before.latest_time() {
    some(then) if time == then => monitor.earlier_pace() == before.earlier_pace()
      and monitor.earlier_cautious_calls() == before.earlier_cautious_calls()
      and monitor.latest_call() == stricter(before.latest_call(), call)
      and monitor.latest_cautious_call() == stricter(before.latest_cautious_call(), cautious_call)
    some(then) if time <= then + setup.timeout => monitor.earlier_pace() == before.pace()
      and monitor.earlier_cautious_calls() == before.all_cautious_calls()
      and calls == if time < then { (Pace.stop, Pace.stop) } else { (call, cautious_call) }
    else => monitor.earlier_pace() is :stop
      and monitor.earlier_cautious_calls().size == 0
      and calls == (call, cautious_call)
  }
}

spec fn strictest(setup: Setup, batch: Batch, margin: Int) -> Pace {
  if all_allow(setup, batch, margin, :go) { return :go }
  if all_allow(setup, batch, margin, :slow) { :slow } else { :stop }
}

pub data Arrival { frame: List<u8>, time: Int }

// Gives two equal monitors the same frames at one time, in any two orders, and then any run of
// frames. Whenever they're asked, they agree on stop, slow or go.
pub fn order_makes_no_difference(
  take one: Monitor,
  batch: Batch,
  reordered: Batch,
  later: [Arrival],
  now: Int,
) -> Bool {
  proved require batch.time == reordered.time, is_permutation(batch.frames, reordered.frames)

  claim result

  var other = copy one
  give_all(edit one, batch)
  give_all(edit other, reordered)
  for arrival in later {
    invariant is_no_looser(one, other) and is_no_looser(other, one)

    one.observe(arrival.frame, arrival.time)
    other.observe(arrival.frame, arrival.time)
  }

  one.verdict(now).pace() == other.verdict(now).pace()
}

// Gives a monitor frames that share a time. The first that calls for the verdict gives the reason,
// so "holding" never hides what keeps the robot back.
pub fn holding_hides_nothing(take monitor: Monitor, batch: Batch) -> Verdict {
  proved require batch.frames.size > 0
  proved require monitor.latest_time() is not some(then) or then < batch.time

  spec setup = (old monitor).setup
  spec frames = batch.frames
  claim match frames.find_where(frame => call_of(setup, frame, 0) == result.pace()) {
    some(first) => has_right_reason(result, setup, frames[first])
    none => result is :stop(:holding) | :slow(:holding)
  }

  // The monitor keeps the call of the first of the strictest frames so far.
  spec var kept = 0
  for at, frame in batch.frames {
    spec latest_call = monitor.latest_call()

    invariant if at == 0 {
      kept == 0 and (monitor.latest_time() is not some(then) or then < batch.time)
    } else {
      monitor.latest_time() == batch.time
        and 0 <= kept < at
        and latest_call == call_of(setup, frames[kept], 0)
        and has_right_reason(monitor.latest_call_with_reason(), setup, frames[kept])
    }

    invariant every done in 0..at { call_of(setup, frames[done], 0).allows(latest_call) }
    invariant every done in 0..kept { call_of(setup, frames[done], 0) != latest_call }

    spec kept = if at > 0 and call_of(setup, frame, 0).allows(latest_call) { kept } else { at }
    monitor.observe(frame, batch.time)
  }

  monitor.verdict(batch.time)
}

// Giving a frame again at the same time leaves the monitor exactly as it was, so no verdict or
// reason changes, then or later. That holds even if other frames were given that time in between.
pub fn a_copy_changes_nothing(
  take monitor: Monitor,
  frame: [u8],
  between: Batch,
) -> ProofOnly<Bool> {
  claim result

  monitor.observe(frame, between.time)
  give_all(edit monitor, between)

  // Repeats only tighten the calls, so the copy can't call for anything stricter.
  spec before = monitor
  monitor.observe(frame, between.time)
  proof_only(identical(monitor, before))
}

// Gives two equal monitors any run of frames, after one has had a repeat with any bytes. That one's
// verdict is never the looser, whenever they're asked.
pub fn a_repeat_never_eases_it_sooner(
  take without: Monitor,
  repeat: Arrival,
  later: [Arrival],
  now: Int,
) -> Bool {
  proved require without.latest_time() == repeat.time

  claim result

  var repeated = copy without
  repeated.observe(repeat.frame, repeat.time)
  for arrival in later {
    invariant is_no_looser(repeated, without)

    without.observe(arrival.frame, arrival.time)
    repeated.observe(arrival.frame, arrival.time)
  }

  without.verdict(now).pace().allows(repeated.verdict(now).pace())
}

// Whether two monitors have counted the same times, and the first is no looser at any of them. That
// stays so when both are given the same frame.
spec fn is_no_looser(one: Monitor, other: Monitor) -> Bool {
  one.setup == other.setup
    and one.latest_time() == other.latest_time()
    and other.latest_call().allows(one.latest_call())
    and other.latest_cautious_call().allows(one.latest_cautious_call())
    and other.earlier_pace().allows(one.earlier_pace())
    and one.earlier_cautious_calls().size == other.earlier_cautious_calls().size
    and every at, cautious_call in one.earlier_cautious_calls() {
      other.earlier_cautious_calls()[at].allows(cautious_call)
    }
}
