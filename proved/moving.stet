// When the robot may move, and when its verdict eases.

import ../layout { ends_at, is_well_formed, range_of, sector_end, sector_start }
import ../range { is_no_farther, is_unusable }
import ../scanframe { Monitor, Pace, Refusal, Setup, Verdict }
import ../setup { is_valid }
import ./batch { Batch, all_allow, give_all }

// Whatever a monitor has seen before, the robot only moves on a fresh, well-formed frame of the
// expected layout, in which no beam is blind or closer than the limit for that speed.
pub proof fn it_only_moves_with_room(monitor: Monitor, frame: [u8], time: Int, now: Int) {
  spec setup = monitor.setup
  spec verdict = verdict_after(monitor, frame, time, now)
  spec limits = if verdict is :go { setup.slow_limits } else { setup.stop_limits }

  claim if verdict is not :stop(_) {
    0 <= now - time <= setup.timeout
      and is_well_formed(frame)
      and ends_at(frame, setup.ends)
      and every sector, limit in limits {
        every beam in sector_start(frame, sector)..sector_end(frame, sector) {
          not is_unusable(range_of(frame, beam)) and is_no_farther(limit, range_of(frame, beam))
        }
      }
  }
}

// This edits its own copy of the monitor, so a claim can call it.
fn verdict_after(take monitor: Monitor, frame: [u8], time: Int, now: Int) -> Verdict {
  monitor.observe(frame, time)
  monitor.verdict(now)
}

// Gives a new monitor any run of batches, and returns whether the verdict after each allowed this
// pace. The robot is never kept waiting once every frame at enough times is clear, and never speeds
// up before then. A run can end partway through a time's frames, so this covers those verdicts too.
pub fn it_eases_on_time(setup: Setup, batches: [Batch], pace: Pace) -> List<Bool> fails Refusal {
  proved require is_valid(setup), pace is not :stop
  proved require every batch in batches { batch.frames.size > 0 }
  proved require every at in 1..batches.size { batches[at - 1].time < batches[at].time }

  claim succeeds and result.size == batches.size
  claim succeeds and every at in 0..batches.size { is_on_time(setup, batches, pace, result, at) }

  var monitor = Monitor.new(setup), allowed = List<Bool>()
  for at, batch in batches {
    spec cautious_calls = monitor.all_cautious_calls()
    spec first = at - cautious_calls.size

    invariant monitor.setup == setup and allowed.size == at and first >= 0
    invariant every done in 0..at { is_on_time(setup, batches, pace, allowed, done) }
    invariant if at == 0 {
      monitor.latest_time() is none
    } else {
      monitor.latest_time() == batches[at - 1].time
        and allowed[at - 1] == monitor.pace().allows(pace)
    }

    // The monitor's cautious calls are those of the batches since the last late gap.
    invariant at == 0 or first < at and not follows_in_time(setup, batches, first)
    invariant every done in first + 1..at { follows_in_time(setup, batches, done) }
    invariant every done in first..at {
      cautious_calls[done - first].allows(pace)
        == all_allow(setup, batches[done], setup.margin, pace)
    }

    give_all(edit monitor, batch)
    allowed.push(monitor.verdict(batch.time).pace().allows(pace))
  }

  allowed
}

// The promise about easing, for the verdict after one batch. If the last `count` batches are clear,
// the verdict has to allow the pace. If they aren't, it may only go on allowing it: the verdict
// before must have done so too, with no late gap between them.
spec fn is_on_time(setup: Setup, batches: [Batch], pace: Pace, allowed: [Bool], at: Int) -> Bool {
  require 0 <= at < allowed.size, at < batches.size

  if are_clear(setup, batches, pace, at + 1 - setup.count, at) { return allowed[at] }
  not allowed[at] or follows_in_time(setup, batches, at) and allowed[at - 1]
}

// Whether all the frames of these batches allow a pace by the margin, with no late gap.
spec fn are_clear(setup: Setup, batches: [Batch], pace: Pace, first: Int, last: Int) -> Bool {
  require last < batches.size

  first >= 0
    and (every at in first..=last { all_allow(setup, batches[at], setup.margin, pace) })
    and every at in first + 1..=last { follows_in_time(setup, batches, at) }
}

// Whether a batch comes within the timeout of the one before it.
spec fn follows_in_time(setup: Setup, batches: [Batch], at: Int) -> Bool {
  0 < at < batches.size and batches[at].time - batches[at - 1].time <= setup.timeout
}
