// Keeps the verdict from flapping. It gets stricter at once, but only eases once the frames at
// enough times in a row allow it.

import ./calls { Calls }
import ./verdict { Pace }

must not panic

// The last `count` cautious calls all allow a pace exactly when its run has reached `count`. So two
// numbers stand in for those calls, however many they are.
pub type Easing {
  pub readonly pace: Pace,
  pub readonly count: Int,

  // How many of the latest cautious calls in a row allow slow, and go, up to `count`.
  slow_run: Int,
  go_run: Int,

  // The cautious call of each time so far. Only proofs have this, so it takes no time or memory.
  pub readonly cautious_calls: ProofOnly<List<Pace>>,
}
  claim @count >= 1
  claim is_run(@slow_run, :slow, @cautious_calls, @count)
  claim is_run(@go_run, :go, @cautious_calls, @count)

pub fn Easing.new(count: Int) -> Easing {
  require count >= 1

  Easing { pace: :stop, count, slow_run: 0, go_run: 0, cautious_calls: proof_only([]) }
}

// Takes in one time's calls, which are the strictest of all the frames at that time.
pub fn Easing.record(edit self, calls: Calls) {
  claim @count == old @count and @cautious_calls == old @cautious_calls + [calls.cautious_call]
  claim @pace == next_pace(old @pace, calls.call(), @cautious_calls, @count)

  @cautious_calls = proof_only(@cautious_calls + [calls.cautious_call])
  @slow_run = next_run(@slow_run, calls.cautious_call.allows(:slow), @count)
  @go_run = next_run(@go_run, calls.cautious_call.allows(:go), @count)
  eased: Pace = if @go_run == @count { :go } else if @slow_run == @count { :slow } else { :stop }

  call = calls.call()
  if not call.allows(@pace) { @pace = call } else if eased.allows(@pace) { @pace = eased }
}

fn next_run(run: Int, is_allowed: Bool, count: Int) -> Int {
  if not is_allowed { 0 } else if run < count { run + 1 } else { count }
}

// The rule as claims see it, which looks back at the cautious calls themselves.
pub spec fn next_pace(before: Pace, call: Pace, cautious_calls: [Pace], count: Int) -> Pace {
  if not call.allows(before) { return call }
  if before is :go or last_allow(:go, cautious_calls, count) { return :go }
  if before is :slow or last_allow(:slow, cautious_calls, count) { :slow } else { :stop }
}

// Whether there are at least `count` calls, and the last `count` all allow a pace.
pub spec fn last_allow(pace: Pace, calls: [Pace], count: Int) -> Bool {
  0 <= count <= calls.size and every at in calls.size - count..calls.size { calls[at].allows(pace) }
}

spec fn is_run(run: Int, pace: Pace, calls: [Pace], count: Int) -> Bool {
  run <= count
    and last_allow(pace, calls, run)
    and (run == count or run == calls.size or not calls[calls.size - run - 1].allows(pace))
}
