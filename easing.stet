// Keeps the verdict from flapping. It gets stricter at once, but only eases after enough frames.

import ./verdict { Pace }

must not panic

// The last `count` cautious calls all allow a pace exactly when its run has reached `count`. So two
// numbers stand in for those calls, however many they are.
pub type Easing {
  pub readonly pace: Pace,

  // How many of the latest cautious calls in a row allow slow, and go, up to `count`.
  slow_run: Int,
  go_run: Int,
}

pub fn Easing.new() -> Easing { Easing { pace: :stop, slow_run: 0, go_run: 0 } }

// Takes in one frame's two calls.
pub fn Easing.record(edit self, call: Pace, cautious: Pace, count: Int) {
  @slow_run = next_run(@slow_run, cautious.allows(:slow), count)
  @go_run = next_run(@go_run, cautious.allows(:go), count)
  eased: Pace = if @go_run == count { :go } else if @slow_run == count { :slow } else { :stop }

  if not call.allows(@pace) { @pace = call } else if eased.allows(@pace) { @pace = eased }
}

fn next_run(run: Int, is_allowed: Bool, count: Int) -> Int {
  if not is_allowed { 0 } else if run < count { run + 1 } else { count }
}
