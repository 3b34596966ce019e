// The setup that most of the monitor's tests use.

import ./setup { Setup }

pub const usual = Setup {
  ends: [2, 4, 6],
  stop_limits: [300, 500, 300],
  slow_limits: [600, 1500, 600],
  margin: 100,
  count: 3,
  timeout: 100,
}
