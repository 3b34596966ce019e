import ./verdict { Verdict }

// Easing doesn't look at the reason, so any will do.
table with_any_reason(call: Pace) -> Verdict {
  :stop => :stop(:near(0, 1))
  :slow => :slow(:near(0, 1))
  :go   => :go
}

// The pace after each of these times, which are given as their call and their cautious call.
fn paces(count: Int, times: [(Pace, Pace)]) -> List<Pace> {
  var easing = Easing.new(count), seen = List<Pace>()
  for (call, cautious_call) in times {
    easing.record(Calls { call_with_reason: with_any_reason(call), cautious_call })
    seen.push(easing.pace)
  }

  seen
}

const clear: (Pace, Pace) = (:go, :go)

test "it eases at the count'th time, and not before" {
  count = each(1, 2, 3, 256, 70_000)
  expect paces(count, List.filled(count + 1, clear))
    == List.filled(count - 1, Pace.stop) + [:go, :go]
}

test "a stricter call takes effect at once" {
  expect paces(2, [clear, clear, (:slow, :slow), (:stop, :stop)]) == [:stop, :go, :slow, :stop]
}

test "a call within the margin never tightens the pace, and never eases it" {
  expect paces(1, [(:go, :stop), clear, (:go, :stop), (:slow, :stop), (:go, :slow)])
    == [:stop, :go, :go, :slow, :slow]
}

test "it eases only as far as the strictest of the last times" {
  expect paces(2, [(:go, :slow), clear, clear]) == [:stop, :slow, :go]
}

test "one call within the margin starts the count again" {
  expect paces(2, [clear, (:go, :stop), clear, clear]) == [:stop, :stop, :stop, :go]
}
