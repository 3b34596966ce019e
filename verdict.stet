// What a monitor tells the controller.

import ./layout { Rejection }
import ./range { Millimeters }

must not panic

pub type Verdict = stop(Reason) | slow(Reason) | go

// Why the verdict isn't go. It's the first of these that applies. Of the frames that share the
// latest time, it's about the first that calls for the verdict. Sectors and beams are numbered from
// 0, within the frame.
pub type Reason =
  | no_frame_yet
  // The latest frame is more than the timeout old.
  | late
  // The question is timed before the latest frame, or that frame earlier than the one before.
  | clock
  | rejected(Rejection)
  | other_layout
  // These two name the lowest sector that calls for the verdict. It's blind if it has a NaN,
  // infinite or dropped beam, and `beam` is its first.
  | blind(sector: Int, beam: Int)
  | near(sector: Int, distance: Millimeters)
  // Every frame at the latest time calls for something looser, but the verdict hasn't eased yet.
  | holding

// A verdict without its reason, from strictest to loosest.
pub type Pace = stop | slow | go

// Whether this pace is at least as loose as the other.
pub fn Pace.allows(self, other: Pace) -> Bool {
  claim result == (self == other or self is :go or other is :stop)

  Int(self) >= Int(other)
}

pub spec fn stricter(one: Pace, other: Pace) -> Pace {
  if other.allows(one) { one } else { other }
}

pub fn Verdict.pace(self) -> Pace {
  claim (result is :go) == (self is :go) and (result is :stop) == (self is :stop(_))

  match self {
    :stop(_) => :stop
    :slow(_) => :slow
    :go => :go
  }
}

Verdict is Shown {
  fn text(self) -> Text {
    match self {
      :stop(reason) => "stop: {reason}"
      :slow(reason) => "slow: {reason}"
      :go => "go"
    }
  }
}

Reason is Shown {
  fn text(self) -> Text {
    match self {
      :no_frame_yet => "no frame yet"
      :late => "the next frame is late"
      :clock => "the clock isn't running forward"
      :rejected(rejection) => "rejected, because {rejection}"
      :other_layout => "the frame has another layout"
      :blind(sector, beam) => "sector {sector} is blind at beam {beam}"
      :near(sector, distance) => "sector {sector} has something near, at {distance} mm"
      :holding => "holding until enough frames are clear"
    }
  }
}
