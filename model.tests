// Compares the monitor with a slow, plain model of README.md's rules. The model keeps every
// cautious call, reads ranges as floats, and shares no code with the monitor.

import half { F16 }
import sim
import ./frames { raw_frame }
import ./scanframe { Monitor, Reason, Setup, Verdict }
import ./usual { dropped, four_meters, infinite, mm, nan, usual }

// The paces, from strictest to loosest.
const stop = 0
const slow = 1
const go = 2

// A frame as the scanner meant it, which may lose its last byte on the way.
type Sent { ends: List<Int>, ranges: List<u16>, is_cut: Bool = false, time: Int }

fn Sent.bytes(self) -> List<u8> {
  frame = raw_frame(@ranges.size, @ends, @ranges)
  copy frame[..frame.size - if @is_cut { 1 } else { 0 }]
}

fn Sent.beams(self, sector: Int) -> List<Int> {
  start = if sector == 0 { 0 } else { @ends[sector - 1] }
  List.filled_by(@ends[sector] - start, i => start + i)
}

fn Sent.is_blind(self, beam: Int) -> Bool {
  @ranges[beam] >= 0x8000 or not F16.from_bits(@ranges[beam]).to_f32().is_finite()
}

fn Sent.distance(self, sector: Int) -> Int {
  if @beams(sector).any(beam => @is_blind(beam)) { return 0 }
  meters = @beams(sector).map(beam => F64(F16.from_bits(@ranges[beam]).to_f32()))
  meters.map(range => (range * 1000.0).floor().to_int() else panic("finite")).min()
    else panic("a sector has a beam")
}

// `frames` and `cautious_calls` go back to when the monitor last started afresh. Frames in a row
// that share a time have one cautious call, and `pace_before` is from before the latest of those
// rows.
type Model {
  setup: Setup,
  frames: List<Sent> = [],
  cautious_calls: List<Int> = [],
  pace_before: Int = stop,
  pace: Int = stop,
}

// The positions of the frames in a row that share the latest time.
fn Model.latest_positions(self) -> List<Int> {
  time = @frames[@frames.size - 1].time
  first = (@frames.find_last_where(sent => sent.time != time) else -1) + 1
  List.filled_by(@frames.size - first, i => first + i)
}

fn Model.fault(self, at: Int) -> Reason? {
  sent = @frames[at]
  if at > 0 and sent.time < @frames[at - 1].time { return :clock }
  size = sent.bytes().size
  if sent.is_cut { return :rejected(:wrong_size(size + 1, size)) }
  if sent.ends != @setup.ends { :other_layout } else { none }
}

fn Model.sector_calls(self, at: Int, margin: Int) -> List<Int> {
  List.filled_by(@setup.ends.size, sector => {
    distance = @frames[at].distance(sector)
    if distance < @setup.stop_limits[sector] + margin { return stop }
    if distance < @setup.slow_limits[sector] + margin { slow } else { go }
  })
}

fn Model.call(self, at: Int, margin: Int) -> Int {
  if @fault(at) is not none { stop } else { strictest(@sector_calls(at, margin)) }
}

fn strictest(calls: [Int]) -> Int { calls.min() else panic("there's a call") }

fn Model.give(edit self, take sent: Sent) {
  if @frames.last() is some(before) and sent.time > before.time + @setup.timeout {
    self = Model { setup: @setup }
  }

  // A repeat undoes the frames at its time, and they're all taken again as one.
  if @frames.last()?.time == sent.time {
    _ = @cautious_calls.pop()
    @pace = @pace_before
  }

  @pace_before = @pace
  @frames.push(sent)
  call = strictest(@latest_positions().map(at => @call(at, 0)))
  @cautious_calls.push(strictest(@latest_positions().map(at => @call(at, @setup.margin))))
  if call < @pace {
    @pace = call
  } else if @cautious_calls.size >= @setup.count {
    @pace = max(@pace, strictest(@cautious_calls.last_items(@setup.count)))
  }
}

fn Model.ask(self, now: Int) -> Verdict {
  latest = @frames.last() else return :stop(:no_frame_yet)
  if now > latest.time + @setup.timeout { return :stop(:late) }
  if now < latest.time { return :stop(:clock) }
  if @pace == go { return :go }
  if @pace == slow { :slow(@reason()) } else { :stop(@reason()) }
}

fn Model.reason(self) -> Reason {
  positions = @latest_positions()
  first = positions.first_where(at => @call(at, 0) == @pace) else return :holding
  if @fault(first) is some(fault) { return fault }
  sent = @frames[first]
  sector = @sector_calls(first, 0).find(@pace) else panic("a sector calls for it")
  if sent.beams(sector).first_where(beam => sent.is_blind(beam)) is some(beam) {
    return :blind(sector, beam)
  }

  :near(sector, u32(sent.distance(sector)))
}

// Gives both a frame, and asks both on each side of the times that it's fresh for.
fn give_and_compare(edit monitor: Monitor, edit model: Model, sent: Sent) {
  monitor.observe(sent.bytes(), sent.time)
  model.give(sent)
  for age in [model.setup.timeout + 1, -1, 0, model.setup.timeout] {
    expect monitor.verdict(sent.time + age) == model.ask(sent.time + age)
  }
}

// A kind of frame is the distance ahead, and the gap since the frame before.
fn compare_every_run_of_five(setup: Setup, kinds: [(Int, Int)]) {
  for run in 0..kinds.size.pow(5) {
    var monitor = Monitor.new(setup), model = Model { setup }, time = 0
    for step in 0..5 {
      (distance, gap) = kinds[run / kinds.size.pow(step) % kinds.size]
      time += gap
      var ranges = List.filled(6, four_meters)
      ranges[2] = mm(distance)
      give_and_compare(edit monitor, edit model, Sent { ends: setup.ends, ranges, time })
    }
  }
}

test "every run of five frames of seven kinds agrees with the model" {
  // These make each pair of calls, and the last two are a clock fault and late.
  kinds = [(499, 10), (500, 10), (600, 10), (1500, 10), (1600, 100), (1600, -1), (1600, 101)]
  compare_every_run_of_five(Setup { ..usual, count: each(1, 2, 3) }, kinds)
}

test "every run of five frames with repeats of each call agrees with the model" {
  kinds = [(499, 1), (1499, 1), (1600, 1), (499, 0), (1499, 0), (1600, 0), (1600, -1)]
  compare_every_run_of_five(Setup { ..usual, count: each(1, 2, 3) }, kinds)
}

test "every run of five frames with repeats within the margin agrees with the model" {
  kinds = [(599, 1), (1599, 1), (1600, 1), (599, 0), (1599, 0), (1600, 0), (1600, 101)]
  compare_every_run_of_five(Setup { ..usual, count: each(1, 2, 3) }, kinds)
}

fn any_setup(sectors: Size) -> Setup {
  var ends = List<Int>()
  for _ in 0..sectors { ends.push((ends.last() else 0) + 1 + Sim.below(20)) }
  stop_limits = List.filled_by(sectors, _ => 1 + Sim.below(4))
  slow_limits = stop_limits.map(limit => limit + Sim.below(4))
  (margin, count, timeout) = (Sim.below(4), 1 + Sim.below(5), 1 + Sim.below(4))
  Setup { ends, stop_limits, slow_limits, margin, count, timeout }
}

// Most frames are good, on time and close to the limits, so that the verdict often eases.
fn any_frame(setup: Setup, before: Int) -> Sent {
  var ends = setup.ends
  if Sim.below(30) == 0 {
    for moved in Sim.below(ends.size)..ends.size { ends[moved] += 1 }
  }

  var ranges = List.filled(ends[ends.size - 1], four_meters)
  for _ in 0..Sim.below(3) { ranges[Sim.below(ranges.size)] = mm(Sim.below(16)) }
  if Sim.below(15) == 0 {
    for _ in 0..3 {
      ranges[Sim.below(ranges.size)] = sim.one_of([0, nan, infinite, dropped])
    }
  }

  gap = if Sim.below(15) == 0 { Sim.below(12) - 4 } else { 1 + Sim.below(setup.timeout) }
  Sent { ends, ranges, is_cut: Sim.below(30) == 0, time: before + gap }
}

test "generated setups and frames agree with the model" (sectors: u8, start: i32) {
  setup = any_setup(1 + sectors % 4)
  var monitor = Monitor.new(setup), model = Model { setup }, time = Int(start)
  expect monitor.verdict(time) == model.ask(time)
  for _ in 0..60 {
    sent = any_frame(setup, time)
    time = sent.time
    give_and_compare(edit monitor, edit model, sent)

    // A repeat may be a true copy, or another frame that's given the same time.
    while Sim.below(3) == 0 {
      repeat = if Sim.below(2) == 0 { sent } else { Sent { ..any_frame(setup, time), time } }
      give_and_compare(edit monitor, edit model, repeat)
    }
  }
}
