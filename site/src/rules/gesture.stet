// A press, drag and release on the room, with any tool. A gesture works on its own copy of the room
// and its drawing, so one that's abandoned can't cost anything.
import ./drawing { Refusal }
import ./fixture { Fixture }
import ./geometry { Segment, Vector, nearest_peg, position_of, segment_of, vector }
import ./laws { Fault }
import ./ramp { Peg, Ramp, room_size }
import ./reach { erasable_lines, find_fixture, find_line, lines_swept }
import ./setup { Change, Setup }

const end_size = 1.2

pub table Tool | label: Str | is_for_authors: Bool {
  draw         | "Draw"     | false
  adjust       | "Adjust"   | false
  erase        | "Erase"    | false
  girder       | "Girder"   | true
  move         | "Move"     | true
}

// What the pointer has in hand, even if it's been refused where it is now. Each `offset` is from
// the pointer to what it's dragging.
pub type Grip =
  | ramp_end(pin: Peg, offset: Vector)
  | whole_ramp(Ramp, grabbed_at: Vector)
  | eraser(last: Vector)
  | girder_end(pin: Peg, girder: Ramp?)
  | fixture(Fixture, offset: Vector)

pub type Gesture {
  before: Setup,
  is_author: Bool,
  pub readonly grip: Grip,
  // Which of the drawing's ramps was picked up, if any.
  lifted: Int? = none,
  // What the room and its drawing will be if the player lets go now.
  pub readonly after: Setup,
  // The ramp that's in the player's hand, even if it's been refused.
  pub readonly ramp: Ramp? = none,
  // Why the ramp in hand can't be drawn, or why the room can't be changed.
  pub readonly refusal: Refusal? = none,
  pub readonly fault: Fault? = none,
}
  // A refused gesture changes nothing, so it loses neither ink nor the ramp that was picked up.
  claim if @refusal is not none or @fault is not none { identical(@after, @before) }
  // The eraser is never refused.
  claim if @grip is :eraser(_) { @refusal is none and @fault is none }
  // Only an author can change the room, and a stroke of ink leaves it alone.
  claim @is_author or not builds(@grip)
  claim if not @is_author or inks(@grip) { identical(@after.level, @before.level) }
  // No drawing, adjusting or erasing can swap the bottle for a fuller one.
  claim builds(@grip) or @after.drawing.bottle == @before.drawing.bottle
  claim if @lifted is some(index) { 0 <= index < @before.drawing.ramps.size }

spec fn inks(grip: Grip) -> Bool { grip is :ramp_end(_, _) | :whole_ramp(_, _) }
spec fn builds(grip: Grip) -> Bool { grip is :girder_end(_, _) | :fixture(_, _) }

// This is none if there's nothing there for the tool to take, or the tool isn't the player's to
// use.
pub fn Gesture.begin(tool: Tool, setup: Setup, point: Vector, is_author: Bool) -> Gesture? {
  claim if result is some(begun) {
    identical(begun.before, setup) and begun.is_author == is_author
  }

  if tool.is_for_authors and not is_author { return none }
  var lifted: Int? = none
  grip: Grip = match tool {
    :draw => :ramp_end(nearest_peg(point), vector(0.0, 0.0))
    :adjust => {
      index = try find_line(setup.drawing.ramps, point)
      lifted = index
      grip_on(setup.drawing.ramps[index], point)
    }
    :erase => :eraser(point)
    :girder => :girder_end(nearest_peg(point), none)
    :move => {
      fixture = try find_fixture(setup.level.parcels, point)
      :fixture(fixture, position_of(fixture.spot()) - point)
    }
  }

  var gesture = Gesture { before: setup, is_author, grip, lifted, after: setup }

  // The eraser works on a click.
  if tool == :erase { gesture.move_to(point) }
  gesture
}

fn grip_on(ramp: Ramp, point: Vector) -> Grip {
  segment = segment_of(ramp)
  spot = segment.nearest_to(point)

  // Even the shortest ramp keeps a middle to be carried by.
  reach = min(end_size, (segment.to - segment.from).length() / 3.0)
  if (spot - segment.from).length() < reach { return :ramp_end(ramp.to, segment.from - point) }
  if (spot - segment.to).length() < reach { return :ramp_end(ramp.from, segment.to - point) }
  :whole_ramp(ramp, point)
}

pub fn Gesture.move_to(edit self, point: Vector) {
  claim identical(@before, old @before) and @is_author == old @is_author

  // A stroke of ink stays one.
  claim inks(@grip) == inks(old @grip) and builds(@grip) == builds(old @grip)

  match edit @grip {
    :ramp_end(pin, offset) => @try_ramp(Ramp.between(pin, nearest_peg(point + offset)))
    :whole_ramp(ramp, grabbed_at) => @try_ramp(shifted(ramp, point - grabbed_at))
    :eraser(last) => @rub(Segment { from: replace(edit last, point), to: point })
    :girder_end(pin, girder) => {
      girder = Ramp.between(pin, nearest_peg(point))
      @try_change(girder.map(line => Change.girders(@before.level.girders + [line])))
    }
    :fixture(fixture, offset) => @try_change(fixture.put_at(nearest_peg(point + offset)))
  }
}

// Takes back whatever was tried at the pointer's last position.
fn Gesture.start_over(edit self) {
  @after = @before
  @refusal = none
  @fault = none
}

// A ramp that was picked up is refunded first, so that its ink can pay for its new shape.
fn Gesture.try_ramp(edit self, in_hand: Ramp?) {
  proved require inks(@grip)

  // Only the ramp that's in hand now is paid for, wherever the pointer has been on the way.
  claim if in_hand is none { identical(@after, @before) }
  claim if in_hand is some(ramp) and @refusal is none {
    @after.drawing.has(ramp)
      and @after.drawing.ink_left == @before.drawing.ink_left + @refund() - ramp.cost()
  }

  claim if in_hand is some(ramp) and @refusal == :out_of_ink {
    ramp.cost() > @before.drawing.ink_left + @refund()
  }

  claim every index, other in @before.drawing.ramps {
    @lifted == index or @after.drawing.ramps.has(other)
  }

  @start_over()
  @ramp = in_hand
  ramp = in_hand else return
  if @lifted is some(index) {
    if @before.drawing.ramps[index].is_same_as(ramp) { return }
    @after.drawing.erase(index)
  }

  @after.drawing.add(ramp) catch refusal {
    @after = @before
    @refusal = refusal
  }
}

spec fn Gesture.refund(self) -> Int {
  if @lifted is some(index) { @before.drawing.ramps[index].cost() } else { 0 }
}

// A ramp that's pushed against a wall stops there, and keeps its shape.
fn shifted(ramp: Ramp, offset: Vector) -> Ramp? {
  (from, to) = (position_of(ramp.from), position_of(ramp.to))
  space_after = from.max(to).map(far_edge => F64(room_size) - far_edge)
  step = offset.map(part => part.round()).max(-from.min(to)).min(space_after)
  Ramp.between(nearest_peg(from + step), nearest_peg(to + step))
}

fn Gesture.try_change(edit self, change: Change?) {
  proved require builds(@grip)

  @start_over()
  @after = @before.with_change(change else return) catch fault {
    @fault = fault
    return
  }
}

// What's rubbed out stays so, wherever the pointer goes next.
fn Gesture.rub(edit self, sweep: Segment) {
  proved require @grip is :eraser(_)
  claim @after.drawing.ink_left >= old @after.drawing.ink_left

  // Looking among the old lines keeps a shaky click from going on to erase the next nearest.
  swept = lines_swept(erasable_lines(@before, @is_author), sweep)
  for line in swept {
    if @after.drawing.ramps.find(line) is some(index) { @after.drawing.erase(index) }
  }

  if @is_author {
    @after.level.girders.retain(girder => not swept.has(girder) or @before.drawing.has(girder))
  }
}
