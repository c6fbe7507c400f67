// A press, drag and release on the room. A gesture works on its own copy of the drawing, so one
// that's abandoned can't cost anything.
import ./drawing { Drawing, Refusal }
import ./geometry { Segment, Vector, nearest_peg, position_of, segment_of, vector }
import ./ramp { Peg, Ramp, room_size }

// How near a ramp the player has to press, in squares.
pub const grabbing_distance = 0.9
const end_size = 1.2

pub table Tool | label: Str | is_for_authors: Bool {
  draw         | "Draw"     | false
  adjust       | "Adjust"   | false
  erase        | "Erase"    | false
  girder       | "Girder"   | true
  move         | "Move"     | true
}

// A ramp that's pinned at one end has its other at `offset` from the pointer.
type Grip =
  | pinned_at(Peg, offset: Vector)
  | carrying(Ramp, grabbed_at: Vector)
  | rubbing(last: Vector)

pub type Gesture {
  before: Drawing,
  grip: Grip,
  // Which of the drawing's ramps was picked up, if any.
  lifted: Int? = none,
  // What the drawing will be if the player lets go now.
  pub readonly after: Drawing,
  // The ramp that's in the player's hand, even if it's been refused.
  pub readonly ramp: Ramp? = none,
  pub readonly refusal: Refusal? = none,
}
  // A refused gesture loses neither ink nor the ramp that was picked up.
  claim if @refusal is not none { identical(@after, @before) }
  // No gesture can swap the bottle for a fuller one.
  claim @after.bottle == @before.bottle
  claim if @lifted is some(index) { 0 <= index < @before.ramps.size }

// This is none if there's nothing there to adjust, or the tool isn't for ramps.
pub fn Gesture.begin(tool: Tool, drawing: Drawing, place: Vector) -> Gesture? {
  claim if result is some(begun) { identical(begun.before, drawing) }

  var lifted: Int? = none
  grip: Grip = match tool {
    :draw => :pinned_at(nearest_peg(place), vector(0.0, 0.0))
    :erase => :rubbing(place)
    :girder | :move => return none
    :adjust => {
      index = try find_ramp(drawing.ramps, place)
      lifted = index
      grip_on(drawing.ramps[index], place)
    }
  }

  var gesture = Gesture { before: drawing, grip, lifted, after: drawing }

  // The eraser works on a click.
  if tool == :erase { gesture.move_to(place) }
  gesture
}

// The position of the nearest ramp that's within reach.
pub fn find_ramp(ramps: [Ramp], place: Vector) -> Int? {
  distances = ramps.map(ramp => segment_of(ramp).distance_to(place))
  least = try distances.min()
  if least <= grabbing_distance { distances.find(least) } else { none }
}

fn grip_on(ramp: Ramp, place: Vector) -> Grip {
  segment = segment_of(ramp)
  spot = segment.nearest_to(place)

  // Even the shortest ramp keeps a middle to be carried by.
  reach = min(end_size, (segment.to - segment.from).length() / 3.0)
  if (spot - segment.from).length() < reach { return :pinned_at(ramp.to, segment.from - place) }
  if (spot - segment.to).length() < reach { return :pinned_at(ramp.from, segment.to - place) }
  :carrying(ramp, place)
}

pub fn Gesture.move_to(edit self, place: Vector) {
  claim identical(@before, old @before)

  match @grip {
    :pinned_at(pin, offset) => @hold(Ramp.between(pin, nearest_peg(place + offset)))
    :carrying(ramp, grabbed_at) => @hold(shifted(ramp, place - grabbed_at))
    :rubbing(last) => @rub(last, place)
  }
}

// A ramp that was picked up is refunded first, so that its ink can pay for its new shape.
fn Gesture.hold(edit self, held: Ramp?) {
  // Only the ramp that's in hand now is paid for, wherever the pointer has been on the way.
  claim if held is none { identical(@after, @before) }
  claim if held is some(ramp) and @refusal is none {
    @after.has(ramp) and @after.ink_left == @before.ink_left + @refund() - ramp.cost()
  }

  claim if held is some(ramp) and @refusal == :out_of_ink {
    ramp.cost() > @before.ink_left + @refund()
  }

  claim every index, other in @before.ramps { @lifted == index or @after.ramps.has(other) }

  @ramp = held
  @refusal = none
  @after = @before
  ramp = held else return
  if @lifted is some(index) {
    if @before.ramps[index].is_same_as(ramp) { return }
    @after.erase(index)
  }

  @after.add(ramp) catch refusal {
    @after = @before
    @refusal = refusal
  }
}

spec fn Gesture.refund(self) -> Int {
  if @lifted is some(index) { @before.ramps[index].cost() } else { 0 }
}

// A ramp that's pushed against a wall stops there, and keeps its shape.
fn shifted(ramp: Ramp, offset: Vector) -> Ramp? {
  (from, to) = (position_of(ramp.from), position_of(ramp.to))
  space_after = from.max(to).map(far_edge => F64(room_size) - far_edge)
  step = offset.map(part => part.round()).max(-from.min(to)).min(space_after)
  Ramp.between(nearest_peg(from + step), nearest_peg(to + step))
}

// A quick sweep jumps from one event to the next, so this rubs out what lies between them too.
fn Gesture.rub(edit self, from: Vector, to: Vector) {
  claim @after.ink_left >= old @after.ink_left

  @grip = :rubbing(to)
  @refusal = none
  steps = ((to - from).length() / grabbing_distance).ceil().to_int_clamped(1, 100)
  for step in 1..=steps {
    // Looking in the old drawing keeps a shaky click from going on to erase the next nearest ramp.
    index = find_ramp(@before.ramps, from.mix(to, F64(step) / F64(steps))) else continue
    rub_out(edit @after, @before.ramps[index])
  }

  // A ramp that has close neighbors may not be the nearest at any of those steps.
  sweep = Segment { from, to }
  for ramp in @before.ramps {
    if sweep.runs_into(segment_of(ramp)) { rub_out(edit @after, ramp) }
  }
}

fn rub_out(edit drawing: Drawing, ramp: Ramp) {
  if drawing.ramps.find(ramp) is some(index) { drawing.erase(index) }
}
