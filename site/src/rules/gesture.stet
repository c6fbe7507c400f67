// A press, drag and release on the room. A gesture works on its own copy of the drawing, so one
// that's abandoned can't cost anything.
import ./drawing { Drawing, Refusal }
import ./geometry { Vector, nearest_peg }
import ./ramp { Peg, Ramp }

pub type Gesture {
  before: Drawing,
  anchor: Peg,
  // What the drawing will be if the player lets go now.
  pub readonly after: Drawing,
  // The ramp that's in the player's hand, even if it's been refused.
  pub readonly ramp: Ramp? = none,
  pub readonly refusal: Refusal? = none,
}

pub fn Gesture.begin(drawing: Drawing, place: Vector) -> Gesture {
  Gesture { before: drawing, anchor: nearest_peg(place), after: drawing }
}

pub fn Gesture.move_to(edit self, place: Vector) {
  @ramp = Ramp.between(@anchor, nearest_peg(place))
  @refusal = none
  @after = @before
  ramp = @ramp else return
  @after.add(ramp) catch refusal { @refusal = refusal }
}
