// A press, drag and release with any tool: a Gesture on the ramps, or a change to the room itself.
// Like a Gesture, it works on its own copy, so one that's abandoned can't cost anything.
import ./drawing { Drawing }
import ./geometry { Vector, nearest_peg, position_of }
import ./gesture { Gesture, Tool, grabbing_distance }
import ./laws { Fault }
import ./level { Parcel, hatch_radius }
import ./ramp { Peg, Ramp }
import ./setup { Change, Setup }
import ./trays { distance_from_tray }

pub type Part = hatch | tray

// A parcel's hatch or its tray.
pub data Fixture { parcel: Parcel, part: Part }

// A fixture that's being carried is where it would be put down, even if it's been refused there.
pub type Grip =
  | inking(Gesture)
  | rubbing_all_lines(Gesture)
  | laying_girder(pin: Peg, girder: Ramp?)
  | carrying(Fixture, offset: Vector)

pub type Handling {
  before: Setup,
  pub readonly grip: Grip,
  // What the room and its drawing will be if the player lets go now.
  pub readonly after: Setup,
  pub readonly fault: Fault? = none,
}
  claim if @fault is not none { identical(@after, @before) }

// This is none if there's nothing there for the tool to take. Only an author can change the room.
pub fn Handling.begin(tool: Tool, setup: Setup, place: Vector, is_author: Bool) -> Handling? {
  claim if result is some(begun) and not is_author { begun.grip is :inking(_) }

  grip: Grip = match tool {
    :girder if is_author => :laying_girder(nearest_peg(place), none)
    :move if is_author => {
      fixture = try find_fixture(setup.level.parcels, place)
      :carrying(fixture, position_of(fixture.spot()) - place)
    }
    :erase if is_author => :rubbing_all_lines(try Gesture.begin(tool, all_lines(setup), place))
    else => :inking(try Gesture.begin(tool, setup.drawing, place))
  }

  var handling = Handling { before: setup, grip, after: setup }

  // The eraser works on a click.
  if tool == :erase { handling.move_to(place) }
  handling
}

pub fn Handling.move_to(edit self, place: Vector) {
  claim identical(@before, old @before)

  // A stroke of ink stays one, and leaves the room alone.
  claim if old @grip is :inking(_) {
    @grip is :inking(_) and identical(@after.level, @before.level)
  }

  @fault = none
  @after = @before
  var change: Change? = none
  match edit @grip {
    :inking(gesture) => {
      gesture.move_to(place)
      @after.drawing = gesture.after
    }
    :rubbing_all_lines(gesture) => {
      gesture.move_to(place)
      @after = with_lines_left(@before, gesture.after)
    }
    :laying_girder(pin, girder) => {
      girder = Ramp.between(pin, nearest_peg(place))
      if girder is some(line) { change = :girders(@before.level.girders + [line]) }
    }
    :carrying(fixture, offset) => change = fixture.put_at(nearest_peg(place + offset))
  }

  @after = @before.with_change(change else return) catch fault {
    @fault = fault
    return
  }
}

pub fn Fixture.spot(self) -> Peg {
  if @part == :hatch { @parcel.hatch } else { @parcel.tray }
}

fn Fixture.put_at(edit self, spot: Peg) -> Change {
  if @part == :hatch {
    @parcel.hatch = spot
    :hatch(@parcel.owner, spot)
  } else {
    @parcel.tray = spot
    :tray(@parcel.owner, spot)
  }
}

fn Fixture.distance_to(self, place: Vector) -> F64 {
  match @part {
    :hatch => (place - position_of(@parcel.hatch)).length() - hatch_radius
    :tray => distance_from_tray(@parcel, place)
  }
}

pub fn fixtures_of(parcels: [Parcel]) -> List<Fixture> {
  parcels.flat_map(parcel => Part.all.map(part => Fixture { parcel, part }))
}

// The nearest hatch or tray that's within reach.
pub fn find_fixture(parcels: [Parcel], place: Vector) -> Fixture? {
  nearest = try fixtures_of(parcels).min_by(fixture => fixture.distance_to(place))
  if nearest.distance_to(place) <= grabbing_distance { nearest } else { none }
}

// The ramps and the girders as one drawing, so that the eraser treats them alike.
pub fn all_lines(setup: Setup) -> Drawing {
  var lines = Drawing(999, [])
  for line in setup.drawing.ramps + setup.level.girders {
    if not lines.has(line) {
      lines.add(line) catch _ { panic("a lawful room has far less line") }
    }
  }

  lines
}

// A girder that lies exactly under a ramp stays until the ramp has gone.
fn with_lines_left(take setup: Setup, left: Drawing) -> Setup {
  setup.level.girders.retain(girder => left.has(girder) or setup.drawing.has(girder))
  for index in reverse 0..setup.drawing.ramps.size {
    if not left.has(setup.drawing.ramps[index]) { setup.drawing.erase(index) }
  }

  setup
}
