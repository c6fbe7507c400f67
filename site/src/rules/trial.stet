// A trial sends all of a level's parcels through one drawing. Gravity is reset between them, so
// they never meet each other.
import ./drawing { Drawing }
import ./flight { Flight, ends_at_rest, fly }
import ./level { Level, Parcel }
import ./ramp { Ramp, are_different, are_same_lines, picture_has_no_history, picture_of }
import ./surfaces { is_whole, surfaces_of }

pub type Trial {
  pub readonly level: Level,
  pub readonly drawing: Drawing,
  pub readonly flights: List<Flight>,
}
  // There's a flight for each parcel, and every one of them went through this very drawing.
  claim @flights.size == @level.parcels.size
  claim every i in 0..@flights.size { identical(@flights[i], flight_of(@level, i, @drawing)) }
  claim every i in 0..@flights.size {
    if @flights[i].outcome == :delivered { is_safely_home(@level.parcels[i], @flights[i]) }
  }

spec fn is_safely_home(parcel: Parcel, flight: Flight) -> Bool {
  parcel.is_in_tray(flight.end())
    and ends_at_rest(flight.path)
    and not (any knock in flight.knocks { knock.speed > F64(parcel.limit) })
}

// The order of the surfaces settles a tie between two contacts, and a line's direction affects its
// rounding. So a parcel is flown through pictures, which are the same however they were drawn.
fn flight_of(level: Level, index: Int, drawing: Drawing) -> Flight {
  claim last fly returned flight and identical(result, flight)
  claim before fly(parcel, surfaces) {
    parcel == level.parcels[index]
      and is_whole(surfaces, level.parcels, picture_of(level.girders), picture_of(drawing.ramps))
  }

  (girders, ramps) = (picture_of(level.girders), picture_of(drawing.ramps))
  fly(level.parcels[index], surfaces_of(level.parcels, girders, ramps))
}

pub fn Trial.new(level: Level, drawing: Drawing) -> Trial {
  claim identical(result.level, level) and identical(result.drawing, drawing)

  flights = List.filled_by(level.parcels.size, i => flight_of(level, i, drawing))
  Trial { level, drawing, flights }
}

// Two drawings that look alike give the very same flights, whatever the order of their ramps, and
// whichever end each was begun from.
pub proof fn one_picture_has_one_result(level: Level, first: Drawing, second: Drawing) {
  require every ramp in first.ramps { second.has(ramp) }
  require every ramp in second.ramps { first.has(ramp) }
  claim if Trial(level, first) returns one and Trial(level, second) returns other {
    identical(one.flights, other.flights)
  }

  picture_has_no_history(first.ramps, second.ramps)
}

// So do two rooms whose girders look alike. No lawful room has the same girder twice.
pub proof fn girders_have_one_result(level: Level, redrawn: List<Ramp>, drawing: Drawing) {
  require are_different(level.girders) and are_different(redrawn)
  require are_same_lines(level.girders, redrawn)
  claim if Trial(level, drawing) returns one
      and Trial(Level { ..level, girders: redrawn }, drawing) returns other {
    identical(one.flights, other.flights)
  }

  picture_has_no_history(level.girders, redrawn)
}

pub fn Trial.passes(self) -> Bool {
  claim result
    == (every i in 0..@level.parcels.size { flight_of(@level, i, @drawing).outcome == :delivered })

  // No level is passed while any ambassador's tray is empty, or holds damaged goods.
  claim if result {
    every i in 0..@level.parcels.size { is_safely_home(@level.parcels[i], @flights[i]) }
  }

  @flights.all(flight => flight.outcome == :delivered)
}

// Less is better.
pub fn Trial.score(self) -> Int? {
  if @passes() { @drawing.ink_used() } else { none }
}

pub fn Trial.beats(self, best: Int?) -> Bool {
  // A record never falls to a drawing that loses a parcel, or to one that saves no ink.
  claim result == (@passes() and (if best is some(least) { @drawing.ink_used() < least }))

  ink = @score() else return false
  best.map(least => ink < least) else true
}
