// How the page puts the rules' facts into words.
import ./rules/ambassador { Ambassador }
import ./rules/drawing { Refusal }
import ./rules/flight { Outcome }
import ./rules/laws { Fault }
import ./rules/level { Level }
import ./rules/link { Obstacle }
import ./rules/room { Origin }
import ./rules/shelf { shelf_size }

// This rounds up, so a knock that broke a parcel never reads as being within its limit.
pub fn speed(meters_a_second: F64) -> Text { ((meters_a_second * 10.0).ceil() / 10.0).to_fixed(1) }

expect speed(12.0) == "12.0" and speed(12.001) == "12.1"

test "the least speed that's above a label reads as above it" {
  limit = each(1..=99)
  expect speed(F64(limit)) == "{limit}.0" and speed(F64(limit).nextafter(100.0)) == "{limit}.1"
}

pub table tag_for(refusal: Refusal) -> Str {
  :blocks_hatch  => "Blocks a hatch"
  :already_drawn => "Already drawn"
  :out_of_ink    => "Not enough ink"
}

pub table advice_on(refusal: Refusal) -> Str {
  :blocks_hatch  => "A ramp can’t cover a hatch."
  :already_drawn => "That ramp is already there."
  :out_of_ink    => "There isn’t enough ink. Erase a ramp to get its ink back."
}

pub table reason_for(fault: Fault) -> Str {
  :bad_title         => "A title has 1 to 40 characters, and can’t be blank."
  :bad_bottle        => "A bottle holds 1 to 60 ink."
  :bad_label         => "A label is a speed of 1 to 30."
  :bottle_not_whole  => "A bottle has to hold a whole number of ink, from 1 to 60."
  :label_not_whole   => "A label has to be a whole number from 1 to 30."
  :too_few_guests    => "A room needs at least two guests."
  :too_many_guests   => "A room takes at most four guests."
  :repeated_guest    => "That guest is already here."
  :too_many_girders  => "A room takes at most 12 girders."
  :repeated_girder   => "That girder is already there."
  :repeated_ramp     => "That ramp is already there."
  :bottle_below_ink  => "The bottle can’t hold less than the ink that’s drawn."
  :tray_outside      => "A tray has to lie wholly in the room."
  :trays_touch       => "Two trays can’t touch."
  :hatch_near_wall   => "A hatch has to be at least one square from every wall."
  :hatch_near_hatch  => "Two hatches have to be at least two squares apart."
  :hatch_near_tray   => "A hatch has to be at least one square from every tray."
  :hatch_near_girder => "A hatch has to be at least one square from every girder."
  :hatch_near_ramp   => "A hatch has to be at least one square from every ramp."
  :no_spot_for_guest => "There’s no place for another hatch and tray. Erase a girder or a ramp."
}

// A short reason, for the faults that dragging can cause.
pub table tag_for_fault(fault: Fault) -> Str {
  :too_many_girders  => "No girders left"
  :repeated_girder   => "Already drawn"
  :tray_outside      => "Outside the room"
  :trays_touch       => "Trays would touch"
  :hatch_near_wall   => "Too near a wall"
  :hatch_near_hatch  => "Hatches too close"
  :hatch_near_tray   => "Hatch too near a tray"
  :hatch_near_girder => "Hatch too near a girder"
  :hatch_near_ramp   => "Too near a ramp"
  else               => "Not allowed"
}

pub fn status_of(outcome: Outcome?) -> Str {
  match outcome {
    none => "On its way"
    some(:delivered) => "Delivered"
    some(:broken) => "Broken"
    some(:stranded) => "Stranded"
    some(:late) => "Too slow"
  }
}

pub const last_parcel = "At least one parcel has to be sent. Release another guest’s mail first."

pub fn note_on_holds(guests: [Ambassador]) -> Text {
  var names = guests.map(guest => Text(guest.surname))
  last = names.pop() else panic("somebody's mail is held")
  listed = if names.is_empty() { last } else { "{names.join(", ")} and {last}" }
  "Mail is held for {listed}. Release it to try for a pass."
}

pub fn appraisal_of(ink: Int, level: Level) -> Text {
  match level.seal_for(ink) {
    :bronze => "Save {ink - level.silver_limit()} more ink for silver."
    :silver => "Save {ink - level.par()} more ink for gold."
    :gold if ink == level.par() => "That’s par. The Treasury is delighted."
    :gold => "That’s {level.par() - ink} under par. The postmaster would like a word."
  }
}

pub const shelf_is_full: Text =
  "The shelf is full, with {shelf_size} rooms. Delete one to make space for another."

pub const link_is_bad =
  "That link can’t be opened. It’s incomplete, or holds a room that couldn’t have been shared."

pub table name_of(origin: Origin) -> Str {
  :built    => "Built by you"
  :received => "Received"
}

pub table explain(obstacle: Obstacle) -> Str {
  :drawing_fails  => "Your drawing has to deliver every parcel first."
  :needs_no_ramps => "This room needs no ramps, so there’s nothing to solve."
}
