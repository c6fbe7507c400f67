// A figure that an author types, on its way to becoming a change to the room.
import ./ambassador { Ambassador }
import ./laws { Fault }
import ./setup { Change }

pub type Figure = bottle | label(Ambassador)

// What's in a figure's field when the entry ends.
pub type Entry = blank | whole(Int) | not_whole

// A whole number's range is checked later, with the rest of the room. Someone who leaves a field
// blank has typed no fraction, so they're just told the range.
pub fn change_for(figure: Figure, entry: Entry) -> Change {
  match (figure, entry) {
    (:bottle, :whole(ink)) => :bottle(ink)
    (:bottle, :blank) => fail Fault.bad_bottle
    (:bottle, :not_whole) => fail Fault.bottle_not_whole
    (:label(guest), :whole(speed)) => :label(guest, speed)
    (:label(_), :blank) => fail Fault.bad_label
    (:label(_), :not_whole) => fail Fault.label_not_whole
  }
}
