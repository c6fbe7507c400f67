// The laws that a workshop room has to keep, whether it was built here or came in a link.
import ./geometry { position_of }
import ./level { Level, Parcel }
import ./ramp { Peg, Ramp, are_different, room_size, squared_distance }
import ./trays { distance_from_tray, do_trays_touch, is_tray_in_room }

pub const longest_title = 40
pub const fullest_bottle = 60
pub const highest_label = 30
pub const fewest_guests = 2
pub const most_guests = 4
pub const most_girders = 12

// Why a room, or a change to one, is refused.
pub type Fault =
  | bad_title
  | bad_bottle
  | bad_label
  | bottle_not_whole
  | label_not_whole
  | too_few_guests
  | too_many_guests
  | repeated_guest
  | too_many_girders
  | repeated_girder
  | repeated_ramp
  | bottle_below_ink
  | tray_outside
  | trays_touch
  | hatch_near_wall
  | hatch_near_hatch
  | hatch_near_tray
  | hatch_near_girder
  | hatch_near_ramp
  | no_spot_for_guest

// These are README.md's words and figures, for a room with these ramps drawn in it.
pub spec fn is_lawful(level: Level, ramps: [Ramp]) -> Bool {
  (mail, title) = (level.parcels, level.title)
  not title.is_blank()
    and title.char_count() <= 40
    and not title.has('\n')
    and not title.has('\r')
    and 1 <= level.bottle <= 60
    and ramps.sum(ramp => ramp.cost()) <= level.bottle
    and 2 <= mail.size <= 4
    and level.girders.size <= 12
    and are_different(level.girders)
    and are_different(ramps)
    and (every parcel in mail { is_well_placed(parcel, level, ramps) })
    and (every later in 0..mail.size {
      every earlier in 0..later { keep_apart(mail[earlier], mail[later]) }
    })
}

spec fn is_well_placed(parcel: Parcel, level: Level, ramps: [Ramp]) -> Bool {
  hatch = parcel.hatch
  1 <= parcel.limit <= 30
    and is_tray_in_room(parcel)
    and 1 <= hatch.x <= 23
    and 1 <= hatch.y <= 23
    and (every girder in level.girders { not girder.crowds(hatch) })
    and (every ramp in ramps { not ramp.crowds(hatch) })
    and (every other in level.parcels { not (distance_from_tray(other, position_of(hatch)) < 1.0) })
}

spec fn keep_apart(first: Parcel, second: Parcel) -> Bool {
  (run, rise) = (first.hatch.x - second.hatch.x, first.hatch.y - second.hatch.y)
  first.owner != second.owner and run * run + rise * rise >= 4 and not do_trays_touch(first, second)
}

// The first law that the room breaks, with these ramps drawn in it.
pub fn fault_in(level: Level, ramps: [Ramp]) -> Fault? {
  claim (result is none) == is_lawful(level, ramps)

  mail = level.parcels
  if not is_title(level.title) { return :bad_title }
  if not (1 <= level.bottle <= fullest_bottle) { return :bad_bottle }
  if mail.any(parcel => parcel.limit > highest_label) { return :bad_label }
  if mail.size < fewest_guests { return :too_few_guests }
  if mail.size > most_guests { return :too_many_guests }
  if any_pair(mail, (a, b) => a.owner == b.owner) { return :repeated_guest }
  if level.girders.size > most_girders { return :too_many_girders }
  if any_pair(level.girders, (a, b) => a.is_same_as(b)) { return :repeated_girder }
  if ramps.sum(ramp => ramp.cost()) > level.bottle { return :bottle_below_ink }
  if any_pair(ramps, (a, b) => a.is_same_as(b)) { return :repeated_ramp }
  if not mail.all(is_tray_in_room) { return :tray_outside }
  if any_pair(mail, do_trays_touch) { return :trays_touch }
  if mail.any(parcel => is_on_wall(parcel.hatch)) { return :hatch_near_wall }
  if any_pair(mail, (a, b) => are_too_near(a.hatch, b.hatch)) { return :hatch_near_hatch }
  if mail.any(parcel => is_near_a_tray(parcel.hatch, mail)) { return :hatch_near_tray }
  if mail.any(parcel => is_near_a_line(parcel.hatch, level.girders)) { return :hatch_near_girder }
  if mail.any(parcel => is_near_a_line(parcel.hatch, ramps)) { return :hatch_near_ramp }
  none
}

// Whether one more hatch could go here.
pub fn is_free_for_hatch(spot: Peg, level: Level, ramps: [Ramp]) -> Bool {
  not (is_on_wall(spot)
    or level.parcels.any(parcel => are_too_near(parcel.hatch, spot))
    or is_near_a_tray(spot, level.parcels)
    or is_near_a_line(spot, level.girders)
    or is_near_a_line(spot, ramps))
}

// A text field can't hold a line break, so nobody could have typed one.
fn is_title(text: Str) -> Bool {
  not text.is_blank()
    and text.char_count() <= longest_title
    and not (text.has('\n') or text.has('\r'))
}

fn are_too_near(hatch: Peg, other: Peg) -> Bool { squared_distance(hatch, other) < 4 }
fn is_on_wall(spot: Peg) -> Bool { min(spot.x, spot.y) == 0 or max(spot.x, spot.y) == room_size }
fn is_near_a_line(spot: Peg, lines: [Ramp]) -> Bool { lines.any(line => line.crowds(spot)) }

fn is_near_a_tray(spot: Peg, mail: [Parcel]) -> Bool {
  mail.any(parcel => distance_from_tray(parcel, position_of(spot)) < 1.0)
}

fn any_pair<T>(items: [T], clashes: pure fn(T, T) -> Bool) -> Bool {
  claim result == (any later in 0..items.size {
    any earlier in 0..later { clashes(items[earlier], items[later]) }
  })

  for later, item in items {
    if items[..later].any(earlier => clashes(earlier, item)) { return true }
  }

  false
}
