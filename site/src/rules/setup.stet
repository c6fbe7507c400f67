// A room with the ramps that are drawn in it, and the changes that its author can make.
import ./ambassador { Ambassador }
import ./drawing { Drawing, Ink }
import ./geometry { Vector, position_of, vector }
import ./laws { Fault, fault_in, is_lawful, is_free_for_hatch, most_guests }
import ./level { Level, Parcel, SpeedLimit }
import ./ramp { Peg, Ramp, peg, room_size }

const newcomers_label = 15

// This is what one step of Undo restores.
pub data Setup { level: Level, drawing: Drawing }

pub type Change =
  | title(Text)
  | bottle(Int)
  | invite(Ambassador)
  | dismiss(Ambassador)
  | label(Ambassador, Int)
  | hatch(Ambassador, Peg)
  | tray(Ambassador, Peg)
  | girders(List<Ramp>)

// The same ramps in the changed room. A change that would break a law fails with that Fault.
pub fn Setup.with_change(self, change: Change) -> Setup {
  claim if succeeds { is_lawful(result.level, result.drawing.ramps) }

  // No change to the room costs its author a ramp, or leaves the drawing with the old bottle.
  claim if succeeds {
    result.drawing.ramps == @drawing.ramps and result.drawing.bottle == result.level.bottle
  }

  // A change to one guest, or to one setting, leaves all the others alone.
  claim if succeeds { leaves_the_rest(@level, change, result.level) }

  level = changed(@level, change, @drawing.ramps)
  if fault_in(level, @drawing.ramps) is some(fault) { fail fault }
  drawing = level.drawing_of(@drawing.ramps) else panic("lawful ramps can be drawn")
  Setup { level, drawing }
}

spec fn leaves_the_rest(earlier: Level, change: Change, later: Level) -> Bool {
  mail = earlier.parcels
  later.plan == earlier.plan
    and later.title == (if change is :title(text) { text } else { earlier.title })
    and later.bottle == (if change is :bottle(ink) { ink } else { earlier.bottle })
    and later.girders == (if change is :girders(lines) { lines } else { earlier.girders })
    and match change {
      :title(_) | :bottle(_) | :girders(_) => later.parcels == mail
      :invite(guest) => later.parcels.size == mail.size + 1
        and later.parcels[..mail.size] == mail
        and later.parcels[mail.size].owner == guest
      :dismiss(guest) => later.parcels == mail.filter(parcel => parcel.owner != guest)
      :label(guest, _) | :hatch(guest, _) | :tray(guest, _) => later.parcels.size == mail.size
        and (every i in 0..mail.size { mail[i].owner == guest or later.parcels[i] == mail[i] })
    }
}

fn changed(take level: Level, change: Change, ramps: [Ramp]) -> Level {
  match change {
    :title(text) => level.title = text
    :bottle(ink) => level.bottle = Ink.of(ink) else fail Fault.bad_bottle
    :girders(lines) => level.girders = lines
    :invite(guest) => return with_newcomer(level, guest, ramps)
    :dismiss(guest) => {
      others = level.parcels.filter(parcel => parcel.owner != guest)
      if others.is_empty() { fail Fault.too_few_guests }
      level.parcels = others
    }
    :label(guest, speed) => {
      limit = SpeedLimit.of(speed) else fail Fault.bad_label
      change_parcel(edit level, guest, parcel => parcel.limit = limit)
    }
    :hatch(guest, spot) => change_parcel(edit level, guest, parcel => parcel.hatch = spot)
    :tray(guest, spot) => change_parcel(edit level, guest, parcel => parcel.tray = spot)
  }

  level
}

fn change_parcel(edit level: Level, guest: Ambassador, change: fn(edit Parcel)) {
  if level.parcels.find_where(parcel => parcel.owner == guest) is some(index) {
    change(edit level.parcels[index])
  }
}

// The tray goes as near as it can to the middle of the guest's floor, and the hatch high above it.
// Every spot is tried before the guest is turned away.
fn with_newcomer(level: Level, owner: Ambassador, ramps: [Ramp]) -> Level {
  if level.parcels.size >= most_guests { fail Fault.too_many_guests }
  if level.parcels.any(parcel => parcel.owner == owner) { fail Fault.repeated_guest }

  (middle, floorward) = (vector(12.0, 12.0), vector(owner.heading.x, owner.heading.y))
  hatches =
    pegs_nearest(middle - floorward * 7.0).filter(spot => is_free_for_hatch(spot, level, ramps))
  for tray in pegs_nearest(middle + floorward * 12.0) {
    for hatch in hatches {
      parcel = Parcel { owner, hatch, tray, limit: newcomers_label }
      fuller = Level { ..level, parcels: level.parcels + [parcel] }
      match fault_in(fuller, ramps) {
        none => return fuller
        some(:tray_outside | :trays_touch) => break
        else => continue
      }
    }
  }

  fail Fault.no_spot_for_guest
}

fn pegs_nearest(point: Vector) -> List<Peg> {
  var pegs = List<Peg>()
  for y in 0..=room_size {
    for x in 0..=room_size { pegs.push(peg(x, y)) }
  }

  pegs.sorted_by(spot => (position_of(spot) - point).length_squared())
}
