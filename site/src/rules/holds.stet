// Whose mail the player is holding back.
import ./ambassador { Ambassador }
import ./level { Parcel }

pub type Holds { pub readonly guests: List<Ambassador> }

pub fn Holds.new() -> Holds {
  claim result.guests.is_empty()

  Holds { guests: [] }
}

pub fn Holds.has(self, guest: Ambassador) -> Bool { @guests.has(guest) }

// Holds a guest's mail, or releases it. Returns false if that would leave nothing to send.
pub fn Holds.toggle(edit self, guest: Ambassador, parcels: [Parcel]) -> Bool {
  spec was_held = old @has(guest)
  claim result
    == (was_held or any parcel in parcels { parcel.owner != guest and not old @has(parcel.owner) })
  claim if result { @has(guest) != was_held } else { identical(self, old self) }
  claim every other: Ambassador { other == guest or @has(other) == old @has(other) }

  // The player is never left with no delivery to watch.
  claim if old @sends_any(parcels) { @sends_any(parcels) }

  if @has(guest) {
    @guests.retain(other => other != guest)
    return true
  }

  if parcels.all(parcel => parcel.owner == guest or @has(parcel.owner)) { return false }
  @guests.push(guest)
  true
}

// After a change to the room, this forgets the guests who have left. If all the others are held,
// it releases them.
pub fn Holds.fit_to(edit self, parcels: [Parcel]) {
  claim every guest: Ambassador {
    @has(guest)
      == (old @has(guest)
        and (any parcel in parcels { parcel.owner == guest })
        and (any parcel in parcels { not old @has(parcel.owner) }))
  }

  claim parcels.is_empty() or @sends_any(parcels)

  if not @sends_any(parcels) { @guests.clear() }
  @guests.retain(guest => parcels.any(parcel => parcel.owner == guest))
}

pub fn Holds.sends_any(self, parcels: [Parcel]) -> Bool {
  parcels.any(parcel => not @has(parcel.owner))
}
