// The part of a trial that's sent while some mail is held. The trial knows nothing of holds, so a
// held guest's tray is as solid as ever.
import ./ambassador { Ambassador }
import ./drawing { Drawing }
import ./flight { Flight }
import ./holds { Holds }
import ./level { Level }
import ./trial { Trial }

// A held parcel has no flight here, so nothing can show it, sound it or wait for it.
pub type Dispatch {
  pub readonly level: Level,
  pub readonly drawing: Drawing,
  pub readonly flights: List<Flight?>,
}
  claim @flights.size == @level.parcels.size

pub fn Dispatch.new(trial: Trial, holds: Holds) -> Dispatch {
  claim identical(result.level, trial.level) and identical(result.drawing, trial.drawing)

  // Just the held parcels stay behind, and each of the others flies as it does with nothing held.
  claim every i, parcel in trial.level.parcels {
    if result.flights[i] is some(flight) {
      not holds.has(parcel.owner) and identical(flight, trial.flights[i])
    } else {
      holds.has(parcel.owner)
    }
  }

  flights: List<Flight?> = List.filled_by(
    trial.flights.size,
    i => if holds.has(trial.level.parcels[i].owner) { none } else { trial.flights[i] },
  )

  Dispatch { level: trial.level, drawing: trial.drawing, flights }
}

pub fn Dispatch.passes(self) -> Bool { @flights.all(flight => flight?.outcome == :delivered) }

// Holding back a parcel that would fail, or any other, is no way to pass a level.
pub proof fn held_mail_never_passes(trial: Trial, holds: Holds) {
  claim if Dispatch(trial, holds) returns dispatch {
    dispatch.passes()
      == (trial.passes() and not (any parcel in trial.level.parcels { holds.has(parcel.owner) }))
  }
}

pub fn Dispatch.sent_count(self) -> Int { @flights.count(flight => flight is not none) }

pub fn Dispatch.delivered_count(self) -> Int {
  @flights.count(flight => flight?.outcome == :delivered)
}

pub fn Dispatch.last_tick(self) -> Int {
  // No parcel that was sent is cut short, and nothing else is waited for.
  claim every flight in @flights {
    if flight is some(sent) { sent.last_tick() <= result }
  }

  claim result == 0 or any flight in @flights { flight?.last_tick() == result }

  @flights.filter_map(flight => flight?.last_tick()).max() else 0
}

// These are in the order of the side views.
pub fn Dispatch.held_guests(self) -> List<Ambassador> {
  var guests = List<Ambassador>()
  for i, parcel in @level.parcels {
    if @flights[i] is none { guests.push(parcel.owner) }
  }

  guests
}
