import ./levels { level_at }

fn mail_for(guests: [Ambassador]) -> List<Parcel> {
  guests.map(owner => Parcel { ..level_at(1).parcels[0], owner })
}

fn holding(guests: [Ambassador]) -> Holds {
  var holds = Holds()
  for guest in guests { _ = holds.toggle(guest, mail_for(Ambassador.all)) }
  holds
}

test "all but one parcel can be held, and any can be released" {
  mail = mail_for([:plumb, :oolu, :tock])
  var holds = Holds()
  expect holds.toggle(:tock, mail) and holds.toggle(:plumb, mail)
  expect not holds.toggle(:oolu, mail) and holds.guests == [:tock, :plumb]
  expect holds.toggle(:tock, mail) and holds.toggle(:oolu, mail)
  expect holds.guests == [:plumb, :oolu]
}

test "a guest who leaves and comes back isn't held, and the others still are" {
  var holds = holding([:tock, :plumb])
  holds.fit_to(mail_for([:plumb, :oolu]))
  holds.fit_to(mail_for([:plumb, :oolu, :tock]))
  expect holds.guests == [:plumb]
}

test "a room that's left with only held guests releases them all" {
  var holds = holding([:plumb, :oolu])
  holds.fit_to(mail_for([:plumb, :oolu, :tock]))
  expect holds.guests == [:plumb, :oolu]
  holds.fit_to(mail_for([:plumb, :oolu]))
  expect holds.guests == []
}
