import ./shelf { room_of, two_rooms }

test "a saved room comes back, unless any part of it is damaged" {
  room = room_of(two_rooms(), each("mine", "gift"))
  text = json.encode(room)
  expect Room.from_saved(text) == room
  expect Room.from_saved(text[..text.size / 2]) is none
  for (right, wrong) in [
    (`"x":22`, `"x":23`),
    (`"x":15`, `"x":25`),
    (`"oolu"`, `"plumb"`),
    (`"girders"`, `"girdles"`),
    (`"bottle":30`, `"bottle":6`),
    (`"origin":"`, `"origin":"un`),
  ] {
    expect text.contains(right) and Room.from_saved(text.replace(right, wrong)) is none
  }
}

test "a received room is dropped if its plan no longer passes, or if it's passed off as built" {
  text = json.encode(room_of(two_rooms(), "gift"))
  expect Room.from_saved(text.replace(`"limit":15`, `"limit":10`)) is none
  expect Room.from_saved(text.replace("received", "built")) is none
}
