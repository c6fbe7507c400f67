import ./ramp { line }
import ./trials { trial_of }

const at_par = line(9, 10, 15, 13)

fn album_of(ramps: [Ramp]) -> Album {
  var album = Album {}
  album.by_level[1] = ramps
  album
}

test "a drawing scores on its own level alone" {
  expect album_of([at_par]).score(1) == 7
  expect album_of([at_par]).score(2) is none
  expect album_of(level_at(2).plan).score(1) is none
  expect album_of([]).score(1) is none
}

test "a saved drawing may use the whole bottle, and no more" {
  expect album_of([at_par, line(0, 1, 0, 24)]).score(1) == 30
  expect album_of([at_par, line(0, 0, 0, 24)]).drawing(1) is none
}

test "saved text is refused if a ramp is off the grid, or has no length" {
  text = json.encode(album_of([line(1, 2, 24, 2)]))
  expect json.try_decode<Album>(text) == album_of([line(1, 2, 24, 2)])
  expect json.try_decode<Album>(text.replace("24", each("25", "-1", "1"))) is none
}

test "a best gives way to a cheaper pass, but not to a tie or a cheaper failure" {
  var album = album_of([at_par, line(0, 20, 2, 20)])
  album.keep_if_best(1, trial_of(1, [line(8, 10, 16, 14)]))
  album.keep_if_best(1, trial_of(1, []))
  expect album == album_of([at_par, line(0, 20, 2, 20)])
  album.keep_if_best(1, trial_of(1, [at_par]))
  expect album == album_of([at_par])
}

test "a saved best that doesn't pass gives way to any pass" {
  var album = album_of([line(1, 9, 2, 9)])
  album.keep_if_best(1, trial_of(1, [line(8, 10, 16, 14)]))
  expect album.score(1) == 9
}
