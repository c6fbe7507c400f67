import ./levels { level_count }
import ./ramp { line }
import ./rule_helpers { trial_of }

const at_par = line(9, 10, 15, 13)

fn album_of(ramps: [Ramp]) -> Album {
  var album = Album {}
  album.by_level[1] = ramps
  album
}

test "a drawing scores on its own level alone" {
  expect album_of([at_par]).score(1) == 7
  expect album_of([at_par]).score(2) is none
  expect album_of(level_at(2).plan).score(1) is none
  expect album_of([]).score(1) is none
}

test "a saved drawing may use the whole bottle, and no more" {
  expect album_of([at_par, line(0, 1, 0, 24)]).score(1) == 30
  expect album_of([at_par, line(0, 0, 0, 24)]).drawing(1) is none
}

test "saved text is refused if a ramp is off the grid, or has no length" {
  text = json.encode(album_of([line(1, 2, 24, 2)]))
  expect Album.from_saved(text) == album_of([line(1, 2, 24, 2)])
  expect Album.from_saved(text.replace("24", each("25", "-1", "1"))) is none
}

test "whatever is saved is read back" (album: Album) {
  expect Album.from_saved(json.encode(album)) == album
}

// Puts the text in place of one drawing in a full album, and expects to lose just that one.
fn expect_dropped_alone(number: LevelNumber, damaged: Str) {
  var album = Album {}
  for each_number in 1..=level_count { album.by_level[each_number] = level_at(each_number).plan }
  text = json.encode(album).replace(json.encode(level_at(number).plan), damaged)
  album.by_level.retain((other, _) => other != number)
  expect Album.from_saved(text) == album
}

test "any stray value in a drawing, or in its place, costs that whole drawing and no other" (
  number: LevelNumber,
  sample: json.Sample,
) {
  (stray, ramp) = (sample.tree().json(), json.encode(at_par))
  expect_dropped_alone(number, "[{ramp},{stray}]")
  expect_dropped_alone(number, "[{stray},{ramp}]")
  expect_dropped_alone(number, "[{ramp.replace(json.encode(at_par.to), stray)}]")
  if stray != "[]" { expect_dropped_alone(number, stray) }
}

test "any wrong figure or name in a ramp costs that whole drawing and no other" {
  (right, wrong) = each(
    ("24", "25"),
    ("24", "-1"),
    ("24", "1"),
    ("24", "2.5"),
    ("24", "1e999"),
    ("24", "null"),
    ("24", `24,"x":23`),
    (`"to"`, `"from"`),
    (`"to"`, `"too"`),
  )
  drawing: List<Ramp> = [at_par, line(1, 2, 24, 2)]
  expect_dropped_alone(each(1..=level_count), json.encode(drawing).replace(right, wrong))
}

test "text that can't be told apart into levels isn't read" {
  text = each("", "junk", "[]", `{"by_level":[[1,[]],[2,[`, `{"by_level":7}`, `{"by_level":[7,8]}`)
  expect Album.from_saved(text) is none
}

test "a best gives way to a cheaper pass, but not to a tie or a cheaper failure" {
  var album = album_of([at_par, line(0, 20, 2, 20)])
  album.keep_if_best(1, trial_of(1, [line(8, 10, 16, 14)]))
  album.keep_if_best(1, trial_of(1, []))
  expect album == album_of([at_par, line(0, 20, 2, 20)])
  album.keep_if_best(1, trial_of(1, [at_par]))
  expect album == album_of([at_par])
}

test "a saved best that doesn't pass gives way to any pass" {
  var album = album_of([line(1, 9, 2, 9)])
  album.keep_if_best(1, trial_of(1, [line(8, 10, 16, 14)]))
  expect album.score(1) == 9
}
