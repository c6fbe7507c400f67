// Reads back the figures that are lettered in the pictures.
import browser
import test_tabs { BrowserTab, css }
import ./page_helpers {
  build_room_a, drag, begin_drag, enter, half_solve_level_12, notices, open_game, outcomes,
  point_at, toggle_hold, wind_to,
}
import ./paint/brush { Lettering }
import ./rules/levels { level_count }

with test_tabs, Lettering = InvisibleInk {}

type InvisibleInk {}

InvisibleInk is Lettering {
  fn write(self, _pen: CanvasRenderingContext2D, _text: Str) {}
}

// The room letters its hatches, its damage tags, its parcels and then any price. After it, each
// side view letters its hatch and its parcel.
fn figures_lettered_by(step: fn()) -> List<Text> {
  lettered_by(step).filter(text => text[0].is_digit())
}

fn lettered_by(step: fn()) -> List<Text> {
  earlier = Lettering.write.calls.size
  step()
  Lettering.write.calls[earlier..].map(call => call.args.text)
}

test "hatches and parcels are lettered with their limits, and a broken parcel with its knock" {
  tab = open_game()
  expect figures_lettered_by(() => wind_to(tab, "end"))
    == ["15", "14", "19.1 > 15", "17.1 > 14", "15", "14"]
  expect figures_lettered_by(() => wind_to(tab, "home"))
    == ["15", "14", "19.1 > 15", "17.1 > 14", "15", "14", "15", "15", "14", "14"]
}

test "on every level, the pictures have the same figures as the reports beside them" {
  set_time_limit(120s)
  tab = open_game()
  for number in 1..=level_count {
    tab.click("Level {number}")
    wind_to(tab, "end")
    knocks = tab.texts(css(".knock p:first-child b"))
    limits = tab.texts(css(".knock p:last-child b")).map(text => text.replace(" m/s", ""))
    var tags = List<Text>()
    for i, outcome in outcomes(tab) {
      if outcome == "Broken" { tags.push("{knocks[i]} > {limits[i]}") }
    }

    side_views = limits.flat_map(limit => List.filled(2, limit))
    expect figures_lettered_by(() => wind_to(tab, "home")) == limits + tags + limits + side_views
  }
}

test "a tag has the knock that broke the parcel, and not an earlier one" {
  tab = open_game()
  tab.click("Level 3")

  // Plumb's parcel survives a knock of 9.9 on this ramp, and then hits the floor.
  drag(tab, 8.0, 9.0, 10.0, 10.0)
  expect figures_lettered_by(() => wind_to(tab, "end")).has("16.8 > 12")
}

fn delays_tagged(tab: BrowserTab) -> List<Text> {
  lettered_by(() => wind_to(tab, "end")).filter(text => text is "Stranded" | "Too slow")
}

test "a parcel that's stranded or too slow is tagged so, and no other is" {
  tab = open_game()
  drag(tab, 8.0, 10.0, 16.0, 14.0)
  expect delays_tagged(tab) == []
  drag(tab, 8.0, 8.0, 12.0, 8.0)
  expect delays_tagged(tab) == ["Stranded"] and outcomes(tab) == ["Stranded", "Delivered"]
  tab.click("Clear")
  drag(tab, 7.0, 0.0, 20.0, 7.0)
  drag(tab, 0.0, 3.0, 12.0, 0.0)
  expect delays_tagged(tab) == ["Too slow"] and outcomes(tab) == ["Broken", "Too slow"]
}

test "an author's label is lettered at once, and so is what a girder does to a parcel" {
  tab = build_room_a()
  enter(tab, "Plumb’s label", "10")
  expect figures_lettered_by(() => wind_to(tab, "end"))[..3] == ["10", "14", "10.8 > 10"]
  tab.click("Girder")
  drag(tab, 9.0, 6.0, 11.0, 6.0)
  expect delays_tagged(tab) == ["Stranded"]
}

test "a hatch in hand is tagged with the reason, just where it would be refused" {
  tab = build_room_a()
  tab.click("Move")
  begin_drag(tab, 10.0, 5.0, 10.0, 7.0)
  expect lettered_by(() => point_at(tab, 10.0, 10.0)).has("Too near a ramp")
  expect not lettered_by(() => point_at(tab, 10.0, 9.0)).has("Too near a ramp")
}

fn damage_tagged(tab: BrowserTab) -> List<Text> {
  wind_to(tab, "home")
  figures_lettered_by(() => wind_to(tab, "end")).filter(figure => figure.contains(">"))
}

test "a held parcel's damage tag goes, and comes back when it's released" {
  tab = half_solve_level_12()
  expect damage_tagged(tab) == ["18.1 > 14", "16.6 > 13"]
  toggle_hold(tab, "Tock")
  expect damage_tagged(tab) == ["16.6 > 13"]
  toggle_hold(tab, "Tock")
  expect damage_tagged(tab) == ["18.1 > 14", "16.6 > 13"]
}

test "a held parcel isn't tagged as stranded" {
  tab = open_game()
  drag(tab, 8.0, 8.0, 12.0, 8.0)
  toggle_hold(tab, "Plumb")
  expect delays_tagged(tab) == []
  toggle_hold(tab, "Plumb")
  expect delays_tagged(tab) == ["Stranded"]
}

test "a held guest's tray still breaks another's parcel, and their hatch can't be covered" {
  tab = open_game()
  tab.click("Level 11")
  toggle_hold(tab, "Krabb")
  expect damage_tagged(tab)[0] == "15.0 > 14" and outcomes(tab)[0] == "Broken"
  drag(tab, 1.0, 17.0, 3.0, 17.0)
  expect notices(tab) == ["A ramp can’t cover a hatch."] and tab.is_disabled("Undo")
}

fn is_invited(tab: BrowserTab) -> Bool {
  wind_to(tab, "home")
  lettered_by(() => wind_to(tab, "end")).has("Drag from here")
}

test "a newcomer is shown where to drag, except during a hint, and not after a pass" {
  tab = open_game()
  expect is_invited(tab)
  tab.click("Hint")
  expect not is_invited(tab)
  tab.click("Hide")
  expect is_invited(tab)
  drag(tab, 8.0, 10.0, 16.0, 14.0)
  tab.click("Clear")
  expect not is_invited(tab)
}

fn prices_at(tab: BrowserTab, x: F64, y: F64) -> List<Text> {
  figures_lettered_by(() => point_at(tab, x, y)).filter(figure => figure.ends_with(" ink"))
}

test "a stroke in hand is tagged with its price, unless it's refused" {
  tab = open_game()
  point_at(tab, 9.0, 10.0)
  tab.pointer_down()
  expect prices_at(tab, 15.0, 13.0) == ["7 ink"]
  expect prices_at(tab, 12.0, 14.0) == ["5 ink"]

  // This would cover Plumb's hatch.
  expect prices_at(tab, 10.0, 5.0) == []
}

test "a ramp that's being adjusted is tagged with the whole price of its new shape" {
  tab = open_game()
  drag(tab, 2.0, 9.0, 5.0, 9.0)
  drag(tab, 2.0, 14.0, 8.0, 14.0)
  tab.press("a")
  tab.pointer_down()
  expect prices_at(tab, 12.0, 14.0) == ["10 ink"]
}
