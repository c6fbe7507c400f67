// Pencil lines, which cost nothing and which no parcel touches.
import ../rules/ramp { Ramp, line }
import ./game
import ./progress { Place }

// This passes the first level a little over par, which leaves a newcomer something to trim.
pub const first_stroke = line(8, 10, 16, 14)

var taken_by_place = Map<Place, Int>()

live taken = @taken_by_place.get(game.place) else 0

pub live penciled: List<Ramp> = game.level.plan[..@taken]
pub live are_all_shown = @taken == game.level.plan.size

pub live is_newcomer =
  game.place == :level(1) and game.drawing.ramps.is_empty() and progress.best_ink(1) is none

pub fn show_next_or_hide() {
  @taken_by_place[game.place] = if @are_all_shown { 0 } else { @taken + 1 }
}

pub fn forget_deleted_rooms() {
  @taken_by_place.retain((place, _) => not progress.is_deleted(place))
}
