// What the browser keeps from one visit to the next.
import storage
import ../rules/album { Album }
import ../rules/drawing { Drawing }
import ../rules/levels { LevelNumber, level_at, level_count }
import ../rules/setup { Setup }
import ../rules/trial { Trial }
import ./game
import ./shelf_store

// Where the player can be: one of the twelve levels, or a room on the shelf.
pub type Place = level(LevelNumber) | room(id: Text)

live saved_drafts = storage.slot(
  "drafts",
  Album {},
  from_text: Album.from_saved,
  on.outside_change: game.follow_other_tabs(),
)

live saved_bests = storage.slot("bests", Album {}, from_text: Album.from_saved)
live saved_level = storage.slot("level", 1)

// These have the open room's id, or "" for a level. A reload goes by its own tab's, and a new tab
// by the latest of any.
live saved_room = storage.slot("open_room", "")
live tabs_room = storage.slot("tabs_room", "", area: :session, shows_notice: false)
live last_room = @tabs_room.found else @saved_room.value

task keep_first_room { @tabs_room.set(@last_room) }

live drafts = @saved_drafts.value
live bests = @saved_bests.value

live scores = List.filled_by(level_count, i => @bests.score(i + 1))

pub live first_unpassed = @scores.find_where(score => score is none).map(i => i + 1)
pub live total_ink = @scores.filter_map(score => score).sum()

pub fn best_ink(number: LevelNumber) -> Int? { @scores[number - 1] }

pub fn last_place() -> Place {
  if @last_room == "" { return :level(LevelNumber.of(@saved_level.value) else 1) }
  if shelf_store.shelf.rooms.has(@last_room) { :room(@last_room) } else { :level(1) }
}

pub fn remember_place(place: Place) {
  if place is :level(number) { @saved_level.set(number) }
  id: Text = if place is :room(room_id) { room_id } else { "" }
  if @saved_room.value != id { @saved_room.set(id) }
  @tabs_room.set(id)
}

// This is none for a room that has gone from the shelf.
pub fn draft_at(place: Place) -> Setup? {
  match place {
    :level(number) => {
      level = level_at(number)
      Setup { level, drawing: @drafts.drawing(number) else level.blank_drawing() }
    }
    :room(id) => (try shelf_store.shelf.rooms.get(id)).setup()
  }
}

pub fn is_deleted(place: Place) -> Bool { place is :room(id) and shelf_store.is_deleted(id) }

// This is none unless the saved best passes.
pub fn best_at(place: Place) -> Drawing? {
  match place {
    :level(number) => if best_ink(number) is none { none } else { @bests.drawing(number) }
    :room(id) => {
      room = try shelf_store.shelf.rooms.get(id)
      if room.score() is none { none } else { room.best_drawing() }
    }
  }
}

pub fn save_draft(place: Place, setup: Setup) {
  match place {
    :level(number) => @saved_drafts.change(it => it.by_level[number] = setup.drawing.ramps)
    :room(id) => shelf_store.save_draft(id, setup)
  }
}

pub fn save_if_best(place: Place, trial: Trial) {
  match place {
    :level(number) => @saved_bests.change(it => it.keep_if_best(number, trial))
    :room(id) => shelf_store.save_if_best(id, trial)
  }
}
