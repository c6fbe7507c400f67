# Mail Chutes for the Embassy

A puzzle in twelve levels. Gravity points a different way for each ambassador, but the embassy can
afford only one mail system. Draw ramps that land every parcel in its own tray, unbroken, with as
little ink as you can. Then build rooms of your own, and send them to friends as links.

It's a web page written in Stet, whose pages are experimental. It has been tried only in Chromium.

    stet run --watch    # serves the page, and prints its address
    stet prove          # proves the claims
    stet test           # needs Node 22.15 or later, and Chromium

## How to play

- **Drag** in the room to draw a ramp. Dotted trails show where each parcel will go as you drag.
- **Adjust** a ramp by an end or its middle (or Shift-drag), and **Erase** it (or right-click).
- The **side views** replay every delivery after each stroke, each turned so that its ambassador's
  down is down. Click one to draw with the room that way up. The slider winds the replay.
- Match the postmaster's par for a **gold seal**. Some pars can be beaten. **Hint** pencils in the
  postmaster's ramps, one at a time. **Bring it back** restores your best, and is offered only when
  your drawing has other ramps.
- It works by touch and by keyboard too. The **?** button lists the keys. A mouse that only moves
  leaves a keyboard stroke alone, with any tool. A press abandons that stroke, and begins its own.

The browser keeps your latest and your best drawing for each level. If two tabs have a level open,
they share its drawing, and Undo in either takes back the latest change. If another tab changes a
level after you've left it, you come back to that tab's drawing, and one Undo takes back all that it
changed.

## Holding mail

Each side view has a **Hold** switch, on every level and in every room. Press it again to release.

- A held parcel isn't sent. It waits in its hatch, with no trail, preview, tag, badge or sound. Its
  side view is dimmed, reads "Held" and shows no hardest hit. Its hatch and tray stay in the room.
- The replay ends with the last parcel that was sent. The verdict counts only those, and names the
  guests whose mail is held.
- Each hold or release replays the deliveries, and isn't a step of Undo. Holding the only parcel
  that's still sent is refused, with the reason.
- Holds belong to their own tab, and aren't saved. Opening another level or room releases them all,
  and so does a reload. A guest who leaves a room and comes back isn't held, and a change to the room
  that leaves only held guests releases them all.
- Nothing passes while mail is held, so it wins no seal and sets no best. The drawing wins them as
  soon as all the mail is sent through it: on release, on coming back or reloading, or in another tab.

## The workshop

**Workshop**, beside the levels, is a shelf of up to 30 rooms that you've built or received. **New
room** copies the open level or room, without its ramps or hints.

- A room has a title of 1 to 40 characters, a bottle of 1 to 60 ink, two to four different guests
  with labels of 1 to 30, and up to 12 different girders, which cost no ink.
- What's typed is taken or refused when you press Enter, leave the field, or begin a stroke with any
  tool, by mouse or by touch. Labels and bottles are whole numbers, so 10.5, 10.0 and 1e1 are refused.
- **Move** carries a hatch or a tray, **Girder** draws a girder, and **Erase** rubs out girders as
  well as ramps. Strokes and changes to the room are steps of one Undo and Redo.
- Trays lie wholly in the room, and may touch a wall but not each other. A hatch's middle is at least
  two squares from another's, and at least one from every wall, girder, ramp and tray, counting the
  tray's inside. The bottle is never less than the ink drawn. A change that would break a rule is
  refused, with the reason, and changes nothing.
- **Share** copies and shows a link to the room and your present drawing, once that drawing passes
  and the room doesn't pass without ramps. An author wins no seal.
- A link shelves its room and opens it blank. It plays like a level, with the author's ink as par and
  the author's ramps as hints, and can be copied but not edited. The same link returns to the same
  room, even in two tabs at once. One that can't be read, or couldn't have been shared, is refused
  and saves nothing.
- If an old shelf has a link's room twice, both stay. The link opens the one with the lower best, or
  else one with a drawing, or else the first.
- The browser keeps the shelf, and a reload returns to the open room. Two tabs share a room as they
  do a level, and if one deletes it, the other goes to level 1. A damaged saved room is dropped, and
  costs nothing else. Rooms don't count toward Postmaster General.

## The rules that it keeps

"Proved" means true of every answer that the game's rules give. It doesn't promise that they always
give one. The proofs are in site/src/rules, with a few in site/src/paint and site/src/state. Two gaps
are shared by all the rules below, and are only tested:

- **The page.** That it hands the rules what you drew or typed, and shows and saves their answers.
- **The measuring.** Where the walls and a tray's sides stand, how far a point is from a line or a
  tray, whether a tray is in the room or touches another, and whether two ramps are the same one.

A *trial* sends all of a level's parcels through one drawing, and a *flight* is one parcel's journey.

**All deliveries use the identical drawing.**

- Proved: A trial has one flight for each parcel. Each is flown among all of the drawing's ramps, the
  walls, the girders and the trays, and nothing else. Each check for a collision looks at all of
  those, and finds the nearest that the parcel has run into.
- Only tested: The motion itself, including that no parcel crosses a line. Also that the pictures
  show every ramp.

**The same ramps and girders always give the same trial, however they were drawn.**

- Proved: If two drawings have the same ramps, in any order and begun from either end, their flights
  on a level are identical, in every position, knock and outcome. So are a drawing's flights in two
  lawful rooms that differ only in the order and direction of their girders.
- Proved: A drawing counts as looking like your best exactly when it has the same ramps. That "Bring
  it back" goes by this is only tested.

**A level passes only when every parcel arrives in the same trial.**

- Proved: A trial passes exactly when all of its flights are delivered, and then each parcel ended
  unbroken and at rest in its own tray, within 15 seconds. A stranded parcel is at rest outside its
  tray, and one that's too slow wasn't at rest after the whole 15 seconds. A parcel is in a tray just
  when its middle is, to the millimeter.
- Proved, for the twelve levels: A saved drawing comes back whole and within its bottle, or not at
  all. It scores its ink only if it passes again. A drawing replaces the best exactly when it passes
  with less ink, or is the first to pass, and that leaves the other levels' bests alone.
- Only tested: That a received room's best follows the same rule, and which seal a score wins. That a
  parcel which is judged at rest would have stayed there, that a sound saved drawing does come back,
  and that every level can be passed. Also that a preview is never saved or rewarded.

**A parcel breaks only above its labeled impact speed.**

- Proved: A flight ends broken exactly when one of its impacts is above the label, even if there are
  several at once. Every collision that's found gives an impact, and nothing else does.
- Only tested: Measuring an impact's speed, and that no collision is missed. The game looks for up
  to six in each 120th of a second.

**Ink is counted in whole units and refunded exactly.**

- Proved: A ramp costs its length, rounded up. Drawing takes just that, and erasing returns just
  that. The ink left and the ink drawn always add up to the bottle, which is never overdrawn.
- Proved: Adjusting a ramp refunds its old shape, charges for its new one, and keeps the other
  ramps. A refused stroke or adjustment changes nothing.
- Proved: No drawing holds the same ramp twice, or a ramp that covers a hatch.
- Only tested: Which ramp a tool takes and where it puts it, that a lawful adjustment is accepted,
  and interrupted gestures. Also that a drawing is checked against its own level's hatches.

**The figures that are lettered in the pictures are the true ones.**

- Proved: Whenever a hatch or an unbroken parcel is painted, it's lettered with that parcel's limit.
  A damage tag is lettered just for a broken flight, and ends with the parcel's limit. A ramp in hand
  that isn't refused is tagged with its cost. "Stranded" and "Too slow" are lettered just for the
  flights that end so.
- Only tested: The speed on a damage tag, that each picture paints the right parcels and stroke, and
  that lettering marks the canvas. Also a stranded parcel's badge, and that a delivered one leaves its
  tray's name in sight. Where a tag stands, and whether it's legible, aren't tested.

**Undo and Redo change only the open level, and restore its ink exactly.**

- Only tested: history.tests plays at random on three levels and in two tabs, and compares each move
  with a plain list of each level's versions.

**A damaged drawing on one level never costs another level's draft or best.**

- Only tested: Damaged text is read a level at a time. A drawing with a ramp that's off the grid, has
  no length or can't be read is dropped whole, and the page doesn't say so. The other levels come
  back, and survive the next save.
- Only tested: If the drafts' text can't be told apart into levels, as when it's cut short, the page
  starts without any drafts, and keeps the bests. At the next save, the browser keeps that text under
  "drafts.unread". The bests are read in the same way, so a cut there loses every level's best.

**Once you press Enter, leave a field or begin a stroke, the title, labels and bottle on show are
those that the room uses.**

- Only tested: typing.tests ends entries with each tool, by finger and by mouse, and types figures at
  random. Its touch screen is Chromium's emulated one, which has no keyboard on the screen.

**Every room that a link opens is lawful, and can be passed at its par, whoever made the link.**

- Proved: A room from a link is lawful, which means that it keeps the workshop's rules above. Its
  author's ramps pass it for exactly its par, and it doesn't pass with no ramps. That's checked on
  every link, and again whenever a received room is read from the browser.
- Proved: Changing a room's title, bottle or guests, moving a hatch or a tray, or adding a girder
  leaves the room lawful. It keeps every ramp, and leaves the other guests and settings alone. The
  check on a room fails exactly when it breaks one of the workshop's rules.
- Only tested: That Erase takes just the girders and ramps that it should, and that strokes and Undo
  keep a room lawful. Also that a change does what was asked, that a new guest finds a place if there
  is one, and that a refusal gives the right reason.

**A friend gets exactly the room that was shared, and the same ramps give the same trial there.**

- Proved: Share makes a copy of the room, which gets a link exactly when it's lawful, its author's
  ramps pass it, and it needs ramps. The link's contents take at most 956 characters, and read back as
  that very copy. Any drawing has identical flights in the author's room and the friend's.
- Only tested: That the copy has the author's own title, bottle and ramps. Also putting the contents
  in an address and taking them out, copying the link, and refusing one that's cut short.

**One link shelves one room.**

- Proved: If a link's room is on the shelf, it's found. Among twins, the one that's found has the
  lowest best, if any has one. If that leaves a choice, it has a drawing, if any of those does.
- Only tested: That the page opens the room that's found, and adds no other. Also that tabs which
  haven't heard of each other shelve a room in the same place, even if one couldn't save, and that a
  deleted room's link opens it blank.

**Nothing done in one room, or by opening a link, changes another room or level.**

- Proved: Adding a room, or saving work in one, leaves every other room on the shelf as it was. Saving
  never changes a received room's layout, or gives a built room a best. A shelf that has 30 rooms
  takes no more. Saving or deleting a room writes only to that room's place in the browser.
- Only tested: That work is saved to the right room, that the levels' saves are left alone, that tabs
  follow each other, and that only a damaged room is dropped. Also that a new tab wins a seal only for
  the level or room that it really opens on.

**A parcel that's sent flies exactly as it would with nothing held.**

- Proved: Just the held parcels stay behind, and each of the others has the very flight that it has
  with nothing held. Nothing passes while mail is held, and with none held the verdict is as usual.
  The deliveries end when the last parcel that was sent does.
- Proved: A switch changes only its own guest's hold, and is refused exactly when it would leave
  nothing to send. When a room changes, just the guests who have left lose their holds, unless only
  held guests remain, who are then all released.
- Only tested: That the page updates the holds after every change, releases them on leaving, and keeps
  them to their tab. Also that it sets a best only when all the mail is sent, and the length of the
  replay and the verdict's count.
- A held parcel's silence is neither proved nor tested, but the code for sound isn't given its flight.

**Holding or releasing mail never changes the drawing, its ink, or Undo and Redo.**

- Only tested: holding.tests compares the page and its saves before and after. history.tests holds and
  releases mail between its random moves.

rules/paths.tests lays random ramps across the trails on every level, and checks each fall, and each
knock that ends one, by a second geometry. Tests also pass every level at par, through the page. They
check that sound doesn't stop a replay, but not what it sounds like.

The brief left some things open, and these are the choices made:

- An impact's speed is the part that's straight into the surface, to nine places. Landing in a tray
  counts too.
- A parcel has arrived once it's at rest in its own tray, within 15 seconds. It's at rest when it has
  stayed within a millimeter for a third of a second. One that's wedged in a corner can shiver, so
  when time is up, it's enough to have stayed within 10 centimeters for the last 2 seconds. Its
  verdict may take the whole 15 seconds.
- A parcel that's still creeping downhill, however slowly, isn't called stranded until time is up.
- A thin funnel may squeeze a parcel, so long as none crosses a line. A parcel needs 1.64 squares,
  but can be pressed about half a square into a line, and so through a narrower gap. Tests check
  that none crosses a line, and that a gap of one square stops it.
- Parcels never meet each other, but every tray is solid for all of them.
- Ramps are straight, run between the grid's dots, and keep a square clear of each hatch's middle.
- Each level keeps its own Undo and Redo until the page is closed or reloaded. A reload keeps the
  drawings, and starts with nothing to undo or redo.
- Each room keeps its own Undo and Redo in the same way. A reload returns to its own tab's room, and a
  new tab opens the latest of any. If that room has gone, it opens level 1.
- A title's characters are Unicode code points, so an emoji that's made of several counts as several.
  It's kept just as it was typed, and can't be all spaces or hold a line break.
- A label or bottle that's typed as "010", "10." or "+10" is taken as 10. The browser's number field
  drops that point or sign before the page sees it.
- A link keeps the order and direction of the author's ramps, which is the order of the hints, and of
  the girders. So redrawing either in another order gives a link to another room.
- A link is taken out of the address once it has been read, even if it was refused. An author who
  opens their own link gets a received room, beside the one that they built.
- Girders and ramps may cross trays and each other. If a ramp and a girder have the same two ends,
  Erase takes the ramp first. Where they overlap without having the same ends, it may take either.
  Clear leaves the girders.
- A new guest has a label of 15, and a tray as near as it can be to the middle of their floor. If no
  lawful place is left, they're refused.
- A saved room is dropped whole, and without a word, if its layout, draft or best can't be read or
  breaks a rule. Its text stays in the browser, and takes no place on the shelf.
- If a change to a room can't be saved, the page says so and keeps it, but it may be lost at a reload.
  If a link's room has never been saved, and another tab then opens that link, the work in it is saved
  for both tabs.
- A browser can't lock its storage, so two tabs that each shelve a thirtieth room in the same instant
  both keep theirs.
- Share goes by what the drawing would do with all the mail sent, so holds make no difference to it.
- A hold or release abandons a stroke that's still in hand, as turning the room does.
- Since holds aren't saved, any saved drawing that passes and beats the best becomes the best when
  it's opened, even if the best was lost to damage.

## The code

All of it is in site/src.

- rules/ has the game and its claims, and knows nothing of the page. Start at trial.stet, for the
  workshop at laws.stet, and for held mail at dispatch.stet.
- state/ has the vars, and the functions that change them.
- paint/ draws on the canvases, and views/ has the markup round them.

Each level in rules/levels.stet carries the plan that sets its par, so a test fails if a change to
the physics breaks that plan. Another records when each plan's parcels arrive, since saved drawings
are flown again at each visit, and any change to the physics could cost a player a seal, or a
received room. Links that have been sent depend on the layout in rules/link.stet, and on the order of
the ambassadors.

The page uses Stet's look, icons, dialog, toasts, tooltips, shortcuts and undo. It leaves
widgets/tabs for the row of levels, since a tab opens as soon as an arrow key reaches it, and opening
a level starts its replay, and resets the tool and the room's turn. It leaves extra/data_table for the
shelf and the guests, which are short lists of pictures and controls with no columns to sort. It
leaves `storage.records` for the rooms, since those load after the page has opened, and a reload has
to start in its room.
