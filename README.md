# Mail Chutes for the Embassy

This is a puzzle in twelve levels. Gravity points a different way for each ambassador, but the
embassy can afford only one mail system. You draw ramps that land every parcel in its own tray,
unbroken, with as little ink as you can. Then you can build rooms of your own, and send them to
friends as links.

It's a web page written in Stet, whose pages are experimental. It has been tried only in Chromium.

    stet run --watch    # serves the page, and prints its address
    stet prove          # proves the claims
    stet test           # needs Node 22.15 or later, and Chromium

## A first game

Open the page in a browser that hasn't played before, so that it starts on level 1.

1. Watch the two parcels leave their round hatches. Dame Plumb's falls down and Envoy Oolu's falls
   up, and each hits harder than its *label*, the number on it. Both side views then read "Broken".
2. Find the dashed line in the middle of the room. Drag from its ring beside "Drag from here" to its
   ring beside "to here". The ink reads "9 used 21 left".
3. Watch one parcel slide along each side of your ramp. The verdict is "All delivered: Silver seal",
   and it tells you to "Save 2 more ink for gold."
4. Press **Clear**, and then **Hint**, which pencils in a shorter line. Drag from one of its rings
   to the other. The ink reads "7 used 23 left", and the verdict becomes "All delivered: Gold seal".
5. Press **Next level**.

## How sure the rules are

Each rule is given once, under its subject, and is proved only if it's listed as proved. That means
it's true of every answer that the game's rules give, though not that they always give one. Every
proof leaves two things to the tests:

- The page hands the rules what you drew or typed, and shows and saves their answers.
- The measuring is right: where the walls and a tray's sides stand, how far a point is from a line
  or a tray, whether a tray is in the room or touches another, and whether two ramps are the same
  one.

## Drawing

Drag to draw a straight ramp between the grid's dots, and dotted trails show where each parcel will
go. **Adjust** or a Shift-drag takes a ramp by an end or its middle. **Erase** or a right-click rubs
it out.

Touch and the keyboard work too, and the **?** button lists the keys. With any tool, a mouse that
only moves leaves a keyboard stroke alone. A press abandons that stroke, and begins its own.

These are proved:

- A ramp costs its length, rounded up to whole units of ink, and erasing it returns just that. The
  ink left and the ink drawn add up to the bottle, which is never overdrawn.
- Adjusting a ramp refunds its old shape, charges for its new one, and keeps the other ramps. A
  refused stroke or adjustment changes nothing.
- No drawing has the same ramp twice, and every ramp keeps a square clear of each hatch's middle.

These are only tested:

- A tool takes the right ramp and puts it where it should, a lawful adjustment is accepted, and an
  interrupted stroke is dropped. A drawing is checked against its own level's hatches.
- **Undo** and **Redo** change only the open level or room, and restore its ink exactly. Each keeps
  its own steps until the page is closed or reloaded.

## Deliveries

A *trial* sends all of a level's parcels through one drawing, and a *flight* is one parcel's
journey. Parcels never meet. The side views replay the trial after each stroke, each turned so that
its ambassador's down is down, and the slider winds the replay. Click one to turn the room that way
up, which abandons any stroke.

An *impact's speed* is the part that's straight into the surface, to nine places, and landing in a
tray counts. A parcel is *at rest* once it has stayed within a millimeter for a third of a second. A
wedged one can shiver, so when time is up, 10 centimeters for the last 2 seconds is enough. Its
verdict may take that long, and so does that of a parcel that's still creeping downhill, however
slowly.

These are proved:

- Each parcel has one flight, among all of the drawing's ramps, the walls, the girders and
  everyone's trays, and nothing else. Each check for a collision looks at them all, and finds the
  nearest that the parcel has run into.
- The same ramps give identical flights on a level, in whatever order and from whichever end they
  were drawn. So do the same girders in a lawful room. The guests' order isn't covered, since it
  sets the order of their trays among the surfaces.
- A parcel breaks exactly when one of its impacts is above its label, even if there are several at
  once. Every collision that's found gives an impact, and nothing else does.
- A trial passes exactly when every parcel is delivered. Each is then unbroken and at rest in its
  own tray, within 15 seconds. A parcel is in a tray just when its middle is, to the millimeter.
- A stranded parcel is at rest outside its tray, and one that's too slow wasn't at rest after the
  whole 15 seconds. Just those flights are tagged "Stranded" or "Too slow".
- A hatch or an unbroken parcel is always painted with its limit. Just a broken flight has a damage
  tag, which ends with that limit. A ramp in hand is tagged with its cost, unless it's refused.

These are only tested:

- The motion and the impacts' speeds are right, and a parcel that's judged at rest would have stayed
  there. No collision is missed, though the game looks for at most six in each 120th of a second.
- No parcel crosses a line. One needs a gap of 1.64 squares, but a thin funnel can press it about
  half a square into a line, and so through a narrower gap. A gap of one square stops it.
- The pictures show every ramp, and the right parcels and stroke. Lettering marks the canvas, a
  damage tag has the right speed, a stranded parcel wears a badge, and a delivered one leaves its
  tray's name in sight. Sound doesn't stop a replay.

No test checks where a tag stands, whether it's legible, or what the sound is like.

## Seals and bests

Use no more ink than the postmaster's *par* to win a gold seal. Some pars can be beaten. **Hint**
pencils in the postmaster's ramps, one at a time. **Bring it back** restores your best. A saved
drawing that has earned a seal or a best wins it as soon as all the mail is sent through it: when
holds are released, on coming back or reloading, or in another tab. That's so even if the old best
was lost to damage.

These are proved:

- On the twelve levels, a drawing becomes the best exactly when it's the first to pass, or passes
  with less ink. That leaves the other levels' bests alone.
- A drawing counts as looking like your best exactly when it has the same ramps.

These are only tested:

- A received room's best follows the same rule. A score wins the right seal, every level can be
  passed at par, and a preview is never saved or rewarded.
- "Bring it back" is offered only when your drawing doesn't look like your best.

## Holding mail

Each side view has a **Hold** switch, on every level and in every room. Press it again to release. A
held parcel waits in its hatch, with no trail, preview, tag, badge or sound, and its tray stays. Its
side view is dimmed, reads "Held" and shows no hardest hit. Each hold or release abandons any
stroke, and replays the deliveries.

These are proved:

- Just the held parcels stay behind, and each of the others flies exactly as it would with nothing
  held. The deliveries end when the last parcel that was sent does.
- Nothing passes while mail is held, and with none held the verdict is as usual.
- A switch changes only its own guest's hold, and is refused exactly when it would leave nothing to
  send.
- When a room changes, just the guests who have left lose their holds. If only held guests remain,
  they're all released.

These are only tested:

- The replay ends with the deliveries. The verdict counts only the mail that was sent, and names the
  guests whose mail is held. A refused hold says why.
- No seal or best is won while mail is held.
- A hold or release never changes the drawing, its ink, or Undo and Redo.
- The page updates the holds after every change, so a guest who leaves and comes back isn't held.
  Holds belong to their own tab and aren't saved, so opening another level or room releases them
  all, and so does a reload.

A held parcel's silence is neither proved nor tested, but the code for sound isn't given its flight.

## Building a room

**Workshop**, beside the levels, is a shelf of the rooms that you've built or received. **New room**
copies the open level or room, without its ramps or hints. An author wins no seal, and no room
counts toward Postmaster General, the title for passing every level.

**Move** carries a hatch or a tray, and **Girder** draws a line that costs no ink. Girders and ramps
may cross trays and each other. Erase rubs out girders too, but Clear leaves them. If a ramp and a
girder have the same two ends, Erase takes the ramp first, and where they only overlap it may take
either. A new guest has a label of 15, and a tray as near as it can be to the middle of their floor.

A room is *lawful* when it keeps these rules:

- Its title has 1 to 40 characters, which are Unicode code points, so an emoji may count as several.
  It's kept just as it was typed, and can't be all spaces or have a line break.
- Its bottle has 1 to 60 ink, and never less than the ink that's drawn.
- It has two to four different guests, with labels of 1 to 30, and up to 12 different girders.
- Its trays lie wholly in the room, and may touch a wall but not each other.
- A hatch's middle is at least two squares from another's, and at least one from every wall, girder,
  ramp and tray, counting the tray's inside.

These are proved:

- The check on a room fails exactly when it breaks one of those rules.
- Changing the title, bottle or guests, moving a hatch or a tray, or adding a girder leaves the room
  lawful. It keeps every ramp, and leaves the other guests and settings alone.

These are only tested:

- A change does what was asked, or else is refused with the right reason, and changes nothing. A new
  guest is refused for want of space only if no lawful spot is left. Erase takes just what it
  should.
- Strokes and changes to the room are steps of one Undo and Redo, and all of them keep it lawful.
- What's typed is taken or refused when you press Enter, leave the field, or begin a stroke with any
  tool, by mouse or by touch. The fields then show what the room uses. Touch is tested by Chromium's
  emulation, which has no keyboard on the screen.
- Labels and bottles are whole numbers, so 10.5, 10.0 and 1e1 are refused. "010", "10." and "+10"
  are taken as 10, and the browser's field drops that point or sign before the page sees it.

## Links

**Share** copies and shows a link to your room and its present drawing. It goes by what all the mail
would do, so holds make no difference. A link keeps the order and direction of the girders, and of
the ramps, which is the order of the hints. So redrawing either in another order gives a link to
another room.

Opening a link shelves its room, blank. It plays like a level, with the author's ink as par and the
author's ramps as hints, and can be copied but not edited. An author who opens their own link gets
one beside the room that they built. A link is taken out of the address once it's read, even if it's
refused. If an old shelf has a link's room twice, both stay, and the link opens the first unless the
other has more to show, as below.

These are proved:

- A room gets a link exactly when it's lawful, its author's ramps pass it, and it doesn't pass with
  no ramps.
- Whoever made a link, its room meets those conditions, at exactly its par. That's checked on every
  link, and again whenever a received room is read from the browser.
- A link's contents take at most 956 characters, and read back as the very copy that Share made. Any
  drawing has identical flights for the author and the friend.
- If a link's room is on the shelf, it's found. Among such twins, the one that's found has the
  lowest best, if any has one, and among those it has a drawing, if any does.

These are only tested:

- Share's copy has the author's own title, bottle and ramps, and gets into the address, onto the
  clipboard and back out.
- A link that's cut short, can't be read or couldn't have been shared is refused, and saves nothing.
- The page opens the room that's found, and adds no other, even in tabs that haven't heard of each
  other or couldn't save. A deleted room's link opens it blank.
- Opening a link changes no other room or level, and a new tab wins a seal only for the one that it
  really opens on.

## Saves and tabs

The browser keeps the shelf, and your latest and best drawings. A reload returns to its own tab's
room, and a new tab opens the latest of any. If that room has gone, it opens level 1.

If a change to a room can't be saved, the page says so and keeps it, but it may be lost at a reload.
If a link's room has never been saved, and another tab then opens that link, its work is saved for
both.

These are proved:

- On the twelve levels, a saved drawing comes back whole and within its bottle, or not at all. It
  scores its ink only if it passes again.
- A shelf that has 30 rooms takes no more. A browser can't lock its storage, though, so two tabs
  that each shelve a thirtieth in the same instant both keep theirs.
- Adding a room, or saving work in one, leaves every other room as it was. Saving or deleting one
  writes only under its own key. Saving never changes a received room's layout, or gives a built
  room a best.

These are only tested:

- A sound saved drawing does come back. Work is saved to the right room, and leaves the levels'
  saves alone.
- Tabs share a level or room that they both have open, and Undo in either takes back the latest
  change. If another tab changes one after you've left it, you come back to that tab's drawing, and
  one Undo takes back all that it changed. If it deletes your open room, you go to level 1.
- A level's drawing is dropped whole, without a word, if it has a ramp that's off the grid, has no
  length or can't be read. The other levels' drafts and bests come back, and survive the next save.
- If the drafts' text can't be told apart into levels, as when it's cut short, the page starts
  without any drafts, and keeps the bests. At the next save, the browser keeps that text under
  "drafts.unread". The bests are read in the same way, so a cut there loses every level's best.
- A saved room is dropped whole, without a word, if its layout, draft or best can't be read or
  breaks a rule. That costs nothing else. Its text stays in the browser, and doesn't count toward
  the 30.

## The code

All of it is in site/src. A `Level` is the layout of a level or of a room, a `Setup` adds the
drawing, and a `Room` is a room as the shelf keeps it. A `Place` says which level or room is open.

- rules/ has the game and nearly all of its claims, and knows nothing of the page. Start at
  trial.stet. For a stroke read gesture.stet, for the workshop laws.stet, and for held mail
  dispatch.stet.
- state/ has the vars, and the functions that change them. The top of game.stet lists what follows a
  change. progress.stet and shelf_store.stet do the saving, and the second has a claim about its
  keys.
- paint/ draws on the canvases, and has the claims about lettering. views/ has the markup round
  them. A typed figure goes from views/fields.stet through `game.enter_figure` to rules/entry.stet.
- A rule's tests are beside its file, and share rules/rule_helpers.tests. rules/paths.tests lays
  random ramps on every level, and checks the falls and knocks by a second geometry. The page's
  tests are in site/src itself, with a file for each subject, and share page_helpers.tests.
  history.tests plays at random, in two tabs and with holds, beside a plain model of Undo.

Each level in rules/levels.stet carries the plan that sets its par, so a test fails if a change to
the physics breaks that plan. Another records when each plan's parcels arrive. Saved drawings are
flown again at each visit, so any change to the physics could cost a player a seal, or a received
room. Links that have been sent depend on the layout in rules/link.stet, and on the order of the
ambassadors.

The page uses Stet's look, icons, dialog, toasts, tooltips, shortcuts and undo. It leaves
widgets/tabs for the row of levels, since a tab opens as soon as an arrow key reaches it, and
opening a level starts its replay, and resets the tool and the room's turn. It leaves
extra/data_table for the shelf and the guests, which are short lists of pictures and controls with
no columns to sort. It leaves `storage.records` for the rooms, since those load after the page has
opened, and a reload has to start in its room.
