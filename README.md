# Mail Chutes for the Embassy

A puzzle in twelve levels. Gravity points a different way for each ambassador, but the embassy can
afford only one mail system. Draw ramps that land every parcel in its own tray, unbroken, with as
little ink as you can.

It's a web page written in Stet, whose pages are experimental. It has been tried only in Chromium.

    stet run --watch    # serves the page, and prints its address
    stet prove          # proves the claims
    stet test           # needs Node 22.15 or later, and Chromium

## How to play

- **Drag** in the room to draw a ramp. Dotted trails show where each parcel will go as you drag.
- **Adjust** a ramp by an end or its middle (or Shift-drag), and **Erase** it (or right-click).
- The **side views** replay every delivery after each stroke, each turned so that its ambassador's
  down is down. Click one to draw with the room that way up. The slider winds the replay.
- Match the postmaster's par for a **gold seal**. Some pars can be beaten. **Hint** pencils in the
  postmaster's ramps, one at a time.
- It works by touch and by keyboard too. The **?** button lists the keys.

The browser keeps your latest and your best drawing for each level. If two tabs have a level open,
the later stroke sets its draft, and the cheaper pass sets its best.

## The rules that it keeps

| Rule | Proved | Only tested |
|-|-|-|
| All deliveries use the identical drawing. | A trial has one flight for each parcel, and each was flown from that trial's one drawing. | That the drawing's ramps become solid surfaces, that no parcel passes through one, and that the pictures show them. |
| A level passes only when every parcel arrives in the same trial. | A trial passes exactly when all of its flights are delivered, and then each parcel ended unbroken in its own tray. A trial beats a record only if it passes with less ink. | Where a tray's inside is, when a parcel is at rest, saving records, and that the page awards seals from passed trials and never from a preview. |
| A parcel breaks only above its labeled impact speed. | A flight ends broken exactly when one of its recorded knocks is above the label. | Finding those knocks, and measuring their speeds. |
| Ink is counted in whole units and refunded exactly. | A ramp costs its length, rounded up. Drawing takes just that, and erasing returns just that. The ink left and the ink drawn always add up to the bottle, which is never overdrawn. A refused stroke or adjustment changes nothing. | The tools, Undo, interrupted gestures, and the figures on the page. |

Tests also pass every level at par, through the page. They check that sound doesn't stop a replay,
but not what it sounds like.

The brief left some things open, and these are the choices made:

- An impact's speed is the part that's straight into the surface. Landing in a tray counts too.
- A parcel has arrived once it's at rest in its own tray, within 15 seconds. It's at rest when it has
  stayed within a millimeter for a third of a second. One that's wedged in a corner can shiver, so
  when time is up, it's enough to have stayed within 10 centimeters for the last 2 seconds.
- Parcels never meet each other, but every tray is solid for all of them.
- Ramps are straight, run between the grid's dots, and keep a square clear of each hatch's middle.

## The code

All of it is in site/src.

- rules/ has the game and its claims, and knows nothing of the page. Start at trial.stet.
- state/ has the vars, and the functions that change them.
- paint/ draws on the canvases, and views/ has the markup round them.

Each level in rules/levels.stet carries the plan that sets its par, so a test fails if a change to
the physics breaks that plan.

The page uses Stet's look, icons, dialog, toasts, tooltips, shortcuts and undo. It leaves
widgets/tabs for the row of levels, since a tab opens as soon as an arrow key reaches it, and opening
a level clears Undo.
