# Reviews

Nothing below is still open. Five of the six bugs have been fixed. The owner has ruled that the other,
which is Erase on an overlap, stays as it is, and so do the things that the eight questions ask about.

## 2027-01-08, at 25d7d00

Two bugs. Neither loses a drawing, or passes one that fails.

### What was tried

- The built page in Chromium, by mouse, keys and emulated touch: holds with Undo, departing guests,
  sound and reloads; two tabs in a burst of Undo and Redo; going Back to a page that another tab had
  changed; blocked and damaged storage; odd titles through a link; and 30 copies of the fullest room,
  which load in a quarter of a second. A held parcel is silent.
- About 368,000 drawings, with funnels and ramps laid across the trails, on the twelve levels and on
  copies with moved hatches. No parcel crossed a line, left the room, or broke while it was moving
  well below its label. One verdict would have differed after the whole 15 seconds, for a parcel
  that was wedged with its middle on the very line of its tray's mouth.

### Bugs

**1. On a touch screen, drawing in a room ignores what was just typed, so the verdict is wrong for
the figures on the page.**

- Input: At 390 by 800 with touch, make a new room from level 1. Tap Plumb's label and type 10. With
  no Enter, drag a finger from (8,10) to (16,14).
- Right answer: The label takes effect as the stroke begins, as it does with a mouse. Plumb's parcel
  hits at 10.8 and breaks, since SPEC.md has a parcel break above its label, and Share is unavailable.
- What it did: The field reads 10, but the parcel flies with 15. The room is stamped "All delivered",
  and says "Ready to post, with a par of 9." Tapping Share gives no link, and the pass goes away.
- Likewise, with 9 ink drawn, type a bottle of 9 and draw (1,20)-(5,20). The page shows a bottle of 9
  with "13 used 17 left", and the next tap on a button refuses the 9. A title that's typed before a
  stroke is lost at a reload, though the stroke is kept.

**2. Opening a link in a new tab can change a level's best and seal, while its mail is held.**

- Input: In a fresh browser, on level 1, hold Oolu's mail and draw (9,10)-(15,13). There's no best or
  seal. Then open a room's link in a new tab, such as this one to a copy of level 1:
  `/#room=011e02000117000f0a051618010e0e130200080a100e54776f20536964657320746f2045766572797468696e67`
- Right answer: Level 1 still has no best or seal. README.md says that nothing done by opening a link
  changes another room or level, and that held mail wins no seal. The new tab opens on the received
  room. Opening the same link in the first tab does leave level 1 alone.
- What it did: Level 1 got a gold seal and a saved best. The first tab shows "Your best is 7." beside
  "Mail is held for Oolu. Release it to try for a pass." The drawing would pass with all the mail
  sent, so the harm is small.

### For the owner to decide

- **Should a cut in the saved bests cost every level its seal?** Win gold on levels 1 and 2. Add
  (1,20)-(3,20) to level 1, clear level 2, and go back to level 1. Cut five characters off the saved
  "bests", and reload. Level 2 has no seal, and level 1 drops to silver, though its own best is whole
  in the text. The page says nothing, and keeps the old text under "bests.unread", which a player
  can't bring back. README.md names this gap.
- **Should a drawing that's finished with mail held win its seal on leaving?** After bug 2's stroke,
  go to level 2. Level 1 has no seal until it's opened again, and then wins one by itself.
- **Should a reload return to its own tab's level, as it does to its room?** With one tab on level 3,
  open level 5 in another, and reload the first. It's now on level 5.
- **Is a parcel that shivers in a funnel "Too slow"?** On level 10, draw (1,20)-(12,10) and
  (3,21)-(13,11). Vesper's parcel is stuck, but shivers by 11 centimeters, just over README.md's 10.
  So it reads "Too slow" and not "Stranded". It fails either way.
- **May one tag hide another?** In a new room from level 1, add Krabb, and move his hatch to (6,1) and
  Oolu's to (21,19). Krabb's "18.5 > 15" covers half of Oolu's "17.1 > 14".
- **May a notice cover a Hold switch?** On level 12 at 1366 by 768, hold all four guests in turn. The
  refusal covers Blorp's switch and outcome until it fades or is dismissed.

## 2027-01-08, at d6b02e4

Four more bugs, all in the workshop. None loses a drawing for good. The code is the same as at the
review above, so its two bugs still stand.

### What was tried

- The built page in Chromium: girders in different orders, lines that overlap, odd figures in the
  fields, double clicks, mangled links, a slow connection, full storage, a frozen tab, drawing in a
  turned room by mouse and keys, and eight window sizes from 320 by 568 to 1024 by 768.
- About 1,200 random moves in two tabs, with sound on. The page threw no error, and the ink that it
  showed always matched the saved drawing.
- 50,000 generated rooms with changed guests, moved trays and girders across the trails, and labels
  of 30. No parcel crossed a line, left the room or broke.

### Bugs

**1. Two rooms that look the same give different verdicts, by the order of their girders.**

- Input: Make a new room from level 3, and draw the ramps (8,9)-(10,10) and (13,16)-(17,18). Add the
  girder (12,9)-(10,10), and then (10,10)-(6,8). In another copy, add the two in the other order.
- Right answer: The same flights in both. The owner ruled so for ramps in the ticket "One picture,
  one result" (f49c2c5): "A player can't see any difference, so there must be none." README.md says
  that the girders' order changes a room's link, but not that it changes a flight.
- What it did: In the first, Plumb's parcel is stranded, with a hardest hit of 9.9, and Share is
  unavailable. In the second, it's delivered with 11.3, and the room is "Ready to post".
- That ticket's own picture does it too. In a blank copy of level 1, the girders (9,10)-(15,13) and
  (19,10)-(13,13) deliver Oolu's parcel. It's stranded if they're drawn in the other order, or if the
  second is drawn from its other end.

**2. A link that's opened twice in quick succession shelves two rooms, and may then open the blank
one.**

- Input: In a fresh browser, with the page's script taking a second to arrive, open the link from
  the review above in two tabs, half a second apart. Draw (9,10)-(15,13) in the second, for a gold
  seal. Close both, and open the link again.
- Right answer: One room on the shelf, which opens with that drawing and a best of 7. README.md says
  that the same link returns to the same room, and that two tabs share a room.
- What it did: The shelf had two rooms of the same title in all 8 tries, at gaps of 0.2 and 0.5
  seconds. In 6 of them, the link then opened blank, with no best. The work is in the other room, but
  the page doesn't say so. With no delay, a gap of 60 ms gave two rooms, and 100 ms gave one.

**3. Erase sometimes takes the girder from under a ramp, and leaves the ramp.**

- Input: At 1366 by 768, make a new room from level 1. Add the girder (2,10)-(20,16), and draw the
  ramp (8,12)-(14,14), which lies exactly along part of it. With Erase, click the ramp near
  (10,12.7), at the window's pixel (578,398).
- Right answer: The ramp goes, and its 7 ink comes back. README.md says that if a ramp lies exactly
  on a girder, Erase takes the ramp first.
- What it did: The whole girder went, and the ramp stayed, with 7 used. A click one pixel to either
  side takes the ramp. Of 40 clicks along the ramp, 7 took the girder. Undo brings it back. A ramp
  with the same two ends as its girder did go first.

**4. A label or bottle with a decimal point is neither taken nor refused.**

- Input: In a new room from level 1, draw (8,10)-(16,14). With a mouse and keys, type 10.5 as Plumb's
  label, and press Enter. The page gives speeds in tenths, so an author may well try that.
- Right answer: It's refused with the reason, as README.md says, and as a blank or -3 is. Or else
  it's taken, and the parcel breaks, since SPEC.md has it break above its label.
- What it did: The field reads 10.5, the parcel is delivered with a hit of 10.8, and the room is
  "Ready to post", with no message. On leaving the field, it goes back to 15 without a word. A label
  of 10.0, and a bottle of 8.5 with 9 ink drawn, do the same.

### For the owner to decide

- **Should a change that couldn't be saved be saved once there's space?** With the browser's storage
  full, draw in a room, and the page warns that it couldn't be saved. Free the space, draw on a
  level, and reload. The levels' unsaved drafts have been saved by then, but the room's stroke is lost.
- **Should Share's link follow the room while it's on show?** Press Share, and retitle the room in
  another tab. The first tab still shows the old link, as "the room as it is now".
