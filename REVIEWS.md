# Reviews

## 2027-01-08, at 25d7d00

Two bugs. Neither loses a drawing, or passes one that fails.

### What was tried

- The built page in Chromium, by mouse, keys and emulated touch: holds with Undo, departing guests,
  sound and reloads; two tabs in a burst of Undo and Redo; going Back to a page that another tab had
  changed; blocked and damaged storage; odd titles through a link; and 30 copies of the fullest room,
  which load in a quarter of a second. A held parcel is silent.
- About 368,000 drawings, with funnels and ramps laid across the trails, on the twelve levels and on
  copies with moved hatches. No parcel crossed a line, left the room, or broke while it was moving
  well below its label. One verdict would have differed after the whole 15 seconds, for a parcel
  that was wedged with its middle on the very line of its tray's mouth.

### Bugs

**1. On a touch screen, drawing in a room ignores what was just typed, so the verdict is wrong for
the figures on the page.**

- Input: At 390 by 800 with touch, make a new room from level 1. Tap Plumb's label and type 10. With
  no Enter, drag a finger from (8,10) to (16,14).
- Right answer: The label takes effect as the stroke begins, as it does with a mouse. Plumb's parcel
  hits at 10.8 and breaks, since SPEC.md has a parcel break above its label, and Share is unavailable.
- What it did: The field reads 10, but the parcel flies with 15. The room is stamped "All delivered",
  and says "Ready to post, with a par of 9." Tapping Share gives no link, and the pass goes away.
- Likewise, with 9 ink drawn, type a bottle of 9 and draw (1,20)-(5,20). The page shows a bottle of 9
  with "13 used 17 left", and the next tap on a button refuses the 9. A title that's typed before a
  stroke is lost at a reload, though the stroke is kept.

**2. Opening a link in a new tab can change a level's best and seal, while its mail is held.**

- Input: In a fresh browser, on level 1, hold Oolu's mail and draw (9,10)-(15,13). There's no best or
  seal. Then open a room's link in a new tab, such as this one to a copy of level 1:
  `/#room=011e02000117000f0a051618010e0e130200080a100e54776f20536964657320746f2045766572797468696e67`
- Right answer: Level 1 still has no best or seal. README.md says that nothing done by opening a link
  changes another room or level, and that held mail wins no seal. The new tab opens on the received
  room. Opening the same link in the first tab does leave level 1 alone.
- What it did: Level 1 got a gold seal and a saved best. The first tab shows "Your best is 7." beside
  "Mail is held for Oolu. Release it to try for a pass." The drawing would pass with all the mail
  sent, so the harm is small.

### For the owner to decide

- **Should a cut in the saved bests cost every level its seal?** Win gold on levels 1 and 2. Add
  (1,20)-(3,20) to level 1, clear level 2, and go back to level 1. Cut five characters off the saved
  "bests", and reload. Level 2 has no seal, and level 1 drops to silver, though its own best is whole
  in the text. The page says nothing, and keeps the old text under "bests.unread", which a player
  can't bring back. README.md names this gap.
- **Should a drawing that's finished with mail held win its seal on leaving?** After bug 2's stroke,
  go to level 2. Level 1 has no seal until it's opened again, and then wins one by itself.
- **Should a reload return to its own tab's level, as it does to its room?** With one tab on level 3,
  open level 5 in another, and reload the first. It's now on level 5.
- **Is a parcel that shivers in a funnel "Too slow"?** On level 10, draw (1,20)-(12,10) and
  (3,21)-(13,11). Vesper's parcel is stuck, but shivers by 11 centimeters, just over README.md's 10.
  So it reads "Too slow" and not "Stranded". It fails either way.
- **May one tag hide another?** In a new room from level 1, add Krabb, and move his hatch to (6,1) and
  Oolu's to (21,19). Krabb's "18.5 > 15" covers half of Oolu's "17.1 > 14".
- **May a notice cover a Hold switch?** On level 12 at 1366 by 768, hold all four guests in turn. The
  refusal covers Blorp's switch and outcome until it fades or is dismissed.
