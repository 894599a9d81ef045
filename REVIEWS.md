# Reviews

Nothing below is still open. The bugs are fixed, and so are the attendant's remark, the selection after Undo and the phone on its side. The owner has settled the other questions as the game stands.

## 2027-01-09, at 0dbcfb0

One small bug was found. No panic, wrong stamp, wrong par or stranded ship was seen.

### Bug

**On a phone, Tow does nothing while a finger is on the pad.** Nor do Restart and Hint.

- **Input.** In Visitor Parking on a touch screen, hold → on the pad until gate A is taken. Keep one finger on → or on Brake, and tap Tow with another.
- **Right answer.** The ship is as built, at (73.8, 12), and the ticket says "2, par 2". The ticket asked for the tow with phones in mind, and it's refused only with no gate to take back or once parked, and then with a sentence. The pad is made for two fingers, and T does tow while a key is held.
- **What it did.** The ship stayed mirrored, the ticket still said "1, par 2", and the attendant said nothing about it. Lifting both fingers changed nothing. A tap with no other finger down then towed it. This was in Chromium's touch emulation at 390 by 750, and not on a real phone.

### For the owner to decide

- **A replaced draft can be lost for good.** "Start empty" and "Copy the open garage" replace the one draft without asking. Undo brings it back, but not after a reload, or once another tab has edited it. README.md gives those limits. After "Start empty" and a reload, the draft was gone.
- **A tow with a thruster held can cost two more gates.** Take A in Visitor Parking, and press T with → still down. The ship takes A again 0.8 s later. README.md says that held keys stay held.
- **On a 360 px high phone on its side, the pad is partly off the screen until you scroll.** At 780 by 360 the header takes two lines, and only 18 px of the 60 px ←, ↓ and → buttons show. It's cut off at 740 by 360 too, and was before the tow. At 800 by 360 the header is one line.
- **Some keyboards lack some shortcuts.** With a Russian layout, the T key doesn't tow. With Colemak, R doesn't restart, as README.md says. The buttons and Backspace remain.

### What was tried

- **The built page, in Chromium.** Tows by key, mouse and touch, with Caps Lock, with keys held or repeating, and after parking. The header from 320 to 1920 px wide. Random flights and tows in the eight garages and a home-made one, about 17,000 frames, in which the drawn ship always matched its ticket and, outside a gate, never overlapped a wall.
- **The workshop and links.** Numbers that are off the floor, fractional or still being typed when a button is pressed. Two tabs, coming back to a cached page after another tab's edits, and full storage, which gives a warning. Titles with markup, control characters and 40 of the longest emoji, and links that are cut short or added to. A maze of 40 walls opened in under 0.2 s. Two mouths with a wall between them are refused with a sentence, as README.md says.
- **The rules, by tests that aren't committed.** 60,000 generated layouts, with mouths crowding one another: the valet parked every offered shape that was sampled, and there was a way to the bay after every random flight and tow. Nights 201 to 3,000: par agreed with the workshop's search, the valet parked without a scrape, and each tow along its way left the bay the expected number of gates off.

## 2027-01-09, a second look, at c31042a

Two small bugs were found, both in dragging in the workshop. Undo puts each right. No panic, lost stamp or wrong par was seen. The code hasn't changed since the review above, so what it lists is still open.

### Bugs

**1. Removing a wall while it's being dragged moves another wall.**

- **Input.** Open Visitor Parking's workshop, and press "Copy the open garage". Press the mouse on the long wall at (10, 25), drag it to (10, 15), press Delete, and let go.
- **Right answer.** That wall is gone, and nothing else changes, since no other piece was touched. A test asks for this when there's only one wall.
- **What it did.** The wall went, and the wall from (38, 26) to (42, 48) moved to (38, 16) to (42, 38), and was saved there. It takes two Undos to get back.
- **Undo does it too.** In a fresh copy, remove the long wall. Drag the other from (40, 30) to (40, 20), press Ctrl+Z, and let go. The long wall comes back 10 m too high, at (2, 14) to (78, 16), and the one that was dragged hasn't moved.

**2. On a phone, a car that's selected can't be dragged, and is resized instead.** So is a small wall.

- **Input.** On a touch screen of 390 by 800, have a row of one car, from (30, 20) to (35, 22). Tap it, and then drag it by its very middle, 10 m right and 10 m down.
- **Right answer.** It's one car, from (40, 30) to (45, 32). README.md says "Drag a piece to move it, or a corner to resize it", and the workshop is meant to work on a phone.
- **What it did.** It stayed where it was, and became three cars, from (30, 20) to (45, 22). Dragged straight down, it did nothing. No pixel of it moves it while it's selected, as it is after any drag, so the second of two drags fails too. A wall from (30, 20) to (34, 24) grew to (44, 34) in the same way. Unselected pieces, a row of two cars, and walls of 6 by 2 and 2 by 6 moved properly. This was in Chromium's touch emulation, and not on a real phone.

### For the owner to decide

- **The attendant can say "Now find the bay" when there's no way to it without more gates.** In Night Shift 1, take B (shrink), D (turn left) and C (mirror), which is the valet's own route. The remark is "That's the very shape on my form. Now find the bay.", but the bay is walled off, and the hint is gate A. The route passes through the bay's shape early in 16 of the first 200 nights, and in none of the eight garages.
- **Two mouths can be in the same place, and then the sign misleads.** With a wall from (38, 2) to (42, 48), give A (grow, 4 m, twin at (42, 12)) and B (shrink, 8 m, twin at (42, 36)) both a first mouth at (38, 12), facing left. No ship can take both, so it passes. A's sign is hidden, and its "too narrow" shows under B's, though a medium ship goes through B.
- **Undo can move the selection to another wall.** In a copy of Visitor Parking, remove the long wall, select the other, and press Ctrl+Z. The long wall is now the selected one, and Delete removes it.
- **Escape drops a number that's been typed but not entered.** Close, and a click outside the workshop, both keep it.
- **Arrowing through a gate's changes narrows it.** From a 16 m mirror, ↓ reaches shrink by way of grow, which leaves the width at 8 m.

### What was tried

All but the count of nights was in the released page, in Chromium.

- **The workshop.** Keys during a drag, and small pieces by touch. Huge numbers, the wheel and Ctrl+Z in a number's field. Typing in the middle of a full title, and Japanese and Korean input. Seven screens from 320 by 568 to 768 by 1024, where a refusal can run into the footer on a phone on its side. With 40 walls, five gates and the processor slowed six times, an edit took 0.24 s.
- **Parking and long play.** Parking with a finger or the mouse still on Brake doesn't press "Next garage". The valet parked nights 1 to 60 and 1,000 in par, without a scrape. A list of 1,000 nights opened in 0.3 s. After half an hour round a loop of one gate, with 1,696 lines on the ticket, a tow and a hint still worked.
- **The browser.** Storage that's blocked, whose warning shows over the workshop and can be dismissed. A link opened under a longer path, high contrast, a second mouse button on the pad, and flying after a click on the margin or with the page scrolled.
