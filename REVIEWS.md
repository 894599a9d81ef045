# Reviews

## 2027-01-09, at 0dbcfb0

One small bug was found. No panic, wrong stamp, wrong par or stranded ship was seen.

### Bug

**On a phone, Tow does nothing while a finger is on the pad.** Nor do Restart and Hint.

- **Input.** In Visitor Parking on a touch screen, hold → on the pad until gate A is taken. Keep one finger on → or on Brake, and tap Tow with another.
- **Right answer.** The ship is as built, at (73.8, 12), and the ticket says "2, par 2". The ticket asked for the tow with phones in mind, and it's refused only with no gate to take back or once parked, and then with a sentence. The pad is made for two fingers, and T does tow while a key is held.
- **What it did.** The ship stayed mirrored, the ticket still said "1, par 2", and the attendant said nothing about it. Lifting both fingers changed nothing. A tap with no other finger down then towed it. This was in Chromium's touch emulation at 390 by 750, and not on a real phone.

### For the owner to decide

- **A replaced draft can be lost for good.** "Start empty" and "Copy the open garage" replace the one draft without asking. Undo brings it back, but not after a reload, or once another tab has edited it. README.md gives those limits. After "Start empty" and a reload, the draft was gone.
- **A tow with a thruster held can cost two more gates.** Take A in Visitor Parking, and press T with → still down. The ship takes A again 0.8 s later. README.md says that held keys stay held.
- **On a 360 px high phone on its side, the pad is partly off the screen until you scroll.** At 780 by 360 the header takes two lines, and only 18 px of the 60 px ←, ↓ and → buttons show. It's cut off at 740 by 360 too, and was before the tow. At 800 by 360 the header is one line.
- **Some keyboards lack some shortcuts.** With a Russian layout, the T key doesn't tow. With Colemak, R doesn't restart, as README.md says. The buttons and Backspace remain.

### What was tried

- **The built page, in Chromium.** Tows by key, mouse and touch, with Caps Lock, with keys held or repeating, and after parking. The header from 320 to 1920 px wide. Random flights and tows in the eight garages and a home-made one, about 17,000 frames, in which the drawn ship always matched its ticket and, outside a gate, never overlapped a wall.
- **The workshop and links.** Numbers that are off the floor, fractional or still being typed when a button is pressed. Two tabs, coming back to a cached page after another tab's edits, and full storage, which gives a warning. Titles with markup, control characters and 40 of the longest emoji, and links that are cut short or added to. A maze of 40 walls opened in under 0.2 s. Two mouths with a wall between them are refused with a sentence, as README.md says.
- **The rules, by tests that aren't committed.** 60,000 generated layouts, with mouths crowding one another: the valet parked every offered shape that was sampled, and there was a way to the bay after every random flight and tow. Nights 201 to 3,000: par agreed with the workshop's search, the valet parked without a scrape, and each tow along its way left the bay the expected number of gates off.
