# Reviews

## 2027-01-08, at f457b3c

**Tried,** on the built page in Chromium:

- 150 random seasons (1,087 nights), with level and vertical axes, revisits and slips, against a separate model. Every verdict, day's own axis, angle and "doesn't fit" agreed, and so did each season's last answer, standing and hinges.
- 21 odd CSV files, odd numbers in the form, dates typed key by key, corrections, Undo, backups, two tabs, a night's break, and a phone's width.
- Storage that's full, damaged or can't be read.
- 3,000 readings at up to 3,000 outcrops. No step took over 3 s.

### Bugs

**1. A position such as "1.100,5" is saved as 1 m, which can turn an arch into a trough.**

- Input: log these four in a new area, or import them in a comma-separated file with the eastings in quotes.

  | Outcrop | Layer | Easting | Northing |
  |-|-|-|-|
  | A | 40° → 270° | 800,5 | 0 |
  | B | 40° → 270° | 900,5 | 0 |
  | C | 40° → 090° | 1.100,5 | 0 |
  | D | 40° → 090° | 1.200,5 | 0 |

- Right: refuse C and D, or read them as 1101 and 1201. README.md says that a comma that doesn't group threes is a decimal mark, so neither can be 1. Written as "1100,5" and "1200,5", they give "An arch lies between B and C, in a gap of 200 m." A file with semicolons does refuse such a number.
- Seen: C and D are both saved at (1, 0), and the finding says "A trough lies between D and A, in a gap of 800 m." The form's receipt shows the (1, 0), but the import says only "Placed 4 outcrops." Likewise "512.345,6" is saved as 512, and "12.3,4,5" as 12.

**2. If the browser can't read the saved book, the page says that the book is blank.**

- Input: start an area and give it readings, and correct Kestrel Ridge's 48° → 331° at Last Bluff to 55°. Then open the page while the browser refuses its storage. I brought that about by having `indexedDB.open` throw an `UnknownError` while the page loaded, and then letting it work again.
- Right: say that the saved book couldn't be read, as the page does for one damaged entry or a failed save. It may be her only copy of a season.
- Seen: "A blank book", with "Start an area" and "Bring back the examples", and no warning. It was still so 20 s after storage came back. Pressing "Bring back the examples" then overwrote the saved example, and the 55° was 48° again for good. Her own area was unharmed, and showed in a new tab.

**3. Undo doubles a reading that an import has already brought back.**

- Input: import a file of three readings, delete one, and import the file again. Then press Undo on the deletion, while its message still shows.
- Right: three readings. That one was taken once, and both steps only put it back.
- Seen: four, with that reading twice. Both copies count in its outcrop's mean.

### For the owner to decide

Each of these was seen, and may be deliberate.

- **A backup brings back a slip that has been corrected.** Import A 30° → 100°, B 32° → 100° and C 31° → 280°. Correct C to 100°, and import the file again. C has both readings, and "One cluster" becomes "A fold". The message only says "Added 1 reading".
- **A point is always a decimal mark, even in a file with semicolons.** There "1.100" is 1 m, though the places that write such files mean 1,100. With eastings of 800, 900, 1.100 and 1.200, bug 1's arch is again a trough.
- **A day on one limb of a second fold gets no warning.** After the ticket's ridge, day 11 has 50° → 060° and 50° → 090°, which meet along a trend of 075°. They're tight, so the row shows "–", and the answer stays "Settled". The ticket would give that day an axis, and README.md says why it doesn't.
- **A day's own axis can show while the area is one tight cluster.** Twelve outcrops at 30° → 090° are followed by a day with 15° → 090° and 45° → 090°. The finding says "there's no fold axis to give", while the trace and the net give 0° → 000°. SPEC.md and the ticket pull different ways here.
- **A day on a small dome gets an arbitrary axis.** After the ridge, three outcrops that dip 20° to 000°, 120° and 240° give "0° → 059°", 34° off, which is a warning. Any level line fits them as well.
- **Repeating one of an outcrop's readings can narrow the margin.** A and B are 30° → 090°, and C is both that and 54° → 090°. Reading C's 30° eight more times takes ±11° to ±2°, with no new ground.
- **Steep layers far to either side of north average to a vertical one.** An outcrop read as 60° → 300° and 60° → 060° has the mean 90° → 090°. With 316° and 044° it's 51° → 000°.
- **A position that's typed before any name follows every later name.** Type (7, 8), name C, leave the field, change the name to the placed outcrop B, and add the reading. B moves to (7, 8), with no Undo.
- **Correcting a name and correcting it back leaves the position behind.** A has one reading and a position, and B has a reading and none. After A → B and then B → A, B has A's position, and A has none.
- **A break that changes the date empties a typed position,** along with the outcrop's name, if both angles are blank. The browser would have asked before a reload lost it.
- **If another tab deletes the open area, a half-typed reading moves to the first area.** It's then logged there, which in my case was Kestrel Ridge.
- **One damaged entry for an area hides all its readings,** even from an export. Kestrel Ridge's 43 went, and the warning counted "1 saved entry".
