# Reviews

These findings have since been fixed, and the rest are open:

- The first review's bugs 1 and 2, and its point that's always a decimal mark, even in a file with semicolons.
- The second review's bug 1, its hinge whose kind ignores the axis's margin, and its book that can't be opened without a connection. The page still doesn't ask the browser to keep its storage for good.

## 2027-01-08, at f457b3c

**Tried,** on the built page in Chromium:

- 150 random seasons (1,087 nights), with level and vertical axes, revisits and slips, against a separate model. Every verdict, day's own axis, angle and "doesn't fit" agreed, and so did each season's last answer, standing and hinges.
- 21 odd CSV files, odd numbers in the form, dates typed key by key, corrections, Undo, backups, two tabs, a night's break, and a phone's width.
- Storage that's full, damaged or can't be read.
- 3,000 readings at up to 3,000 outcrops. No step took over 3 s.

### Bugs

**1. A position such as "1.100,5" is saved as 1 m, which can turn an arch into a trough.**

- Input: log these four in a new area, or import them in a comma-separated file with the eastings in quotes.

  | Outcrop | Layer | Easting | Northing |
  |-|-|-|-|
  | A | 40° → 270° | 800,5 | 0 |
  | B | 40° → 270° | 900,5 | 0 |
  | C | 40° → 090° | 1.100,5 | 0 |
  | D | 40° → 090° | 1.200,5 | 0 |

- Right: refuse C and D, or read them as 1101 and 1201. README.md says that a comma that doesn't group threes is a decimal mark, so neither can be 1. Written as "1100,5" and "1200,5", they give "An arch lies between B and C, in a gap of 200 m." A file with semicolons does refuse such a number.
- Seen: C and D are both saved at (1, 0), and the finding says "A trough lies between D and A, in a gap of 800 m." The form's receipt shows the (1, 0), but the import says only "Placed 4 outcrops." Likewise "512.345,6" is saved as 512, and "12.3,4,5" as 12.

**2. If the browser can't read the saved book, the page says that the book is blank.**

- Input: start an area and give it readings, and correct Kestrel Ridge's 48° → 331° at Last Bluff to 55°. Then open the page while the browser refuses its storage. I brought that about by having `indexedDB.open` throw an `UnknownError` while the page loaded, and then letting it work again.
- Right: say that the saved book couldn't be read, as the page does for one damaged entry or a failed save. It may be her only copy of a season.
- Seen: "A blank book", with "Start an area" and "Bring back the examples", and no warning. It was still so 20 s after storage came back. Pressing "Bring back the examples" then overwrote the saved example, and the 55° was 48° again for good. Her own area was unharmed, and showed in a new tab.

**3. Undo doubles a reading that an import has already brought back.**

- Input: import a file of three readings, delete one, and import the file again. Then press Undo on the deletion, while its message still shows.
- Right: three readings. That one was taken once, and both steps only put it back.
- Seen: four, with that reading twice. Both copies count in its outcrop's mean.

### For the owner to decide

Each of these was seen, and may be deliberate.

- **A backup brings back a slip that has been corrected.** Import A 30° → 100°, B 32° → 100° and C 31° → 280°. Correct C to 100°, and import the file again. C has both readings, and "One cluster" becomes "A fold". The message only says "Added 1 reading".
- **A point is always a decimal mark, even in a file with semicolons.** There "1.100" is 1 m, though the places that write such files mean 1,100. With eastings of 800, 900, 1.100 and 1.200, bug 1's arch is again a trough.
- **A day on one limb of a second fold gets no warning.** After the ticket's ridge, day 11 has 50° → 060° and 50° → 090°, which meet along a trend of 075°. They're tight, so the row shows "–", and the answer stays "Settled". The ticket would give that day an axis, and README.md says why it doesn't.
- **A day's own axis can show while the area is one tight cluster.** Twelve outcrops at 30° → 090° are followed by a day with 15° → 090° and 45° → 090°. The finding says "there's no fold axis to give", while the trace and the net give 0° → 000°. SPEC.md and the ticket pull different ways here.
- **A day on a small dome gets an arbitrary axis.** After the ridge, three outcrops that dip 20° to 000°, 120° and 240° give "0° → 059°", 34° off, which is a warning. Any level line fits them as well.
- **Repeating one of an outcrop's readings can narrow the margin.** A and B are 30° → 090°, and C is both that and 54° → 090°. Reading C's 30° eight more times takes ±11° to ±2°, with no new ground.
- **Steep layers far to either side of north average to a vertical one.** An outcrop read as 60° → 300° and 60° → 060° has the mean 90° → 090°. With 316° and 044° it's 51° → 000°.
- **A position that's typed before any name follows every later name.** Type (7, 8), name C, leave the field, change the name to the placed outcrop B, and add the reading. B moves to (7, 8), with no Undo.
- **Correcting a name and correcting it back leaves the position behind.** A has one reading and a position, and B has a reading and none. After A → B and then B → A, B has A's position, and A has none.
- **A break that changes the date empties a typed position,** along with the outcrop's name, if both angles are blank. The browser would have asked before a reload lost it.
- **If another tab deletes the open area, a half-typed reading moves to the first area.** It's then logged there, which in my case was Kestrel Ridge.
- **One damaged entry for an area hides all its readings,** even from an export. Kestrel Ridge's 43 went, and the warning counted "1 saved entry".

## 2027-01-08, a second review, at ebfc6b4

The code is the same as in the review above, so its three bugs are still open. This one found two small bugs, both on a phone's screen. It found no panic, and no answer that breaks README.md's rules.

**Tried,** on the built page in Chromium:

- The pictures, for 60 folds that were built from a known axis and kind. The net's points, axis, arc and margin, the map's ticks and hinge, and arch or trough were all right. So was the scale bar, out to the highest zoom.
- 32 odd names and notes, such as `=1+1`, `007` and `__proto__`, through a reload, an export and an import. All came back the same. Also 22 odd CSV files.
- About 3,200 random clicks, entries and imports, in two tabs at once. Nothing failed, and at the end both tabs and a fresh one exported the same book.
- Double clicks, the Back button, a frozen tab, four locales and time zones, a change of time zone, searching and sorting the tables, long names, and phones 360 to 430 px wide.
- Up to 20,000 readings, 10,000 outcrops or 1,000 days, and README.md's limits on hinges.

### Bugs

**1. On a phone, her own area's tab is out of sight, even while that area is open.**

- Input: on a first visit at 390 px wide, press **New area**, name it "Eagle Pass", and log a reading. Reload, and then tap Kestrel Ridge.
- Right: show the open area's tab, and some sign that the row has more. The tab is all that tells her which area she's logging in, and her only way back to it.
- Seen: the row reads "Kestrel Ridge" and "North Quarry", with neither selected, and "Eagle Pass" is nowhere on the screen. It's the same after the reload, and at 360 and 375 px. Once she has tapped Kestrel Ridge, the book seems to hold only the two examples. Nothing is lost, and swiping the row finds her area, but nothing shows that it can be swiped.

**2. On a phone, a long outcrop name is written over its reading's buttons.**

- Input: at 390 px wide, log a reading at "Roadcut north of Highway 16, km 234, upper bench", and look at the table of readings.
- Right: wrap or shorten the name, so that it and the buttons can be made out.
- Seen: the name runs across Correct and Delete, and is cut off at the card's edge. It covers the top of each button, though the middle can still be hit. A name of 33 characters just fits.

### For the owner to decide

Each of these was seen, and may be deliberate.

- **A hinge's kind ignores the axis's margin.** A and B are 40° → 270°, at (−20, 0) and (−10, 0). C and D are 40° → 090°, at (10, 2000) and (20, 2000). The finding is "An arch lies between B and C, in a gap of 20 m", with an axis of ±14°. Correcting B to 277° turns the trend by 2°, and gives "A trough lies between D and A, in a gap of 30 m". Neither has a caution. This can arise whenever the limbs were measured far apart along the fold.
- **One day's slip, made at two outcrops, gives a settled fold.** Six days each have two new outcrops at 30° → 100°, but day 2's are both written as 280°. The finding is "A fold", 0° → 010° ±6°, "Settled", with no stray and no caution. Reading the wrong end of the compass all day would do that.
- **A gentle dome is called flat.** Twelve outcrops dip 25°, toward every 30° of the compass. The finding is "One cluster" and "The layers lie flat", though none does, and it can settle.
- **An overturned limb gives a trough that isn't there.** From west to east, one arch has 30° and 25° → 270°, then 40° and 75° → 090°, and then, overturned, 78° and 65° → 270°. The finding gives the arch, and a trough where the limb passes through the vertical. README.md and the guide warn of this, but the finding doesn't.
- **Longitude and latitude are taken as metres.** Four outcrops at eastings of −117.51, −117.505, −117.495 and −117.49 import with no warning, and give an arch "in a gap of 1 m". The gap is about 800 m. The guide says not to use them.
- **The book can't be opened without a connection.** An open page goes on working, but a reload with the network off gives the browser's error page. At camp, that shuts her out of her readings and of Export. Nor does the page ask the browser to keep its storage for good.
- **Ditto marks in a hand-typed file swallow readings.** Of four lines, the second and third have just `"` as their note. The import says "Added 3 readings", and the third line has become the second's note. That's valid CSV, and a spreadsheet wouldn't write it.
- **A file that's cut short in its last number is taken.** A northing of 6200000 that's cut to 6200 places its outcrop there, and importing the whole line afterwards doesn't move it. A direction of 90 that's cut to 9 is saved as 009°.
- **A strike is read by the right-hand rule, even where the file says otherwise.** With `strike` 0 and `dip dir` W, the layer is saved as dipping east. The message only says that "dip dir" was left out.
- **Undoing one import takes readings that a later one also had.** Import A and B, then a file with A, B and C, and undo the first. Only C is left.
- **"Start your own area" drops a typed position.** A reading that's half typed in an example goes along to the new area with its name and angles, but its position is blanked, and it's logged without one.
- **A blank spreadsheet row refuses the whole file.** A last line of `,,,` gives "Line 3: Give the date".
- **Picking a point freezes a very large area.** With 20 outcrops, it took 3 s at 3,000 readings, 15 s at 10,000 and 48 s at 20,000, in a browser with no GPU. That's far more than a few readings a night, but an import has no limit.
