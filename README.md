# Rock Tilt Field Book

This is a web page for a geologist who measures the tilt of rock layers by day, and logs them at camp each night. It tells her whether the layers of an area are only tilted or are folded, which way the fold runs, and whether new ground is still changing that answer. It has no server, and keeps her readings in the browser.

- A **dip** is how steeply a layer slopes, from 0° for a flat one to 90° for a vertical one. Its **dip direction** is the compass bearing of the way down. The page writes a layer that dips 40° to the west as 40° → 270°.
- An **outcrop** is a spot where the rock is bare and can be measured. A **reading** is one measurement there.
- A fold's **axis** is the line that the layers bend round, as a page bends round a book's spine. It's written in the same way, as its **plunge**, or slope, and then its **trend**, or bearing.
- A **hinge** is where a fold turns over, and its **limbs** are the slopes on either side. They dip away from the hinge of an **arch**, and toward that of a **trough**.
- The **net**, or stereonet, is the round plot. Each reading is a point on it, which stands for the layer's **pole**, the line at right angles to the layer. Tilted layers make one cluster of points, and folded ones make an arc.

## Try it

The page is written in Stet, and needs Node 22.15 or later to run. Stet's pages are experimental, and this one has been tried only in Chromium.

    stet run --watch

Open http://127.0.0.1:8080. Press **New area**, type Glen as its name, and press **Save**. Then type each of these rows into the form called **Log a reading**, and press **Add reading** after each. Leave the date as it is. An easting and a northing say where the outcrop is, in metres east and north on any grid.

| Outcrop | Dip | Dip direction | Easting | Northing |
|-|-|-|-|-|
| A | 40 | 270 | 0 | 0 |
| B | 40 | 270 | 100 | 50 |
| C | 40 | 90 | 300 | 0 |
| D | 40 | 90 | 400 | 50 |

The finding, which is beside the net, then says:

> **A fold**
>
> 0° → 000° ±14°
>
> The points spread along an arc, as a fold's do. Its axis is level, and runs north to south.
>
> An arch lies between B and C, in a gap of 200 m.
>
> **Not tested yet**

The ±14° is the axis's **margin** of error. The last line is the answer's **standing**, and it takes three more days at new outcrops to become "Settled". The map below shows the four outcrops with the hinge between them, and the **trace**, headed "Day by day", gains a column for each day.

To see a whole season, open Kestrel Ridge, which is one of the two made-up examples that a new book has, and press **Replay**. A cluster stretches into a fold, gets upset by the far side of the ridge, and settles.

Your readings are kept only in your browser, so press **Export CSV** now and then for a backup.

## How far to trust it

Stet proves some of the page's rules for every input. It's proved that each outcrop carries equal weight, that a vertical layer is the same from either side, and that readings that are all within 20° of each other are never called a fold. It's also proved that nothing is called settled too soon, that a hinge has two outcrops on each side, and that an import never moves an outcrop.

The trigonometry is only tested. That includes the figures for an axis, a mean and a margin, the last step in averaging across north, finding the outcrops that don't fit, and telling an arch from a trough. Reading what's typed, saving it and showing the answer are only tested too. [The full table](#what-is-proved-rule-by-rule) says how far each proof goes, and [Limits](#limits) lists the known ways in which the page can mislead.

## The rules

### Logging a reading

- A reading has a date, an outcrop, a dip, and either a dip direction or a strike. A strike follows the right-hand rule: face along it, and the layer dips to your right. Angles are kept to the nearest degree, and a future date is refused.
- Names that differ only in case, spaces, the kind of apostrophe (' ‘ ’) or characters that can't be seen are one outcrop. But a gap between two digits counts, however wide it is, so "L 1 12" isn't "L 11 2". That goes for saved books, imports and areas' names too. Two saved areas whose names have come to match both stay.
- After six idle hours, the form's date becomes today's. A half-typed reading, which is one with something in either angle, keeps its date, and the form says so if that isn't today's. Once that reading is added, or both its angles are emptied, the date becomes today's. If she has changed the date herself since the break, it stays, and the warning goes.
- The browser asks before a reload or a closed tab loses a half-typed reading, correction or position. A phone may not.
- The table of readings corrects or deletes a reading.

### Positions

An outcrop may have one position in its area, which holds on every night. It's an easting and a northing, each rounded to whole metres and within ±99,999,999. Half a position is refused. Positions never change a verdict, mean, axis, margin or standing.

- The form takes a position with a reading, and shows a known outcrop's. Typing another moves the outcrop, and leaving it blank changes nothing.
- A position that's typed in the form belongs to the outcrop and the area that it had then. It's set aside while the form has any other, even if she's only mending the name. One that's typed before any name goes with the name that she then gives.
- The table of outcrops shows, sets and clears a position. There, saving a blank one clears it.
- A position goes with its outcrop's last reading. Deleting that reading deletes it, and Undo brings it back, unless the outcrop has been given another since. Correcting that reading's outcrop takes the position along, unless the other outcrop has one.
- Commas that group digits in threes are thousands, so "500,000" is 500000. Any other comma is a decimal mark, and so is every comma in a file whose columns are split by semicolons.
- A point is never read as marking thousands. A number with a point before a comma, such as "1.100,5", is refused wherever it's typed or imported. A file with semicolons also can't have one whose point could be marking thousands: after any sign, one to three digits that don't begin with 0, a point, and exactly three digits. The message says how to write it. **Anywhere else "1.100" is still 1 m,** since nothing tells that it means 1100.

### Importing and exporting

- **Import CSV** takes the columns `date`, `outcrop`, `dip`, `dip direction` or `strike`, and optionally `note`, `easting` and `northing`. It reads `notes` as `note`, unless the file has both. Its message names each other column that it left out, except one with a blank heading. That includes `strike` in a file that has `dip direction` too.
- It takes nothing from a file with a bad line, and a bad position is a bad line.
- It skips readings that the area already has, which keep their own notes. Two readings are the same if their day, outcrop and layer are, so a backup brings back what has been deleted since.
- It never moves an outcrop. One without a position gets the file's first for it, even from a skipped reading. The message counts the outcrops placed, and those that any line puts somewhere other than where they end up.
- Undo takes back the readings that were added and the positions that were given, except a position that she has changed since.
- An export has an outcrop's position on each of its lines.

### Areas, tabs and the saved book

- The open area's tab is brought wholly into view, and is shortened only if it can't fit alone. An arrow at either end of the row shows that it has more areas that way, and scrolls to them.
- An area is deleted only after a yes, along with just its readings and positions. Nothing is deleted if another browser tab has added or corrected one of them since the question was asked.
- Each browser tab has its own open area, and its own choice of dip direction or strike. A correction saves only the fields that it changed, so it keeps another tab's. If both change the same field, the later one wins.
- A book that was saved before there were positions opens with none, and so do the examples in it.
- A book whose only areas are damaged isn't called blank, and doesn't offer the examples, which could replace them.
- If the browser refuses to read any part of the book, the page says so in place of the book, and offers to reload. Nothing can be changed until it has been read. The same goes if it's another tab's save that can't be read, and changes that this tab hasn't been able to save can then still be exported.

### Without a connection

Once the page has been opened with a connection, it opens in that browser without one, and does all that it does with one. A service worker keeps the copy. That takes these things:

- The whole of site/dist is served at the top of its site, over HTTPS or from localhost. A browser keeps no copy of a page that came over plain HTTP, or from a file.
- The first visit stays connected for the few seconds that the copy takes. The page doesn't say when that's done, so try a reload in flight mode before leaving.
- She comes back to the same address, in the same browser, and not in a private window. Clearing the site's data removes the copy and the book together. A browser may also do that by itself, when it's short of room or the site hasn't been used for a while, so keep exporting.

A newer version arrives when she next opens or reloads the page with a connection, provided that the host doesn't have browsers cache index.html or sw.js. It then replaces the copy, and leaves the book alone. An open page stays on its version, so a half-typed reading isn't lost. If the host takes more than a few seconds to answer, the copy opens.

### The verdict

Each layer is plotted as its pole, on a lower-hemisphere, equal-area net. The poles are averaged into an orientation tensor, first within each outcrop and then across outcrops. Every reading counts in its outcrop's mean, identical or not. The tensor's first eigenvector is a cluster's mean, and its last is a fold's axis. SPEC.md gives no thresholds, so these are the page's own, and the first row that fits wins.

| Verdict | When |
|-|-|
| Too few outcrops | There are fewer than three. |
| One cluster | The poles are **tight**: the mean squared cosine between two of them is at least that of 20°. So two layers, or two equal limbs, that differ by less than about 29° count as a cluster. |
| A fold | Woodcock's K is under 1, and the poles are typically within 15° of the arc. |
| One cluster | K is 1 or more, and the poles are typically within 30° of their mean. |
| No clear pattern | Otherwise. |

A cluster's margin is Fisher's α95: cos α = 1 − (n − R) / R × (20^(1/(n−1)) − 1). Here n counts outcrops, and R is the length of the sum of their mean poles, each of unit length and taken at the end nearer the cluster's mean. It's never under 2°, a compass's own error, nor over 90°. It assumes a round cluster, for which it covers the truth about 95 times in 100.

A fold's 95% margin is approximate, and assumes a cylindrical fold and independent outcrops. Both margins are rounded up.

The table of outcrops shows what the answer would be without each one. Picking a day in the trace shows the book as it stood that night.

### Settling, and ground that doesn't fit

An answer has **settled** once it has stayed within 3° of where it is now through three days that each added an outcrop. A day that moves it by 8° or more, or changes the verdict, **upsets** it. Moves are measured to a tenth of a degree. A cluster or a fold that follows "No clear pattern" or "Too few outcrops" is a first answer, even if there was another before.

While leaving out some one outcrop would make that night's fold one cluster, the standing is **Rests on one outcrop** wherever it would be "Settling" or "Settled". The other standings stay. Once the fold can spare any one outcrop, the days count as usual, including those already passed.

On any night, an outcrop is a **stray** if its readings average 31° or more off the mean or the arc, or if any one of them is 45° or more off. Both are taken to the nearest degree. With neither a cluster nor a fold, there are no strays. A day **doesn't fit** if an outcrop measured that day, new or old, is a stray that night and wasn't one the night before. So going back to a known stray doesn't restart the count.

- An outcrop can also become a stray because the answer has moved, on a day when it wasn't measured. It's named, but doesn't stop that day from fitting.
- The trace marks a day that doesn't fit with the words "doesn't fit", and it stays marked whatever later days show.
- Only days after the last one that didn't fit count toward settling. So if that day is followed only by visits to old outcrops, a steady answer reads "Not tested yet".
- On the night of a day that doesn't fit, the standing is "New ground doesn't fit". "Upset", "Still moving" and a first answer's "Not tested yet" come first.
- The finding names the strays of the night that's shown, even once it has settled again, and suggests checking for a slip of the pen. It names up to three of each sort, and counts the rest. One that's of both sorts is named for its average.
- The table of outcrops gives each one's average and its farthest reading, and marks a figure that makes it a stray.
- The dips can't tell a new limb from a slumped block, so neither can this rule, and strays keep their full weight.

### That day alone

Late in a season, one day can hardly move the answer. So the trace also gives each day's own axis, as plunge → trend in whole degrees. **It's a rough figure with no margin.** It's fitted as a night's axis is, but to only the readings dated that day, at old outcrops and new, and whatever the night's verdict. Two outcrops are enough, and then it's the line where their layers meet.

- The row shows "–" for a day with one outcrop, or whose poles are tight, or are typically more than 15° off their own arc. A tight cluster never has a fold axis, since layers that are much the same meet wherever the compass's error puts them.
- Any other day has an axis, even if its poles or the night's would be called a cluster.
- If the night before, which is the trace's previous column, was a fold, the row gives the angle between the two axes, such as "9° off". It's measured before they're rounded, and taken to the nearest degree. From 20°, as shown, it's a warning, in bold and with a warning sign.
- The net marks the shown day's own axis with an open yellow square, which frames the night's axis where the two agree.
- Adding, correcting or deleting another day's reading never moves a day's own axis, though it can change the angle. A day's own axis never changes a verdict, a night's axis, a margin, a standing or a hinge.

### The map and its hinges

The map shows the chosen night, with north up and one scale both ways. Each placed outcrop has a strike-and-dip symbol for its mean layer, those measured that day stand out, and the unplaced ones are counted. Strays are marked on the map and the net, and clicking an outcrop on either picks it on both. Dips and names are written where there's room, and zooming in makes more. The map is framed for the latest night, so that it keeps still during a replay.

Dips alone can't tell an arch from a trough, which takes positions. Hinges are sought only for a fold that plunges under 60°. The axis, each mean layer and each apparent dip are taken to the nearest degree.

1. Look along the axis's trend. A placed outcrop dips left or right if its mean layer's apparent dip, square to the trend, is 10° to 80°. The others are left out, as are vertical layers and strays.
2. They're ordered by distance across the trend. Each that's under 1 m across from one dipping the other way is left out.
3. Then, all at once, each that has no neighbour dipping its way is left out. It may be a slump.
4. Between remaining neighbours that dip opposite ways lies a hinge: an arch if they dip apart, and a trough if together.
5. A hinge's two sides are the unbroken runs of remaining outcrops that dip the same way, to its left and its right. Take the line between the sides' average positions. If its acute angle to the trend, to the nearest degree, is no more than the axis's margin as shown, the hinge's kind is **in doubt**.

The map draws each hinge along the trend, midway between the two, and shades the gap. The finding lists the first three from the left, and counts the rest. For a fold without one, it says what's lacking.

A hinge in doubt is drawn dashed, with no arrows. The finding says that it could be an arch or a trough, even if it's only counted, and suggests measuring the two limbs straight across from each other.

The sketch is only an illustration, and dragging turns it. With exactly one hinge, whose kind isn't in doubt, it shows that kind, and otherwise it offers both.

## Limits

### Answers that can mislead

- Repeating one of an outcrop's differing readings can change a verdict, or narrow a margin, with no new ground.
- The same slip at two outcrops, such as reading the wrong end of the compass all day, can give a settled fold with no stray and no caution.
- A gentle dome, whose layers dip 25° every way, is called one cluster that lies flat, and can settle.
- Steep layers that dip far to either side of north, such as 60° → 300° and 60° → 060°, average to a vertical one.
- A day on just one limb of a second fold can be tight, and then has no axis of its own to warn of that fold.
- A day's own axis can show while the finding says that the area is one cluster with no axis. It's arbitrary, and may still be a warning, if the day's poles are spread evenly round their mean, as on a small dome.
- An overturned or leaning fold may show no hinge, or too many, such as a trough where a limb passes through the vertical. The finding doesn't warn of that.
- The rule for doubt looks only at the sides' averages, and only at the kind. So a turn of the trend within the margin can still move a hinge, change its gap, or make one come or go. It also takes the axis's margin for the trend's, though a plunging axis's trend is less sure than that: about twice, near 60°.
- The ground is taken as level, and grid north as the compass's north.
- Latitude and longitude aren't read. Given as an easting and a northing, they're taken for metres with no warning.

### Typing and correcting

- A position that's typed before any name follows every later name, so it can move an outcrop that's already placed, with no Undo.
- If a correction takes a position to an unplaced outcrop that has other readings, correcting the name back leaves the position there.
- A break that changes the date empties the outcrop's name and a typed position, if both angles are blank.
- **Start your own area** takes a half-typed reading along, but not its typed position.
- If another tab deletes the open area, a half-typed reading moves to the first area, and is logged there.

### Importing

- A backup brings back the old form of a reading whose day, outcrop or layer has been corrected, beside the new one.
- Undoing a deletion doubles the reading, if an import has already brought it back.
- Undoing one import also removes readings that a later file had too.
- A strike is read by the right-hand rule, even if another column, such as `dip dir`, says otherwise.
- Ditto marks (`"`) in a hand-typed file are read as quotes, so the lines between two of them become one note.
- A file that's cut short in its last number is taken as it is, and importing the whole line afterwards doesn't mend a position.
- A blank spreadsheet row, such as `,,,`, refuses the whole file.

### The browser

- The page doesn't ask the browser to keep its storage for good.
- If an area's saved entry is damaged, its readings aren't recovered. They can't be seen or exported, and the page's warning counts only that one entry.
- On a phone, an outcrop's name of more than about 33 characters is written over its reading's buttons.
- An import has no limit, and picking a point freezes a very large area. With 20 outcrops and no GPU, that took 3 s at 3,000 readings, and 48 s at 20,000.

## What is proved, rule by rule

Each rule is proved only as far as its row says. These gaps are common to them all:

- **The trigonometry is only tested.** The proofs are about the tensor, which is the average of the poles, in whole numbers. They don't cover working out a pole or the angle between two directions, nor reading a mean, an axis or a spread from the tensor.
- **So is the page round the rules.** That's reading what's typed or imported, telling which names are one outcrop, saving, giving each rule the right readings, and showing its answer.
- The proofs don't rule out that a calculation stops with an error.

| Rule | Proved | Only tested |
|-|-|-|
| Directions on either side of north average to north. | If an area's outcrops mirror each other across north, its tensor leans neither east nor west. If every layer dips toward a bearing within 45° of north, the tensor doesn't lean south, and has no more weight east to west than north to south. | The mean is 000° for mirrored layers up to 44° to either side. A mirrored fold's axis trends 000°. |
| A vertical layer is the same from either side. | Both ways of writing it give exactly the same pole, verdict and margin. | It gets the same point, and an import takes both for one reading. |
| Each outcrop carries equal weight. | Each reading counts once, at its own outcrop. The verdict sees only each outcrop's average, and not how many readings it has. The order of the outcrops doesn't change the tensor. | Their order doesn't change a margin. |
| Repeating an outcrop's readings in full never narrows a margin. | The verdict and margin stay exactly the same if a later day takes all of an outcrop's readings again, or repeats the only layer that it has. | The same holds of repeats that are logged under an earlier day. |
| No fold axis is given for a single tight cluster. | Three or more outcrops whose poles are tight are always a cluster. Readings that are all within 20° of each other are never a fold, on any night or with an outcrop left out. A day whose own readings are tight, or all within 20°, has no axis of its own. | Real folds are found, with their axes. |
| The verdict follows the table in [The verdict](#the-verdict). | It does, given the spreads that are read from the tensor. The answer without an outcrop is the verdict on the others. | 4,186 areas, on both sides of every threshold, get the verdict that a separate model gives. |
| The trace shows the answer as it stood each night. | Each day with a reading has one night, in order. Its verdict and counts come from just the readings up to then. A day is marked "doesn't fit" just when an outcrop measured that day has become a stray. | Finding the strays. |
| Another day's reading never moves a day's own axis. | A day's axis comes from all the readings dated that day, and from no other. It has one just when [the rules above](#that-day-alone) say so. It has an angle just when the night before was a fold. | The warning. Two layers give the line where they meet. The order of the readings makes no difference. |
| A day's own axis never changes a verdict, a night's axis, a margin, a standing or a hinge. | Nothing. The code that works those out is never given a day's own axis. | A day that's 26° off leaves a settled answer settled. |
| Nothing is called settled too soon. | An answer is settled just when three things hold. It has kept its verdict, within 3° of where it is now, through three days with new outcrops. Three such days have followed the last day that didn't fit. If it's a fold, leaving out any one outcrop wouldn't make it a cluster, and until that holds it isn't "Settling" either. | The number of days that's shown, and the other standings. |
| Only a half-typed reading keeps a date from before a break. | After six hours with nothing typed or added, the form's date becomes today's. A half-typed reading keeps its date, and is marked for a warning if that isn't today's. Once its angles are emptied, the date becomes today's, unless she has changed it. | That the page looks at the clock, shows the warning, and saves each reading under the date that's shown. |
| An import skips only what the area already has. | The area ends up with each reading as often as it or the file had it, whichever is more. Where readings differ only in their notes, it doesn't double a note in place of one that's missing. | Which readings are the same, and that a backup brings back what has been deleted since. |
| A hinge has two outcrops on each side, which dip apart if it's called an arch, and together if a trough. | It does, given where each outcrop lies across the trend, which way it dips, and whether it's a stray. In doubt or not, its sides dip opposite ways. Each counts once, and strays don't count. The two sides are at least 1 m apart. There's no hinge if the axis plunges 60° or more. | Working out where an outcrop lies and which way it dips. **So telling an arch from a trough is only tested,** as are the size of the gap and that no hinge is missed. |
| A hinge whose kind is in doubt is never shown as an arch or a trough. | A wider margin can take away a hinge's kind, but never swaps it, and never adds, removes or moves a hinge. | **Which hinges are in doubt,** against a separate model, and how they're shown. On made-up ground with one level hinge, no hinge gets the wrong kind while the margin holds the true axis. |
| Moving the grid's origin changes no hinge. | Adding the same amounts to every easting and northing gives exactly the same hinges, gaps and doubts. | Where the map draws them. |
| Positions never change a verdict, mean, axis, margin or standing. | Nothing. The code that works those out is never given a position. | Kestrel Ridge has the same figures, standing and trace without its positions. |
| An import never moves an outcrop. | It places only unplaced outcrops, each at the file's first position for it. It counts just the outcrops that some line puts somewhere else. | Undo. An export gives an empty area every position. |
| The form never gives one outcrop's position to another. | Its fields hold the named outcrop's position, or one that was typed in that area under that name. The exception is one that was typed before any name, which follows the name however often that's changed. | That what's typed is kept under the name that the form had, and that a reading saves what the fields hold. Deleting, Undo and corrections, where a position can pass to the corrected name. |
| A book that couldn't be read is never called blank, or written over. | Nothing. Each function that writes to the book checks on every call that it has been read. | With any of its parts refused, pressing all that the page offers writes nothing. |
| An area is deleted only after a yes. | The step that deletes an area runs only after a question has been answered yes. | That the question is about that area, what's deleted, and that another tab's change stops it. |

All the rest is only tested, including the size of both margins, against simulated surveys and worked cases. The page tests read back the examples' figures and lines, and compare them with answers that were worked out by a different method.

## The code

    stet test           # the page tests need Chromium
    stet test --scripts # also runs site/test, which needs Python 3 and Chromium
    stet prove
    stet release        # writes the site to site/dist

The program is in site/src.

| Where | What it has |
|-|-|
| `rules/` | The geology, and the reading of what's typed or imported. Most claims stand on the functions that they're about, and the rest are in `*_proofs.stet`. |
| `drawing/` | The geometry of the pictures. Like `rules/`, it has no vars or views. |
| `book.stet` | What's saved. Only the next two may write to it. |
| `recording.stet` | Changes to readings and positions. Its first lines say what a new one has to do. |
| `area_list.stet` | Changes to areas, and the examples. |
| `logging.stet`, `transfer.stet` | What's being typed, and what's imported or exported. |
| `viewing.stet`, `views/` | What's being looked at, and the views that draw it. |
| `steps.tests` | The helpers that the page tests share. |

In the code, an outcrop's **name** is the text that's shown, and its **key** is the `OutcropKey` that all its spellings share. To **place** an outcrop is to give it a **position**.

The scripts in site/test drive the built page in Chromium, for what a page test can't bring about: storage that's refused, and a host that's gone.

The page uses Stet's look, data tables, tabs, menus, dialogs, toasts, tooltips, combobox, file button and icons, and extra/zoomable for the map. It leaves out these parts:

- extra/zoomable for the stereonet, since that's read as a whole, and its angles are only good to a degree or two.
- extra/data_table/grid, which edits one cell at a time, where half a position has to be refused. The table opens a dialog instead.
- extra/panes, since the page scrolls and its columns stack.
- extra/undo, which is for a document that's one value. Readings are saved one by one, so that two tabs can work at once, and a toast undoes a deletion or an import.
- widgets/shortcuts, since Tab and Enter are all that logging needs.
