# Rock Tilt Field Book

A geologist's daily log of rock layer angles. Each reading becomes a point on a stereonet. The page says whether an area's points form one cluster or the arc of a fold, estimates the fold's axis, and traces day by day whether new ground is still changing that answer. Outcrops that have positions go on a map, which shows where the fold's hinge is, and whether it's an arch or a trough.

It's a web page with no server, written in Stet. Stet's pages are experimental, and this one has been tried only in Chromium.

    stet run --watch    # serves it at http://127.0.0.1:8080, and needs Node 22.15 or later
    stet test           # the page tests need Chromium
    stet test --scripts # also runs site/test, which needs Python 3 and Chromium
    stet prove
    stet release        # writes the site to site/dist

## Using it

- It opens on a made-up example. Press **Replay** to watch a cluster stretch into a fold, get upset by the far side of the ridge, and settle.
- Press **New area**, and log each reading by outcrop, with its dip and either its dip direction or its right-hand-rule strike. Angles are kept to the nearest degree, and a future date is refused.
- Names that differ only in case, spaces, the kind of apostrophe (' ‘ ’) or characters that can't be seen are one outcrop. But a gap between two digits counts, however wide it is, so "L 1 12" isn't "L 11 2". That goes for saved books, imports and areas' names too. Two saved areas whose names have come to match both stay.
- After six idle hours, the form's date becomes today's. A half-typed reading, which is one with something in either angle, keeps its date, and the form says so if that isn't today's. Once that reading is added, or both its angles are emptied, the date becomes today's. If she has changed the date herself since the break, it stays, and the warning goes.
- Pick a day in the trace to see the book as it stood that night. The trace also gives the axis of [that day alone](#that-day-alone). Click a point to pick out its outcrop, and drag the sketch to turn it.
- The tables correct or delete a reading, and show what the answer would be without each outcrop.
- The browser asks before a reload or a closed tab loses a half-typed reading, correction or position. A phone may not.
- The open area's tab is brought wholly into view, and is shortened only if it can't fit alone. An arrow at either end of the row shows that it has more areas that way, and scrolls to them.
- Each tab has its own area and notation. A correction saves only the fields that it changed, so it keeps another tab's. If both change the same field, the later one wins.
- Readings are kept only in your browser, so use **Export CSV** for a backup. **Import CSV** takes the columns `date`, `outcrop`, `dip`, `dip direction` or `strike`, and optionally `note`, `easting` and `northing`. It reads `notes` as `note`, unless the file has both. Its message names each other column that it left out, except one with a blank heading. That includes `strike` in a file that has `dip direction` too. It skips readings that the area already has, which keep their own notes, and takes nothing from a file with a bad line.
- If an area's saved entry is damaged, its readings aren't recovered. They can't be seen or exported, and the page's warning counts only that one entry. A book whose only areas are damaged isn't called blank, and doesn't offer the examples, which could replace them.
- If the browser refuses to read any part of the book, the page says so in place of the book, and offers to reload. Nothing can be changed until it has been read. The same goes if it's another tab's save that can't be read, and changes that this tab hasn't been able to save can then still be exported.

## Without a connection

Once the page has been opened with a connection, it opens in that browser without one, and does all that it does with one. A service worker keeps the copy. That takes these things:

- The whole of site/dist is served at the top of its site, over HTTPS or from localhost. A browser keeps no copy of a page that came over plain HTTP, or from a file.
- The first visit stays connected for the few seconds that the copy takes. The page doesn't say when that's done, so try a reload in flight mode before leaving.
- She comes back to the same address, in the same browser, and not in a private window. Clearing the site's data removes the copy and the book together. A browser may also do that by itself, when it's short of room or the site hasn't been used for a while, so keep exporting.

A newer version arrives when she next opens or reloads the page with a connection, provided that the host doesn't have browsers cache index.html or sw.js. It then replaces the copy, and leaves the book alone. An open page stays on its version, so a half-typed reading isn't lost. If the host takes more than a few seconds to answer, the copy opens.

## Positions and the map

An outcrop may have one position in its area, which holds on every night. It's an easting and a northing, each rounded to whole metres and within ±99,999,999. Half a position is refused. Positions never change a verdict, mean, axis, margin or standing.

- The form takes a position with a reading, and shows a known outcrop's. Typing another moves the outcrop, and leaving it blank changes nothing.
- A position that's typed in the form belongs to the outcrop and the area that it had then. It's set aside while the form has any other, even if she's only mending the name. One that's typed before any name goes with the name that she then gives.
- Commas that group digits in threes are thousands, so "500,000" is 500000. Any other comma is a decimal mark, and so is every comma in a file whose columns are split by semicolons.
- A point is never read as marking thousands. A number with a point before a comma, such as "1.100,5", is refused wherever it's typed or imported. A file with semicolons also can't have one whose point could be marking thousands: after any sign, one to three digits that don't begin with 0, a point, and exactly three digits. The message says how to write it. **Anywhere else "1.100" is still 1 m,** since nothing tells that it means 1100.
- The table of outcrops shows, sets and clears a position. There, saving a blank one clears it.
- A position is deleted with its outcrop's last reading, and Undo brings it back, unless the outcrop has been given another since. Correcting that reading's outcrop takes the position along, unless the other outcrop has one.
- An export has an outcrop's position on each of its lines. On import, a bad position is a bad line. An outcrop without a position gets the file's first for it, even from a skipped reading, and no outcrop is moved. The message counts the outcrops placed, and those that any line puts somewhere other than where they end up. Undo takes back what was placed, except a position that she has changed since.
- A book that was saved before there were positions opens with none, and so do the examples in it.

The map shows the chosen night, with north up and one scale both ways. Each placed outcrop has a strike-and-dip symbol for its mean layer, those measured that day stand out, and the unplaced ones are counted. Strays are marked on the map and the net, and picking an outcrop on either picks it on both. Dips and names are written where there's room, and zooming in makes more. The map is framed for the latest night, so that it keeps still during a replay.

**Hinges** are sought only for a fold that plunges under 60°. The axis, each mean layer and each apparent dip are taken to the nearest degree.

1. Look along the axis's trend. A placed outcrop dips left or right if its mean layer's apparent dip, square to the trend, is 10° to 80°. The others are left out, as are vertical layers and strays.
2. They're ordered by distance across the trend. Each that's under 1 m across from one dipping the other way is left out.
3. Then, all at once, each that has no neighbour dipping its way is left out. It may be a slump.
4. Between remaining neighbours that dip opposite ways lies a hinge: an arch if they dip apart, and a trough if together.
5. A hinge's two sides are the unbroken runs of remaining outcrops that dip the same way, to its left and its right. Take the line between the sides' average positions. If its acute angle to the trend, to the nearest degree, is no more than the axis's margin as shown, the hinge's kind is **in doubt**.

The map draws each hinge along the trend, midway between the two, and shades the gap. The finding lists the first three from the left, and counts the rest. For a fold without one, it says what's lacking. With exactly one hinge, whose kind isn't in doubt, the sketch shows that kind, and otherwise it offers both.

A hinge in doubt is drawn dashed, with no arrows. The finding says that it could be an arch or a trough, even if it's only counted, and suggests measuring the two limbs straight across from each other.

**The limits.** The ground is taken as level, and grid north as the compass's north. Latitude and longitude aren't read, so give metres on a grid. An overturned or leaning fold may show no hinge, or too many. The rule for doubt looks only at the sides' averages, and only at the kind. So a turn of the trend within the margin can still move a hinge, change its gap, or make one come or go. It also takes the axis's margin for the trend's, though a plunging axis's trend is less sure than that: about twice, near 60°.

## How it decides

Each layer is plotted as its pole, on a lower-hemisphere, equal-area net. The poles are averaged into an orientation tensor, first within each outcrop and then across outcrops. Every reading counts in its outcrop's mean, identical or not, so repeating one of an outcrop's differing readings can change a margin or a verdict. The tensor's first eigenvector is a cluster's mean, and its last is a fold's axis. The brief gives no thresholds, so these are the page's own, and the first row that fits wins.

| Verdict | When |
|-|-|
| Too few outcrops | There are fewer than three. |
| One cluster | The poles are tight: the mean squared cosine between two of them is at least that of 20°. So two equal limbs that differ by less than about 29° count as a cluster. |
| A fold | Woodcock's K is under 1, and the poles are typically within 15° of the arc. |
| One cluster | K is 1 or more, and the poles are typically within 30° of their mean. |
| No clear pattern | Otherwise. |

An answer has **settled** once it has stayed within 3° of where it is now through three days that each added an outcrop. A day that moves it by 8° or more, or changes the verdict, **upsets** it. Moves are measured to a tenth of a degree. A cluster or a fold that follows "No clear pattern" or "Too few outcrops" is a first answer, even if there was another before.

While leaving out some one outcrop would make that night's fold one cluster, the standing is **Rests on one outcrop** wherever it would be "Settling" or "Settled". The other standings stay. Once the fold can spare any one outcrop, the days count as usual, including those already passed.

On any night, an outcrop is a **stray** if its readings average 31° or more off the mean or the arc, or if any one of them is 45° or more off. Both are taken to the nearest degree. With neither a cluster nor a fold, there are no strays. A day **doesn't fit** if an outcrop measured that day, new or old, is a stray that night and wasn't one the night before. So going back to a known stray doesn't restart the count.

- An outcrop can also become a stray because the answer has moved, on a day when it wasn't measured. It's named, but doesn't stop that day from fitting.
- The trace marks a day that doesn't fit with the words "doesn't fit", and it stays marked whatever later days show.
- Only days after the last one that didn't fit count toward settling. So if that day is followed only by visits to old outcrops, a steady answer reads "Not tested yet".
- On such a night the standing is "New ground doesn't fit". "Upset", "Still moving" and a first answer's "Not tested yet" come first.
- The finding names the strays of the night that's shown, even once it has settled again, and suggests checking for a slip of the pen. It names up to three of each sort, and counts the rest. One that's of both sorts is named for its average.
- The table of outcrops gives each one's average and its farthest reading, and marks a figure that makes it a stray.
- The dips can't tell a new limb from a slumped block, so neither can this rule, and strays keep their full weight.

A cluster's margin is Fisher's α95: cos α = 1 − (n − R) / R × (20^(1/(n−1)) − 1). Here n counts outcrops, and R is the length of the sum of their mean poles, each of unit length and taken at the end nearer the cluster's mean. It's never under 2°, a compass's own error, nor over 90°. It assumes a round cluster, for which it covers the truth about 95 times in 100.

A fold's 95% margin is approximate, and assumes a cylindrical fold and independent outcrops. Both margins are rounded up. Dips alone can't tell an arch from a trough, which takes positions. The sketch is only an illustration.

## That day alone

Late in a season, one day can hardly move the answer. So the trace also gives each day's own axis, as plunge → trend in whole degrees. **It's a rough figure with no margin.** It's fitted as a night's axis is, but to only the readings dated that day, at old outcrops and new, and whatever the night's verdict. Two outcrops are enough, and then it's the line where their layers meet.

- The row shows "–" for a day with one outcrop, or whose poles are typically more than 15° off their own arc.
- It also shows "–" if the day's poles are tight, as the table above defines that. So two layers have to differ by about 29°. **The ticket for this row doesn't list that case,** but the brief gives no fold axis for a single tight cluster, and that rule wins. Layers that are much the same meet wherever the compass's error puts them.
- Any other day has an axis, even if its poles or the night's would be called a cluster. It means least when the day's poles are spread evenly round their mean.
- If the night before, which is the trace's previous column, was a fold, the row gives the angle between the two axes, such as "9° off". It's measured before they're rounded, and taken to the nearest degree. From 20°, as shown, it's a warning, in bold and with a warning sign.
- The net marks the shown day's own axis with an open yellow square, which frames the night's axis where the two agree.
- Adding, correcting or deleting another day's reading never moves a day's own axis, though it can change the angle. A day's own axis never changes a verdict, a night's axis, a margin, a standing or a hinge.

## The rules that it keeps

Each rule is proved only as far as its row says. These gaps are common to them all:

- **The trigonometry is only tested.** The proofs are about the tensor, which is the average of the poles, in whole numbers. They don't cover working out a pole or the angle between two directions, nor reading a mean, an axis or a spread from the tensor.
- **So is the page round the rules.** That's reading what's typed or imported, telling which names are one outcrop, saving, giving each rule the right readings, and showing its answer.
- The proofs don't rule out that a calculation stops with an error.

| Rule | Proved | Only tested |
|-|-|-|
| Directions on either side of north average to north. | If an area's outcrops mirror each other across north, its tensor leans neither east nor west. If every layer dips toward a bearing within 45° of north, the tensor doesn't lean south, and has no more weight east to west than north to south. | The mean is 000° for mirrored layers up to 44° to either side. Farther out, steep layers can average to a vertical one. A mirrored fold's axis trends 000°. |
| A vertical layer is the same from either side. | Both ways of writing it give exactly the same pole, verdict and margin. | It gets the same point, and an import takes both for one reading. |
| Each outcrop carries equal weight. | Each reading counts once, at its own outcrop. The verdict sees only each outcrop's average, and not how many readings it has. The order of the outcrops doesn't change the tensor. | Their order doesn't change a margin. |
| Repeating an outcrop's readings in full never narrows a margin. | The verdict and margin stay exactly the same if a later day takes all of an outcrop's readings again, or repeats the only layer that it has. Repeating just some of its differing readings can change both. | The same holds of repeats that are logged under an earlier day. |
| No fold axis is given for a single tight cluster. | Three or more outcrops whose poles are tight are always a cluster. Readings that are all within 20° of each other are never a fold, on any night or with an outcrop left out. A day whose own readings are tight, or all within 20°, has no axis of its own. Another day can still have one while the area is a tight cluster. | Real folds are found, with their axes. |
| The verdict follows the table in [How it decides](#how-it-decides). | It does, given the spreads that are read from the tensor. The answer without an outcrop is the verdict on the others. | 4,186 areas, on both sides of every threshold, get the verdict that a separate model gives. |
| The trace shows the answer as it stood each night. | Each day with a reading has one night, in order. Its verdict and counts come from just the readings up to then. A day is marked "doesn't fit" just when an outcrop measured that day has become a stray. | Finding the strays. |
| Another day's reading never moves a day's own axis. | A day's axis comes from all the readings dated that day, and from no other. It has one just when [the rules above](#that-day-alone) say so. It has an angle just when the night before was a fold. | The warning. Two layers give the line where they meet. The order of the readings makes no difference. |
| A day's own axis never changes a verdict, a night's axis, a margin, a standing or a hinge. | Nothing. The code that works those out is never given a day's own axis. | A day that's 26° off leaves a settled answer settled. |
| Nothing is called settled too soon. | An answer is settled just when three things hold. It has kept its verdict, within 3° of where it is now, through three days with new outcrops. Three such days have followed the last day that didn't fit. If it's a fold, leaving out any one outcrop wouldn't make it a cluster, and until that holds it isn't "Settling" either. | The number of days that's shown, and the other standings. |
| Only a half-typed reading keeps a date from before a break. | After six hours with nothing typed or added, the form's date becomes today's. A half-typed reading keeps its date, and is marked for a warning if that isn't today's. Once its angles are emptied, the date becomes today's, unless she has changed it. | That the page looks at the clock, shows the warning, and saves each reading under the date that's shown. |
| An import skips only what the area already has. | The area ends up with each reading as often as it or the file had it, whichever is more. Where readings differ only in their notes, it doesn't double a note in place of one that's missing. | Two readings are the same if their day, outcrop and layer are. So a backup brings back what has been deleted since, and also the old form of a reading whose day, outcrop or layer has been corrected. |
| A hinge has two outcrops on each side, which dip apart if it's called an arch, and together if a trough. | It does, given where each outcrop lies across the trend, which way it dips, and whether it's a stray. In doubt or not, its sides dip opposite ways. Each counts once, and strays don't count. The two sides are at least 1 m apart. There's no hinge if the axis plunges 60° or more. | Working out where an outcrop lies and which way it dips. **So telling an arch from a trough is only tested,** as are the size of the gap and that no hinge is missed. |
| A hinge whose kind is in doubt is never shown as an arch or a trough. | A wider margin can take away a hinge's kind, but never swaps it, and never adds, removes or moves a hinge. | **Which hinges are in doubt,** against a separate model, and how they're shown. On made-up ground with one level hinge, no hinge gets the wrong kind while the margin holds the true axis. |
| Moving the grid's origin changes no hinge. | Adding the same amounts to every easting and northing gives exactly the same hinges, gaps and doubts. | Where the map draws them. |
| Positions never change a verdict, mean, axis, margin or standing. | Nothing. The code that works those out is never given a position. | Kestrel Ridge has the same figures, standing and trace without its positions. |
| An import never moves an outcrop. | It places only unplaced outcrops, each at the file's first position for it. It counts just the outcrops that some line puts somewhere else. | Undo. An export gives an empty area every position. |
| The form never gives one outcrop's position to another. | Its fields hold the named outcrop's position, or one that was typed in that area under that name. The exception is one that was typed before any name, which follows the name however often that's changed. | That what's typed is kept under the name that the form had, and that a reading saves what the fields hold. Deleting, Undo and corrections, where a position can pass to the corrected name. |
| A book that couldn't be read is never called blank, or written over. | Nothing. Each function that writes to the book checks on every call that it has been read. | With any of its parts refused, pressing all that the page offers writes nothing. |
| An area is deleted only after a yes. | The step that deletes an area runs only after a question has been answered yes. | The question is about that area, and just its readings and positions are deleted. Nothing is deleted if another tab has added or corrected one of them since the question was asked. |

All the rest is only tested, including the size of both margins, against simulated surveys and worked cases. The page tests read back the examples' figures and lines, and compare them with answers that were worked out by a different method. REVIEWS.md lists the known bugs.

## The code

In site/src, `rules/` has the geology and `drawing/` has the geometry of the pictures. Neither has vars or views. Most claims stand on the functions that they're about, or are in `rules/*_proofs.stet`. `book.stet` is what's saved, `viewing.stet` is what's being looked at, `logging.stet` is what's being typed, and `views/` draws them. The scripts in site/test drive the built page in Chromium, for what a page test can't bring about: storage that's refused, and a host that's gone.

The page uses Stet's look, data tables, tabs, menus, dialogs, toasts, tooltips, combobox, file button and icons, and extra/zoomable for the map. It leaves out these parts:

- extra/zoomable for the stereonet, since that's read as a whole, and its angles are only good to a degree or two.
- extra/data_table/grid, which edits one cell at a time, where half a position has to be refused. The table opens a dialog instead.
- extra/panes, since the page scrolls and its columns stack.
- extra/undo, which is for a document that's one value. Readings are saved one by one, so that two tabs can work at once, and a toast undoes a deletion or an import.
- widgets/shortcuts, since Tab and Enter are all that logging needs.
