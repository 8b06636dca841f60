# Rock Tilt Field Book

A geologist's daily log of rock layer angles. Each reading becomes a point on a stereonet. The page says whether an area's points form one cluster or the arc of a fold, estimates the fold's axis, and traces day by day whether new ground is still changing that answer. Outcrops that have positions go on a map, which shows where the fold's hinge is, and whether it's an arch or a trough.

It's a web page with no server, written in Stet. Stet's pages are experimental, and this one has been tried only in Chromium.

    stet run --watch    # serves it at http://127.0.0.1:8080, and needs Node 22.15 or later
    stet test           # some of the page tests need Chromium
    stet prove
    stet release        # writes the site to site/dist

## Using it

- It opens on a made-up example. Press **Replay** to watch a cluster stretch into a fold, get upset by the far side of the ridge, and settle.
- Press **New area**, and log each reading by outcrop, with its dip and either its dip direction or its right-hand-rule strike. Angles are kept to the nearest degree, and a future date is refused.
- Names that differ only in case, spaces, the kind of apostrophe (' ‘ ’) or characters that can't be seen are one outcrop. But a gap between two digits counts, however wide it is, so "L 1 12" isn't "L 11 2". That goes for saved books, imports and areas' names too. Two saved areas whose names have come to match both stay.
- After six idle hours, the form's date becomes today's. A half-typed reading, which is one with something in either angle, keeps its date, and the form says so if that isn't today's. Once that reading is added, or both its angles are emptied, the date becomes today's. If she has changed the date herself since the break, it stays, and the warning goes.
- Pick a day in the trace to see the book as it stood that night. The trace also gives the axis of [that day alone](#that-day-alone). Click a point to pick out its outcrop, and drag the sketch to turn it.
- The tables correct or delete a reading, and show what the answer would be without each outcrop.
- The browser asks before a reload or a closed tab loses a half-typed reading, correction or position. A phone may not.
- Each tab has its own area and notation. A correction saves only the fields that it changed, so it keeps another tab's. If both change the same field, the later one wins.
- Readings are kept only in your browser, so use **Export CSV** for a backup. **Import CSV** takes the columns `date`, `outcrop`, `dip`, `dip direction` or `strike`, and optionally `note`, `easting` and `northing`. It reads `notes` as `note`, unless the file has both. Its message names each other column that it left out, except one with a blank heading. That includes `strike` in a file that has `dip direction` too. It skips readings that the area already has, which keep their own notes, and takes nothing from a file with a bad line.
- If an area's saved entry is damaged, its readings aren't recovered. They can't be seen or exported, and the page's warning counts only that one entry.

## Positions and the map

An outcrop may have one position in its area, which holds on every night. It's an easting and a northing, each rounded to whole metres and within ±99,999,999. Half a position is refused. Positions never change a verdict, mean, axis, margin or standing.

- The form takes a position with a reading, and shows a known outcrop's. Typing another moves the outcrop, and leaving it blank changes nothing.
- A position that's typed in the form belongs to the outcrop and the area that it had then. It's set aside while the form has any other, even if she's only mending the name. One that's typed before any name goes with the name that she then gives.
- Commas that group digits in threes are thousands, so "500,000" is 500000. Any other comma is a decimal mark, and so is every comma in a file whose columns are split by semicolons.
- The table of outcrops shows, sets and clears a position. There, saving a blank one clears it.
- A position is deleted with its outcrop's last reading, and Undo brings it back, unless the outcrop has been given another since. Correcting that reading's outcrop takes the position along, unless the other outcrop has one.
- An export has an outcrop's position on each of its lines. On import, a bad position is a bad line. An outcrop without a position gets the file's first for it, even from a skipped reading, and no outcrop is moved. The message counts the outcrops placed, and those that any line puts somewhere other than where they end up. Undo takes back what was placed, except a position that she has changed since.
- A book that was saved before there were positions opens with none, and so do the examples in it.

The map shows the chosen night, with north up and one scale both ways. Each placed outcrop has a strike-and-dip symbol for its mean layer, those measured that day stand out, and the unplaced ones are counted. Strays are marked on the map and the net, and picking an outcrop on either picks it on both. Dips and names are written where there's room, and zooming in makes more. The map is framed for the latest night, so that it keeps still during a replay.

**Hinges** are sought only for a fold that plunges under 60°. The axis, each mean layer and each apparent dip are taken to the nearest degree.

1. Look along the axis's trend. A placed outcrop dips left or right if its mean layer's apparent dip, square to the trend, is 10° to 80°. The others are left out, as are vertical layers and strays.
2. They're ordered by distance across the trend. Each that's under 1 m across from one dipping the other way is left out.
3. Then, all at once, each that has no neighbour dipping its way is left out. It may be a slump.
4. Between remaining neighbours that dip opposite ways lies a hinge: an arch if they dip apart, and a trough if together.

The map draws each hinge along the trend, midway between the two, and shades the gap. The finding lists the first three from the left, and counts the rest. For a fold without one, it says what's lacking. With exactly one hinge the sketch shows that kind, and otherwise it offers both.

**The limits.** The ground is taken as level, and grid north as the compass's north. Latitude and longitude aren't read, so give metres on a grid. An overturned or leaning fold may show no hinge, or too many.

## How it decides

Each layer is plotted as its pole, on a lower-hemisphere, equal-area net. The poles are averaged into an orientation tensor, first within each outcrop and then across outcrops. Every reading counts in its outcrop's mean, identical or not, so repeating one of an outcrop's differing readings can change a margin or a verdict. The tensor's first eigenvector is a cluster's mean, and its last is a fold's axis. The brief gives no thresholds, so these are the page's own, and the first row that fits wins.

| Verdict | When |
|-|-|
| Too few outcrops | There are fewer than three. |
| One cluster | The poles are tight: the mean squared cosine between two of them is at least that of 20°. So two equal limbs that differ by less than about 29° count as a cluster. |
| A fold | Woodcock's K is under 1, and the poles are typically within 15° of the arc. |
| One cluster | K is 1 or more, and the poles are typically within 30° of their mean. |
| No clear pattern | Otherwise. |

An answer has **settled** once it has stayed within 3° of where it is now through three days that each added an outcrop. A day that moves it by 8° or more, or changes the verdict, **upsets** it. Moves are measured to a tenth of a degree. A cluster or a fold that follows "No clear pattern" or "Too few outcrops" is a first answer, even if there was another before.

While leaving out some one outcrop would make that night's fold one cluster, the standing is **Rests on one outcrop** wherever it would be "Settling" or "Settled". The other standings stay. Once the fold can spare any one outcrop, the days count as usual, including those already passed.

On any night, an outcrop is a **stray** if its readings average 31° or more off the mean or the arc, or if any one of them is 45° or more off. Both are taken to the nearest degree. With neither a cluster nor a fold, there are no strays. A day **doesn't fit** if an outcrop measured that day, new or old, is a stray that night and wasn't one the night before. So going back to a known stray doesn't restart the count.

- An outcrop can also become a stray because the answer has moved, on a day when it wasn't measured. It's named, but doesn't stop that day from fitting.
- The trace marks a day that doesn't fit with the words "doesn't fit", and it stays marked whatever later days show.
- Only days after the last one that didn't fit count toward settling. So if that day is followed only by visits to old outcrops, a steady answer reads "Not tested yet".
- On such a night the standing is "New ground doesn't fit". "Upset", "Still moving" and a first answer's "Not tested yet" come first.
- The finding names the strays of the night that's shown, even once it has settled again, and suggests checking for a slip of the pen. It names up to three of each sort, and counts the rest. One that's of both sorts is named for its average.
- The table of outcrops gives each one's average and its farthest reading, and marks a figure that makes it a stray.
- The dips can't tell a new limb from a slumped block, so neither can this rule, and strays keep their full weight.

A cluster's margin is Fisher's α95: cos α = 1 − (n − R) / R × (20^(1/(n−1)) − 1). Here n counts outcrops, and R is the length of the sum of their mean poles, each of unit length and taken at the end nearer the cluster's mean. It's never under 2°, a compass's own error, nor over 90°. It assumes a round cluster, for which it covers the truth about 95 times in 100.

A fold's 95% margin is approximate, and assumes a cylindrical fold and independent outcrops. Both margins are rounded up. Dips alone can't tell an arch from a trough, which takes positions. The sketch is only an illustration.

## That day alone

Late in a season, one day can hardly move the answer. So the trace also gives each day's own axis, as plunge → trend in whole degrees. **It's a rough figure with no margin.** It's fitted as a night's axis is, but to only the readings dated that day, at old outcrops and new, and whatever the night's verdict. Two outcrops are enough, and then it's the line where their layers meet.

- The row shows "–" for a day with one outcrop, or whose poles are typically more than 15° off their own arc.
- It also shows "–" if the day's poles are tight, as the table above defines that. So two layers have to differ by about 29°. **The ticket for this row doesn't list that case,** but the brief gives no fold axis for a single tight cluster, and that rule wins. Layers that are much the same meet wherever the compass's error puts them.
- Any other day has an axis, even if its poles or the night's would be called a cluster. It means least when the day's poles are spread evenly round their mean.
- If the night before, which is the trace's previous column, was a fold, the row gives the angle between the two axes, such as "9° off". It's measured before they're rounded, and taken to the nearest degree. From 20°, as shown, it's a warning, in bold and with a warning sign.
- The net marks the shown day's own axis with an open yellow square, which frames the night's axis where the two agree.
- Adding, correcting or deleting another day's reading never moves a day's own axis, though it can change the angle. A day's own axis never changes a verdict, a night's axis, a margin, a standing or a hinge.

## The rules that it keeps

The tensor is worked out in whole millionths, so that rules about it can be proved. Finding its eigenvectors uses floats, and is only tested. So are a layer's pole, and the whole-number measure of the angle between two layers, which are compared with trigonometry. The proofs are about calls that return, and don't rule out a panic.

| Rule | Proved | Only tested |
|-|-|-|
| Directions on either side of north average to north. | If each outcrop has a twin whose readings mirror its own across north, the area's tensor has no lean to east or west. An outcrop may be its own twin. If every layer dips within 45° of north, the tensor doesn't lean south, and has no more weight east to west than north to south. | The mean that's read from it is 000°, for mirrored areas with leans up to 44°. A mirrored fold's axis trends 000°. |
| A vertical layer is the same from either side. | Both ways of writing it have exactly the same pole, and give the same verdict and margin. | It gets the same point, and an import takes both for one reading. |
| Each outcrop carries equal weight. | Each reading is gathered once, under its own outcrop, both for the tables and for each night's verdict. The verdict sees only each outcrop's average. The order of the outcrops doesn't change the area's tensor, and one of n can move an entry of it by at most 2/n, give or take rounding. | Which names are one outcrop. The order of the outcrops doesn't change a margin. |
| Measuring the same layer again never narrows a margin. | A night has exactly the verdict and margin of an earlier one, if all the readings since are repeats. That covers all of an outcrop's readings taken again, and an outcrop whose readings are all one layer. It leaves out repeating just one of an outcrop's differing readings. | The same holds of repeats that are logged under an earlier day. |
| No fold axis is given for a single tight cluster. | If no two readings differ by more than 20°, the verdict is never a fold, on any night, or in the table's answer without an outcrop. Three or more outcrops whose poles are tight are always a cluster. A day has no axis of its own if its poles are tight, or no two of its readings differ by more than 20°. | Real folds are found, with their axes. The plot and the sketch draw no night's axis for a cluster. |
| The verdict is the one in the table above. | Given the tensor's eigenvalues and the angles that they stand for, it follows that table, and takes its mean or axis from that tensor. The answer without an outcrop is the verdict on the others. | 4,186 areas of four outcrops, on both sides of every threshold, get the verdict that a separate model gives. |
| The trace shows the answer as it stood each night. | Each day with a reading has one night, in order. Its verdict and its counts of readings and new outcrops come from just the readings up to then. It doesn't fit just when an outcrop measured that day is a stray that night, and wasn't one the night before. | Finding the strays, which is compared with a separate model on drawn seasons. After every event in a page test, the verdict that's shown is checked against the outcrops that are shown. |
| Another day's reading never moves a day's own axis. | Each day's axis comes from all the readings dated that day, and from no other. Given their tensor's eigenvalues and the angles that they stand for, it has one just when the rules above say so, and takes it from that tensor. It has an angle just when the night before was a fold. | The size of that angle, and the warning. Two layers give the line where they meet. The order of the readings makes no difference. That the trace and the net show the right day's. |
| A day's own axis never changes a verdict, a night's axis, a margin, a standing or a hinge. | Nothing is claimed. The code that works those out is never given a day's own axis. | A day that's 26° off leaves a settled answer settled. |
| Nothing is called settled too soon. | It takes three days with new outcrops, through which every answer was of the same kind as the latest, and within 3° of it. Three days with new outcrops have to follow the last day that didn't fit. A fold is neither settled nor settling while leaving out one outcrop would make it a cluster. Once all three are met, it does settle. | Measuring the angle between two answers, the number of days that's shown, and the other standings. That the page asks this of the shown night's outcrops, and only for a fold. |
| Only a half-typed reading keeps a date from before a break. | Once nothing has been typed or added for six hours, the form's date becomes today's. A half-typed reading stays as it is, and is due a warning if its date isn't today's. The date becomes today's once its angles are emptied, unless she has changed it. | That the page looks at the clock, shows the warning, and saves each reading under the date that's shown. |
| An import skips only what the area already has. | It adds just enough that the area has each reading as often as it or the file had it, whichever is more. Among readings that differ only in their notes, it adds none whose note the area already has as often as the file does. | Two readings are the same if their day, outcrop and layer are. A backup brings back just what has been deleted since. Reading the file, and saving what's added. |
| A hinge has two outcrops on each side that dip as its kind says. | Of the placed outcrops that it's given, each counts once and strays don't count. Every hinge has at least two on each side that dip apart for an arch, or together for a trough, and its own two are at least 1 m across. There's none if the axis plunges 60° or more. | That no hinge is missed, which way a layer dips, and the size of the gap. Those are compared with a separate model on drawn ground. That the page gives it each of the night's outcrops once, with its mean layer. |
| Moving the grid's origin changes no hinge. | Adding the same amounts to every easting and northing gives exactly the same hinges and gaps. | Where the map draws them. |
| Positions never change a verdict, mean, axis, margin or standing. | Nothing is claimed. The code that works those out is never given a position. | Kestrel Ridge has the same figures, standing and trace without its positions. |
| An import never moves an outcrop. | It places just the unplaced outcrops that the file has a position for, each at the first. It counts as elsewhere just those that some line puts away from where they end up. | Reading the file, saving and Undo. An export gives an empty area every position. |
| A position never carries over to another outcrop. | The form's fields hold the named outcrop's position, or one that was typed in that area under that name or under none. | That what's typed is kept under the name that the form had, and that a reading saves what the fields hold. Deleting, Undo and corrections. |
| An area is deleted only after a yes. | `book.delete_area` runs only after a question has been accepted. | The question is about that area, and just its readings and positions are deleted. Nothing is deleted if another tab has added or corrected one of them since the question was asked. |

All the rest is only tested: the size of both margins, against simulated surveys and worked cases; reading forms and files; saving; and everything that the page shows. The page tests read back the examples' figures and lines, and compare them with answers that were worked out by a different method.

## The code

In site/src, `rules/` has the geology and `drawing/` has the geometry of the pictures. Neither has vars or views. Most claims stand on the functions that they're about, or are in `rules/*_proofs.stet`. `book.stet` is what's saved, `viewing.stet` is what's being looked at, `logging.stet` is what's being typed, and `views/` draws them.

The page uses Stet's look, data tables, tabs, menus, dialogs, toasts, tooltips, combobox, file button and icons, and extra/zoomable for the map. It leaves out these parts:

- extra/zoomable for the stereonet, since that's read as a whole, and its angles are only good to a degree or two.
- extra/data_table/grid, which edits one cell at a time, where half a position has to be refused. The table opens a dialog instead.
- extra/panes, since the page scrolls and its columns stack.
- extra/undo, which is for a document that's one value. Readings are saved one by one, so that two tabs can work at once, and a toast undoes a deletion or an import.
- widgets/shortcuts, since Tab and Enter are all that logging needs.
