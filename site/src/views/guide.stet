// How to read the page, for someone who has never seen a stereonet.
import icons { Icon }
import widgets/dialog

table Topic | title: Str {
  points    | "Each layer is a point"
  patterns  | "A cluster, or an arc"
  weights   | "One outcrop, one vote"
  settling  | "When to stop"
  alone     | "That day alone"
  strays    | "Ground that doesn't fit"
  positions | "Placing an outcrop"
  map       | "Reading the map"
  hinges    | "An arch, or a trough"
  doubts    | "A hinge in doubt"
  dates     | "The form's date"
  keeping   | "Your readings"
  offline   | "With no connection"
}

fn text_of(topic: Topic) -> Text {
  match topic {
    :points => """
      Lay a slab of the rock across a bowl, at its true tilt, and push a pin straight through it.
      The plot is that bowl seen from above, and the point is where the pin lands. Flat layers land
      in the middle, and vertical ones on the rim. A layer that dips east lands on the west side.
      """
    :patterns => """
      Layers that are only tilted make one cluster. Round a fold they spread along an arc, and the
      fold's axis is at right angles to all of them. The dashed ring is its 95% margin, and the thin
      trail is where it was on earlier nights. Points that are typically within 20° of each other
      are a cluster, however well they line up.
      """
    :weights => """
      Ten readings at an easy roadside count as much as one on a far ridge. That's why the points
      from a well-measured outcrop are smaller. Click a point to see the rest of its outcrop. If a
      fold is exposed in one cliff, give each place on it a name of its own. Capitals, the kind of
      apostrophe and spaces make no difference to a name, except for a gap between two digits. Every
      reading counts in its own outcrop's mean, even one that's the same as another.
      """
    :settling => """
      The answer has settled once it has stayed within 3° through 3 days that each added a new
      outcrop. It's upset by a day that moves it 8° or more, or changes the verdict. Ground that you
      haven't walked can always do that. After a night with no clear pattern, the next cluster or
      fold is a first answer. A fold doesn't settle while leaving out some one outcrop would make it
      one cluster. Look for that limb at another outcrop, and the days already passed still count.
      """
    :alone => """
      Late in a season, one day can hardly move the answer, even on a second fold. So the trace also
      gives the axis of just that day's readings, as plunge → trend, and the plot marks it with an
      open yellow square. It's a rough figure with no margin, and changes no answer. Two outcrops
      are enough. There's a dash for one outcrop, for points typically more than 15° off their own
      arc, or for a tight cluster, such as two layers under about 29° apart. If the night before was
      a fold, the row says how far off that axis the day's is. From 20° it has a warning sign, so
      check the readings, and look for a second fold.
      """
    :strays => """
      An outcrop is a stray if its readings average 31° or more off the mean or the arc, or if any
      one of them is 45° or more off. The table of outcrops shows both figures. A day doesn't fit if
      an outcrop measured that day, new or old, is a stray that night and wasn't one the night
      before. Only days after the last such day count toward settling. Check a stray for a slip of
      the pen. The dips can't tell a new limb from a slumped block, so a stray keeps its full
      weight. Measure more there to find out which it is.
      """
    :positions => """
      Give an easting and a northing in metres, with a reading or in the table of outcrops. Any grid
      will do, but not latitude and longitude. An outcrop has one position, on every night, and it
      goes with the outcrop's last reading. In the form, a blank position changes nothing.
      """
    :map => """
      North is up. Each placed outcrop's mean layer is a line along its strike, with a tick and a
      figure down the dip. A vertical layer's tick goes both ways, and a level one is a cross in a
      ring. The day's outcrops are yellow, and a triangle marks a stray, here and on the plot. Click
      an outcrop to pick it on both. Zoom in to part a crowd, and to see its dips and names.
      """
    :hinges => """
      A hinge is drawn along the axis where two neighbours that dip one way give way to two that dip
      the other. The arrows point apart for an arch, and together for a trough. It could be anywhere
      in the shaded gap. An outcrop counts if it dips 10° to 80° across the axis, isn't a stray, and
      is at least 1 m across from any that dips the other way. No hinge is sought if the axis
      plunges 60° or more. The ground is taken as level, and grid north as your compass's. An
      overturned or leaning fold may show no hinge, or too many.
      """
    :doubts => """
      If the two limbs were measured far apart along the fold, a small turn of the axis swaps their
      sides, and an arch becomes a trough. So the page takes the line between the average positions
      of a hinge's two sides. If that's within the axis's margin of its trend, the hinge could be
      either kind. The map draws it dashed, with no arrows, and the sketch offers both. To tell
      which it is, measure the two limbs straight across from each other.
      """
    :dates => """
      After six idle hours, the form's date becomes today's. A half-typed reading keeps its own, and
      the form says so if that isn't today's. The date catches up once that reading is added or
      cleared, unless you've set it yourself since the break.
      """
    :keeping => """
      They're kept in this browser alone, to the nearest degree, so export a copy now and then. A
      CSV file to import needs the columns date (as 2026-06-21), outcrop, dip, and either dip
      direction or strike. A strike follows the right-hand rule: face along it, and the layer dips
      to your right. Columns called easting, northing, and note or notes are read too, and the page
      names any others that it left out. An import places outcrops, but never moves one.
      """
    :offline => """
      Once you've opened the page with a connection, it opens in this browser without one. Try that
      in flight mode before you leave. A newer version arrives when you next open or reload it with
      a connection, and your book stays as it is.
      """
  }
}

pub view Guide() {
  var is_open = false

  <button class="ghost" aria-label="How it works" on.click={@is_open = true}>
    <Icon name={icons.book_open}/>
    <span class="wide-only">"How it works"</span>
  </button>
  if @is_open {
    <dialog.Sheet side={:right} class="guide" aria-label="Guide" on.close={@is_open = false}>
      <header class="row">
        <h2>"How it works"</h2>
        <button class="end" on.click={@is_open = false}>"Close"</button>
      </header>
      for topic in Topic.all {
        <section><h3>{topic.title}</h3><p>{text_of(topic)}</p></section>
      }
    </dialog.Sheet>
  }
}
