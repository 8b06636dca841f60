// Where a fold turns over, and whether it's an arch or a trough. Left and right are as they're seen
// when looking along the axis's trend.
import ./hinge_proofs { is_borne_out, is_hinge_of, is_in_order, is_part_of }
import ./layer { Bearing, Layer, cosine, million, sine }
import ./names { OutcropKey }
import ./position { Position }
import ./vector { Line, whole }

// No hinge is sought if the axis plunges this much, or more.
pub const steep_plunge = 60

// Outside these apparent dips, it's too easy to be wrong about which way a layer dips.
pub const gentlest_dip = 10
pub const steepest_dip = 80

// Distances are in millionths of a metre, so that they're exact wherever the grid's origin is.
const metre = million

// An outcrop that has a position.
pub data Site { key: OutcropKey, name: Text, position: Position, mean: Layer, is_stray: Bool }

pub type Side = left | right

// A site that dips to one side. `across` is how far it is to the right of the first site, and
// `along` is how far ahead of it.
pub data Flank { key: OutcropKey, name: Text, across: Int, along: Int, dips: Side }

pub type Bend = arch | trough

pub type HingeKind = known(Bend) | in_doubt

// It lies between two neighbours that dip opposite ways. `slant` is the acute angle between the
// trend and the line that joins the average positions of its two sides, to the nearest degree.
pub data Hinge { kind: HingeKind, left: Flank, right: Flank, slant: Int }

// To the nearest metre.
pub fn Hinge.gap(self) -> Int { (@right.across - @left.across + metre / 2) / metre }

pub fn Hinge.exact_gap(self) -> F64 { F64(@right.across - @left.across) / F64(metre) }

// Why a fold has no hinge. `too_few` has the numbers of sites that dip each way.
pub type Lack = too_steep | no_positions | too_few(left: Int, right: Int) | too_close | no_pairs

// They're in order from left to right. `margin` is the axis's, as it's shown.
pub fn hinges_of(axis: Line, margin: Int, sites: [Site]) -> List<Hinge> {
  claim axis.plunge < 60 or result.is_empty()

  // Nobody drills on one outcrop's word. Two on one side dip one way and two on the other side the
  // other, and the sides are at least a metre apart.
  claim every hinge in result {
    is_borne_out(hinge.left, hinge.right, flanks_of(axis.trend, sites))
      and hinge.right.across - hinge.left.across >= 1_000_000
  }

  // They dip apart for an arch, and together for a trough.
  claim every hinge in result {
    hinge.kind == :in_doubt
      or hinge.kind == :known(if hinge.left.dips == :left { :arch } else { :trough })
  }

  if axis.plunge >= steep_plunge { return [] }

  // These are README.md's five steps, and their functions follow in the same order.
  flanks = flanks_of(axis.trend, sites)
  clear = clear_cut(flanks)
  row = without_slumps(clear)
  hinges_along(row).map(hinge => with_doubt(hinge, margin))
}

// Step 1: the sites that dip to one side or the other.
fn flanks_of(trend: Bearing, sites: [Site]) -> List<Flank> {
  // Each site counts once, on the side that it dips to, and a stray doesn't count.
  claim every side: Side {
    result.count(it => it.dips == side)
      == sites.count(site => not site.is_stray and side_of(trend, site.mean) == side)
  }

  flank_of_each(trend, sites).filter_map(it => it)
}

// This is apart from `flanks_of` for the proof that the grid's origin changes no hinge. That
// compares two lists site by site, so it needs one in which no site has been left out yet.
pub fn flank_of_each(trend: Bearing, sites: [Site]) -> List<Flank?> {
  sites.map(site => flank_of(trend, sites[0].position, site))
}

fn flank_of(trend: Bearing, origin: Position, site: Site) -> Flank? {
  if site.is_stray { return none }
  across = distance_across(trend, origin, site.position)
  along = distance_along(trend, origin, site.position)
  Flank { key: site.key, name: site.name, across, along, dips: try side_of(trend, site.mean) }
}

fn distance_across(trend: Bearing, from: Position, to: Position) -> Int {
  (to.easting - from.easting) * cosine(trend) - (to.northing - from.northing) * sine(trend)
}

fn distance_along(trend: Bearing, from: Position, to: Position) -> Int {
  (to.easting - from.easting) * sine(trend) + (to.northing - from.northing) * cosine(trend)
}

fn side_of(trend: Bearing, mean: Layer) -> Side? {
  // A vertical layer dips neither way, even if it's square to the trend and has no apparent dip.
  if mean.dip == 90 { return none }

  slope = F64(mean.dip).to_radians().tan() * F64(mean.direction - trend).to_radians().sin()
  apparent = slope.atan().to_degrees().round()
  if not (F64(gentlest_dip) <= apparent.abs() <= F64(steepest_dip)) { return none }
  if apparent < 0.0 { :left } else { :right }
}

// Step 2: puts them in order, without those that are too close to an opposite one to say which
// comes first.
fn clear_cut(flanks: [Flank]) -> List<Flank> {
  claim is_in_order(result) and is_part_of(result, flanks)
  claim every a in result {
    every b in result { not are_too_close(a, b) }
  }

  flanks.filter(it => not flanks.any(other => are_too_close(it, other))).sorted_by(it => it.across)
}

fn are_too_close(a: Flank, b: Flank) -> Bool {
  a.dips != b.dips and (a.across - b.across).abs() < metre
}

// Step 3: leaves out each that has no neighbour dipping its way, since it may be a slump.
fn without_slumps(row: [Flank]) -> List<Flank> {
  proved require is_in_order(row)
  claim is_in_order(result) and is_part_of(result, row)
  claim every flank in result { row.has(flank) }
  claim every at in 0..result.size { has_like_neighbour(result, at) }

  var kept = List<Flank>()
  for at, flank in row {
    // Each that's kept has its like beside it, unless that's the next to be kept.
    invariant every i in 0..kept.size {
      has_like_neighbour(kept, i)
        or (i == kept.size - 1
          and 0 < at < row.size
          and kept[i] == row[at - 1]
          and kept[i].dips == row[at].dips)
    }

    invariant if at > 0 and has_like_neighbour(row, at - 1) { kept.last() == row[at - 1] }

    if has_like_neighbour(row, at) { kept.push(flank) }
  }

  kept
}

fn has_like_neighbour(row: [Flank], at: Int) -> Bool {
  (at > 0 and row[at - 1].dips == row[at].dips)
    or (at + 1 < row.size and row[at + 1].dips == row[at].dips)
}

// Step 4: a hinge lies between each two neighbours that dip opposite ways.
fn hinges_along(row: [Flank]) -> List<Hinge> {
  proved require is_in_order(row), every at in 0..row.size { has_like_neighbour(row, at) }
  claim every hinge in result { is_hinge_of(hinge, row) }

  var hinges = List<Hinge>()
  for at in 1..row.size {
    (left, right) = (row[at - 1], row[at])
    if left.dips == right.dips { continue }
    bend: Bend = if right.dips == :right { :arch } else { :trough }
    hinges.push(Hinge { kind: :known(bend), left, right, slant: slant_at(row, at) })
  }

  hinges
}

// Step 5: if a trend within the margin could put the two sides the other way round, they might as
// well dip together as apart.
fn with_doubt(hinge: Hinge, margin: Int) -> Hinge {
  if hinge.slant <= margin { Hinge { ..hinge, kind: :in_doubt } } else { hinge }
}

// The hinge lies just before the flank at `at`.
fn slant_at(row: [Flank], at: Int) -> Int {
  (left, right) = (run_from(row, at - 1, -1), run_from(row, at, 1))
  across = average(right, it => it.across) - average(left, it => it.across)
  along = average(right, it => it.along) - average(left, it => it.along)
  whole(across.atan2(along.abs()).to_degrees())
}

// One side of a hinge, which goes on for as long as the flanks dip the same way.
fn run_from(row: [Flank], start: Int, step: Int) -> List<Flank> {
  var run = List<Flank>(), at = start
  while row.get(at) is some(flank) and flank.dips == row[start].dips {
    run.push(flank)
    at += step
  }

  run
}

fn average(run: [Flank], distance: fn(Flank) -> Int) -> F64 {
  run.sum(it => F64(distance(it))) / F64(run.size)
}

// This is for a fold whose sites give no hinge.
pub fn lack_of(axis: Line, sites: [Site]) -> Lack {
  if axis.plunge >= steep_plunge { return :too_steep }
  if sites.is_empty() { return :no_positions }

  flanks = flanks_of(axis.trend, sites)
  (left, right) = tally(flanks)
  if min(left, right) < 2 { return :too_few(left, right) }
  clear = tally(clear_cut(flanks))
  if min(clear.0, clear.1) < 2 { :too_close } else { :no_pairs }
}

fn tally(flanks: [Flank]) -> (Int, Int) {
  (flanks.count(it => it.dips == :left), flanks.count(it => it.dips == :right))
}
